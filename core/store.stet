// Keeps each standard form once, so that two games are equal exactly when their ids are.
part meaning
part simplify_lemmas
part order
part simplify
part arithmetic_lemmas
part arithmetic
part writing_lemmas
part writing
part stop_lemmas, stops, outlines, thermograph_lemmas, thermographs, cooling_lemmas, cooling

import ./dyadic { Dyadic }
import ./hashing
import ./player { Player }
import ./simple { HeapSize, Simple }
import ./stamp
import ./wall { Wall }
import ../theory/composing
import ../theory/copying
import ../theory/games { Game, any_as_good, as_good, equal, negative, plus }
import ../theory/measures { Scale, Tax }
import ../theory/notation
import ../theory/numbers { Name, toward }
import ../theory/standard

// The position of a standard form in its Store.
pub type Id = u32

// The positions that each player can move to.
pub data Form { left: List<Id>, right: List<Id> }

pub fn Form.moves(self, player: Player) -> [Id] {
  match player {
    :left => @left
    :right => @right
  }
}

// A standard form. It's only kept as moves if it isn't a number plus a heap.
pub type Node = simple(Simple) | form(Form)

pub type Store {
  pub readonly nodes: List<Node> = [],
  // For each node, a hash of it and all those before it.
  pub readonly stamps: List<u64> = [],
  stops: List<Stops> = [],
  ids: Map<Node, Id> = Map(),
  // For each pair that has been compared, whether the first is at least as good for Left.
  comparisons: Map<(Id, Id), Bool> = Map(),
  sums: Map<(Id, Id), Id> = Map(),
  negatives: Map<Id, Id> = Map(),
  outlines: Map<Id, Outline> = Map(),
  thermographs: Map<Id, Thermograph> = Map(),
  // The tree that each node stands for.
  games: ProofOnly<List<Game>> = proof_only([]),
}
  claim @games.size == @nodes.size and @stamps.size == @nodes.size and @stops.size == @nodes.size
  claim every id in 0..@nodes.size { describes(@games, @nodes[id], @games[id]) }
  // No two ids stand for equal games.
  claim are_distinct(@games)
  claim every id, node in @nodes { @ids.get(node) is some(found) and found == id }
  claim every node, id in @ids { id < @nodes.size and @nodes[id] == node }
  // What's remembered is right.
  claim every pair, answer in @comparisons {
    max(pair.0, pair.1) < @games.size and answer == as_good(:left, @games[pair.0], @games[pair.1])
  }
  claim every pair, sum in @sums {
    max(pair.0, pair.1) < @games.size
      and sum < @games.size
      and equal(@games[sum], plus(@games[pair.0], @games[pair.1]))
  }
  claim every id, mirror in @negatives {
    max(id, mirror) < @games.size and equal(@games[mirror], negative(@games[id]))
  }
  claim every id, found in @stops { found.describe(@nodes, @games[id]) }
  claim every id, found in @thermographs { id < @games.size and found.describes(@games[id]) }
  claim every method { @extends(old self) }

pub fn Store.new() -> Store { Store {} }

pub fn Store.id_of(edit self, take simple: Simple) -> Id {
  claim @has(result) and @game(result) == simple.game()

  @intern(:simple(simple))
}

fn Store.is_number(self, id: Id) -> Bool { @nodes[id] is :simple(simple) and simple.heap == 0 }

fn Store.is_zero(self, id: Id) -> Bool {
  proved require @has(id)
  claim if result { @game(id) == Game {} }

  proof @node_facts(id)
  @nodes[id] is :simple(Simple { number, heap: 0 }) and number.is_zero()
}

// The moves that a player has in a standard form.
pub fn Store.moves(edit self, id: Id, player: Player) -> List<Id> {
  proved require @has(id)
  claim @has_all(result) and @games_of(result) == (old self).game(id).moves(player)

  proof @node_facts(id)
  spec before = self
  match @nodes[id] {
    :form(form) => form.moves(player)
    :simple(simple) => {
      var ids = List<Id>()
      moves = simple.moves(player)
      for at, move in moves {
        invariant @extends(before) and ids.size == at
        invariant every i, made in ids { @has(made) and @game(made) == moves[i].game() }

        ids.push(@id_of(move))
      }

      ids
    }
  }
}

// Roughly how many positions a sum has to play out in this game. Sums are remembered, so a position
// counts once however many ways lead to it, and a heap counts once more for each smaller heap.
pub fn Store.cost_to_add(self, id: Id) -> i128 {
  var cost: i128 = 0, seen = Set<Id>(), waiting = [id].list()
  while waiting.pop() is some(next) {
    if seen.has(next) { continue }
    seen.add(next)
    cost += 1
    match @nodes[next] {
      :simple(simple) => cost += simple.heap
      :form(form) => waiting += form.left + form.right
    }
  }

  cost
}

// Whether the product of these games' sizes is within a limit. A size is as README.md defines it:
// the number of positions in the tree of moves, as far as the numbers, with every repeat counted.
pub fn Store.is_size_product_within(self, ids: [Id], limit: u32) -> Bool {
  var room = Int(limit)
  for id in ids {
    var size = 0, waiting = [id].list()
    while waiting.pop() is some(next) {
      match @nodes[next] {
        // A heap has the tree of the next smaller heap, and a move to that heap for each player. So
        // each counter triples the size, which is 1 for a plain number.
        :simple(simple) => size += Int(3).checked_pow(simple.heap) else return false
        :form(form) => {
          size += 1
          waiting += form.left + form.right
        }
      }

      if size > room { return false }
    }

    room /= size
  }

  true
}

// Returns the id of a standard form, and adds the form if it's new.
fn Store.intern(edit self, take node: Node) -> Id {
  proved require describes(@games, node, node_game(@games, node))
  claim @has(result) and @game(result) == node_game(old @games, node)

  if @ids.get(node) is some(known) { return known }

  spec game = node_game(@games, node)
  proof {
    prove every at, other in @games { not equal(game, other) } by {
      same_node(@games, node, game, @nodes[at], other)
    }

    prove every at, other in @games { describes(@games + [game], @nodes[at], other) } by {
      still_describes(@games, game, @nodes[at], other)
    }
  }

  id = Id(@nodes.size)
  @stops.push(@stops_of(id, node))
  @ids[node] = id
  @stamps.push(stamp.after(@stamps.last() else 0, node))
  @nodes.push(node)
  @games = proof_only(@games + [game])
  id
}
