// Keeps each standard form once, so that two games are equal exactly when their ids are.
part order, simplify, arithmetic

import ./player { Player }
import ./simple { Simple }
import ./stamp

// The position of a standard form in its Store.
pub type Id = u32

// The positions that each player can move to.
pub data Form { left: List<Id>, right: List<Id> }

pub fn Form.moves(self, player: Player) -> [Id] {
  match player {
    :left => @left
    :right => @right
  }
}

// A standard form. It's only kept as moves if it isn't a number plus a heap.
pub type Node = simple(Simple) | form(Form)

pub type Store {
  pub readonly nodes: List<Node> = [],
  // For each node, a hash of it and all those before it.
  pub readonly stamps: List<u64> = [],
  ids: Map<Node, Id> = Map(),
  // For each pair that has been compared, whether the first is at least as good for Left.
  comparisons: Map<(Id, Id), Bool> = Map(),
  sums: Map<(Id, Id), Id> = Map(),
  negatives: Map<Id, Id> = Map(),
}

pub fn Store.new() -> Store { Store {} }

pub fn Store.id_of(edit self, take simple: Simple) -> Id { @intern(:simple(simple)) }

pub fn Store.is_number(self, id: Id) -> Bool { @nodes[id] is :simple(simple) and simple.heap == 0 }

// The moves that a player has in a standard form.
pub fn Store.moves(edit self, id: Id, player: Player) -> List<Id> {
  match @nodes[id] {
    :form(form) => form.moves(player)
    :simple(simple) => {
      var ids = List<Id>()
      for move in simple.moves(player) { ids.push(@id_of(move)) }
      ids
    }
  }
}

// Returns the id of a standard form, and adds the form if it's new.
fn Store.intern(edit self, take node: Node) -> Id {
  if @ids.get(node) is some(known) { return known }
  id = Id(@nodes.size)
  @ids[node] = id
  @stamps.push(stamp.after(@stamps.last() else 0, node))
  @nodes.push(node)
  id
}
