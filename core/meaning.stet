// What a store's ids stand for, in the terms that its claims use.
part of store

pub spec fn Store.has(self, id: Id) -> Bool { id < @games.size }

pub spec fn Store.has_all(self, ids: [Id]) -> Bool { are_within(@games, ids) }

pub spec fn Store.has_form(self, form: Form) -> Bool {
  @has_all(form.left) and @has_all(form.right)
}

pub spec fn Store.game(self, id: Id) -> Game { game_at(@games, id) }

pub spec fn Store.games_of(self, ids: [Id]) -> [Game] { games_at(@games, ids) }

pub spec fn Store.game_of(self, form: Form) -> Game { form_game(@games, form) }

// Every id of the earlier store still means the same.
pub spec fn Store.extends(self, earlier: Store) -> Bool {
  earlier.games.is_prefix_of(@games)
    and earlier.nodes.is_prefix_of(@nodes)
    and earlier.stamps.is_prefix_of(@stamps)
}

// The sizes of all the trees together. A scale with more digits than that resolves each of them.
pub spec fn Store.extent(self) -> Int { extent_of(@games) }

spec fn extent_of(trees: [Game]) -> Int {
  opaque

  claim result >= 0 and every tree in trees { tree.size() <= result }

  trees.sum(tree => tree.size())
}

proof fn extent_grows(earlier: [Game], later: [Game]) {
  about extent_of(earlier), extent_of(later)
  claim if earlier.is_prefix_of(later) { extent_of(earlier) <= extent_of(later) }
}

spec fn are_within(trees: [Game], ids: [Id]) -> Bool {
  every id in ids { id < trees.size }
}

spec fn game_at(trees: [Game], id: Id) -> Game { trees.get(id) else Game {} }

spec fn games_at(trees: [Game], ids: [Id]) -> [Game] { ids.map(id => game_at(trees, id)) }

proof fn games_are_kept(earlier: [Game], later: [Game], ids: [Id]) {
  about games_at(earlier, ids), games_at(later, ids)
  claim if earlier.is_prefix_of(later) and are_within(earlier, ids) {
    games_at(later, ids) == games_at(earlier, ids)
  }
}

spec fn form_game(trees: [Game], form: Form) -> Game {
  Game { left: games_at(trees, form.left), right: games_at(trees, form.right) }
}

spec fn node_game(trees: [Game], node: Node) -> Game {
  match node {
    :simple(named) => named.game()
    :form(form) => form_game(trees, form)
  }
}

spec fn is_ascending(ids: [Id]) -> Bool {
  every j in 0..ids.size {
    every i in 0..j { ids[i] < ids[j] }
  }
}

// Whether this node may be stored for the game.
spec fn describes(trees: [Game], node: Node, game: Game) -> Bool {
  opaque

  game == node_game(trees, node) and match node {
    :simple(_) => true
    :form(form) => are_within(trees, form.left)
      and are_within(trees, form.right)
      and is_ascending(form.left)
      and is_ascending(form.right)
      and standard.is_standard(game)
      and not numbers.is_simple(game)
  }
}

spec fn are_distinct(trees: [Game]) -> Bool {
  opaque

  every i, a in trees {
    every j, b in trees { i == j or not equal(a, b) }
  }
}

pub proof fn Store.ids_are_unique(self, a: Id, b: Id) {
  require @has(a), @has(b)
  claim (a == b) == equal(@game(a), @game(b))

  games.reflexive(@game(a))
}

// What a stored node says about its game.
pub proof fn Store.node_facts(self, id: Id) {
  require @has(id)
  claim standard.is_standard(@game(id))
  claim match @nodes[id] {
    :simple(named) => @game(id) == named.game()
    :form(form) =>
      @has_form(form) and @game(id) == @game_of(form) and not numbers.is_simple(@game(id))
  }

  if @nodes[id] is :simple(named) {
    standard.name_is_reduced(:left, named.name())
    standard.name_is_reduced(:right, named.name())
  }
}

proof fn still_describes(trees: [Game], added: Game, node: Node, game: Game) {
  require describes(trees, node, game)
  claim describes(trees + [added], node, game)
}

// Equal games are stored as the same node.
proof fn same_node(trees: [Game], a: Node, first: Game, b: Node, second: Game) {
  require are_distinct(trees), describes(trees, a, first), describes(trees, b, second)
  claim if equal(first, second) { a == b }

  if a is :simple(x) and b is :simple(y) { simple.is_unique(x, y) }
  if a is :form(x) and b is :form(y) and equal(first, second) {
    standard.same_moves(:left, first, second)
    same_ids(trees, x.left, y.left)
    same_ids(trees, x.right, y.right)
  }
}

proof fn same_ids(trees: [Game], a: [Id], b: [Id]) {
  require are_distinct(trees),
    are_within(trees, a),
    are_within(trees, b),
    is_ascending(a),
    is_ascending(b)
  require every move in games_at(trees, a) { standard.has_equal(games_at(trees, b), move) }
  require every move in games_at(trees, b) { standard.has_equal(games_at(trees, a), move) }
  claim a == b

  prove every at, id in a { b.has(id) } by {
    prove standard.has_equal(games_at(trees, b), games_at(trees, a)[at])
  }
}

// A game that equals a number plus a heap is stored as just that.
pub proof fn Store.is_recognized(self, id: Id, number: Dyadic, heap: HeapSize) {
  require @has(id)

  spec name = Name { n: number.numerator.value(), exponent: number.exponent, heap }
  claim if equal(@game(id), name.game()) { @nodes[id] == :simple(Simple { number, heap }) }

  if @nodes[id] is :simple(named) { simple.is_unique(named, Simple { number, heap }) }
}
