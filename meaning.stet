// What a Table's values stand for, in the terms that its claims use. None of this is compiled.
part of game_values

// A game as the whole tree of its moves.
pub type Game = games.Game

// Units in which to count the measures of an endgame.
pub type Scale = measures.Scale

// Positions with their moves and their trees.
pub type Listing<Position> = charts.Listing<Position>
pub type Chart<Position: Key> = charts.Chart<Position>

// The tree of a value's standard form.
pub spec fn Table.game(self, value: Value) -> Game { @store.game(value.id) }

// The text of a value's standard form, as theory/notation.stet defines it.
pub spec fn Table.spelling(self, value: Value) -> [u8] { @store.spelling(value.id) }

pub spec fn Table.games_of(self, values: [Value]) -> [Game] { values.map(value => @game(value)) }

pub spec fn Table.game_of(self, left: [Value], right: [Value]) -> Game {
  Game { left: @games_of(left), right: @games_of(right) }
}

pub spec fn Table.has_all(self, values: [Value]) -> Bool {
  every value in values { @has(value) }
}

// The trees of a board's regions, each with all the moves that were listed for it.
pub spec fn Table.regions_of(self, regions: [Region]) -> [Game] {
  regions.map(region => @game_of(region.left, region.right))
}

pub spec fn Table.has_region(self, region: Region) -> Bool {
  @has_all(region.left) and @has_all(region.right)
}

// Whether each of the region's values equals the tree of that move, in the order listed.
pub spec fn Table.is_region_of(self, region: Region, tree: Game) -> Bool {
  @has_region(region)
    and are_equal(@games_of(region.left), tree.left)
    and are_equal(@games_of(region.right), tree.right)
}

// Whether this is the region that begins at `start`, by a valid chart.
pub spec fn Table.stands_for<Position: Key>(
  self,
  region: Region,
  chart: Chart<Position>,
  start: Position,
) -> Bool {
  chart.is_valid() and chart.has(start) and @is_region_of(region, chart.tree(start))
}

// Whether each of these positions has been given the value of its tree.
spec fn Table.agrees_with<Position: Key>(
  self,
  chart: Chart<Position>,
  values: Map<Position, Value>,
) -> Bool {
  every position, value in values {
    chart.has(position) and @has(value) and equal(@game(value), chart.tree(position))
  }
}

spec fn Visit.listing(self) -> Listing<Position> {
  Listing { position: @position, left: @left, right: @right }
}

spec fn Visit.awaits_own_parts<Position: Key + Owned>(self) -> Bool {
  every next in @unexplored { @listing().leads_to(next) }
}

// Whether `path` describes the visits in `line`, and then the latest one.
spec fn are_listings_of<Position: Key + Owned>(
  path: [Listing<Position>],
  line: [Visit<Position>],
  latest: Visit<Position>,
) -> Bool {
  path.size == line.size + 1
    and path[line.size] == latest.listing()
    and latest.awaits_own_parts()
    and every at, visit in line { path[at] == visit.listing() and visit.awaits_own_parts() }
}

// Whether this table has all the values of the earlier one, with the same meanings.
pub spec fn Table.extends(self, earlier: Table) -> Bool { @store.extends(earlier.store) }

// A scale that has more digits than this resolves every one of the table's values.
pub spec fn Table.extent(self) -> Int { @store.extent() }

pub spec fn number_game(number: Dyadic) -> Game {
  numbers.number(number.numerator.value(), number.exponent)
}

pub spec fn heap_game(size: HeapSize) -> Game { numbers.simple(0, 0, size) }

internal proof fn Table.keeps_region(self, earlier: Table, region: Region) {
  require @extends(earlier), earlier.has_region(region)
  claim @has_region(region)
    and @game_of(region.left, region.right) == earlier.game_of(region.left, region.right)
}

internal proof fn Table.keeps_regions(self, earlier: Table, regions: [Region]) {
  require @extends(earlier), every region in regions { earlier.has_region(region) }
  claim every region in regions { @has_region(region) }
  claim @regions_of(regions) == earlier.regions_of(regions)
}

// Equal games have the same value, and unequal games never do.
pub proof fn Table.values_are_unique(self, a: Value, b: Value) {
  require @has(a), @has(b)
  claim (a == b) == equal(@game(a), @game(b))

  @store.ids_are_unique(a.id, b.id)
}

// Equal games are written alike and unequal games never are, in one table or in two.
pub proof fn Table.texts_are_unique(self, value: Value, other: Table, other_value: Value) {
  require @has(value), other.has(other_value)
  claim (@spelling(value) == other.spelling(other_value))
    == equal(@game(value), other.game(other_value))

  if @spelling(value) == other.spelling(other_value) {
    @store.equal_if_written_alike(value.id, other.store, other_value.id)
  } else if equal(@game(value), other.game(other_value)) {
    @store.written_alike_if_equal(value.id, other.store, other_value.id)
  }
}

// No value has a dominated or a reversible move.
pub proof fn Table.values_are_standard(self, value: Value) {
  require @has(value)
  claim standard.is_standard(@game(value))

  @store.node_facts(value.id)
}

proof fn Table.numbers_are_recognized(self, value: Value) {
  require @has(value)

  spec node = @store.nodes[value.id]
  claim if node is :simple(Simple { number, heap: 0 }) { @game(value) == number_game(number) }
  claim every number: Dyadic {
    if equal(@game(value), number_game(number)) { node == :simple(Simple { number }) }
  }

  prove every number: Dyadic {
    numbers.simple(number.numerator.value(), number.exponent, 0) == number_game(number)
      and if equal(@game(value), number_game(number)) { node == :simple(Simple { number }) }
  } by {
    @store.is_recognized(value.id, number, 0)
  }
}

proof fn Table.heaps_are_recognized(self, value: Value) {
  require @has(value)

  spec node = @store.nodes[value.id]
  claim if node is :simple(named) and named.number.is_zero() {
    @game(value) == heap_game(named.heap)
  }

  claim every size: HeapSize {
    if equal(@game(value), heap_game(size)) {
      node is :simple(named) and named.number.is_zero() and named.heap == size
    }
  }

  prove every size: HeapSize {
    if equal(@game(value), heap_game(size)) {
      node is :simple(named) and named.number.is_zero() and named.heap == size
    }
  } by {
    @store.is_recognized(value.id, Dyadic.from_int(0), size)
  }
}
