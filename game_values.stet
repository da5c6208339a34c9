// Conway's values for two-player games without chance, where the player left without a move loses.

pub module

part regions
part exploring
part pairs
part winning_move
part measuring
part margin
part best_move
part meaning
part pair_lemmas
part estimate_lemmas
part margin_lemmas
part best_move_lemmas

import ./core/dyadic
import ./core/player as players
import ./core/simple { Simple }
import ./core/store { Form, Id, Store }
import ./theory/boards { board }
import ./theory/charts { Line, follow, follow_unsplit }
import ./theory/composing { are_equal }
import ./theory/games { as_good, equal, negative, plus, wins_moving_first }
import ./theory/measures { Tax }
import ./theory/numbers
import ./theory/pairing
import ./theory/standard

pub type Player = players.Player
pub type Dyadic = dyadic.Dyadic
pub type HeapSize = simple.HeapSize

// What a game is worth. Two values from one Table are `==` exactly when their games are equal.
// A value is a handle, and only works with the Table that made it.
pub type Value { id: Id, stamp: u64 }

pub Value is Equal

// How one game compares with another, from Left's side. Games are incomparable if the better one
// depends on what else is being played.
pub type Comparison = less | equal | greater | incomparable

// Who wins against best play.
pub type Outcome = left_wins | right_wins | first_player_wins | second_player_wins

// Makes values and works with them. It remembers what it has worked out, so use one for all the
// regions of a game.
pub type Table { store: Store }
  // A value never changes its meaning.
  claim every pub method { @extends(old self) }

pub fn Table.new() -> Table { Table { store: Store.new() } }

// Whether a value came from this table. Every other method panics on one that didn't, rather than
// answer for some other game, so each one claims that the table had the values that it was given.
// It goes by a 64-bit hash.
pub fn Table.has(self, value: Value) -> Bool { @store.stamps.get(value.id) == value.stamp }

fn Table.id(self, value: Value) -> Id {
  if not @has(value) { panic("this Value came from another Table") }
  value.id
}

// A call checks its values before it makes any, since it might make one of those very values.
fn Table.check(self, values: [Value]) {
  claim @has_all(values)

  for value in values { _ = @id(value) }
}

fn Table.value(self, id: Id) -> Value { Value { id, stamp: @store.stamps[id] } }

// The value of the game in which nobody can move.
pub fn Table.zero(edit self) -> Value {
  claim @has(result) and @game(result) == Game {}

  @integer(0)
}

// The value of `n` spare moves for Left, or for Right if it's negative.
pub fn Table.integer(edit self, n: Int) -> Value {
  claim @has(result) and @game(result) == numbers.number(n, 0)

  @number(Dyadic.from_int(n))
}

pub fn Table.number(edit self, take number: Dyadic) -> Value {
  claim @has(result) and @game(result) == number_game(number)

  @value(@store.id_of(Simple { number }))
}

// The value of a Nim heap, from which either player may take any number of counters.
pub fn Table.heap(edit self, size: HeapSize) -> Value {
  claim @has(result) and @game(result) == heap_game(size)

  @value(@store.id_of(Simple { number: Dyadic.from_int(0), heap: size }))
}

// The value of the game in which Left can move to any of `left`, and Right to any of `right`.
pub fn Table.value_of(edit self, left: [Value], right: [Value]) -> Value {
  claim (old self).has_all(left) and (old self).has_all(right)
  claim @has(result) and equal(@game(result), (old self).game_of(left, right))

  form = Form { left: left.map(value => @id(value)), right: right.map(value => @id(value)) }
  @value(@store.simplify(form))
}

// The value of two games played side by side, where each turn is a move in one of them.
pub fn Table.add(edit self, a: Value, b: Value) -> Value {
  claim (old self).has(a) and (old self).has(b)
  claim @has(result) and equal(@game(result), plus(@game(a), @game(b)))

  @value(@store.add(@id(a), @id(b)))
}

pub fn Table.sum(edit self, values: [Value]) -> Value {
  spec given = (old self).games_of(values)
  claim (old self).has_all(values)
  claim @has(result) and equal(@game(result), board(given))

  @check(values)

  // Numbers and heaps add up at once. Other games can grow a vast sum before their negatives come.
  if values.all(value => @store.nodes[value.id] is :simple(_)) { return @sum_in_order(values) }
  uncancelled = @cancel_pairs(values)
  spec whole = board(@games_of(uncancelled))
  total = @sum_in_order(uncancelled)
  proof games.equal_through(@game(total), whole, board(given))
  total
}

// Looks for no pairs, so it suits values that have none left, or that are quick to add anyway.
fn Table.sum_in_order(edit self, values: [Value]) -> Value {
  proved require @has_all(values)
  spec given = (old self).games_of(values)
  claim @extends(old self) and @has(result) and equal(@game(result), board(given))

  spec before = self
  var total = @zero()
  for at, value in values {
    invariant @extends(before) and @has(total) and equal(@game(total), board(given[..at]))

    sum = @add(total, value)
    proof games.reflexive(given[at])
    proof boards.adds_region(given, at, @game(total), given[at], @game(sum))
    total = sum
  }

  total
}

// The value of the same game with the players' roles swapped.
pub fn Table.negate(edit self, value: Value) -> Value {
  claim (old self).has(value)
  claim @has(result) and equal(@game(result), negative(@game(value)))

  @value(@store.negate(@id(value)))
}

pub fn Table.subtract(edit self, a: Value, b: Value) -> Value {
  claim (old self).has(a) and (old self).has(b)
  claim @has(result) and equal(@game(result), plus(@game(a), negative(@game(b))))

  @check([a, b])
  negated = @negate(b)
  difference = @add(a, negated)
  proof {
    games.reflexive(@game(a))
    games.equal_sums(@game(a), @game(negated), @game(a), negative(@game(b)))
    games.equal_through(
      @game(difference),
      plus(@game(a), @game(negated)),
      plus(@game(a), negative(@game(b))),
    )
  }

  difference
}

pub fn Table.compare(edit self, a: Value, b: Value) -> Comparison {
  claim (old self).has(a) and (old self).has(b)
  claim (result is :greater | :equal) == as_good(:left, @game(a), @game(b))
  claim (result is :less | :equal) == as_good(:right, @game(a), @game(b))

  if @id(a) == @id(b) {
    proof games.reflexive(@game(a))
    return :equal
  }

  if @is_as_good(:left, a, b) { return :greater }
  if @is_as_good(:right, a, b) { :less } else { :incomparable }
}

// Whether the player would do at least as well with `a` as with `b`, whatever else is being played.
pub fn Table.is_as_good(edit self, player: Player, a: Value, b: Value) -> Bool {
  claim (old self).has(a) and (old self).has(b)
  claim result == as_good(player, @game(a), @game(b))

  @store.is_as_good(player, @id(a), @id(b))
}

pub fn Table.outcome(edit self, value: Value) -> Outcome {
  claim (old self).has(value)
  claim (result is :left_wins | :first_player_wins) == wins_moving_first(:left, @game(value))
  claim (result is :right_wins | :first_player_wins) == wins_moving_first(:right, @game(value))

  @check([value])
  comparison = @compare(value, @zero())
  proof games.zero_decides(:left, @game(value))
  proof games.zero_decides(:right, @game(value))
  match comparison {
    :greater => :left_wins
    :less => :right_wins
    :incomparable => :first_player_wins
    :equal => :second_player_wins
  }
}

// The values that a player can move to in the standard form, in no particular order.
pub fn Table.options(edit self, value: Value, player: Player) -> List<Value> {
  claim (old self).has(value)
  claim @has_all(result) and @games_of(result) == @game(value).moves(player)

  @store.moves(@id(value), player).map(id => @value(id))
}

// The number that a value equals, if there is one.
pub fn Table.as_number(self, value: Value) -> Dyadic? {
  claim @has(value)
  claim if result is some(found) { @game(value) == number_game(found) }
  claim every candidate: Dyadic {
    if equal(@game(value), number_game(candidate)) { result == candidate }
  }

  proof if @has(value) { @numbers_are_recognized(value) }
  :simple(Simple { number, heap: 0 }) = @store.nodes[@id(value)] else return none
  number
}

// The size of the Nim heap that a value equals, if there is one. Zero is the empty heap.
pub fn Table.as_heap(self, value: Value) -> HeapSize? {
  claim @has(value)
  claim if result is some(size) { @game(value) == heap_game(size) }
  claim every size: HeapSize {
    if equal(@game(value), heap_game(size)) { result == size }
  }

  proof if @has(value) { @heaps_are_recognized(value) }
  :simple(Simple { number, heap }) = @store.nodes[@id(value)] else return none
  if number.is_zero() { heap } else { none }
}

// Writes the standard form, as in 3/4, *2, 1* or {2|{0|*}}. Each player's options are sorted as
// text, so equal games are written alike in any table.
pub fn Table.text(self, value: Value) -> Text {
  claim @has(value)
  claim result == @spelling(value)

  @store.text(@id(value))
}
