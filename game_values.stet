// Conway's values for two-player games without chance, where the player left without a move loses.

pub module

part regions

import ./core/dyadic
import ./core/player as players
import ./core/simple { Simple }
import ./core/store { Form, Id, Store }

pub type Player = players.Player
pub type Dyadic = dyadic.Dyadic
pub type HeapSize = simple.HeapSize

// What a game is worth. Two values from one Table are `==` exactly when their games are equal.
// A value is a handle, and only works with the Table that made it.
pub type Value { id: Id, stamp: u64 }

pub Value is Equal

// How one game compares with another, from Left's side. Games are incomparable if the better one
// depends on what else is being played.
pub type Comparison = less | equal | greater | incomparable

// Who wins against best play.
pub type Outcome = left_wins | right_wins | first_player_wins | second_player_wins

// Makes values and works with them. It remembers what it has worked out, so use one for all the
// regions of a game.
pub type Table { store: Store }

pub fn Table.new() -> Table { Table { store: Store.new() } }

// Whether a value came from this table. Every other method panics on one that didn't, rather than
// answer for some other game. It goes by a 64-bit hash.
pub fn Table.has(self, value: Value) -> Bool { @store.stamps.get(value.id) == value.stamp }

fn Table.id(self, value: Value) -> Id {
  if not @has(value) { panic("this Value came from another Table") }
  value.id
}

fn Table.value(self, id: Id) -> Value { Value { id, stamp: @store.stamps[id] } }

// The value of the game in which nobody can move.
pub fn Table.zero(edit self) -> Value { @integer(0) }

// The value of `n` spare moves for Left, or for Right if it's negative.
pub fn Table.integer(edit self, n: Int) -> Value { @number(Dyadic.from_int(n)) }

pub fn Table.number(edit self, take number: Dyadic) -> Value {
  @value(@store.id_of(Simple { number }))
}

// The value of a Nim heap, from which either player may take any number of counters.
pub fn Table.heap(edit self, size: HeapSize) -> Value {
  @value(@store.id_of(Simple { number: Dyadic.from_int(0), heap: size }))
}

// The value of the game in which Left can move to any of `left`, and Right to any of `right`.
pub fn Table.value_of(edit self, left: [Value], right: [Value]) -> Value {
  form = Form { left: left.map(value => @id(value)), right: right.map(value => @id(value)) }
  @value(@store.simplify(form))
}

// The value of two games played side by side, where each turn is a move in one of them.
pub fn Table.add(edit self, a: Value, b: Value) -> Value { @value(@store.add(@id(a), @id(b))) }

pub fn Table.sum(edit self, values: [Value]) -> Value {
  var total = @zero()
  for value in values { total = @add(total, value) }
  total
}

// The value of the same game with the players' roles swapped.
pub fn Table.negate(edit self, value: Value) -> Value { @value(@store.negate(@id(value))) }

pub fn Table.subtract(edit self, a: Value, b: Value) -> Value { @add(a, @negate(b)) }

pub fn Table.compare(edit self, a: Value, b: Value) -> Comparison {
  if @id(a) == @id(b) { return :equal }
  if @is_as_good(:left, a, b) { return :greater }
  if @is_as_good(:right, a, b) { :less } else { :incomparable }
}

// Whether the player would do at least as well with `a` as with `b`, whatever else is being played.
pub fn Table.is_as_good(edit self, player: Player, a: Value, b: Value) -> Bool {
  @store.is_as_good(player, @id(a), @id(b))
}

pub fn Table.outcome(edit self, value: Value) -> Outcome {
  match @compare(value, @zero()) {
    :greater => :left_wins
    :less => :right_wins
    :incomparable => :first_player_wins
    :equal => :second_player_wins
  }
}

// The values that a player can move to in the standard form, in no particular order.
pub fn Table.options(edit self, value: Value, player: Player) -> List<Value> {
  @store.moves(@id(value), player).map(id => @value(id))
}

// The number that a value equals, if there is one.
pub fn Table.as_number(self, value: Value) -> Dyadic? {
  :simple(Simple { number, heap: 0 }) = @store.nodes[@id(value)] else return none
  number
}

// The size of the Nim heap that a value equals, if there is one. Zero is the empty heap.
pub fn Table.as_heap(self, value: Value) -> HeapSize? {
  :simple(Simple { number, heap }) = @store.nodes[@id(value)] else return none
  if number.is_zero() { heap } else { none }
}

// Writes the standard form, as in 3/4, *2, 1* or {2|{0|*}}. Each player's options are sorted as
// text, so equal games are written alike in any table.
pub fn Table.text(self, value: Value) -> Text { text_of(@store, @id(value)) }

fn text_of(games: Store, id: Id) -> Text {
  match games.nodes[id] {
    :simple(named) => "{named}"
    :form(form) => "\{{list_of(games, form.left)}|{list_of(games, form.right)}}"
  }
}

fn list_of(games: Store, ids: [Id]) -> Text { ids.map(id => text_of(games, id)).sorted().join(",") }
