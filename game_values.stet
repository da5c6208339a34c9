// Conway's values for two-player games without chance, where the player left without a move loses.

pub module

import ./core/dyadic
import ./core/player as players
import ./core/store { Form, Id, Store }

pub type Player = players.Player
pub type Dyadic = dyadic.Dyadic

// What a game is worth. Two values from one Table are `==` exactly when their games are equal.
pub type Value { id: Id }

pub Value is Equal

// How one game compares with another, from Left's side. Games are incomparable if the better one
// depends on what else is being played.
pub type Comparison = less | equal | greater | incomparable

// Who wins against best play.
pub type Outcome = left_wins | right_wins | first_player_wins | second_player_wins

// Makes values and works with them. It remembers what it has worked out, so use one for all the
// regions of a game.
pub type Table { store: Store }

pub fn Table.new() -> Table { Table { store: Store.new() } }

// The value of the game in which nobody can move.
pub fn Table.zero(edit self) -> Value { @value_of([], []) }

// The value of the game in which Left can move to any of `left`, and Right to any of `right`.
pub fn Table.value_of(edit self, left: [Value], right: [Value]) -> Value {
  form = Form { left: left.map(value => value.id), right: right.map(value => value.id) }
  Value { id: @store.simplify(form) }
}

pub fn Table.compare(edit self, a: Value, b: Value) -> Comparison {
  if a == b { return :equal }
  if @store.is_as_good(:left, a.id, b.id) { return :greater }
  if @store.is_as_good(:right, a.id, b.id) { :less } else { :incomparable }
}

pub fn Table.outcome(edit self, value: Value) -> Outcome {
  match @compare(value, @zero()) {
    :greater => :left_wins
    :less => :right_wins
    :incomparable => :first_player_wins
    :equal => :second_player_wins
  }
}

// The values that a player can move to in the standard form, in no particular order.
pub fn Table.options(edit self, value: Value, player: Player) -> List<Value> {
  @store.moves(value.id, player).map(id => Value { id })
}
