// Says who's ahead in an endgame, by how much, and where it's urgent to play.
part of game_values

// The score if this player moves first, and both play for the best one until a number is left.
pub fn Table.stop(edit self, value: Value, player: Player) -> Dyadic {
  claim (old self).has(value)

  @store.stop(@id(value), player)
}

// What a game is worth on average: its stop, once it has been cooled by its temperature.
pub fn Table.mean(edit self, value: Value) -> Dyadic {
  claim (old self).has(value)

  @store.thermograph(@id(value)).mean()
}

// How urgent a game is: the least cooling that makes its two stops equal. A number has none, and so
// is less urgent than a heap, whose temperature is 0.
pub fn Table.temperature(edit self, value: Value) -> Dyadic? {
  claim (old self).has(value)

  @store.thermograph(@id(value)).temperature
}

// A game can't be cooled by less than nothing.
pub data NegativeCooling { amount: Dyadic }

pub NegativeCooling is Shown {
  fn text(self) -> Text { "can't cool a game by {@amount}, which is negative" }
}

// The value of the same game if each move cost its player `amount`. That's just the mean, once the
// amount is more than the temperature.
pub fn Table.cool(edit self, value: Value, amount: Dyadic) -> Value fails NegativeCooling {
  claim (old self).has(value)

  id = @id(value)
  if amount.numerator.sign() < 0 { fail NegativeCooling { amount } }
  @value(@store.cool(id, amount))
}
