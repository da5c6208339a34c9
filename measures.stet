// Says who's ahead in an endgame, by how much, and where it's urgent to play.
part of game_values

// The score if this player moves first, and both play for the best one until a number is left.
pub fn Table.stop(edit self, value: Value, player: Player) -> Dyadic {
  claim (old self).has(value)

  @store.stop(@id(value), player)
}

// What a game is worth on average: its stop, once it has been cooled by its temperature.
pub fn Table.mean(edit self, value: Value) -> Dyadic {
  claim (old self).has(value)

  @store.thermograph(@id(value)).mean()
}

// How urgent a game is: the least cooling that makes its two stops equal. A number has none, and so
// is less urgent than a heap, whose temperature is 0.
pub fn Table.temperature(edit self, value: Value) -> Dyadic? {
  claim (old self).has(value)

  @store.thermograph(@id(value)).temperature
}
