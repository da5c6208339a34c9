// Says who's ahead in an endgame, by how much, and where it's urgent to play.
part of game_values

// The score if this player moves first, and both play for the best one until a number is left.
pub fn Table.stop(edit self, value: Value, player: Player) -> Dyadic {
  claim (old self).has(value)

  @store.stop(@id(value), player)
}
