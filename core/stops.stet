// Finds the score that a game comes to.
part of store

// The number at which play stops, if this player moves first and both play for the best score.
pub fn Store.stop(edit self, id: Id, player: Player) -> Dyadic {
  proved require @has(id)

  if @nodes[id] is :simple(simple) { return simple.number }
  if @stops.get((id, player)) is some(known) { return known }

  // allow(may-not-terminate): each level makes a move in a finite game.
  stop = @best_stop(@moves(id, player), player) else panic("only a number can lack a move")
  @stops[(id, player)] = stop
  stop
}

// The best score that the player can get by one of these moves, with the opponent to move next.
pub fn Store.best_stop(edit self, moves: [Id], player: Player) -> Dyadic? {
  proved require @has_all(moves)

  var best: Dyadic? = none
  for move in moves {
    stop = @stop(move, player.opponent())
    if best is some(rival) and not stop.is_better(player, rival) { continue }
    best = stop
  }

  best
}
