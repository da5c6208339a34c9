// Finds the score that a game comes to.
part of store

// The number at which play stops, if this player moves first and both play for the best score.
pub fn Store.stop(edit self, id: Id, player: Player) -> Dyadic {
  proved require @has(id)
  claim is_stop(result, player, (old self).game(id))

  if @nodes[id] is :simple(simple) {
    proof stop_of_simple(simple, player)
    return simple.number
  }

  if @stops.get((id, player)) is some(known) { return known }

  // allow(may-not-terminate): each level makes a move in a finite game.
  stop = @best_stop(@moves(id, player), player) else panic("only a number can lack a move")
  proof stop_of_form(stop, player, @game(id))
  @stops[(id, player)] = stop
  stop
}

// The best score that the player can get by one of these moves, with the opponent to move next.
pub fn Store.best_stop(edit self, moves: [Id], player: Player) -> Dyadic? {
  proved require @has_all(moves)
  spec given = (old self).games_of(moves)
  claim if result is some(best) { is_best_stop(best, player, given) } else { moves.size == 0 }

  spec before = self
  var best: Dyadic? = none
  for at, move in moves {
    invariant @extends(before)

    stop = @stop(move, player.opponent())
    proof best_stop_grows(player, best, given[..at], stop, given[at])
    if best is some(rival) and not stop.is_better(player, rival) { continue }
    best = stop
  }

  best
}

// Whether a number is as good for the player as a game, if the game's stop is known and settles it.
// Otherwise the comparison would walk the game again for each new number.
fn Store.settled_by_stop(self, player: Player, number: Id, game: Id) -> Bool? {
  proved require @has(number), @has(game)
  claim if result is some(answer) { answer == as_good(player, @game(number), @game(game)) }

  :simple(Simple { number: offered, heap: 0 }) = @nodes[number] else return none
  stop = try @stops.get((game, player))
  order = offered.compare(stop)
  proof {
    scale = Scale { digits: @game(game).size() + offered.exponent + 1 }
    @node_facts(number)
    offered.is_on_scale(scale)
    scale.stop_is_near_edge(player, @game(game))
    scale.edge_decides(player, @game(game), offered.units(scale))
  }

  if order == 0 { none } else { order == player.sign() }
}
