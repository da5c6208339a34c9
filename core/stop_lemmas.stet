// What a stop that's been found means, and why the search finds it.
part of store

// Whether `stop` is the player's stop in a standard form.
pub spec fn is_stop(stop: Dyadic, player: Player, game: Game) -> Bool {
  opaque

  stop.exponent < game.size() and every scale: Scale {
    if scale.resolves(game) { stop.units(scale) == scale.stop(player, game) }
  }
}

spec fn Stops.describe(self, nodes: [Node], game: Game) -> Bool {
  ends_play(nodes.get(@left), :left, game) and ends_play(nodes.get(@right), :right, game)
}

spec fn ends_play(node: Node?, player: Player, game: Game) -> Bool {
  node is some(:simple(end)) and is_stop(end.number, player, game)
}

// Whether `best` is the opponent's stop after one of the moves, and no move leaves a better one.
pub spec fn is_best_stop(best: Dyadic, player: Player, moves: [Game]) -> Bool {
  opaque

  (any move in moves { is_stop(best, player.opponent(), move) }) and every scale: Scale {
    if moves.all(move => scale.resolves(move)) {
      every move in moves {
        toward(player, scale.stop(player.opponent(), move)) <= toward(player, best.units(scale))
      }
    }
  }
}

// Which of the moves leaves the best stop.
pub spec fn leader(best: Dyadic, player: Player, moves: [Game]) -> Int {
  opaque

  claim if is_best_stop(best, player, moves) {
    0 <= result < moves.size and is_stop(best, player.opponent(), moves[result])
  }

  moves.find_where(move => is_stop(best, player.opponent(), move)) else 0
}

proof fn stop_of_simple(named: Simple, player: Player) {
  claim is_stop(named.number, player, named.game())

  numbers.digits_are_few(named.name())
  prove every scale: Scale {
    if scale.resolves(named.game()) {
      named.number.units(scale) == scale.stop(player, named.game())
    }
  } by {
    numbers.rescaled(named.name(), scale.digits)
    measures.stop_of_name(scale, player, named.name().at(scale.digits))
  }
}

proof fn best_stop_grows(player: Player, best: Dyadic?, moves: [Game], stop: Dyadic, move: Game) {
  require is_stop(stop, player.opponent(), move)
  require if best is some(rival) { is_best_stop(rival, player, moves) } else { moves.size == 0 }

  spec kept = if best is some(rival) and not stop.is_better(player, rival) { rival } else { stop }
  claim is_best_stop(kept, player, moves + [move])
}

proof fn stop_of_form(best: Dyadic, player: Player, game: Game) {
  require not numbers.is_simple(game), is_best_stop(best, player, game.moves(player))
  claim is_stop(best, player, game)

  prove best.exponent < game.size()
  prove every scale: Scale {
    if scale.resolves(game) { best.units(scale) == scale.stop(player, game) }
  } by {
    scale.is_not_simple(game)
  }
}

// A stop is also the score of any game that equals its own.
pub proof fn stop_is_score(stop: Dyadic, player: Player, game: Game, other: Game, scale: Scale) {
  require is_stop(stop, player, game), equal(game, other), scale.resolves(game)
  claim stop.fits(scale) and stop.units(scale) % 4 == 0
  claim stop.units(scale) == scale.stop(player, game)
  claim stop.units(scale) == scale.score(player, other)

  stop.has_spare_digits(scale)
  scale.stop_is_near_edge(player, game)
  scale.same_edge(player, game, other)
}

// A game that's as good as another scores as well, whoever moves first.
proof fn Store.stops_follow_order(self, player: Player, game: Id, other: Id, first: Player) {
  require @has(game), @has(other)
  claim if @stored_stop(other, first).is_better(player, @stored_stop(game, first)) {
    not as_good(player, @game(game), @game(other))
  }

  (a, b) = (@game(game), @game(other))
  scale = Scale { digits: a.size() + b.size() }
  games.reflexive(a)
  stop_is_score(@stored_stop(game, first), first, a, a, scale)
  stop_is_score(@stored_stop(other, first), first, b, b, scale)
  scale.stops_follow_order(player, a, b, first)
}

// A game is the better one if it scores more even without the first move than the other does with
// it.
proof fn Store.order_follows_stops(self, player: Player, game: Id, other: Id) {
  require @has(game), @has(other)
  claim if @stored_stop(game, player.opponent()).is_better(player, @stored_stop(other, player)) {
    as_good(player, @game(game), @game(other))
  }

  (a, b) = (@game(game), @game(other))
  scale = Scale { digits: a.size() + b.size() }
  games.reflexive(a)
  stop_is_score(@stored_stop(game, player.opponent()), player.opponent(), a, a, scale)
  stop_is_score(@stored_stop(other, player), player, b, b, scale)
  scale.order_follows_stops(player, a, b)
}
