// The laws of Conway's order.
part of games

pub proof fn order_by_moves(player: Player, a: Game, b: Game) {
  claim as_good(player, a, b)
    == (not can_match(player.opponent(), a, b) and not can_match(player, b, a))
}

pub proof fn flips(player: Player, a: Game, b: Game) {
  about as_good(player, a, b)
  claim as_good(player, a, b) == as_good(player.opponent(), b, a)
}

pub proof fn reflexive(game: Game) {
  decreases game.size()
  claim equal(game, game)

  prove every move in game.left { not as_good(:left, move, game) } by { reflexive(move) }

  prove every move in game.right { not as_good(:right, move, game) } by { reflexive(move) }
}

pub proof fn transitive(player: Player, a: Game, b: Game, c: Game) {
  decreases a.size() + b.size() + c.size()
  claim if as_good(player, a, b) and as_good(player, b, c) { as_good(player, a, c) }

  if as_good(player, a, b) and as_good(player, b, c) {
    opponent = player.opponent()
    prove every move in c.moves(player) { not as_good(player, move, a) } by {
      transitive(player, move, a, b)
    }

    prove every move in a.moves(opponent) { not as_good(opponent, move, c) } by {
      transitive(opponent, move, c, b)
    }
  }
}

// If a player can match a game, that game isn't as good for them as the one that they moved in.
pub proof fn matched(player: Player, game: Game, move: Game, target: Game) {
  claim if game.moves(player).has(move) and as_good(player, move, target) {
    not as_good(player, target, game)
  }
}

// Equal games compare alike with any other.
pub proof fn substitute(a: Game, b: Game, other: Game) {
  require equal(a, b)
  claim as_good(:left, a, other) == as_good(:left, b, other)
  claim as_good(:right, a, other) == as_good(:right, b, other)

  transitive(:left, a, b, other)
}

pub proof fn equal_through(a: Game, b: Game, c: Game) {
  require equal(a, b), equal(b, c)
  claim equal(a, c)

  substitute(a, b, c)
}

// A game is as good for a player as zero exactly when they win it by moving second.
pub proof fn zero_decides(player: Player, game: Game) {
  decreases game.size()
  claim as_good(player, game, Game {}) == not wins_moving_first(player.opponent(), game)

  opponent = player.opponent()
  prove every move in game.moves(opponent) {
    as_good(opponent, move, Game {}) == not wins_moving_first(player, move)
  } by {
    zero_decides(opponent, move)
  }
}
