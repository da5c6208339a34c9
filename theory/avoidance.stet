// Why the moves in a number can be skipped, when the other game isn't a number.
part of numbers

// The number avoidance theorem.
pub proof fn avoids_number(player: Player, game: Game, name: Name) {
  require not is_number(game, name.exponent), name.heap == 0
  decreases name.game().size()
  claim if can_match(player, name.game(), game) { can_match(player.opponent(), game, name.game()) }

  opponent = player.opponent()
  moves_of_name(player, name)
  if can_match(player, name.game(), game) {
    moved = name.moved(player, 0)
    number_if_equal(game, moved)
    avoids_number(player, game, moved)
    order_of_names(player, name, moved)
    prove every move in game.moves(opponent) {
      if as_good(opponent, move, moved.game()) { as_good(opponent, move, name.game()) }
    } by {
      games.transitive(opponent, move, moved.game(), name.game())
    }
  }
}

proof fn number_if_equal(game: Game, name: Name) {
  claim if name.heap == 0 and equal(game, name.game()) { is_number(game, name.exponent) }
}

// The number translation theorem: in such a sum, some move in the game is as good as the number's.
pub proof fn translates(player: Player, game: Game, name: Name) {
  require not is_number(game, name.exponent), name.heap == 0
  claim every move in name.game().moves(player) {
    has_better_move(player, game, name.game(), plus(game, move))
  }

  moves_of_name(player, name)
  if name.move_count(player) > 0
      and not has_better_move(player, game, name.game(), plus(game, name.moved(player, 0).game())) {
    high = bound(player, game, name.exponent)
    low = bound(player.opponent(), game, name.exponent)
    is_bounded(player, game, name.exponent)
    descends(player, game, name, high, low)
  }
}

pub spec fn has_better_move(player: Player, game: Game, rest: Game, target: Game) -> Bool {
  any move in game.moves(player) { as_good(player, plus(move, rest), target) }
}

// If the number's move were better than all the others, then from any number that bounds the game
// we could get a tighter one, forever.
proof fn descends(player: Player, game: Game, name: Name, high: Name, low: Name) {
  require not is_number(game, name.exponent), name.heap == 0, high.heap == 0, low.heap == 0
  require high.exponent == name.exponent, low.exponent == name.exponent, name.move_count(player) > 0
  require as_good(player, high.game(), game), as_good(player, game, low.game())
  decreases max(toward(player, high.n - low.n) + loss(player, name.n, name.exponent), 0)
  claim has_better_move(player, game, name.game(), plus(game, name.moved(player, 0).game()))

  order_of_names(player, high, low)
  moved = name.moved(player, 0)
  lower = Name { ..high, n: high.n + moved.n - name.n }
  avoids_number(player.opponent(), game, lower)
  if as_good(player, lower.game(), game) {
    descends(player, game, name, lower, low)
  } else {
    sum_of_names(lower, name)
    sum_of_names(high, moved)
    games.monotonic(player, high.game(), moved.game(), game, moved.game())
    (total, target) = (high.add(moved).game(), plus(game, moved.game()))
    games.transitive(player, total, plus(high.game(), moved.game()), target)
    games.transitive(player, plus(lower.game(), name.game()), total, target)
    prove every move in game.moves(player) {
      if as_good(player, move, lower.game()) { as_good(player, plus(move, name.game()), target) }
    } by {
      games.monotonic(player, move, name.game(), lower.game(), name.game())
      games.transitive(player, plus(move, name.game()), plus(lower.game(), name.game()), target)
    }
  }
}

// No game is worth more spare moves than it has positions.
pub spec fn bound(player: Player, game: Game, exponent: Int) -> Name {
  require exponent >= 0

  Name { n: toward(player, game.size()), exponent: 0, heap: 0 }.at(exponent)
}

pub proof fn is_bounded(player: Player, game: Game, exponent: Int) {
  require exponent >= 0
  claim as_good(player, bound(player, game, exponent).game(), game)

  whole = Name { n: toward(player, game.size()), exponent: 0, heap: 0 }
  rescaled(whole, exponent)
  is_below(player, game, whole)
}

proof fn is_below(player: Player, game: Game, whole: Name) {
  require whole.exponent == 0, whole.heap == 0, toward(player, whole.n) >= game.size()
  decreases game.size()
  claim as_good(player, whole.game(), game)

  moved = whole.moved(player, 0)
  prove every move in game.moves(player) { not as_good(player, move, whole.game()) } by {
    is_below(player, move, moved)
  }
}
