// Games form an ordered group under `plus`.
part of games

pub proof fn moves_of_sum(player: Player, a: Game, b: Game) {
  claim plus(a, b).moves(player)
    == a.moves(player).map(move => plus(move, b)) + b.moves(player).map(move => plus(a, move))

  first_is_a_map(player, a, b, a.moves(player).size)
  second_is_a_map(player, a, b, b.moves(player).size)
}

proof fn first_is_a_map(player: Player, a: Game, b: Game, count: Int) {
  require 0 <= count <= a.moves(player).size
  claim moved_in_first(player, a, b, count) == a.moves(player)[..count].map(move => plus(move, b))
}

proof fn second_is_a_map(player: Player, a: Game, b: Game, count: Int) {
  require 0 <= count <= b.moves(player).size
  claim moved_in_second(player, a, b, count) == b.moves(player)[..count].map(move => plus(a, move))
}

pub spec fn can_match_in_sum(player: Player, a: Game, b: Game, target: Game) -> Bool {
  (any move in a.moves(player) { as_good(player, plus(move, b), target) })
    or any move in b.moves(player) { as_good(player, plus(a, move), target) }
}

pub proof fn match_in_sum(player: Player, a: Game, b: Game, target: Game) {
  claim can_match(player, plus(a, b), target) == can_match_in_sum(player, a, b, target)

  moves_of_sum(player, a, b)
}

// Two sums are compared by the moves in their four parts.
proof fn order_of_sums(player: Player, a: Game, b: Game, c: Game, d: Game) {
  spec has_answer = can_match_in_sum(player.opponent(), a, b, plus(c, d))
    or can_match_in_sum(player, c, d, plus(a, b))
  claim as_good(player, plus(a, b), plus(c, d)) == not has_answer

  match_in_sum(player.opponent(), a, b, plus(c, d))
}

// `matched`, for a move in either part of a sum.
pub proof fn matched_in_sum(player: Player, a: Game, b: Game, move: Game, target: Game) {
  claim if a.moves(player).has(move) and as_good(player, plus(move, b), target) {
    not as_good(player, target, plus(a, b))
  }

  claim if b.moves(player).has(move) and as_good(player, plus(a, move), target) {
    not as_good(player, target, plus(a, b))
  }

  match_in_sum(player, a, b, target)
}

pub proof fn commutes(a: Game, b: Game) {
  claim equal(plus(a, b), plus(b, a))

  commutes_for(:left, a, b)
}

proof fn commutes_for(player: Player, a: Game, b: Game) {
  decreases a.size() + b.size()
  claim as_good(player, plus(a, b), plus(b, a))

  opponent = player.opponent()
  prove every move in a.moves(opponent) { not as_good(opponent, plus(move, b), plus(b, a)) } by {
    commutes_for(player, move, b)
    matched_in_sum(opponent, b, a, move, plus(move, b))
  }

  prove every move in b.moves(opponent) { not as_good(opponent, plus(a, move), plus(b, a)) } by {
    commutes_for(player, a, move)
    matched_in_sum(opponent, b, a, move, plus(a, move))
  }

  prove every move in b.moves(player) { not as_good(player, plus(move, a), plus(a, b)) } by {
    commutes_for(player, a, move)
    matched_in_sum(player, a, b, move, plus(move, a))
  }

  prove every move in a.moves(player) { not as_good(player, plus(b, move), plus(a, b)) } by {
    commutes_for(player, move, b)
    matched_in_sum(player, a, b, move, plus(b, move))
  }

  order_of_sums(player, a, b, b, a)
}

// Adding the same game to two others doesn't change how they compare.
pub proof fn cancels(player: Player, a: Game, b: Game, c: Game) {
  decreases a.size() + b.size() + c.size()
  claim as_good(player, plus(a, c), plus(b, c)) == as_good(player, a, b)

  opponent = player.opponent()
  prove every move in a.moves(opponent) {
    as_good(opponent, plus(move, c), plus(b, c)) == as_good(opponent, move, b)
  } by {
    cancels(opponent, move, b, c)
  }

  prove every move in b.moves(player) {
    as_good(player, plus(move, c), plus(a, c)) == as_good(player, move, a)
  } by {
    cancels(player, move, a, c)
  }

  if as_good(player, a, b) {
    prove every move in c.moves(opponent) { not as_good(opponent, plus(a, move), plus(b, c)) } by {
      cancels(player, a, b, move)
      matched_in_sum(opponent, b, c, move, plus(a, move))
    }

    prove every move in c.moves(player) { not as_good(player, plus(b, move), plus(a, c)) } by {
      cancels(player, a, b, move)
      matched_in_sum(player, a, c, move, plus(b, move))
    }
  }

  order_of_sums(player, a, c, b, c)
}

pub proof fn monotonic(player: Player, a: Game, b: Game, c: Game, d: Game) {
  require as_good(player, a, c), as_good(player, b, d)
  claim as_good(player, plus(a, b), plus(c, d))

  cancels(player, b, d, c)
  commutes(c, b)
  transitive(player, plus(a, b), plus(c, b), plus(b, c))
  transitive(player, plus(a, b), plus(b, c), plus(d, c))
}

pub proof fn equal_sums(a: Game, b: Game, c: Game, d: Game) {
  require equal(a, c), equal(b, d)
  claim equal(plus(a, b), plus(c, d))

  monotonic(:left, a, b, c, d)
}

pub proof fn zero_adds_nothing(game: Game) {
  decreases game.size()
  claim plus(game, Game {}) == game, plus(Game {}, game) == game

  prove every move in game.left { plus(move, Game {}) == move and plus(Game {}, move) == move } by {
    zero_adds_nothing(move)
  }

  prove every move in game.right {
    plus(move, Game {}) == move and plus(Game {}, move) == move
  } by {
    zero_adds_nothing(move)
  }

  moves_of_sum(:left, game, Game {})
}

pub proof fn associates(a: Game, b: Game, c: Game) {
  decreases (a.size() + b.size() + c.size(), 1)
  claim plus(plus(a, b), c) == plus(a, plus(b, c))

  moves_associate(:left, a, b, c)
  moves_associate(:right, a, b, c)
}

proof fn moves_associate(player: Player, a: Game, b: Game, c: Game) {
  decreases (a.size() + b.size() + c.size(), 0)
  claim plus(plus(a, b), c).moves(player) == plus(a, plus(b, c)).moves(player)

  prove every move in a.moves(player) { plus(plus(move, b), c) == plus(move, plus(b, c)) } by {
    associates(move, b, c)
  }

  prove every move in b.moves(player) { plus(plus(a, move), c) == plus(a, plus(move, c)) }

  prove every move in c.moves(player) { plus(plus(a, b), move) == plus(a, plus(b, move)) }

  moves_of_sum(player, a, b)
  moves_of_sum(player, b, c)
  moves_of_sum(player, plus(a, b), c)
  moves_of_sum(player, a, plus(b, c))
}

pub proof fn moves_of_negative(player: Player, game: Game) {
  claim negative(game).moves(player) == game.moves(player.opponent()).map(move => negative(move))
}

pub proof fn negatives_swap(player: Player, a: Game, b: Game) {
  decreases (a.size() + b.size(), 1)
  claim as_good(player, negative(a), negative(b)) == as_good(player.opponent(), a, b)

  negatives_match(player.opponent(), a, b)
  negatives_match(player, b, a)
  order_by_moves(player, negative(a), negative(b))
  order_by_moves(player.opponent(), a, b)
}

pub proof fn negatives_match(player: Player, a: Game, b: Game) {
  decreases (a.size() + b.size(), 0)
  claim can_match(player, negative(a), negative(b)) == can_match(player.opponent(), a, b)

  moves_of_negative(player, a)
  prove every at, move in a.moves(player.opponent()) {
    as_good(player, negative(a).moves(player)[at], negative(b))
      == as_good(player.opponent(), move, b)
  } by {
    negatives_swap(player, move, b)
  }
}

// Any game plus its negative is zero, since the second player can copy each move.
pub proof fn inverse(game: Game) {
  claim equal(plus(game, negative(game)), Game {})

  inverse_for(:left, game)
  inverse_for(:right, game)
}

proof fn inverse_for(player: Player, game: Game) {
  decreases game.size()
  claim as_good(player, plus(game, negative(game)), Game {})

  opponent = player.opponent()
  mirror = negative(game)
  moves_of_negative(opponent, game)
  prove every at, move in game.moves(opponent) {
    not as_good(opponent, plus(move, mirror), Game {})
  } by {
    inverse_for(player, move)
    matched_in_sum(player, move, mirror, mirror.moves(player)[at], Game {})
  }

  prove every at, move in mirror.moves(opponent) {
    not as_good(opponent, plus(game, move), Game {})
  } by {
    inverse_for(player, game.moves(player)[at])
  }

  match_in_sum(opponent, game, mirror, Game {})
}

// One game is as good for a player as another exactly when they win the difference by moving
// second.
pub proof fn order_is_about_winning(player: Player, a: Game, b: Game) {
  claim as_good(player, a, b) == not wins_moving_first(player.opponent(), plus(a, negative(b)))

  cancels(player, a, b, negative(b))
  inverse(b)
  substitute(plus(b, negative(b)), Game {}, plus(a, negative(b)))
  zero_decides(player, plus(a, negative(b)))
}

// Equal games have the same winner, whatever is played beside them.
pub proof fn equal_games_play_alike(player: Player, a: Game, b: Game, rest: Game) {
  require equal(a, b)
  claim wins_moving_first(player, plus(a, rest)) == wins_moving_first(player, plus(b, rest))

  reflexive(rest)
  equal_sums(a, rest, b, rest)
  substitute(plus(a, rest), plus(b, rest), Game {})
  zero_decides(player.opponent(), plus(a, rest))
  zero_decides(player.opponent(), plus(b, rest))
}

// A sum's tree is no smaller than either game's.
pub proof fn sum_is_larger(a: Game, b: Game) {
  decreases a.size() + b.size()
  claim a.size() <= plus(a, b).size() and b.size() <= plus(a, b).size()

  prove every move in a.left { move.size() <= plus(move, b).size() } by { sum_is_larger(move, b) }
  prove every move in a.right { move.size() <= plus(move, b).size() } by { sum_is_larger(move, b) }
  prove every move in b.left { move.size() <= plus(a, move).size() } by { sum_is_larger(a, move) }
  prove every move in b.right { move.size() <= plus(a, move).size() } by { sum_is_larger(a, move) }

  moves_of_sum(:left, a, b)
  moves_of_sum(:right, a, b)
  unfold plus(a, b).size()
  unfold a.size()
  unfold b.size()
}

pub proof fn swaps(a: Game, b: Game, c: Game) {
  claim equal(plus(plus(a, b), c), plus(plus(a, c), b))

  associates(a, b, c)
  associates(a, c, b)
  commutes(b, c)
  reflexive(a)
  equal_sums(a, plus(b, c), a, plus(c, b))
}

// Adding `b` undoes adding its negative.
pub proof fn undoes(a: Game, b: Game, negated: Game, difference: Game) {
  require equal(negated, negative(b)), equal(difference, plus(a, negated))
  claim equal(plus(difference, b), a)

  // (a - b) + b = a + (b - b) = a.
  reflexive(a)
  reflexive(b)
  equal_sums(difference, b, plus(a, negated), b)
  swaps(a, negated, b)
  associates(a, b, negated)
  equal_sums(b, negated, b, negative(b))
  inverse(b)
  equal_through(plus(b, negated), plus(b, negative(b)), Game {})
  equal_sums(a, plus(b, negated), a, Game {})
  zero_adds_nothing(a)
  equal_through(plus(plus(a, negated), b), plus(plus(a, b), negated), a)
  equal_through(plus(difference, b), plus(plus(a, negated), b), a)
}

// If rest + part = total, then total - rest = part.
pub proof fn leaves_part(rest: Game, part: Game, total: Game, negated: Game) {
  require equal(plus(rest, part), total), equal(negated, negative(rest))
  claim equal(plus(negated, total), part)

  // -rest + total = -rest + (rest + part) = (-rest + rest) + part = part.
  reflexive(rest)
  reflexive(part)
  equal_sums(negated, total, negative(rest), plus(rest, part))
  associates(negative(rest), rest, part)
  commutes(negative(rest), rest)
  inverse(rest)
  equal_through(plus(negative(rest), rest), plus(rest, negative(rest)), Game {})
  equal_sums(plus(negative(rest), rest), part, Game {}, part)
  zero_adds_nothing(part)
  equal_through(plus(negated, total), plus(negative(rest), plus(rest, part)), part)
}
