// Why simplifying keeps a game's value, and why the result is the same for all equal games.
import ../core/player { Player }
import ./games { Game, any_as_good, as_good, can_match, covers, equal }
import ./numbers { Name, loss, after_move, simple }

// The opponent can answer the move with one that leaves them at least as well off as before it.
pub spec fn is_reversible(player: Player, game: Game, move: Game) -> Bool {
  can_match(player.opponent(), move, game)
}

pub spec fn none_is_dominated(player: Player, moves: [Game]) -> Bool {
  every i, a in moves {
    every j, b in moves { i == j or not as_good(player, a, b) }
  }
}

// None of the player's moves is dominated or reversible.
pub spec fn is_reduced(player: Player, game: Game) -> Bool {
  opaque

  none_is_dominated(player, game.moves(player))
    and every move in game.moves(player) { not is_reversible(player, game, move) }
}

pub spec fn is_standard(game: Game) -> Bool { is_reduced(:left, game) and is_reduced(:right, game) }

// Whether `moves` can stand in for the player's moves in the game: none is too good, and together
// they refute everything that the real ones do.
pub spec fn can_replace(player: Player, game: Game, moves: [Game]) -> Bool {
  opaque

  not any_as_good(player, moves, game) and every other: Game {
    any_as_good(player, moves, other)
      or can_match(player.opponent(), other, game)
      or as_good(player, other, game)
  }
}

// Whether `moves` can stand in for the player's moves in the game, and can't be simplified further.
pub spec fn is_final(player: Player, game: Game, moves: [Game]) -> Bool {
  can_replace(player, game, moves)
    and none_is_dominated(player, moves)
    and every move in moves { not is_reversible(player, game, move) }
}

pub proof fn own_moves_replace(player: Player, game: Game) {
  claim can_replace(player, game, game.moves(player))

  games.reflexive(game)
}

pub proof fn covering_matches(player: Player, moves: [Game], others: [Game], target: Game) {
  claim if covers(player, moves, others) and any_as_good(player, others, target) {
    any_as_good(player, moves, target)
  }

  prove every other in others {
    every move in moves {
      if as_good(player, move, other) and as_good(player, other, target) {
        as_good(player, move, target)
      }
    }
  } by {
    games.transitive(player, move, other, target)
  }
}

// Two lists of moves are worth the same if each has a move as good as any of the other's.
pub spec fn are_alike(player: Player, a: [Game], b: [Game]) -> Bool {
  opaque

  every target: Game {
    any_as_good(player, a, target) == any_as_good(player, b, target)
  }
}

pub proof fn alike_if_covering(player: Player, a: [Game], b: [Game]) {
  require covers(player, a, b), covers(player, b, a)
  claim are_alike(player, a, b)

  prove every target: Game {
    any_as_good(player, a, target) == any_as_good(player, b, target)
  } by {
    covering_matches(player, a, b, target)
  }
}

// A move adds nothing to a list that has one as good.
pub proof fn skipping_dominated(player: Player, best: [Game], seen: [Game], move: Game) {
  require are_alike(player, best, seen), any_as_good(player, best, move)
  claim are_alike(player, best, seen + [move])

  prove every target: Game {
    any_as_good(player, best, target) == any_as_good(player, seen + [move], target)
  } by {
    covering_matches(player, best, [move], target)
  }
}

pub spec fn survivors(player: Player, moves: [Game], rival: Game) -> [Game] {
  moves.filter(move => not as_good(player, rival, move))
}

// Any other move takes the place of those that it dominates.
pub proof fn keeping_undominated(player: Player, best: [Game], seen: [Game], move: Game) {
  require are_alike(player, best, seen),
    none_is_dominated(player, best),
    not any_as_good(player, best, move)

  spec kept = survivors(player, best, move) + [move]
  claim are_alike(player, kept, seen + [move]) and none_is_dominated(player, kept)

  prove every target: Game {
    any_as_good(player, kept, target) == any_as_good(player, seen + [move], target)
  } by {
    prove every other in best {
      if as_good(player, other, target) {
        as_good(player, move, target) or survivors(player, best, move).has(other)
      }
    } by {
      games.transitive(player, move, other, target)
    }
  }
}

pub proof fn alike_moves_replace(player: Player, game: Game, moves: [Game], kept: [Game]) {
  require can_replace(player, game, moves), are_alike(player, kept, moves)
  claim can_replace(player, game, kept)
}

pub proof fn bypassing_replaces(
  player: Player,
  game: Game,
  done: [Game],
  move: Game,
  reply: Game,
  rest: [Game],
) {
  require can_replace(player, game, done + [move] + rest)
  require move.moves(player.opponent()).has(reply), as_good(player, game, reply)

  spec bypassed = done + reply.moves(player) + rest
  claim can_replace(player, game, bypassed)

  opponent = player.opponent()
  prove every other: Game {
    any_as_good(player, bypassed, other)
      or can_match(opponent, other, game)
      or as_good(player, other, game)
  } by {
    games.matched(opponent, move, reply, other)
    prove every answer in other.moves(opponent) {
      if as_good(opponent, answer, reply) { as_good(opponent, answer, game) }
    } by {
      games.transitive(opponent, answer, reply, game)
    }
  }
}

pub proof fn equal_if_replaced(game: Game, other: Game) {
  require can_replace(:left, game, other.left), can_replace(:right, game, other.right)
  claim equal(other, game)

  games.reflexive(other)
}

pub proof fn equal_if_alike(game: Game, other: Game) {
  require are_alike(:left, other.left, game.left), are_alike(:right, other.right, game.right)
  claim equal(other, game)

  own_moves_replace(:left, game)
}

// Moves that were reduced against one game are reduced in any game that equals it.
pub proof fn reduced_against(player: Player, game: Game, other: Game) {
  require equal(other, game), none_is_dominated(player, other.moves(player))
  require every move in other.moves(player) { not is_reversible(player, game, move) }
  claim is_reduced(player, other)

  opponent = player.opponent()
  prove every move in other.moves(player) { not is_reversible(player, other, move) } by {
    prove every reply in move.moves(opponent) { not as_good(opponent, reply, other) } by {
      games.transitive(opponent, reply, other, game)
    }
  }
}

pub spec fn has_equal(moves: [Game], move: Game) -> Bool {
  any other in moves { equal(other, move) }
}

// The uniqueness theorem: equal standard forms have equal moves.
pub proof fn same_moves(player: Player, a: Game, b: Game) {
  require equal(a, b), is_reduced(player, a), is_reduced(player, b)
  claim every move in a.moves(player) { has_equal(b.moves(player), move) }

  is_covered(player, b, a)
  prove every move in a.moves(player) { has_equal(b.moves(player), move) } by {
    if b.moves(player).first_where(other => as_good(player, other, move)) is some(other) {
      if a.moves(player).first_where(back => as_good(player, back, other)) is some(back) {
        games.transitive(player, back, other, move)
      }
    }
  }
}

pub proof fn is_covered(player: Player, a: Game, b: Game) {
  require equal(a, b), is_reduced(player, a)
  claim covers(player, b.moves(player), a.moves(player))

  opponent = player.opponent()
  prove every move in a.moves(player) { can_match(player, b, move) } by {
    prove every reply in move.moves(opponent) { not as_good(opponent, reply, b) } by {
      games.transitive(opponent, reply, b, a)
    }
  }
}

// A number plus a heap is already in standard form.
pub proof fn name_is_reduced(player: Player, name: Name) {
  claim is_reduced(player, name.game())

  opponent = player.opponent()
  moves = name.game().moves(player)
  numbers.moves_of_name(player, name)
  reply_overshoots(player, name.n, name.exponent)
  prove every i, a in moves {
    every j, b in moves { i == j or not as_good(player, a, b) }
  } by {
    numbers.order_of_names(player, name.moved(player, i), name.moved(player, j))
  }

  prove every i, move in moves { not is_reversible(player, name.game(), move) } by {
    moved = name.moved(player, i)
    numbers.moves_of_name(opponent, moved)
    prove every j, reply in move.moves(opponent) { not as_good(opponent, reply, name.game()) } by {
      numbers.order_of_names(opponent, moved.moved(opponent, j), name)
    }
  }
}

// In a standard form that equals a heap, both players have the same moves.
pub proof fn heap_has_same_moves(player: Player, game: Game, name: Name) {
  require is_standard(game), equal(game, name.game()), name.heap > 0
  claim every move in game.moves(player) { has_equal(game.moves(player.opponent()), move) }

  opponent = player.opponent()
  name_is_reduced(player, name)
  name_is_reduced(opponent, name)
  same_moves(player, game, name.game())
  same_moves(opponent, name.game(), game)
  unfold simple(name.n, name.exponent, name.heap)
  prove every move in game.moves(player) { has_equal(game.moves(opponent), move) } by {
    if name.game().left.first_where(own => equal(own, move)) is some(own) {
      if game.moves(opponent).first_where(other => equal(other, own)) is some(other) {
        games.equal_through(other, own, move)
      }
    }
  }
}

proof fn reply_overshoots(player: Player, n: Int, exponent: Int) {
  require exponent >= 0
  decreases exponent

  spec reply = loss(player.opponent(), after_move(player, n, exponent), exponent)
  claim loss(player, n, exponent) == 0 or reply == 0 or reply > loss(player, n, exponent)

  if exponent > 0 and n % 2 == 0 { reply_overshoots(player, n / 2, exponent - 1) }
}

// Whether neither player has a move in `game` that's as good for them as `target`.
pub spec fn lies_between(target: Game, game: Game) -> Bool {
  not can_match(:left, game, target) and not can_match(:right, game, target)
}

// Whether `moves` do all that the player's moves in `target` can, and none is as good as `target`.
pub spec fn just_reach(player: Player, moves: [Game], target: Game) -> Bool {
  covers(player, moves, target.moves(player)) and not any_as_good(player, moves, target)
}

pub proof fn equal_if_reached(game: Game, target: Game) {
  require just_reach(:left, game.left, target), just_reach(:right, game.right, target)
  claim equal(target, game)
}
