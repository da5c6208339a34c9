// Why a standard form stays standard when a number is added to it, or when it's negated.
import ../core/player { Player }
import ./composing { are_equal, beside, can_skip }
import ./games { Game, as_good, can_match, equal, negative, plus }
import ./numbers { Name }
import ./standard { is_reduced, is_reversible, is_standard, none_is_dominated }

// Whether none of these would be dominated or reversible as the player's moves in the game.
pub spec fn are_needed(player: Player, game: Game, moves: [Game]) -> Bool {
  opaque

  none_is_dominated(player, moves) and every move in moves { not is_reversible(player, game, move) }
}

// Putting moves in their standard forms makes none dominated or reversible.
pub proof fn stay_needed(player: Player, game: Game, moves: [Game], form: Game) {
  require are_needed(player, game, moves), equal(form, game), are_equal(form.moves(player), moves)
  require every move in form.moves(player) { is_standard(move) }
  claim is_reduced(player, form)

  opponent = player.opponent()
  prove every i, a in form.moves(player) {
    every j, b in form.moves(player) { i == j or not as_good(player, a, b) }
  } by {
    games.substitute(a, moves[i], b)
    games.substitute(b, moves[j], moves[i])
  }

  prove every at, move in form.moves(player) { not is_reversible(player, game, move) } by {
    standard.is_covered(opponent, move, moves[at])
    standard.covering_matches(opponent, moves[at].moves(opponent), move.moves(opponent), game)
  }
}

pub proof fn negated_moves_are_needed(player: Player, game: Game) {
  require is_reduced(player.opponent(), game)
  claim are_needed(player, negative(game), negative(game).moves(player))

  opponent = player.opponent()
  (own, negated) = (game.moves(opponent), negative(game).moves(player))
  prove every i, a in negated {
    every j, b in negated { i == j or not as_good(player, a, b) }
  } by {
    games.negatives_swap(player, own[i], own[j])
  }

  prove every at, move in negated { not is_reversible(player, negative(game), move) } by {
    games.negatives_match(opponent, own[at], game)
  }
}

pub proof fn shifted_moves_are_needed(player: Player, game: Game, name: Name) {
  require is_reduced(player, game), not numbers.is_simple(game), name.heap == 0
  claim are_needed(player, plus(game, name.game()), beside(player, game, name.game()))

  (own, shifted) = (game.moves(player), beside(player, game, name.game()))
  prove every i, a in shifted {
    every j, b in shifted { i == j or not as_good(player, a, b) }
  } by {
    games.cancels(player, own[i], own[j], name.game())
  }

  prove every at, move in shifted { not is_reversible(player, plus(game, name.game()), move) } by {
    has_no_reply(player, game, at, name)
  }
}

// A reply in the game would have reversed the move already, and one in the number is no better.
proof fn has_no_reply(player: Player, game: Game, at: Int, name: Name) {
  require is_reduced(player, game), not numbers.is_simple(game), name.heap == 0
  require 0 <= at < game.moves(player).size
  claim not is_reversible(
    player,
    plus(game, name.game()),
    plus(game.moves(player)[at], name.game()),
  )

  opponent = player.opponent()
  (move, number) = (game.moves(player)[at], name.game())
  total = plus(game, number)
  prove every reply in move.moves(opponent) {
    not as_good(opponent, plus(reply, number), total)
  } by {
    games.cancels(opponent, reply, game, number)
  }

  numbers.moves_of_name(opponent, name)
  answer = plus(move, name.moved(opponent, 0).game())
  if name.move_count(opponent) > 0 {
    if numbers.is_number(move, name.exponent) {
      prove every score: Name {
        if score.heap == 0 and score.exponent == name.exponent and equal(move, score.game()) {
          not as_good(opponent, answer, total)
        }
      } by {
        number_has_no_reply(player, game, at, score, name)
      }
    } else {
      numbers.translates(opponent, move, name)
      prove every reply in move.moves(opponent) {
        not as_good(opponent, plus(reply, number), answer) or not as_good(opponent, answer, total)
      } by {
        games.transitive(opponent, plus(reply, number), answer, total)
      }
    }
  }

  games.match_in_sum(opponent, move, number, total)
}

// Otherwise the game would be worth a better number than this move is, and so would another move.
proof fn number_has_no_reply(player: Player, game: Game, at: Int, score: Name, name: Name) {
  spec opponent = player.opponent()
  spec move = game.moves(player)[at]

  require is_reduced(player, game), not numbers.is_simple(game), 0 <= at < game.moves(player).size
  require name.heap == 0, score.heap == 0, score.exponent == name.exponent
  require equal(move, score.game()), name.move_count(opponent) > 0

  claim not as_good(opponent, plus(move, name.moved(opponent, 0).game()), plus(game, name.game()))

  reply = name.moved(opponent, 0)
  better = Name { ..score, n: score.n + reply.n - name.n }
  (answer, total) = (plus(move, reply.game()), plus(game, name.game()))

  // move + reply = score + reply = better + name.
  games.reflexive(reply.game())
  games.equal_sums(move, reply.game(), score.game(), reply.game())
  numbers.sum_of_names(score, reply)
  numbers.sum_of_names(better, name)
  games.equal_through(answer, plus(score.game(), reply.game()), score.add(reply).game())
  games.equal_through(answer, score.add(reply).game(), plus(better.game(), name.game()))
  games.substitute(answer, plus(better.game(), name.game()), total)
  games.cancels(opponent, better.game(), game, name.game())
  falls_short(player, game, at, score, better)
}

// A game with an undominated move to a number isn't as good as any better number.
proof fn falls_short(player: Player, game: Game, at: Int, score: Name, better: Name) {
  require is_reduced(player, game), not numbers.is_simple(game), 0 <= at < game.moves(player).size
  require equal(game.moves(player)[at], score.game()), score.exponent == better.exponent
  require better.heap == 0, numbers.toward(player, better.n - score.n) > 0
  claim not as_good(player, game, better.game())

  move = game.moves(player)[at]
  numbers.order_of_names(:right, score, better)
  games.substitute(move, score.game(), better.game())
  prove every other in game.moves(player) { not as_good(player, other, better.game()) } by {
    games.transitive(player, other, better.game(), move)
  }

  numbers.avoids_number(player.opponent(), game, better)
  games.order_by_moves(player, better.game(), game)
}
