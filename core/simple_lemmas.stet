// Why a game whose moves are all numbers and heaps can be valued without playing it out.
part of simple

internal spec fn game_with(left: [Simple], right: [Simple]) -> Game {
  Game { left: games_of(left), right: games_of(right) }
}

// Whether these look like the moves in the standard form of a number plus a heap.
internal spec fn are_standard_moves(left: [Simple], right: [Simple]) -> Bool {
  (left == right and share_a_number(left)) or are_moves_of_number(left, right)
}

internal spec fn share_a_number(moves: [Simple]) -> Bool {
  moves.size > 0 and every move in moves { move.number == moves[0].number }
}

internal spec fn are_moves_of_number(left: [Simple], right: [Simple]) -> Bool {
  any name: Name {
    name.is_lowest()
      and name.heap == 0
      and are_moves(name, :left, left)
      and are_moves(name, :right, right)
  }
}

// Whether these are the player's moves in the named number.
internal spec fn are_moves(name: Name, player: Player, moves: [Simple]) -> Bool {
  moves.size == name.move_count(player)
    and every move in moves { name.moved(player, 0).reduces_to(move.name()) }
}

// Whether this is the player's best number among the moves, or is none because there's no move.
spec fn is_best(player: Player, best: Dyadic?, moves: [Simple]) -> Bool {
  number = best else return moves.size == 0
  (any move in moves { move.number == number })
    and every move in moves { not beats(player, move.number, number) }
}

spec fn is_smallest_missing(found: Simple, moves: [Simple]) -> Bool {
  not moves.has(found) and every heap in 0..found.heap { moves.has(Simple { ..found, heap }) }
}

proof fn order_of(player: Player, a: Simple, b: Simple) {
  claim as_good(player, a.game(), b.game()) == (a == b or beats(player, a.number, b.number))

  common = max(a.number.exponent, b.number.exponent)
  numbers.rescaled(a.name(), common)
  numbers.order_of_names(player, a.name().at(common), b.name().at(common))
  is_unique(a, b)
}

proof fn beats_all(player: Player, number: Dyadic, best: Dyadic?, moves: [Simple]) {
  require is_best(player, best, moves), if best is some(bound) { beats(player, number, bound) }
  claim not any_as_good(player, games_of(moves), Simple { number }.game())

  bound = best else return
  prove every at, move in moves {
    not as_good(player, games_of(moves)[at], Simple { number }.game())
  } by {
    order_of(player, move, Simple { number })
    dyadic.order_is_transitive(player, move.number, number, bound)
  }
}

// The mex rule, for one player's moves.
proof fn heap_is_reached(player: Player, found: Simple, moves: [Simple]) {
  require is_best(player, found.number, moves), is_smallest_missing(found, moves)
  claim standard.just_reach(player, games_of(moves), found.game())

  prove every at, move in moves { not as_good(player, games_of(moves)[at], found.game()) } by {
    order_of(player, move, found)
  }

  numbers.moves_of_name(player, found.name())
  prove every at, own in found.game().moves(player) {
    any_as_good(player, games_of(moves), own)
  } by {
    heap_is_matched(player, found, moves, at)
  }
}

proof fn heap_is_matched(player: Player, found: Simple, moves: [Simple], at: Int) {
  require is_best(player, found.number, moves), is_smallest_missing(found, moves)
  require 0 <= at < found.name().move_count(player)
  claim any_as_good(player, games_of(moves), found.name().moved(player, at).game())

  prove found.heap == 0 or moves.has(Simple { ..found, heap: at })

  if moves.find_where(move => move.number == found.number and (found.heap == 0 or move.heap == at))
      is some(place) {
    numbers.order_of_names(player, moves[place].name(), found.name().moved(player, at))
  }
}

// The simplicity theorem, for one player's moves.
proof fn number_is_reached(player: Player, number: Dyadic, moved: Dyadic?, game: Game) {
  spec target = Simple { number }.game()

  require dyadic.is_move(number.name(), player, moved), standard.lies_between(target, game)

  claim standard.just_reach(player, game.moves(player), target)
    or (moved is some(simpler) and standard.lies_between(Simple { number: simpler }.game(), game))

  opponent = player.opponent()
  simpler = moved else return
  reached = Simple { number: simpler }.game()
  numbers.rescaled(simpler.name(), number.exponent)
  numbers.order_of_names(player, number.name(), number.name().moved(player, 0))
  prove every move in game.moves(opponent) { not as_good(opponent, move, reached) } by {
    games.transitive(opponent, move, reached, target)
  }
}

// In a standard form, the players have the same moves, or else Left's number is the lesser.
proof fn standard_bounds(left: [Simple], right: [Simple], low: Dyadic?, high: Dyadic?) {
  require are_standard_moves(left, right), is_best(:left, low, left), is_best(:right, high, right)
  claim (left == right and low == high) or dyadic.are_in_order(low, high)

  (some(a), some(b)) = (low, high) else return
  prove every name: Name {
    if name.heap == 0 and are_moves(name, :left, left) and are_moves(name, :right, right) {
      dyadic.are_in_order(a, b)
    }
  } by {
    dyadic.moves_are_in_order(name, a, b)
  }
}
