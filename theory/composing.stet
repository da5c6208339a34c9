// How a sum or a negative can be put together from games that only equal its moves.
import ../core/player { Player }
import ./games { Game, any_as_good, as_good, can_match, equal, negative, plus }
import ./numbers { Name }
import ./standard { are_alike }

pub spec fn are_equal(a: [Game], b: [Game]) -> Bool {
  a.size == b.size and every at, game in a { equal(game, b[at]) }
}

pub proof fn alike_if_equal(player: Player, a: [Game], b: [Game]) {
  require are_equal(a, b)
  claim are_alike(player, a, b)

  standard.alike_if_covering(player, a, b)
}

pub proof fn equal_if_moves_are(a: Game, b: Game) {
  require are_equal(a.left, b.left), are_equal(a.right, b.right)
  claim equal(a, b)

  // Equal moves are worth the same to each player.
  alike_if_equal(:left, a.left, b.left)
  alike_if_equal(:right, a.right, b.right)
  standard.equal_if_alike(b, a)
}

// The sums that the player can reach by moving in `game`.
pub spec fn beside(player: Player, game: Game, other: Game) -> [Game] {
  game.moves(player).map(move => plus(move, other))
}

// Whether a game is a number, and the other isn't a number plus a heap.
pub spec fn can_skip(game: Game, other: Game) -> Bool {
  not numbers.is_simple(other) and any name: Name { name.heap == 0 and game == name.game() }
}

// Whether `reached` has all that a sum needs of the player's moves in `game`.
pub spec fn stands_beside(player: Player, game: Game, other: Game, reached: [Game]) -> Bool {
  (reached.size == 0 and can_skip(game, other)) or are_equal(reached, beside(player, game, other))
}

pub proof fn joins_moves(player: Player, a: Game, b: Game, first: [Game], second: [Game]) {
  require stands_beside(player, a, b, first), stands_beside(player, b, a, second)
  claim are_alike(player, first + second, plus(a, b).moves(player))

  prove every target: Game {
    any_as_good(player, first + second, target) == can_match(player, plus(a, b), target)
  } by {
    match_beside(player, a, b, target)
    one_side(player, a, b, first, target)
    one_side(player, b, a, second, target)
  }
}

proof fn one_side(player: Player, game: Game, other: Game, reached: [Game], target: Game) {
  require stands_beside(player, game, other, reached)

  spec can_reach = any_as_good(player, beside(player, game, other), target)
  claim any_as_good(player, reached, target) == can_reach
    or (reached.size == 0
      and numbers.is_simple(game)
      and not numbers.is_simple(other)
      and any_as_good(player, beside(player, other, game), target))

  if can_reach and not are_equal(reached, beside(player, game, other)) {
    prove every name: Name {
      if name.heap == 0 and game == name.game() {
        numbers.is_simple(game) and any_as_good(player, beside(player, other, game), target)
      }
    } by {
      skips_number(player, name, other, target)
    }
  }
}

proof fn skips_number(player: Player, name: Name, other: Game, target: Game) {
  require name.heap == 0, not numbers.is_simple(other)
  require any_as_good(player, beside(player, name.game(), other), target)
  claim numbers.is_simple(name.game())
    and any_as_good(player, beside(player, other, name.game()), target)

  games.reflexive(name.game())
  numbers.translates(player, other, name)
  numbers.moves_of_name(player, name)
  move = name.game().moves(player)[0]
  games.commutes(other, move)
  games.transitive(player, plus(other, move), plus(move, other), target)
  prove every at, better in other.moves(player) {
    if as_good(player, plus(better, name.game()), plus(other, move)) {
      as_good(player, beside(player, other, name.game())[at], target)
    }
  } by {
    games.transitive(player, plus(better, name.game()), plus(other, move), target)
  }
}

proof fn match_beside(player: Player, a: Game, b: Game, target: Game) {
  claim can_match(player, plus(a, b), target)
    == (any_as_good(player, beside(player, a, b), target)
      or any_as_good(player, beside(player, b, a), target))

  second = b.moves(player).map(move => plus(a, move))
  prove every at, move in b.moves(player) { equal(second[at], beside(player, b, a)[at]) } by {
    games.commutes(a, move)
  }

  alike_if_equal(player, second, beside(player, b, a))
  games.moves_of_sum(player, a, b)
}
