// What the package's claims mean. A game here is the whole tree of its moves, with no shortcuts.
// None of this folder is compiled.
part order_laws, sum_laws

import ../core/player { Player }

pub spec data Game { left: List<Game> = [], right: List<Game> = [] }

pub spec fn Game.moves(self, player: Player) -> [Game] {
  if player is :left { @left } else { @right }
}

// The number of positions in the tree, which is what every induction counts down.
pub spec fn Game.size(self) -> Int {
  opaque

  claim result >= 1
  claim every move in @left { move.size() < result }
  claim every move in @right { move.size() < result }

  1 + @left.sum(move => move.size()) + @right.sum(move => move.size())
}

// Whether the player whose turn it is wins against best play. A player with no move has lost.
pub spec fn wins_moving_first(player: Player, game: Game) -> Bool {
  decreases game.size()

  any move in game.moves(player) { not wins_moving_first(player.opponent(), move) }
}

// Two games side by side, where each turn is a move in one of them.
pub spec fn plus(a: Game, b: Game) -> Game {
  opaque

  decreases (a.size() + b.size(), 1, 0)

  Game {
    left: moved_in_first(:left, a, b, a.left.size) + moved_in_second(:left, a, b, b.left.size),
    right: moved_in_first(:right, a, b, a.right.size) + moved_in_second(:right, a, b, b.right.size),
  }
}

// These two stand for a `map`, through which a recursion on two trees can't be shown to end.
spec fn moved_in_first(player: Player, a: Game, b: Game, count: Int) -> [Game] {
  require 0 <= count <= a.moves(player).size
  decreases (a.size() + b.size(), 0, count)

  if count == 0 { return [] }
  moved_in_first(player, a, b, count - 1) + [plus(a.moves(player)[count - 1], b)]
}

spec fn moved_in_second(player: Player, a: Game, b: Game, count: Int) -> [Game] {
  require 0 <= count <= b.moves(player).size
  decreases (a.size() + b.size(), 0, count)

  if count == 0 { return [] }
  moved_in_second(player, a, b, count - 1) + [plus(a, b.moves(player)[count - 1])]
}

// The same game with the players' roles swapped.
pub spec fn negative(game: Game) -> Game {
  opaque

  Game {
    left: game.right.map(move => negative(move)),
    right: game.left.map(move => negative(move)),
  }
}

// Conway's order: `game` is at least as good for the player as `other` is. The lemma
// `order_is_about_winning` says what that means in play.
pub spec fn as_good(player: Player, game: Game, other: Game) -> Bool {
  opaque

  decreases game.size() + other.size()

  (every move in game.moves(player.opponent()) { not as_good(player.opponent(), move, other) })
    and every move in other.moves(player) { not as_good(player, move, game) }
}

pub spec fn equal(a: Game, b: Game) -> Bool { as_good(:left, a, b) and as_good(:right, a, b) }

pub spec fn any_as_good(player: Player, games: [Game], target: Game) -> Bool {
  any game in games { as_good(player, game, target) }
}

// Whether the player has a move in `game` that's as good for them as `target`.
pub spec fn can_match(player: Player, game: Game, target: Game) -> Bool {
  any_as_good(player, game.moves(player), target)
}

// Whether each of `others` has a move among `moves` that's as good.
pub spec fn covers(player: Player, moves: [Game], others: [Game]) -> Bool {
  every other in others { any_as_good(player, moves, other) }
}
