// What the measures of an endgame mean. Any few fractions can be put over one denominator, so the
// measures are whole numbers of units on a scale, and claims are about every scale that's fine
// enough.
part scale_laws, stop_laws, lead_laws, advice

import ../core/player { Player }
import ./boards { board }
import ./games { Game, as_good, can_match, equal, plus }
import ./numbers { Name, toward }

// Counts in units of 1 / 2^digits.
pub spec data Scale { digits: Int } where digits >= 0

spec fn Scale.name(self, units: Int) -> Name { Name { n: units, exponent: @digits, heap: 0 } }

pub spec fn Scale.number(self, units: Int) -> Game {
  opaque

  @name(units).game()
}

// Whether the scale is fine enough for a standard form. Its measures have fewer binary digits than
// it has positions, so this leaves two digits to spare.
pub spec fn Scale.resolves(self, game: Game) -> Bool { game.size() < @digits }

// The number on this scale that a game equals, if there is one.
pub spec fn Scale.as_number(self, game: Game) -> Int? {
  opaque

  units = @edge(:left, game)
  if equal(game, @number(units)) { units } else { none }
}

pub spec fn better(player: Player, a: Int, b: Int) -> Int {
  if toward(player, a) >= toward(player, b) { a } else { b }
}

pub spec fn best(player: Player, scores: [Int]) -> Int {
  opaque

  claim every score in scores { toward(player, score) <= toward(player, result) }
  claim scores.size == 0 or any score in scores { score == result }

  last = scores.last() else return 0
  if scores.size == 1 {
    last
  } else {
    better(player, best(player, scores[..scores.size - 1]), last)
  }
}

// A player's stop in a standard form.
pub spec fn Scale.stop(self, player: Player, game: Game) -> Int {
  opaque

  @as_number(game) else match player {
    :left => best(:left, game.left.map(move => @stop(:right, move)))
    :right => best(:right, game.right.map(move => @stop(:left, move)))
  }
}

// The stop, found only by comparing the game with numbers, so that it needn't be in standard form.
// A stop is an even number of units, and is the edge or just short of it.
pub spec fn Scale.score(self, player: Player, game: Game) -> Int {
  edge = @edge(player, game)
  if edge % 2 == 0 { edge } else { edge - toward(player, 1) }
}

// The worst number that the player would accept in place of the game, as `edge_decides` says.
pub spec fn Scale.edge(self, player: Player, game: Game) -> Int {
  opaque

  @edge_below(player, game, numbers.bound(player, game, @digits).n)
}

spec fn Scale.edge_below(self, player: Player, game: Game, units: Int) -> Int {
  decreases @room_below(player, game, units)

  next = units - toward(player, 1)
  if @room_below(player, game, units) == 0 or not as_good(player, @number(next), game) {
    return units
  }

  @edge_below(player, game, next)
}

spec fn Scale.room_below(self, player: Player, game: Game, units: Int) -> Int {
  max(toward(player, units - numbers.bound(player.opponent(), game, @digits).n), 0)
}
