// What the measures of an endgame mean. Any few fractions can be put over one denominator, so the
// measures are whole numbers of units on a scale, and claims are about every scale that's fine
// enough.
part scale_laws, stop_laws, lead_laws, advice, wall_laws, cooling_laws, cooled_boards

import ../core/player { Player }
import ./boards { board }
import ./composing { are_equal }
import ./games { Game, as_good, can_match, equal, plus }
import ./numbers { Name, toward }
import ./standard

// Counts in units of 1 / 2^digits.
pub spec data Scale { digits: Int } where digits >= 0

// A number of units. Claims range over these and not over Ints, which would stop at 64 bits.
pub spec data Tax { units: Int } where units >= 0

spec fn Scale.name(self, units: Int) -> Name { Name { n: units, exponent: @digits, heap: 0 } }

pub spec fn Scale.number(self, units: Int) -> Game {
  opaque

  @name(units).game()
}

// Whether the scale is fine enough for a standard form. Its measures have fewer binary digits than
// it has positions, so this leaves two digits to spare.
pub spec fn Scale.resolves(self, game: Game) -> Bool { game.size() < @digits }

// The number on this scale that a game equals, if there is one.
pub spec fn Scale.as_number(self, game: Game) -> Int? {
  opaque

  units = @edge(:left, game)
  if equal(game, @number(units)) { units } else { none }
}

pub spec fn better(player: Player, a: Int, b: Int) -> Int {
  if toward(player, a) >= toward(player, b) { a } else { b }
}

pub spec fn best(player: Player, scores: [Int]) -> Int {
  opaque

  claim every score in scores { toward(player, score) <= toward(player, result) }
  claim scores.size == 0 or any score in scores { score == result }

  last = scores.last() else return 0
  if scores.size == 1 {
    last
  } else {
    better(player, best(player, scores[..scores.size - 1]), last)
  }
}

// A player's stop in a standard form.
pub spec fn Scale.stop(self, player: Player, game: Game) -> Int {
  opaque

  @as_number(game) else match player {
    :left => best(:left, game.left.map(move => @stop(:right, move)))
    :right => best(:right, game.right.map(move => @stop(:left, move)))
  }
}

// The stop, found only by comparing the game with numbers, so that it needn't be in standard form.
// A stop is an even number of units, and is the edge or just short of it.
pub spec fn Scale.score(self, player: Player, game: Game) -> Int {
  edge = @edge(player, game)
  if edge % 2 == 0 { edge } else { edge - toward(player, 1) }
}

// The worst number that the player would accept in place of the game, as `edge_decides` says.
pub spec fn Scale.edge(self, player: Player, game: Game) -> Int {
  opaque

  @edge_below(player, game, numbers.bound(player, game, @digits).n)
}

spec fn Scale.edge_below(self, player: Player, game: Game, units: Int) -> Int {
  decreases @room_below(player, game, units)

  next = units - toward(player, 1)
  if @room_below(player, game, units) == 0 or not as_good(player, @number(next), game) {
    return units
  }

  @edge_below(player, game, next)
}

spec fn Scale.room_below(self, player: Player, game: Game, units: Int) -> Int {
  max(toward(player, units - numbers.bound(player.opponent(), game, @digits).n), 0)
}

pub spec fn Scale.is_frozen(self, game: Game, tax: Int) -> Bool {
  @as_number(game) is not none or tax > @temperature(game)
}

// A standard form, cooled by `tax`. `stops_meet` says what that makes of the temperature and mean.
pub spec fn Scale.cooled(self, game: Game, tax: Int) -> Game {
  opaque

  if @is_frozen(game, tax) { return @number(@mean(game)) }
  Game {
    left: game.left.map(move => plus(@cooled(move, tax), @number(-tax))),
    right: game.right.map(move => plus(@cooled(move, tax), @number(tax))),
  }
}

// The player's stop once the game has been cooled by `tax`.
pub spec fn Scale.wall(self, player: Player, game: Game, tax: Int) -> Int {
  opaque

  decreases (game.size(), 6, 0)

  @as_number(game) else better(player, @mean(game), @scaffold(player, game, tax))
}

// The same, if the player had to move however high the tax was.
pub spec fn Scale.scaffold(self, player: Player, game: Game, tax: Int) -> Int {
  opaque

  decreases (game.size(), 1, 0)

  best(player, @first_walls(player, game, tax, game.moves(player).size)) - toward(player, tax)
}

// This and `first_means` stand for a `map`, through which this recursion can't be shown to end.
spec fn Scale.first_walls(self, player: Player, game: Game, tax: Int, count: Int) -> [Int] {
  require 0 <= count <= game.moves(player).size
  decreases (game.size(), 0, count)

  if count == 0 { return [] }
  @first_walls(player, game, tax, count - 1)
    + [@wall(player.opponent(), game.moves(player)[count - 1], tax)]
}

pub spec fn Scale.gap(self, game: Game, tax: Int) -> Int {
  decreases (game.size(), 2, 0)

  @scaffold(:left, game, tax) - @scaffold(:right, game, tax)
}

// The least tax at which the scaffolds meet, as `temperature_decides` says. It isn't used of
// numbers.
pub spec fn Scale.temperature(self, game: Game) -> Int {
  opaque

  decreases (game.size(), 4, 0)

  @meeting_from(game, 0, @ceiling(game))
}

spec fn Scale.meeting_from(self, game: Game, tax: Int, ceiling: Int) -> Int {
  opaque

  decreases (game.size(), 3, max(ceiling - tax, 0))

  if tax >= ceiling or @gap(game, tax) <= 0 { tax } else { @meeting_from(game, tax + 1, ceiling) }
}

// A tax by which the scaffolds are sure to have met.
spec fn Scale.ceiling(self, game: Game) -> Int {
  opaque

  decreases (game.size(), 1, 0)

  best(:left, @first_means(:left, game, game.left.size))
    - best(:right, @first_means(:right, game, game.right.size))
}

spec fn Scale.first_means(self, player: Player, game: Game, count: Int) -> [Int] {
  require 0 <= count <= game.moves(player).size
  decreases (game.size(), 0, count)

  if count == 0 { return [] }
  @first_means(player, game, count - 1) + [@mean(game.moves(player)[count - 1])]
}

pub spec fn Scale.mean(self, game: Game) -> Int {
  opaque

  decreases (game.size(), 5, 0)

  @as_number(game) else @scaffold(:left, game, @temperature(game))
}

// Whether, throughout a game, the numbers are standard forms and the scaffolds meet on the scale
// and not between two of its marks.
pub spec fn Scale.is_exact(self, game: Game) -> Bool {
  opaque

  decreases game.size()

  if @as_number(game) is some(units) { return game == @number(units) }
  @gap(game, @temperature(game)) == 0
    and (every move in game.left { @is_exact(move) })
    and every move in game.right { @is_exact(move) }
}

// Whether the scale also has a digit to spare, which tells a stop from the numbers beside it.
pub spec fn Scale.is_ample(self, game: Game) -> Bool {
  opaque

  claim if result { @is_exact(game) }

  @is_exact(game) and every tax: Tax {
    if tax.units % 2 == 0 { @has_even_walls(game, tax.units) }
  }
}

pub spec fn Scale.has_even_walls(self, game: Game, tax: Int) -> Bool {
  @wall(:left, game, tax) % 2 == 0 and @wall(:right, game, tax) % 2 == 0
}
