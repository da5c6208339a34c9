// Games that are a number plus a Nim heap. They're kept as two numbers and not as moves, so that a
// million costs no more than one.
import ./dyadic { Dyadic }
import ./player { Player }
import ../theory/games { Game, as_good, equal, negative, plus }
import ../theory/notation
import ../theory/numbers { Name }
import ../theory/standard

pub type HeapSize = Int where it >= 0

pub data Simple { number: Dyadic, heap: HeapSize = 0 }

internal spec fn Simple.name(self) -> Name { Name { ..@number.name(), heap: @heap } }

pub spec fn Simple.game(self) -> Game { @name().game() }

internal spec fn games_of(simples: [Simple]) -> [Game] { simples.map(simple => simple.game()) }

// Writes 3/4, *, *2 or 1*2, as the books do.
pub Simple is Shown {
  fn text(self) -> Text {
    claim result == notation.of_name(@name())

    if @heap == 0 { return "{@number}" }
    star = if @heap == 1 { "*" } else { "*{@heap}" }
    if @number.is_zero() { star } else { "{@number}{star}" }
  }
}

// The player's moves in the standard form. While there's a heap, nobody plays in the number.
pub fn Simple.moves(self, player: Player) -> List<Simple> {
  claim games_of(result) == @game().moves(player)

  proof numbers.moves_of_name(player, @name())
  if @heap > 0 {
    return List.filled_by(@heap, heap => Simple { number: @number, heap })
  }

  number = @number.move_for(player) else return []
  proof numbers.rescaled(number.name(), @number.exponent)
  [Simple { number }]
}

// Any difference between the numbers outweighs the heaps, and different heaps are incomparable.
pub fn Simple.is_as_good(self, player: Player, other: Simple) -> Bool {
  claim result == as_good(player, @game(), other.game())

  proof {
    common = max(@number.exponent, other.number.exponent)
    numbers.rescaled(@name(), common)
    numbers.order_of_names(player, @name().at(common), other.name().at(common))
    is_unique(self, other)
  }

  self == other or @number.compare(other.number) == player.sign()
}

// Heaps add in binary without carrying.
pub fn Simple.add(self, other: Simple) -> Simple {
  claim equal(result.game(), plus(@game(), other.game()))

  sum = Simple { number: @number.add(other.number), heap: @heap ^ other.heap }
  proof {
    common = max(@number.exponent, other.number.exponent)
    numbers.rescaled(@name(), common)
    numbers.rescaled(other.name(), common)
    numbers.rescaled(sum.name(), common)
    numbers.sum_of_names(@name().at(common), other.name().at(common))
  }

  sum
}

// A heap is its own negative.
pub fn Simple.negate(self) -> Simple {
  claim result.game() == negative(@game())

  proof numbers.negative_of_name(@name())
  Simple { number: @number.negate(), heap: @heap }
}

// The game in which both players can move to any of `moves`, if those all have the same number.
// Its heap is the smallest that's missing among them.
pub fn Simple.with_shared_moves(moves: [Simple]) -> Simple? {
  claim if result is some(found) {
    equal(found.game(), Game { left: games_of(moves), right: games_of(moves) })
  }

  claim (result is not none) == share_a_number(moves)

  number = (try moves.first()).number
  if moves.any(move => move.number != number) { return none }
  heaps = Set.of(moves.map(move => move.heap))
  var heap: HeapSize = 0
  while heaps.has(heap) { heap += 1 }

  found = Simple { number, heap }
  proof {
    game = Game { left: games_of(moves), right: games_of(moves) }
    sizes = moves.map(move => Int(move.heap))
    standard.smallest_missing(:left, game, sizes, found.name())
    standard.smallest_missing(:right, game, sizes, found.name())
  }

  found
}

// The number whose standard form has exactly these moves, if there is one.
pub fn Simple.number_with_moves(left: [Simple], right: [Simple]) -> Simple? {
  claim if result is some(found) {
    found.game() == Game { left: games_of(left), right: games_of(right) }
  }

  claim if are_moves_of_number(left, right) { result is not none }

  if left.size > 1 or right.size > 1 { return none }
  if left.any(move => move.heap > 0) or right.any(move => move.heap > 0) { return none }
  number = try Dyadic.with_moves(left.first()?.number, right.first()?.number)
  proof {
    numbers.moves_of_name(:left, number.name())
    numbers.moves_of_name(:right, number.name())
    if left.size > 0 { numbers.rescaled(left[0].name(), number.exponent) }
    if right.size > 0 { numbers.rescaled(right[0].name(), number.exponent) }
  }

  Simple { number }
}

internal spec fn share_a_number(moves: [Simple]) -> Bool {
  moves.size > 0 and every move in moves { move.number == moves[0].number }
}

internal spec fn are_moves_of_number(left: [Simple], right: [Simple]) -> Bool {
  any name: Name {
    name.is_lowest()
      and name.heap == 0
      and are_moves(name, :left, left)
      and are_moves(name, :right, right)
  }
}

// Whether these are the player's moves in the named number.
internal spec fn are_moves(name: Name, player: Player, moves: [Simple]) -> Bool {
  moves.size == name.move_count(player)
    and every move in moves { name.moved(player, 0).reduces_to(move.name()) }
}

pub proof fn is_unique(a: Simple, b: Simple) {
  claim if equal(a.game(), b.game()) { a == b }

  if equal(a.game(), b.game()) { numbers.lowest_is_unique(a.name(), b.name()) }
  dyadic.same_name(a.number, b.number)
}
