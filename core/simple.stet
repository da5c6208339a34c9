// Games that are a number plus a Nim heap. They're kept as two numbers and not as moves, so that a
// million costs no more than one.
import ./dyadic { Dyadic }
import ./player { Player }
import ../theory/games { Game, as_good, equal, negative, plus }
import ../theory/notation
import ../theory/numbers { Name }
import ../theory/standard

pub type HeapSize = Int where it >= 0

pub data Simple { number: Dyadic, heap: HeapSize = 0 }

internal spec fn Simple.name(self) -> Name { Name { ..@number.name(), heap: @heap } }

pub spec fn Simple.game(self) -> Game { @name().game() }

internal spec fn games_of(simples: [Simple]) -> [Game] { simples.map(simple => simple.game()) }

// Writes 3/4, *, *2 or 1*2, as the books do.
pub Simple is Shown {
  fn text(self) -> Text {
    claim result == notation.of_name(@name())

    if @heap == 0 { return "{@number}" }
    star = if @heap == 1 { "*" } else { "*{@heap}" }
    if @number.is_zero() { star } else { "{@number}{star}" }
  }
}

// The player's moves in the standard form. While there's a heap, nobody plays in the number.
pub fn Simple.moves(self, player: Player) -> List<Simple> {
  claim games_of(result) == @game().moves(player)

  proof numbers.moves_of_name(player, @name())
  if @heap > 0 {
    return List.filled_by(@heap, heap => Simple { number: @number, heap })
  }

  number = @number.move_for(player) else return []
  proof numbers.rescaled(number.name(), @number.exponent)
  [Simple { number }]
}

// Any difference between the numbers outweighs the heaps, and different heaps are incomparable.
pub fn Simple.is_as_good(self, player: Player, other: Simple) -> Bool {
  claim result == as_good(player, @game(), other.game())

  proof {
    common = max(@number.exponent, other.number.exponent)
    numbers.rescaled(@name(), common)
    numbers.order_of_names(player, @name().at(common), other.name().at(common))
    is_unique(self, other)
  }

  self == other or @number.compare(other.number) == player.sign()
}

// Heaps add in binary without carrying.
pub fn Simple.add(self, other: Simple) -> Simple {
  claim equal(result.game(), plus(@game(), other.game()))

  sum = Simple { number: @number.add(other.number), heap: @heap ^ other.heap }
  proof {
    common = max(@number.exponent, other.number.exponent)
    numbers.rescaled(@name(), common)
    numbers.rescaled(other.name(), common)
    numbers.rescaled(sum.name(), common)
    numbers.sum_of_names(@name().at(common), other.name().at(common))
  }

  sum
}

// A heap is its own negative.
pub fn Simple.negate(self) -> Simple {
  claim result.game() == negative(@game())

  proof numbers.negative_of_name(@name())
  Simple { number: @number.negate(), heap: @heap }
}

// The number plus a heap that the game with these moves is worth, if there is one. The moves
// needn't be simplified, and each is only looked at a few times.
pub fn Simple.with_moves(left: [Simple], right: [Simple]) -> Simple? {
  claim if result is some(found) { equal(found.game(), game_with(left, right)) }
  claim if are_standard_moves(left, right) { result is not none }

  (low, high) = (best_number(:left, left), best_number(:right, right))
  if low is some(number) and high is some(other) and number.compare(other) >= 0 {
    return if number == other { Simple.heap_beside(number, left, right) } else { none }
  }

  Simple.number_from(Dyadic.simplest_between(low, high), left, right)
}

fn best_number(player: Player, moves: [Simple]) -> Dyadic? {
  if moves.is_empty() { return none }
  var best = 0
  for at, move in moves {
    rival = moves[best].number
    if move.number != rival and move.number.is_better(player, rival) { best = at }
  }

  moves[best].number
}

// Where both players' best moves have the same number, the heap is the smallest that's missing
// beside it. That has to be the same for both.
fn Simple.heap_beside(number: Dyadic, left: [Simple], right: [Simple]) -> Simple? {
  heap = smallest_missing(number, left)
  if heap != smallest_missing(number, right) { return none }
  Simple { number, heap }
}

fn smallest_missing(number: Dyadic, moves: [Simple]) -> HeapSize {
  var is_there = List.filled(moves.size, false)
  for move in moves {
    if move.heap < moves.size and move.number == number { is_there[move.heap] = true }
  }

  is_there.find(false) else moves.size
}

// A game is worth the simplest number that no move is as good as. Moving in `start`, which is such
// a number, leads to simpler ones, as from 1/2 to 0 in {*|1}.
fn Simple.number_from(take start: Dyadic, left: [Simple], right: [Simple]) -> Simple {
  for player in Player.all {
    number = start.move_for(player) else continue

    // allow(may-not-terminate): each level makes a move in a finite game.
    if Simple { number }.is_between(left, right) { return Simple.number_from(number, left, right) }
  }

  Simple { number: start }
}

fn Simple.is_between(self, left: [Simple], right: [Simple]) -> Bool {
  not left.any(move => move.is_as_good(:left, self))
    and not right.any(move => move.is_as_good(:right, self))
}

internal spec fn game_with(left: [Simple], right: [Simple]) -> Game {
  Game { left: games_of(left), right: games_of(right) }
}

// Whether these look like the moves in the standard form of a number plus a heap.
internal spec fn are_standard_moves(left: [Simple], right: [Simple]) -> Bool {
  (left == right and share_a_number(left)) or are_moves_of_number(left, right)
}

internal spec fn share_a_number(moves: [Simple]) -> Bool {
  moves.size > 0 and every move in moves { move.number == moves[0].number }
}

internal spec fn are_moves_of_number(left: [Simple], right: [Simple]) -> Bool {
  any name: Name {
    name.is_lowest()
      and name.heap == 0
      and are_moves(name, :left, left)
      and are_moves(name, :right, right)
  }
}

// Whether these are the player's moves in the named number.
internal spec fn are_moves(name: Name, player: Player, moves: [Simple]) -> Bool {
  moves.size == name.move_count(player)
    and every move in moves { name.moved(player, 0).reduces_to(move.name()) }
}

pub proof fn is_unique(a: Simple, b: Simple) {
  claim if equal(a.game(), b.game()) { a == b }

  if equal(a.game(), b.game()) { numbers.lowest_is_unique(a.name(), b.name()) }
  dyadic.same_name(a.number, b.number)
}
