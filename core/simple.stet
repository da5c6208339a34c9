// Games that are a number plus a Nim heap. They're kept as two numbers and not as moves, so that a
// million costs no more than one.
part simple_lemmas

import ./dyadic { Dyadic, beats }
import ./player { Player }
import ../theory/games { Game, any_as_good, as_good, equal, negative, plus }
import ../theory/notation
import ../theory/numbers { Name }
import ../theory/standard

pub type HeapSize = Int where it >= 0

pub data Simple { number: Dyadic, heap: HeapSize = 0 }

internal spec fn Simple.name(self) -> Name { Name { ..@number.name(), heap: @heap } }

pub spec fn Simple.game(self) -> Game { @name().game() }

internal spec fn games_of(simples: [Simple]) -> [Game] { simples.map(simple => simple.game()) }

// Writes 3/4, *, *2 or 1*2, as the books do.
pub Simple is Shown {
  fn text(self) -> Text {
    claim result == notation.of_name(@name())

    if @heap == 0 { return "{@number}" }
    star = if @heap == 1 { "*" } else { "*{@heap}" }
    if @number.is_zero() { star } else { "{@number}{star}" }
  }
}

// The player's moves in the standard form. While there's a heap, nobody plays in the number.
pub fn Simple.moves(self, player: Player) -> List<Simple> {
  claim games_of(result) == @game().moves(player)

  proof numbers.moves_of_name(player, @name())
  if @heap > 0 {
    return List.filled_by(@heap, heap => Simple { number: @number, heap })
  }

  number = @number.move_for(player) else return []
  proof numbers.rescaled(number.name(), @number.exponent)
  [Simple { number }]
}

// Any difference between the numbers outweighs the heaps, and different heaps are incomparable.
pub fn Simple.is_as_good(self, player: Player, other: Simple) -> Bool {
  claim result == as_good(player, @game(), other.game())

  proof order_of(player, self, other)
  self == other or @number.compare(other.number) == player.sign()
}

// Heaps add in binary without carrying.
pub fn Simple.add(self, other: Simple) -> Simple {
  claim equal(result.game(), plus(@game(), other.game()))

  sum = Simple { number: @number.add(other.number), heap: @heap ^ other.heap }
  proof {
    common = max(@number.exponent, other.number.exponent)
    numbers.rescaled(@name(), common)
    numbers.rescaled(other.name(), common)
    numbers.rescaled(sum.name(), common)
    numbers.sum_of_names(@name().at(common), other.name().at(common))
  }

  sum
}

// A heap is its own negative.
pub fn Simple.negate(self) -> Simple {
  claim result.game() == negative(@game())

  proof numbers.negative_of_name(@name())
  Simple { number: @number.negate(), heap: @heap }
}

// The number plus a heap that the game with these moves is worth, if there is one. The moves
// needn't be simplified, and each is only looked at a few times.
pub fn Simple.with_moves(left: [Simple], right: [Simple]) -> Simple? {
  claim if result is some(found) { equal(found.game(), game_with(left, right)) }
  claim if are_standard_moves(left, right) { result is not none }

  (low, high) = (best_number(:left, left), best_number(:right, right))
  proof if are_standard_moves(left, right) { standard_bounds(left, right, low, high) }
  if low is some(number) and high is some(other) and number.compare(other) >= 0 {
    return if number == other { Simple.heap_beside(number, left, right) } else { none }
  }

  between = Dyadic.simplest_between(low, high)
  proof beats_all(:left, between, low, left)
  proof beats_all(:right, between, high, right)
  Simple.number_from(between, left, right)
}

fn best_number(player: Player, moves: [Simple]) -> Dyadic? {
  claim is_best(player, result, moves)

  if moves.is_empty() { return none }
  var best = 0
  for at, move in moves {
    invariant every i in 0..at { not beats(player, moves[i].number, moves[best].number) }

    rival = moves[best].number
    prove every i in 0..at {
      not beats(player, moves[i].number, move.number) or not beats(player, move.number, rival)
    } by {
      dyadic.order_is_transitive(player, moves[i].number, move.number, rival)
    }

    if move.number != rival and move.number.is_better(player, rival) { best = at }
  }

  moves[best].number
}

// Where both players' best moves have the same number, the heap is the smallest that's missing
// beside it. That has to be the same for both.
fn Simple.heap_beside(number: Dyadic, left: [Simple], right: [Simple]) -> Simple? {
  proved require is_best(:left, number, left), is_best(:right, number, right)
  claim if result is some(found) {
    equal(found.game(), game_with(left, right))
  } else {
    left != right
  }

  found = Simple { number, heap: smallest_missing(number, left) }
  if found.heap != smallest_missing(number, right) { return none }
  proof {
    // A game equals any target that both players' moves just reach.
    heap_is_reached(:left, found, left)
    heap_is_reached(:right, found, right)
    standard.equal_if_reached(game_with(left, right), found.game())
  }

  found
}

fn smallest_missing(number: Dyadic, moves: [Simple]) -> HeapSize {
  claim is_smallest_missing(Simple { number, heap: result }, moves)

  var is_there = List.filled(moves.size + 1, false)
  for at, move in moves {
    invariant every heap, found in is_there { found == moves[..at].has(Simple { number, heap }) }

    if move.heap < is_there.size and move.number == number { is_there[move.heap] = true }
  }

  is_there.find(false) else panic("there are more sizes here than moves")
}

// A game is worth the simplest number that no move is as good as. Moving in `start`, which is such
// a number, leads to simpler ones, as from 1/2 to 0 in {*|1}.
fn Simple.number_from(start: Dyadic, left: [Simple], right: [Simple]) -> Simple {
  spec game = game_with(left, right)
  proved require standard.lies_between(Simple { number: start }.game(), game)
  claim equal(result.game(), game)

  spec target = Simple { number: start }.game()
  for at, player in Player.all {
    invariant every done in Player.all[..at] { standard.just_reach(done, game.moves(done), target) }

    moved = start.move_for(player)
    proof number_is_reached(player, start, moved, game)
    number = moved else continue

    // allow(may-not-terminate): each level makes a move in a finite game.
    if Simple { number }.is_between(left, right) { return Simple.number_from(number, left, right) }
  }

  // No simpler number fits, so both players' moves just reach this one.
  proof standard.equal_if_reached(game, target)
  Simple { number: start }
}

fn Simple.is_between(self, left: [Simple], right: [Simple]) -> Bool {
  claim result == standard.lies_between(@game(), game_with(left, right))

  not left.any(move => move.is_as_good(:left, self))
    and not right.any(move => move.is_as_good(:right, self))
}

pub proof fn is_unique(a: Simple, b: Simple) {
  claim if equal(a.game(), b.game()) { a == b }

  if equal(a.game(), b.game()) { numbers.lowest_is_unique(a.name(), b.name()) }
  dyadic.same_name(a.number, b.number)
}
