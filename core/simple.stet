// Games that are a number plus a Nim heap. They're kept as two numbers and not as moves, so that a
// million costs no more than one.
import ./dyadic { Dyadic }
import ./player { Player }

pub type HeapSize = Int where it >= 0

pub data Simple { number: Dyadic, heap: HeapSize = 0 }

// Writes 3/4, *, *2 or 1*2, as the books do.
pub Simple is Shown {
  fn text(self) -> Text {
    if @heap == 0 { return "{@number}" }
    star = if @heap == 1 { "*" } else { "*{@heap}" }
    if @number.is_zero() { star } else { "{@number}{star}" }
  }
}

// The player's moves in the standard form. While there's a heap, nobody plays in the number.
pub fn Simple.moves(self, player: Player) -> List<Simple> {
  if @heap > 0 {
    return List.filled_by(@heap, heap => Simple { number: @number, heap })
  }

  number = @number.move_for(player) else return []
  [Simple { number }]
}

// Any difference between the numbers outweighs the heaps, and different heaps are incomparable.
pub fn Simple.is_as_good(self, player: Player, other: Simple) -> Bool {
  self == other or @number.compare(other.number) == player.sign()
}

// Heaps add in binary without carrying.
pub fn Simple.add(self, other: Simple) -> Simple {
  Simple { number: @number.add(other.number), heap: @heap ^ other.heap }
}

// A heap is its own negative.
pub fn Simple.negate(self) -> Simple { Simple { number: @number.negate(), heap: @heap } }

// The game in which both players can move to any of `moves`, if those all have the same number.
// Its heap is the smallest that's missing among them.
pub fn Simple.with_shared_moves(moves: [Simple]) -> Simple? {
  number = (try moves.first()).number
  if moves.any(move => move.number != number) { return none }
  heaps = Set.of(moves.map(move => move.heap))
  var heap: HeapSize = 0
  while heaps.has(heap) { heap += 1 }
  Simple { number, heap }
}

// The number whose standard form has exactly these moves, if there is one.
pub fn Simple.number_with_moves(left: [Simple], right: [Simple]) -> Simple? {
  if left.size > 1 or right.size > 1 { return none }
  if left.any(move => move.heap > 0) or right.any(move => move.heap > 0) { return none }
  Simple { number: try Dyadic.with_moves(left.first()?.number, right.first()?.number) }
}
