// Leaves pairs of equally urgent regions out of an estimate's margin.
part of game_values

// An estimate only adds up a board if the product of its regions' sizes is within this.
const largest_board = 10_000

// The highest temperature that's left over from the pairs, unless that would mislead.
fn Table.margin(edit self, values: [Value], rough: Estimate) -> Dyadic {
  left_over = highest_left_over(values.filter_map(value => @temperature(value)))
  if left_over == rough.margin { return left_over }

  rest = @cancel_pairs(values)
  cautious = @rough_estimate(rest).margin
  if cautious == left_over or not @store.is_small(rest.map(value => value.id), largest_board) {
    return cautious
  }

  // Some pair doesn't cancel, and only the whole board can tell how much that matters.
  total = @sum(rest)
  above = @stop(total, :left).subtract(rough.mean)
  below = rough.mean.subtract(@stop(total, :right))
  higher(left_over, higher(above, below))
}

// The highest of the temperatures that come up an odd number of times, or 0 if there's none.
fn highest_left_over(temperatures: [Dyadic]) -> Dyadic {
  var unpaired = Set<Dyadic>()
  for temperature in temperatures {
    if unpaired.has(temperature) {
      unpaired.swap_remove(temperature)
    } else {
      unpaired.add(temperature)
    }
  }

  var highest = Dyadic.from_int(0)
  for temperature in unpaired { highest = higher(highest, temperature) }
  highest
}

fn higher(a: Dyadic, b: Dyadic) -> Dyadic {
  if a.compare(b) >= 0 { a } else { b }
}

// A region, and what it takes to find another that cancels it. Two regions add up to a number just
// when one's shape is the other's mirror.
data Piece {
  value: Value,
  // The value less Left's stop, so that regions which only differ by a number have the same shape.
  shape: Value,
  // The shape of the value's negative.
  mirror: Value,
  left_stop: Value,
  right_stop: Value,
}

fn Table.piece(edit self, value: Value) -> Piece {
  left_stop = @number(@stop(value, :left))
  right_stop = @number(@stop(value, :right))
  shape = @value(@store.shift(value.id, @store.negate(left_stop.id)))
  mirror = @value(@store.shift(@store.mirror(value.id), right_stop.id))
  Piece { value, shape, mirror, left_stop, right_stop }
}

// An equal board, with one number in place of all the pairs of regions that add up to a number.
fn Table.cancel_pairs(edit self, values: [Value]) -> List<Value> {
  var pieces = values.map(value => @piece(value))

  // This puts each shape beside its mirror.
  pieces.sort_by_int(piece => Int(min(piece.shape.id, piece.mirror.id)))
  var kept = List<Piece>(), settled = @zero()
  for piece in pieces {
    if kept.last() is some(last) and last.shape == piece.mirror {
      settled = @add(settled, @add(last.left_stop, piece.right_stop))
      _ = kept.pop()
    } else {
      kept.push(piece)
    }
  }

  kept.map(piece => piece.value) + [settled]
}
