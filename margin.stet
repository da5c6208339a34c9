// Leaves pairs of equally urgent regions out of an estimate's margin.
part of game_values

// A region, and what it takes to find another that cancels it. Two regions add up to a number just
// when one's shape is the other's mirror.
data Piece {
  value: Value,
  // The value less Left's stop, so that regions which only differ by a number have the same shape.
  shape: Value,
  // The shape of the value's negative.
  mirror: Value,
  left_stop: Value,
  right_stop: Value,
}

fn Table.piece(edit self, value: Value) -> Piece {
  left_stop = @number(@stop(value, :left))
  right_stop = @number(@stop(value, :right))
  shape = @subtract(value, left_stop)
  Piece { value, shape, mirror: @subtract(right_stop, value), left_stop, right_stop }
}

// An equal board, with one number in place of all the pairs of regions that add up to a number.
fn Table.cancel_pairs(edit self, values: [Value]) -> List<Value> {
  var pieces = values.map(value => @piece(value))

  // This puts each shape beside its mirror.
  pieces.sort_by_int(piece => Int(min(piece.shape.id, piece.mirror.id)))
  var kept = List<Piece>(), settled = @zero()
  for piece in pieces {
    if kept.last() is some(last) and last.shape == piece.mirror {
      settled = @add(settled, @add(last.left_stop, piece.right_stop))
      _ = kept.pop()
    } else {
      kept.push(piece)
    }
  }

  kept.map(piece => piece.value) + [settled]
}
