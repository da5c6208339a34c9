// Crosses off the regions of a board that cancel each other.
part of game_values

// An equal board, with one number in place of all the pairs of regions that add up to a number. The
// other regions keep their order.
fn Table.cancel_pairs(edit self, values: [Value]) -> List<Value> {
  proved require @has_all(values)
  spec forms = (old self).games_of(values)
  claim @extends(old self) and @has_all(result) and is_rest_of(@games_of(result), forms)

  if values.size < 2 { return values }

  zero = @zero()
  var kept = List<Value>(), settled = Dyadic.from_int(0)

  // For each shape, where the regions that have it are kept.
  var unpaired = Map<u64, List<Size>>()
  for value in values {
    outline = @store.outline(value.id)
    if edit unpaired.get(outline.mirror) is some(places)
        and @take_partner(value, kept, edit places) is some((partner, pair)) {
      kept[partner] = zero
      settled = settled.add(pair)
    } else {
      unpaired.get_or_insert(outline.shape, []).push(kept.size)
      kept.push(value)
    }
  }

  kept.push(@number(settled))
  kept.filter(value => value != zero)
}

// Removes the place of a region that cancels `value`, and returns it with the number that the two
// add up to. That's the last place, unless two hashes agree by chance.
fn Table.take_partner(
  edit self,
  value: Value,
  kept: [Value],
  edit places: List<Size>,
) -> (Size, Dyadic)? {
  for at in reverse 0..places.size {
    other = kept[places[at]]
    pair = @store.stop(other.id, :left).add(@store.stop(value.id, :right))
    if @subtract(@number(pair), value) == other { return (places.remove(at), pair) }
  }

  none
}
