// Crosses off the regions of a board that cancel each other.
part of game_values

// The two views of a board that it takes to find a move.
data CrossedOffBoard {
  // Each region's value, in the order listed. A move can be in any of them, even one of a pair.
  values: List<Value>,
  // An equal board without the pairs that cancel. Only this one is ever added up.
  uncancelled: List<Value>,
}

fn Table.crossed_off_board(edit self, regions: [Region]) -> CrossedOffBoard {
  spec given = (old self).regions_of(regions)
  claim every region in regions { (old self).has_region(region) }
  claim @extends(old self)
    and @has_all(result.values)
    and are_equal(@games_of(result.values), given)
  claim @has_all(result.uncancelled) and equal(board(@games_of(result.uncancelled)), board(given))

  values = @values_of(regions)
  spec forms = @games_of(values)
  uncancelled = @cancel_pairs(values)
  proof games.equal_through(board(@games_of(uncancelled)), board(forms), board(given))
  CrossedOffBoard { values, uncancelled }
}

// An equal board, with one number in place of all the pairs of regions that add up to a number. The
// other regions keep their order.
fn Table.cancel_pairs(edit self, values: [Value]) -> List<Value> {
  proved require @has_all(values)
  spec forms = (old self).games_of(values)
  claim @extends(old self) and @has_all(result) and is_uncancelled_of(@games_of(result), forms)

  if values.size < 2 { return values }

  // Removing a region from `kept` would shift the places in `unpaired`. So it's overwritten with
  // zero, which adds nothing to a board. All zeros are dropped at the end, even those listed.
  crossed_off = @zero()
  var kept = List<Value>(), settled = Dyadic.from_int(0)

  // For each shape, where the regions that have it are kept.
  var unpaired = Map<u64, List<Size>>()
  spec before = self
  proof games.zero_adds_nothing(Game {})
  proof games.reflexive(Game {})
  for at, value in values {
    invariant @extends(before) and every each in kept { each == crossed_off or values.has(each) }
    invariant pairing.account_for(before.games_of(kept), number_game(settled), forms[..at])

    spec (earlier, so_far) = (before.games_of(kept), settled)
    prove before.has_all(kept) and forms[..at + 1] == forms[..at] + [before.game(value)]
    outline = @store.outline(value.id)
    if edit unpaired.get(outline.mirror) is some(places)
        and @take_partner(value, kept, edit places) is some((partner, pair)) {
      kept[partner] = crossed_off
      settled = settled.add(pair)
      proof {
        prove before.games_of(kept) == earlier.with_item_at(partner, Game {})
        adds_as_games(settled, pair, so_far)
        pairing.crosses_off(
          earlier,
          number_game(so_far),
          forms[..at],
          forms[at],
          partner,
          number_game(pair),
          number_game(settled),
        )
      }
    } else {
      unpaired.get_or_insert(outline.shape, []).push(kept.size)
      kept.push(value)
      prove before.games_of(kept) == earlier + [forms[at]]
      proof pairing.keeps(earlier, number_game(settled), forms[..at], forms[at])
    }
  }

  spec set_aside = settled
  number = @number(settled)
  prove before.has_all(kept)
    and @games_of(kept) == before.games_of(kept)
    and @games_of(values) == forms
  proof @leaves_uncancelled(values, kept, set_aside, number, crossed_off)
  (kept + [number]).filter(value => value != crossed_off)
}

// Removes the place of a region that cancels `value`, and returns it with the number that the two
// add up to. That's the last place, unless two hashes agree by chance.
fn Table.take_partner(
  edit self,
  value: Value,
  kept: [Value],
  edit places: List<Size>,
) -> (Size, Dyadic)? {
  proved require @has(value), @has_all(kept)
  spec before = old self
  claim @extends(before)
  claim if result is some((place, pair)) {
    place < kept.size
      and equal(plus(before.game(kept[place]), before.game(value)), number_game(pair))
  }

  for at in reverse 0..places.size {
    other = kept[places[at]]

    // If the two add up to a number, `other` is that number minus `value`. Negating swaps the
    // players, so its Left stop is the number minus `value`'s Right stop. That leaves one number to
    // try, and the subtraction checks it exactly.
    pair = @store.stop(other.id, :left).add(@store.stop(value.id, :right))
    needed = @subtract(@number(pair), value)
    proof games.reflexive(negative(@game(value)))
    proof games.undoes(number_game(pair), @game(value), negative(@game(value)), @game(needed))
    if needed == other { return (places.remove(at), pair) }
  }

  none
}

// The total of all of a board but one region. If that region was crossed off, then adding its
// negative puts its partner back.
fn Table.sum_without(edit self, uncancelled: [Value], value: Value) -> Value {
  proved require @has_all(uncancelled), @has(value)
  spec forms = (old self).games_of(uncancelled)
  spec game = (old self).game(value)
  claim @extends(old self) and @has(result) and equal(plus(@game(result), game), board(forms))

  var others = copy uncancelled
  if uncancelled.find(value) is some(at) {
    _ = others.remove(at)
    prove @games_of(others) == forms.without(at)
    proof games.reflexive(game)
    proof boards.others_plus_one(forms, at, game, board(forms))
  } else {
    negated = @negate(value)
    others.push(negated)
    prove @games_of(others) == forms + [@game(negated)]
    proof games.reflexive(board(@games_of(others)))
    proof games.undoes(board(forms), game, @game(negated), board(@games_of(others)))
  }

  spec whole = board(@games_of(others))
  sum = @sum(others)
  proof {
    games.equal_sums(@game(sum), game, whole, game)
    games.equal_through(plus(@game(sum), game), plus(whole, game), board(forms))
  }

  sum
}
