// Crosses off the regions of a board that cancel each other.
part of game_values

// An equal board, with one number in place of all the pairs of regions that add up to a number. The
// other regions keep their order.
fn Table.cancel_pairs(edit self, values: [Value]) -> List<Value> {
  proved require @has_all(values)
  spec forms = (old self).games_of(values)
  claim @extends(old self) and @has_all(result) and is_rest_of(@games_of(result), forms)

  if values.size < 2 { return values }

  zero = @zero()
  var kept = List<Value>(), settled = Dyadic.from_int(0)

  // For each shape, where the regions that have it are kept.
  var unpaired = Map<u64, List<Size>>()
  spec before = self
  proof games.zero_adds_nothing(Game {})
  proof games.reflexive(Game {})
  for at, value in values {
    invariant @extends(before) and every each in kept { each == zero or values.has(each) }
    invariant pairing.account_for(before.games_of(kept), number_game(settled), forms[..at])

    spec (earlier, so_far) = (before.games_of(kept), settled)
    prove before.has_all(kept) and forms[..at + 1] == forms[..at] + [before.game(value)]
    outline = @store.outline(value.id)
    if edit unpaired.get(outline.mirror) is some(places)
        and @take_partner(value, kept, edit places) is some((partner, pair)) {
      kept[partner] = zero
      settled = settled.add(pair)
      proof {
        prove before.games_of(kept) == earlier.with_item_at(partner, Game {})
        adds_as_games(settled, pair, so_far)
        pairing.crosses_off(
          earlier,
          number_game(so_far),
          forms[..at],
          forms[at],
          partner,
          number_game(pair),
          number_game(settled),
        )
      }
    } else {
      unpaired.get_or_insert(outline.shape, []).push(kept.size)
      kept.push(value)
      prove before.games_of(kept) == earlier + [forms[at]]
      proof pairing.keeps(earlier, number_game(settled), forms[..at], forms[at])
    }
  }

  spec set_aside = settled
  number = @number(settled)
  prove before.has_all(kept)
    and @games_of(kept) == before.games_of(kept)
    and @games_of(values) == forms
  proof @leaves_rest(values, kept, set_aside, number, zero)
  (kept + [number]).filter(value => value != zero)
}

// Removes the place of a region that cancels `value`, and returns it with the number that the two
// add up to. That's the last place, unless two hashes agree by chance.
fn Table.take_partner(
  edit self,
  value: Value,
  kept: [Value],
  edit places: List<Size>,
) -> (Size, Dyadic)? {
  proved require @has(value), @has_all(kept)
  spec before = old self
  claim @extends(before)
  claim if result is some((place, pair)) {
    place < kept.size
      and equal(plus(before.game(kept[place]), before.game(value)), number_game(pair))
  }

  for at in reverse 0..places.size {
    other = kept[places[at]]
    pair = @store.stop(other.id, :left).add(@store.stop(value.id, :right))
    needed = @subtract(@number(pair), value)
    proof games.reflexive(negative(@game(value)))
    proof games.undoes(number_game(pair), @game(value), negative(@game(value)), @game(needed))
    if needed == other { return (places.remove(at), pair) }
  }

  none
}

// The regions' values, and the rest of the board once its pairs are crossed off.
fn Table.values_and_rest(edit self, regions: [Region]) -> (List<Value>, List<Value>) {
  spec given = (old self).regions_of(regions)
  claim every region in regions { (old self).has_region(region) }
  claim @extends(old self) and @has_all(result.0) and are_equal(@games_of(result.0), given)
  claim @has_all(result.1) and equal(board(@games_of(result.1)), board(given))

  values = @values_of(regions)
  spec forms = @games_of(values)
  rest = @cancel_pairs(values)
  proof games.equal_through(board(@games_of(rest)), board(forms), board(given))
  (values, rest)
}

// The total of all of a board but one region, where `rest` is the board with its pairs crossed off.
// If the region was one of those, its partner has to be put back.
fn Table.sum_without(edit self, rest: [Value], value: Value) -> Value {
  proved require @has_all(rest), @has(value)
  spec forms = (old self).games_of(rest)
  spec game = (old self).game(value)
  claim @extends(old self) and @has(result) and equal(plus(@game(result), game), board(forms))

  var others = copy rest
  if rest.find(value) is some(at) {
    _ = others.remove(at)
    prove @games_of(others) == forms.without(at)
    proof games.reflexive(game)
    proof boards.others_plus_one(forms, at, game, board(forms))
  } else {
    negated = @negate(value)
    others.push(negated)
    prove @games_of(others) == forms + [@game(negated)]
    proof games.reflexive(board(@games_of(others)))
    proof games.undoes(board(forms), game, @game(negated), board(@games_of(others)))
  }

  spec whole = board(@games_of(others))
  sum = @sum(others)
  proof {
    games.equal_sums(@game(sum), game, whole, game)
    games.equal_through(plus(@game(sum), game), plus(whole, game), board(forms))
  }

  sum
}
