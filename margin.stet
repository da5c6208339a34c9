// Leaves pairs of equally urgent regions out of an estimate's margin.
part of game_values

// An estimate only adds up a board if the product of its regions' sizes is within this.
const largest_board = 10_000

// Takes the steps of README.md's "How the margin is found", each only if those before it leave the
// margin in doubt. A board's highest temperature is always a safe margin, but may be a wide one.
fn Table.margin(edit self, values: [Value], survey: Survey) -> Dyadic {
  spec forms = (old self).games_of(values)
  proved require @has_all(values), survey.sums_up(forms)
  claim @extends(old self) and @is_margin_of(result, survey, forms)

  // 1. Pair off the regions that have the same temperature.
  left_over = @left_over(values)
  proof @margin_by_all_regions(values, survey, left_over)
  if survey.highest_temperature.compare(left_over) <= 0 { return left_over }

  // 2. Cross off the pairs that cancel.
  uncancelled = @cancel_pairs(values)
  spec kept = @games_of(uncancelled)
  remaining = @survey(uncancelled)
  prove @games_of(values) == forms and @games_of(uncancelled) == kept
  proof @margin_by_uncancelled(values, survey, left_over, uncancelled, remaining)
  if remaining.highest_temperature.compare(left_over) <= 0 { return left_over }

  // 3. Be cautious if the regions that remain are too large to add up.
  if not @is_small_enough_to_add(uncancelled) { return remaining.highest_temperature }

  // 4. Add them up, and raise the margin just enough to reach the stops.
  reach = @reach_of_stops(uncancelled, survey.mean)
  prove @games_of(values) == forms
  proof @margin_by_stops(values, survey, left_over, board(kept), reach)
  if reach.compare(left_over) <= 0 { left_over } else { reach }
}

// The highest temperature that an odd number of the regions have, or 0 if there's none.
fn Table.left_over(edit self, values: [Value]) -> Dyadic {
  proved require @has_all(values)
  spec forms = (old self).games_of(values)
  claim @extends(old self)
  claim every scale: Scale {
    if forms.all(form => scale.resolves(form)) { is_left_over(result, scale, forms) }
  }

  spec before = self
  var unpaired = Set<Dyadic>()
  for at, value in values {
    invariant @extends(before) and are_unpaired(unpaired, forms[..at])

    spec earlier = unpaired
    found = @store.temperature(value.id)
    if found is some(temperature) and not unpaired.swap_remove(temperature) {
      unpaired.add(temperature)
    }

    proof pairs_off(earlier, unpaired, forms[..at], forms[at], found)
  }

  highest = highest_of(unpaired.keys())
  prove every scale: Scale {
    if forms.all(form => scale.resolves(form)) { is_left_over(highest, scale, forms) }
  } by {
    highest_is_left_over(highest, unpaired, scale, forms)
  }

  highest
}

fn Table.is_small_enough_to_add(self, values: [Value]) -> Bool {
  @store.is_size_product_within(values.map(value => value.id), largest_board)
}

// How far the board's further stop is from its mean.
fn Table.reach_of_stops(edit self, uncancelled: [Value], mean: Dyadic) -> Dyadic {
  spec whole = board((old self).games_of(uncancelled))
  claim @extends(old self)
  claim every scale: Scale {
    if scale.digits > @extent() { is_reach(result, scale, mean, whole) }
  }

  // `sum_in_order` would give the same value, as it does in `winning_move`. The only pair that
  // `sum` can still find is a region that's a number, with the number that stands for the other
  // pairs. Joining those can save a copy of the total, since adding a number to a form copies it.
  total = @sum(uncancelled)
  spec worth = @game(total)
  (left, right) = (@store.stop(total.id, :left), @store.stop(total.id, :right))
  reach = highest_of([left.subtract(mean), mean.subtract(right)])
  prove every scale: Scale {
    if scale.digits > @extent() { is_reach(reach, scale, mean, whole) }
  } by {
    store.stop_is_score(left, :left, worth, whole, scale)
    store.stop_is_score(right, :right, worth, whole, scale)
  }

  reach
}

// The highest of these amounts and 0.
fn highest_of(amounts: [Dyadic]) -> Dyadic {
  claim is_highest(result, amounts)

  var highest = Dyadic.from_int(0)
  for amount in amounts {
    if amount.compare(highest) > 0 { highest = amount }
  }

  highest
}
