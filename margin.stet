// Leaves pairs of equally urgent regions out of an estimate's margin.
part of game_values

// An estimate only adds up a board if the product of its regions' sizes is within this.
const largest_board = 10_000

// The highest temperature that's left over from the pairs, unless that would mislead.
fn Table.margin(edit self, values: [Value], survey: Survey) -> Dyadic {
  spec forms = (old self).games_of(values)
  proved require @has_all(values), survey.sums_up(forms)
  claim @extends(old self)
  claim every scale: Scale {
    if scale.digits > @extent() {
      survey.is_safe_margin(result, scale, forms) and covers_left_overs(result, scale, forms)
    }
  }

  left_over = @left_over(values)
  safe = @safe_margin(values, survey, left_over)
  spec least = left_over
  margin = highest_of([left_over, safe])
  prove @games_of(values) == forms
  prove every scale: Scale {
    if scale.digits > @extent() {
      survey.is_safe_margin(margin, scale, forms) and covers_left_overs(margin, scale, forms)
    }
  } by {
    prove every form in forms { scale.resolves(form) }
    survey.exceeds_left_over(least, scale, forms)
  }

  margin
}

// A margin that doesn't mislead. It's narrowed until it's within `goal`, or as far as can be.
fn Table.safe_margin(edit self, values: [Value], survey: Survey, goal: Dyadic) -> Dyadic {
  spec forms = (old self).games_of(values)
  proved require @has_all(values), survey.sums_up(forms)
  claim @extends(old self)
  claim every scale: Scale {
    if scale.digits > @extent() { survey.is_safe_margin(result, scale, forms) }
  } by {
    survey.highest_is_safe(scale, forms)
  }

  if survey.highest_temperature.compare(goal) <= 0 { return survey.highest_temperature }

  rest = @cancel_pairs(values)
  spec kept = @games_of(rest)
  cautious = @survey(rest)
  ids = rest.map(value => value.id)
  if cautious.highest_temperature.compare(goal) <= 0 or not @store.is_small(ids, largest_board) {
    prove @games_of(values) == forms and @games_of(rest) == kept
    prove every scale: Scale {
      if scale.digits > @extent() {
        survey.is_safe_margin(cautious.highest_temperature, scale, forms)
      }
    } by {
      survey.narrows_to_rest(cautious, scale, forms, kept)
    }

    return cautious.highest_temperature
  }

  // Some pair doesn't cancel, and only the whole board can tell how much that matters.
  prove @games_of(rest) == kept
  total = @sum(rest)
  spec whole = @game(total)
  proof games.equal_through(whole, board(kept), board(forms))
  (left, right) = (@store.stop(total.id, :left), @store.stop(total.id, :right))
  reach = highest_of([left.subtract(survey.mean), survey.mean.subtract(right)])
  prove @games_of(values) == forms and @game(total) == whole
  prove every scale: Scale {
    if scale.digits > @extent() { survey.is_safe_margin(reach, scale, forms) }
  } by {
    survey.highest_is_safe(scale, forms)
    store.stop_is_score(left, :left, whole, board(forms), scale)
    store.stop_is_score(right, :right, whole, board(forms), scale)
  }

  reach
}

// The highest temperature that an odd number of the regions have, or 0 if there's none.
fn Table.left_over(edit self, values: [Value]) -> Dyadic {
  proved require @has_all(values)
  spec forms = (old self).games_of(values)
  claim @extends(old self)
  claim every scale: Scale {
    if forms.all(form => scale.resolves(form)) { is_left_over(result, scale, forms) }
  }

  spec before = self
  var unpaired = Set<Dyadic>()
  for at, value in values {
    invariant @extends(before) and are_unpaired(unpaired, forms[..at])

    spec earlier = unpaired
    found = @store.temperature(value.id)
    if found is some(temperature) and not unpaired.swap_remove(temperature) {
      unpaired.add(temperature)
    }

    proof pairs_off(earlier, unpaired, forms[..at], forms[at], found)
  }

  highest = highest_of(unpaired.keys())
  prove every scale: Scale {
    if forms.all(form => scale.resolves(form)) { is_left_over(highest, scale, forms) }
  } by {
    highest_is_left_over(highest, unpaired, scale, forms)
  }

  highest
}

// The highest of these amounts and 0.
fn highest_of(amounts: [Dyadic]) -> Dyadic {
  claim is_highest(result, amounts)

  var highest = Dyadic.from_int(0)
  for amount in amounts {
    if amount.compare(highest) > 0 { highest = amount }
  }

  highest
}
