// Why pairs can be left out of the margin. None of this is compiled.
part of game_values

spec fn is_highest(highest: Dyadic, amounts: [Dyadic]) -> Bool {
  every scale: Scale {
    if amounts.all(amount => amount.fits(scale)) {
      highest.fits(scale)
        and highest.units(scale) >= 0
        and (every amount in amounts { amount.units(scale) <= highest.units(scale) })
        and (highest.units(scale) == 0
          or any amount in amounts { amount.units(scale) == highest.units(scale) })
    }
  }
}

// Whether these are just the temperatures that an odd number of the regions have.
spec fn are_unpaired(unpaired: Set<Dyadic>, forms: [Game]) -> Bool {
  every scale: Scale {
    if forms.all(form => scale.resolves(form)) { are_unpaired_on(unpaired, scale, forms) }
  }
}

spec fn are_unpaired_on(unpaired: Set<Dyadic>, scale: Scale, forms: [Game]) -> Bool {
  (every amount in unpaired {
    amount.fits(scale) and is_odd_one(scale, forms, amount.units(scale))
  })
    and every tax: Tax {
      if is_odd_one(scale, forms, tax.units) {
        any amount in unpaired { amount.units(scale) == tax.units }
      }
    }
}

proof fn pairs_off(
  earlier: Set<Dyadic>,
  later: Set<Dyadic>,
  forms: [Game],
  form: Game,
  found: Dyadic?,
) {
  require are_unpaired(earlier, forms), store.is_temperature(found, form)
  require every amount: Dyadic {
    later.has(amount) == (earlier.has(amount) != (found == amount))
  }

  claim are_unpaired(later, forms + [form])

  prove every scale: Scale {
    if (forms + [form]).all(each => scale.resolves(each)) {
      are_unpaired_on(later, scale, forms + [form])
    }
  } by {
    prove are_unpaired_on(earlier, scale, forms)
    if found is some(temperature) {
      scale.temperature_decides(form, 0)
      tax = Tax { units: scale.temperature(form) }
      prove every amount in earlier {
        (amount == temperature) == (amount.units(scale) == tax.units)
      } by {
        amount.is_told_by_units(temperature, scale)
      }

      prove is_odd_one(scale, forms, tax.units) == earlier.has(temperature)
    }
  }
}

// Whether this is the highest temperature that's left over from the pairs, or 0 if there's none.
spec fn is_left_over(amount: Dyadic, scale: Scale, forms: [Game]) -> Bool {
  amount.fits(scale)
    and amount.units(scale) >= 0
    and covers_left_overs(amount, scale, forms)
    and (amount.units(scale) == 0 or is_odd_one(scale, forms, amount.units(scale)))
}

proof fn highest_is_left_over(highest: Dyadic, unpaired: Set<Dyadic>, scale: Scale, forms: [Game]) {
  require is_highest(highest, unpaired.keys()), are_unpaired_on(unpaired, scale, forms)
  claim is_left_over(highest, scale, forms)
}

proof fn Survey.exceeds_left_over(self, left_over: Dyadic, scale: Scale, forms: [Game]) {
  require @sums_up(forms), is_left_over(left_over, scale, forms)
  require every form in forms { scale.resolves(form) }
  claim left_over.units(scale) <= @highest_temperature.units(scale)

  @highest_is_safe(scale, forms)
}

proof fn Survey.highest_uncancelled_is_safe(
  self,
  remaining: Survey,
  scale: Scale,
  forms: [Game],
  uncancelled: [Game],
) {
  require @sums_up(forms), remaining.sums_up(uncancelled), is_uncancelled_of(uncancelled, forms)
  require every form in forms { scale.resolves(form) }
  require every form in uncancelled { scale.resolves(form) }
  claim @is_safe_margin(remaining.highest_temperature, scale, forms)

  @highest_is_safe(scale, forms)
  remaining.highest_is_safe(scale, uncancelled)
  prove every number: Dyadic {
    if scale.resolves(number_game(number)) { scale.as_number(number_game(number)) is not none }
  } by {
    number.is_number_on(scale)
    scale.reads_back(number.units(scale))
  }

  scale.same_total_mean(uncancelled, forms, @highest_temperature.units(scale) + 1)
  scale.same_edge(:left, board(uncancelled), board(forms))
  scale.same_edge(:right, board(uncancelled), board(forms))
}

// Whether this is how far the board's further stop is from the mean.
spec fn is_reach(reach: Dyadic, scale: Scale, mean: Dyadic, whole: Game) -> Bool {
  above = scale.score(:left, whole) - mean.units(scale)
  below = mean.units(scale) - scale.score(:right, whole)
  not mean.fits(scale) or reach.is_count(scale, max(0, max(above, below)))
}

// What each step of `Table.margin` starts from.
spec fn Table.is_paired_off(self, values: [Value], survey: Survey, left_over: Dyadic) -> Bool {
  forms = @games_of(values)
  @has_all(values) and survey.sums_up(forms) and every scale: Scale {
    if forms.all(form => scale.resolves(form)) { is_left_over(left_over, scale, forms) }
  }
}

// Each step finds a safe margin, and then the higher of that and what's left over will do.
spec fn Survey.allows_higher(self, a: Dyadic, b: Dyadic, scale: Scale, forms: [Game]) -> Bool {
  higher = if b.units(scale) <= a.units(scale) { a } else { b }
  a.fits(scale) and b.fits(scale) and @allows_margin(higher, scale, forms)
}

// Step 1.
proof fn Table.margin_by_all_regions(self, values: [Value], survey: Survey, left_over: Dyadic) {
  require @is_paired_off(values, survey, left_over)

  spec forms = @games_of(values)
  claim every scale: Scale {
    if scale.digits > @extent() {
      survey.allows_higher(left_over, survey.highest_temperature, scale, forms)
    }
  } by {
    survey.highest_is_safe(scale, forms)
    survey.exceeds_left_over(left_over, scale, forms)
  }
}

// Steps 2 and 3.
proof fn Table.margin_by_uncancelled(
  self,
  values: [Value],
  survey: Survey,
  left_over: Dyadic,
  uncancelled: [Value],
  remaining: Survey,
) {
  spec forms = @games_of(values)
  spec kept = @games_of(uncancelled)

  require @is_paired_off(values, survey, left_over)
  require @has_all(uncancelled), is_uncancelled_of(kept, forms), remaining.sums_up(kept)

  claim every scale: Scale {
    if scale.digits > @extent() {
      survey.allows_higher(left_over, remaining.highest_temperature, scale, forms)
    }
  } by {
    survey.highest_uncancelled_is_safe(remaining, scale, forms, kept)
    survey.exceeds_left_over(left_over, scale, forms)
  }
}

// Step 4.
proof fn Table.margin_by_stops(
  self,
  values: [Value],
  survey: Survey,
  left_over: Dyadic,
  whole: Game,
  reach: Dyadic,
) {
  spec forms = @games_of(values)

  require @is_paired_off(values, survey, left_over)
  require equal(whole, board(forms))
  require every scale: Scale {
    if scale.digits > @extent() { is_reach(reach, scale, survey.mean, whole) }
  }

  claim every scale: Scale {
    if scale.digits > @extent() { survey.allows_higher(left_over, reach, scale, forms) }
  } by {
    survey.highest_is_safe(scale, forms)
    survey.exceeds_left_over(left_over, scale, forms)

    // The two boards are equal, so each player has the same stop on both.
    scale.same_edge(:left, whole, board(forms))
    scale.same_edge(:right, whole, board(forms))
  }
}
