// What an estimate means, and why it never misleads. None of this is compiled.
part of game_values

// Whether this is the estimate of the regions, going by their standard forms.
pub spec fn Table.is_estimate_of(self, estimate: Estimate, regions: [Game]) -> Bool {
  any values: List<Value> {
    @has_all(values)
      and are_equal(@games_of(values), regions)
      and any survey: Survey { @follows_survey(estimate, survey, @games_of(values)) }
  }
}

// Whether an estimate has the survey's mean and most urgent region, and a margin that suits them.
spec fn Table.follows_survey(self, estimate: Estimate, survey: Survey, forms: [Game]) -> Bool {
  survey.sums_up(forms)
    and estimate.mean == survey.mean
    and estimate.most_urgent == survey.most_urgent
    and @is_margin_of(estimate.margin, survey, forms)
}

spec fn Table.is_margin_of(self, margin: Dyadic, survey: Survey, forms: [Game]) -> Bool {
  every scale: Scale {
    if scale.digits > @extent() { survey.allows_margin(margin, scale, forms) }
  }
}

spec fn Survey.allows_margin(self, margin: Dyadic, scale: Scale, forms: [Game]) -> Bool {
  @is_safe_margin(margin, scale, forms) and covers_left_overs(margin, scale, forms)
}

// Whether a margin is at most the highest temperature, and still wide enough for the stops.
spec fn Survey.is_safe_margin(self, margin: Dyadic, scale: Scale, forms: [Game]) -> Bool {
  margin.units(scale) <= @highest_temperature.units(scale)
    and @with_margin(margin).brackets(scale, board(forms))
}

spec fn Survey.with_margin(self, margin: Dyadic) -> Estimate {
  Estimate { mean: @mean, margin, most_urgent: @most_urgent }
}

// Whether a margin is at least every temperature that's left over from the pairs.
spec fn covers_left_overs(margin: Dyadic, scale: Scale, forms: [Game]) -> Bool {
  every form in forms {
    if is_odd_one(scale, forms, scale.temperature(form)) {
      scale.temperature(form) <= margin.units(scale)
    }
  }
}

// Whether an odd number of the regions have this temperature.
spec fn is_odd_one(scale: Scale, forms: [Game], temperature: Int) -> Bool {
  forms.count(form => scale.as_number(form) is none and scale.temperature(form) == temperature) % 2
    == 1
}

// Whether each player's stop on the board is within the margin of the mean, on that player's side.
pub spec fn Estimate.brackets(self, scale: Scale, whole: Game) -> Bool {
  (mean, margin) = (@mean.units(scale), @margin.units(scale))
  @mean.fits(scale)
    and @margin.fits(scale)
    and mean <= scale.score(:left, whole) <= mean + margin
    and mean - margin <= scale.score(:right, whole) <= mean
}

// Whether this is the survey of these regions.
spec fn Survey.sums_up(self, forms: [Game]) -> Bool {
  opaque

  every scale: Scale {
    if forms.all(form => scale.resolves(form)) { @sums_up_on(scale, forms) }
  }
}

spec fn Survey.sums_up_on(self, scale: Scale, forms: [Game]) -> Bool {
  opaque

  scale.are_exact(forms)
    and @mean.is_count(scale, scale.total_mean(forms))
    and @mean.units(scale) % 2 == 0
    and @highest_temperature.units(scale) % 2 == 0
    and match @most_urgent {
      some(region) => is_most_urgent(scale, forms, region)
        and @highest_temperature.is_count(scale, scale.temperature(forms[region]))
      none => @highest_temperature.is_count(scale, 0)
        and every form in forms { scale.as_number(form) is not none }
    }
}

spec fn is_most_urgent(scale: Scale, forms: [Game], region: Int) -> Bool {
  urgent = forms.get(region) else return false
  scale.as_number(urgent) is none and every at, form in forms {
    scale.as_number(form) is not none
      or scale.temperature(form) < scale.temperature(urgent)
      or (scale.temperature(form) == scale.temperature(urgent) and at >= region)
  }
}

proof fn Survey.highest_is_safe(self, scale: Scale, forms: [Game]) {
  require @sums_up(forms), every form in forms { scale.resolves(form) }
  claim @sums_up_on(scale, forms)
    and @with_margin(@highest_temperature).brackets(scale, board(forms))

  prove @sums_up_on(scale, forms)

  if @most_urgent is some(region) { scale.temperature_decides(forms[region], 0) }
  scale.stop_is_near_mean(:left, forms, @highest_temperature.units(scale))
  scale.stop_is_near_mean(:right, forms, @highest_temperature.units(scale))
}
