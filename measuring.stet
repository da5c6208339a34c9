// Says who's ahead in an endgame, by how much, and where it's urgent to play.
part of game_values

// The score if this player moves first, and both play for the best one until a number is left.
pub fn Table.stop(edit self, value: Value, player: Player) -> Dyadic {
  spec game = (old self).game(value)
  claim (old self).has(value)
  claim every scale: Scale {
    if scale.resolves(game) {
      result.is_count(scale, scale.stop(player, game))
        and result.is_count(scale, scale.score(player, game))
    }
  } by {
    games.reflexive(game)
    store.stop_is_score(result, player, game, game, scale)
  }

  @store.stop(@id(value), player)
}

// What a game is worth on average: its stop, once it has been cooled by its temperature.
pub fn Table.mean(edit self, value: Value) -> Dyadic {
  claim (old self).has(value)
  claim every scale: Scale {
    if scale.resolves(@game(value)) {
      scale.is_ample(@game(value)) and result.is_count(scale, scale.mean(@game(value)))
    }
  }

  @store.mean(@id(value))
}

// How urgent a game is: the least cooling that makes its two stops equal. A number has none, and so
// is less urgent than a heap, whose temperature is 0.
pub fn Table.temperature(edit self, value: Value) -> Dyadic? {
  claim (old self).has(value)
  claim every scale: Scale {
    if scale.resolves(@game(value)) {
      (result is none) == (scale.as_number(@game(value)) is not none)
        and if result is some(found) { found.is_count(scale, scale.temperature(@game(value))) }
    }
  }

  @store.temperature(@id(value))
}

// A game can't be cooled by less than nothing.
pub data NegativeCooling { amount: Dyadic }

pub NegativeCooling is Shown {
  fn text(self) -> Text { "can't cool a game by {@amount}, which is negative" }
}

// The value of the same game if each move cost its player `amount`. That's just the mean, once the
// amount is more than the temperature.
pub fn Table.cool(edit self, value: Value, amount: Dyadic) -> Value fails NegativeCooling {
  claim (old self).has(value)
  claim fails == (amount.numerator.value() < 0)
  claim if succeeds {
    @has(result) and every scale: Scale {
      if scale.resolves(@game(value)) and amount.fits(scale) {
        equal(@game(result), scale.cooled(@game(value), amount.units(scale)))
          and (amount.is_zero() or scale.is_exact(@game(value)))
      }
    }
  }

  id = @id(value)
  if amount.numerator.sign() < 0 { fail NegativeCooling { amount } }
  @value(@store.cool(id, amount))
}

// Roughly what a board is worth. Whoever moves first scores at least `mean`, and at most `margin`
// more, in their own favor.
pub data Estimate {
  mean: Dyadic,
  // The highest temperature that's left over once regions with the same one are paired off, or 0
  // if there's none. It's more where that would mislead, or can't be checked, as README.md says.
  margin: Dyadic,
  // The first of the regions that have the highest temperature, or none if all are numbers.
  most_urgent: Size?,
}

// Only ever adds up a small board, so it serves those that are far too large for that.
pub fn Table.estimate(edit self, regions: [Region]) -> Estimate {
  spec given = (old self).regions_of(regions)
  claim every region in regions { (old self).has_region(region) }
  claim @is_estimate_of(result, given)

  // It never misleads.
  claim every scale: Scale {
    if scale.digits > @extent() { result.brackets(scale, board(given)) }
  }

  values = @values_of(regions)
  survey = @survey(values)
  spec (forms, surveyed) = (@games_of(values), survey)
  margin = @margin(values, survey)
  estimate = Estimate { mean: survey.mean, margin, most_urgent: survey.most_urgent }
  prove @follows_survey(estimate, surveyed, @games_of(values))
  proof boards.equal_boards(forms, given)
  prove every scale: Scale {
    if scale.digits > @extent() { estimate.brackets(scale, board(given)) }
  } by {
    scale.same_edge(:left, board(forms), board(given))
  }

  estimate
}

// What's learned by measuring each region alone, with no regard to pairs.
data Survey {
  // The sum of the regions' means.
  mean: Dyadic,
  most_urgent: Size?,
  // The most urgent region's temperature, or 0 if all the regions are numbers.
  highest_temperature: Dyadic,
}

fn Table.survey(edit self, values: [Value]) -> Survey {
  proved require @has_all(values)
  spec forms = (old self).games_of(values)
  claim @extends(old self) and result.sums_up(forms)

  spec before = self
  var survey = Survey.of_nothing()
  for at, value in values {
    invariant @extends(before) and survey.sums_up(forms[..at])

    (mean, temperature) = (@store.mean(value.id), @store.temperature(value.id))
    survey.add(at, mean, temperature, proof_only(forms[..at]), proof_only(forms[at]))
  }

  survey
}

fn Survey.of_nothing() -> Survey {
  claim result.sums_up([])

  Survey { mean: Dyadic.from_int(0), most_urgent: none, highest_temperature: Dyadic.from_int(0) }
}

fn Survey.add(
  edit self,
  region: Size,
  mean: Dyadic,
  temperature: Dyadic?,
  forms: ProofOnly<List<Game>>,
  form: ProofOnly<Game>,
) {
  proved require @sums_up(forms), region == forms.size
  proved require store.is_mean(mean, form), store.is_temperature(temperature, form)
  claim @sums_up(forms + [form])

  @mean = @mean.add(mean)
  if temperature is some(found)
      and (@most_urgent is none or found.compare(@highest_temperature) > 0) {
    @highest_temperature = found
    @most_urgent = region
  }

  prove every scale: Scale {
    if (forms + [form]).all(each => scale.resolves(each)) { @sums_up_on(scale, forms + [form]) }
  } by {
    mean.has_spare_digits(scale)
    if temperature is some(found) { found.has_spare_digits(scale) }
  }
}
