// Says who's ahead in an endgame, by how much, and where it's urgent to play.
part of game_values

// The score if this player moves first, and both play for the best one until a number is left.
pub fn Table.stop(edit self, value: Value, player: Player) -> Dyadic {
  spec game = (old self).game(value)
  claim (old self).has(value)
  claim every scale: Scale {
    if scale.resolves(game) {
      result.is_count(scale, scale.stop(player, game))
        and result.is_count(scale, scale.score(player, game))
    }
  } by {
    games.reflexive(game)
    store.stop_is_score(result, player, game, game, scale)
  }

  @store.stop(@id(value), player)
}

// What a game is worth on average: its stop, once it has been cooled by its temperature.
pub fn Table.mean(edit self, value: Value) -> Dyadic {
  claim (old self).has(value)
  claim every scale: Scale {
    if scale.resolves(@game(value)) {
      scale.is_ample(@game(value)) and result.is_count(scale, scale.mean(@game(value)))
    }
  }

  @store.mean(@id(value))
}

// How urgent a game is: the least cooling that makes its two stops equal. A number has none, and so
// is less urgent than a heap, whose temperature is 0.
pub fn Table.temperature(edit self, value: Value) -> Dyadic? {
  claim (old self).has(value)
  claim every scale: Scale {
    if scale.resolves(@game(value)) {
      (result is none) == (scale.as_number(@game(value)) is not none)
        and if result is some(found) { found.is_count(scale, scale.temperature(@game(value))) }
    }
  }

  @store.temperature(@id(value))
}

// A game can't be cooled by less than nothing.
pub data NegativeCooling { amount: Dyadic }

pub NegativeCooling is Shown {
  fn text(self) -> Text { "can't cool a game by {@amount}, which is negative" }
}

// The value of the same game if each move cost its player `amount`. That's just the mean, once the
// amount is more than the temperature.
pub fn Table.cool(edit self, value: Value, amount: Dyadic) -> Value fails NegativeCooling {
  claim (old self).has(value)
  claim fails == (amount.numerator.value() < 0)
  claim if succeeds {
    @has(result) and every scale: Scale {
      if scale.resolves(@game(value)) and amount.fits(scale) {
        equal(@game(result), scale.cooled(@game(value), amount.units(scale)))
          and (amount.is_zero() or scale.is_exact(@game(value)))
      }
    }
  }

  id = @id(value)
  if amount.numerator.sign() < 0 { fail NegativeCooling { amount } }
  @value(@store.cool(id, amount))
}

// Roughly what a board is worth. Whoever moves first scores at least `mean`, and at most `margin`
// more, in their own favor.
pub data Estimate {
  mean: Dyadic,
  // The temperature of the most urgent region, or 0 if there's none.
  margin: Dyadic,
  // The first of the regions that have the highest temperature, or none if all are numbers.
  most_urgent: Size?,
}

// Measures each region by itself, so it serves boards that are far too large to add up.
pub fn Table.estimate(edit self, regions: [Region]) -> Estimate {
  claim every region in regions { (old self).has_region(region) }

  @check_regions(regions)
  zero = Dyadic.from_int(0)
  var estimate = Estimate { mean: zero, margin: zero, most_urgent: none }
  for at, region in regions {
    value = @value_of(region.left, region.right)
    estimate = estimate.adding(at, @mean(value), @temperature(value))
  }

  estimate
}

fn Estimate.adding(self, region: Size, mean: Dyadic, temperature: Dyadic?) -> Estimate {
  total = @mean.add(mean)
  if temperature is some(margin) and (@most_urgent is none or margin.compare(@margin) > 0) {
    return Estimate { mean: total, margin, most_urgent: region }
  }

  Estimate { ..self, mean: total }
}
