// What a cooled value means, and why the taxes can be added up on the way down.
part of store

// Whether `cooled` equals the game cooled by `tax`, plus `shift`.
spec fn is_cooled(cooled: Game, game: Game, tax: Dyadic, shift: Dyadic) -> Bool {
  opaque

  every scale: Scale {
    if scale.resolves(game) and tax.fits(scale) {
      scale.is_exact(game) and equal(cooled, cooled_on(scale, game, tax, shift))
    }
  }
}

spec fn cooled_on(scale: Scale, game: Game, tax: Dyadic, shift: Dyadic) -> Game {
  scale.shifted(scale.cooled(game, tax.units(scale)), shift.units(scale))
}

spec fn stays_hot_on(scale: Scale, game: Game, tax: Dyadic) -> Bool {
  scale.resolves(game)
    and tax.fits(scale)
    and scale.is_exact(game)
    and not scale.is_frozen(game, tax.units(scale))
}

spec fn is_positive(tax: Dyadic) -> Bool { tax.numerator.value() > 0 }

spec fn Store.has_cooling(self, cooling: Cooling) -> Bool {
  is_positive(cooling.tax) and every key, id in cooling.done {
    @has(key.0) and @has(id) and is_cooled(@game(id), @game(key.0), cooling.tax, key.1)
  }
}

// Whether the player's tax has been taken from `shift` to give `taxed`.
spec fn is_taxed(taxed: Dyadic, shift: Dyadic, player: Player, tax: Dyadic) -> Bool {
  opaque

  every scale: Scale {
    if tax.fits(scale) {
      taxed.units(scale) == shift.units(scale) - toward(player, tax.units(scale))
    }
  }
}

// Whether these can stand for the player's moves in the cooled game plus `shift`, unless it's
// frozen.
spec fn are_cooled(moves: [Game], player: Player, game: Game, tax: Dyadic, shift: Dyadic) -> Bool {
  opaque

  every scale: Scale {
    if stays_hot_on(scale, game, tax) {
      standard.are_alike(player, moves, cooled_on(scale, game, tax, shift).moves(player))
    }
  }
}

spec fn freezes(game: Game, tax: Dyadic, is_frozen: Bool) -> Bool {
  opaque

  every scale: Scale {
    if scale.resolves(game) and tax.fits(scale) {
      scale.is_exact(game) and is_frozen == scale.is_frozen(game, tax.units(scale))
    }
  }
}

proof fn cools_moves(
  moves: [Game],
  player: Player,
  game: Game,
  tax: Dyadic,
  shift: Dyadic,
  taxed: Dyadic,
) {
  require is_positive(tax),
    is_taxed(taxed, shift, player, tax),
    moves.size == game.moves(player).size
  require every at, move in moves { is_cooled(move, game.moves(player)[at], tax, taxed) }
  claim are_cooled(moves, player, game, tax, shift)

  prove every scale: Scale {
    if stays_hot_on(scale, game, tax) {
      standard.are_alike(player, moves, cooled_on(scale, game, tax, shift).moves(player))
    }
  } by {
    (paid, added) = (tax.units(scale), shift.units(scale))
    cooled = scale.cooled(game, paid)
    scale.stays_a_game(game, paid)
    prove taxed.units(scale) == added - toward(player, paid)
    prove every at, move in moves {
      equal(move, scale.shifted(cooled.moves(player)[at], added))
    } by {
      option = scale.cooled(game.moves(player)[at], paid)
      unfold is_cooled(move, game.moves(player)[at], tax, taxed)
      scale.shifts_add(option, -toward(player, paid), added)
      games.equal_through(
        move,
        scale.shifted(option, taxed.units(scale)),
        scale.shifted(cooled.moves(player)[at], added),
      )
    }

    scale.shifts_moves(player, cooled, added, moves)
  }
}

proof fn cools_form(cooled: Game, form: Game, game: Game, tax: Dyadic, shift: Dyadic) {
  require equal(cooled, form), freezes(game, tax, false)
  require are_cooled(form.left, :left, game, tax, shift),
    are_cooled(form.right, :right, game, tax, shift)
  claim is_cooled(cooled, game, tax, shift)

  prove every scale: Scale {
    if scale.resolves(game) and tax.fits(scale) {
      equal(cooled, cooled_on(scale, game, tax, shift))
    }
  } by {
    target = cooled_on(scale, game, tax, shift)
    standard.equal_if_alike(target, form)
    games.equal_through(cooled, form, target)
  }
}

proof fn cools_to_mean(number: Dyadic, mean: Dyadic, game: Game, tax: Dyadic, shift: Dyadic) {
  require is_mean(mean, game), freezes(game, tax, true), shift.exponent <= tax.exponent
  require every scale: Scale {
    if mean.fits(scale) and shift.fits(scale) {
      number.is_count(scale, mean.units(scale) + shift.units(scale))
    }
  }

  spec cooled = Simple { number }.game()
  claim is_cooled(cooled, game, tax, shift)

  prove every scale: Scale {
    if scale.resolves(game) and tax.fits(scale) {
      equal(Simple { number }.game(), cooled_on(scale, game, tax, shift))
    }
  } by {
    scale.numbers_add(mean.units(scale), shift.units(scale))
    number.is_number_on(scale)
  }
}
