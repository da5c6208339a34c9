// Cools games, by taxing each move.
part of store

// One call's tax, and the value of each position that it has cooled, by what was added to it.
type Cooling { tax: Dyadic, done: Map<(Id, Dyadic), Id> = Map() }

// Returns the standard form of a game that's cooled by `tax`.
pub fn Store.cool(edit self, id: Id, tax: Dyadic) -> Id {
  proved require @has(id), tax.numerator.value() >= 0
  spec game = (old self).game(id)
  claim @has(result) and every scale: Scale {
    if scale.resolves(game) and tax.fits(scale) {
      equal(@game(result), scale.cooled(game, tax.units(scale)))
    }
  }

  claim tax.is_zero() or every scale: Scale {
    if scale.resolves(game) and tax.fits(scale) { scale.is_exact(game) }
  }

  if tax.is_zero() {
    prove every scale: Scale { equal(game, scale.cooled(game, tax.units(scale))) } by {
      scale.no_cooling(game)
    }

    return id
  }

  var cooling = Cooling { tax }
  zero = Dyadic.from_int(0)
  prove every scale: Scale {
    cooled_on(scale, game, tax, zero) == scale.cooled(game, tax.units(scale))
  } by {
    scale.no_shift(scale.cooled(game, tax.units(scale)))
  }

  @cooled_plus(id, zero, edit cooling)
}

// The cooled game plus `shift`, which is the balance of the taxes on the way here. Adding each tax
// to a finished option would copy that option, which is quadratic in a deep form.
fn Store.cooled_plus(edit self, id: Id, shift: Dyadic, edit cooling: Cooling) -> Id {
  proved require @has(id), @has_cooling(cooling), shift.exponent <= cooling.tax.exponent
  spec game = (old self).game(id)
  claim @has_cooling(cooling) and cooling.tax == old cooling.tax
  claim @has(result) and is_cooled(@game(result), game, cooling.tax, shift)

  if cooling.done.get((id, shift)) is some(known) { return known }
  if @is_frozen(id, cooling.tax) {
    mean = @mean(id)
    number = mean.add(shift)
    proof cools_to_mean(number, mean, game, cooling.tax, shift)
    return @id_of(Simple { number })
  }

  // allow(may-not-terminate): each level makes a move in a finite game.
  left = @cooled_moves(:left, id, shift, edit cooling)
  right = @cooled_moves(:right, id, shift, edit cooling)
  form = Form { left, right }
  spec draft = @game_of(form)
  cooled = @simplify(form)
  proof cools_form(@game(cooled), draft, game, cooling.tax, shift)
  cooling.done[(id, shift)] = cooled
  cooled
}

// Whether cooling leaves only the mean.
fn Store.is_frozen(edit self, id: Id, tax: Dyadic) -> Bool {
  proved require @has(id)
  claim freezes((old self).game(id), tax, result)

  temperature = @temperature(id) else return true
  tax.compare(temperature) > 0
}

fn Store.cooled_moves(
  edit self,
  player: Player,
  id: Id,
  shift: Dyadic,
  edit cooling: Cooling,
) -> List<Id> {
  proved require @has(id), @has_cooling(cooling), shift.exponent <= cooling.tax.exponent
  spec game = (old self).game(id)
  claim @has_cooling(cooling) and cooling.tax == old cooling.tax
  claim @has_all(result) and are_cooled(@games_of(result), player, game, cooling.tax, shift)

  spec (before, tax) = (self, cooling.tax)
  taxed = shift.subtract(cooling.tax.toward(player))
  prove taxed.exponent <= tax.exponent and is_taxed(taxed, shift, player, tax)
  var cooled = @moves(id, player)
  for at in 0..cooled.size {
    invariant @extends(before) and @has_all(cooled) and cooled.size == game.moves(player).size
    invariant every i, made in cooled {
      move = game.moves(player)[i]
      if i < at { is_cooled(@game(made), move, tax, taxed) } else { @game(made) == move }
    }

    cooled[at] = @cooled_plus(cooled[at], taxed, edit cooling)
  }

  proof cools_moves(@games_of(cooled), player, game, tax, shift, taxed)
  cooled
}
