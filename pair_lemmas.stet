// What's left of a board once its pairs are crossed off. None of this is compiled.
part of game_values

// Whether `uncancelled` is an equal board, made of some of the same regions and a number.
spec fn is_uncancelled_of(uncancelled: [Game], forms: [Game]) -> Bool {
  equal(board(uncancelled), board(forms)) and every form in uncancelled {
    forms.has(form) or any number: Dyadic { form == number_game(number) }
  }
}

spec fn is_sum(sum: Dyadic, a: Dyadic, b: Dyadic) -> Bool {
  every scale: Scale {
    if a.fits(scale) and b.fits(scale) { sum.is_count(scale, a.units(scale) + b.units(scale)) }
  }
}

proof fn adds_as_games(sum: Dyadic, a: Dyadic, b: Dyadic) {
  require is_sum(sum, a, b)
  claim equal(plus(number_game(a), number_game(b)), number_game(sum))

  scale = Scale { digits: a.exponent + b.exponent }
  a.is_number_on(scale)
  b.is_number_on(scale)
  sum.is_number_on(scale)
  scale.numbers_add(a.units(scale), b.units(scale))
}

proof fn Table.zeros_add_nothing(self, values: [Value], zero: Value) {
  require @game(zero) == Game {}
  decreases values.size
  claim board(@games_of(values.filter(value => value != zero))) == board(@games_of(values))

  last = values.last() else return
  front = values[..values.size - 1]
  kept = front.filter(value => value != zero)
  @zeros_add_nothing(front, zero)
  games.zero_adds_nothing(board(@games_of(front)))
  prove @games_of(values) == @games_of(front) + [@game(last)]
  prove @games_of(kept + [last]) == @games_of(kept) + [@game(last)]
}

proof fn Table.leaves_uncancelled(
  self,
  values: [Value],
  kept: [Value],
  settled: Dyadic,
  number: Value,
  zero: Value,
) {
  require pairing.account_for(@games_of(kept), number_game(settled), @games_of(values))
  require @game(number) == number_game(settled), @game(zero) == Game {}
  require every value in kept { value == zero or values.has(value) }

  spec uncancelled = (kept + [number]).filter(value => value != zero)
  claim is_uncancelled_of(@games_of(uncancelled), @games_of(values))

  @zeros_add_nothing(kept + [number], zero)
  prove @games_of(kept + [number]) == @games_of(kept) + [number_game(settled)]
  prove every value in uncancelled { value == number or @games_of(values).has(@game(value)) }
}
