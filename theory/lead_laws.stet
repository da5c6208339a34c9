// How far one game is ahead of another.
part of measures

pub spec fn Scale.shifted(self, game: Game, units: Int) -> Game { plus(game, @number(units)) }

// Whether `a` is better for the player than `b` is, by at least this many units.
pub spec fn Scale.leads(self, player: Player, a: Game, b: Game, units: Int) -> Bool {
  opaque

  as_good(player, a, @shifted(b, toward(player, units)))
}

pub proof fn Scale.numbers_add(self, a: Int, b: Int) {
  claim equal(@shifted(@number(a), b), @number(a + b))

  numbers.sum_of_names(@name(a), @name(b))
}

pub proof fn Scale.no_shift(self, game: Game) {
  claim @number(0) == Game {} and @shifted(game, 0) == game

  numbers.zero_is_empty(@digits)
  games.zero_adds_nothing(game)
}

pub proof fn Scale.shifts_add(self, game: Game, a: Int, b: Int) {
  claim equal(@shifted(@shifted(game, a), b), @shifted(game, a + b))

  games.associates(game, @number(a), @number(b))
  games.reflexive(game)
  @numbers_add(a, b)
  games.equal_sums(game, plus(@number(a), @number(b)), game, @number(a + b))
}

proof fn Scale.shift_crosses(self, player: Player, a: Game, b: Game, units: Int) {
  claim as_good(player, @shifted(a, units), b) == as_good(player, a, @shifted(b, -units))

  games.cancels(player, a, @shifted(b, -units), @number(units))
  @shifts_add(b, -units, units)
  @no_shift(b)
  games.substitute(@shifted(@shifted(b, -units), units), b, @shifted(a, units))
}

proof fn Scale.lead_flips(self, player: Player, a: Game, b: Game, units: Int) {
  claim @leads(player, a, b, units) == @leads(player.opponent(), b, a, units)
  claim @leads(player, a, b, units) == as_good(player, @shifted(a, -toward(player, units)), b)

  @shift_crosses(player, a, b, -toward(player, units))
}

proof fn Scale.no_lead(self, player: Player, a: Game, b: Game) {
  claim @leads(player, a, b, 0) == as_good(player, a, b)

  @no_shift(b)
}

proof fn Scale.leads_add(self, player: Player, a: Game, b: Game, c: Game, first: Int, second: Int) {
  claim if @leads(player, a, b, first) and @leads(player, b, c, second) {
    @leads(player, a, c, first + second)
  }

  (near, far) = (toward(player, first), toward(player, second))
  twice = @shifted(@shifted(c, far), near)
  games.cancels(player, b, @shifted(c, far), @number(near))
  @shifts_add(c, far, near)
  games.transitive(player, a, @shifted(b, near), twice)
  games.transitive(player, a, twice, @shifted(c, far + near))
}

proof fn Scale.leads_number(self, player: Player, game: Game, number: Int, units: Int) {
  claim @leads(player, game, @number(number), units)
    == as_good(player, game, @number(number + toward(player, units)))

  @numbers_add(number, toward(player, units))
  games.substitute(
    @shifted(@number(number), toward(player, units)),
    @number(number + toward(player, units)),
    game,
  )
}

proof fn Scale.lead_is_strict(self, player: Player, a: Game, b: Game) {
  claim if @leads(player, a, b, 1) { not as_good(player, b, a) }

  // Otherwise b would be as good as b plus a unit.
  unit = @number(toward(player, 1))
  @no_shift(b)
  games.zero_adds_nothing(b)
  games.commutes(b, unit)
  games.transitive(player, b, a, plus(b, unit))
  games.transitive(player, b, plus(b, unit), plus(unit, b))
  games.cancels(player, @number(0), unit, b)
  @orders(player, 0, toward(player, 1))
}

// A lead in one region is the same lead on the board.
proof fn Scale.lead_on_board(
  self,
  player: Player,
  regions: [Game],
  at: Int,
  a: Game,
  b: Game,
  units: Int,
) {
  require 0 <= at < regions.size
  claim @leads(
    player,
    board(regions.with_item_at(at, a)),
    board(regions.with_item_at(at, b)),
    units,
  ) == @leads(player, a, b, units)

  (with_a, with_b) = (board(regions.with_item_at(at, a)), board(regions.with_item_at(at, b)))
  (rest, lead) = (board(regions.without(at)), @number(toward(player, units)))
  boards.splits(regions, at, a)
  boards.splits(regions, at, b)

  // with_b + lead = (b + rest) + lead = (b + lead) + rest.
  games.reflexive(lead)
  games.reflexive(b)
  games.equal_sums(with_b, lead, plus(b, rest), lead)
  games.associates(b, rest, lead)
  games.commutes(rest, lead)
  games.equal_sums(b, plus(rest, lead), b, plus(lead, rest))
  games.associates(b, lead, rest)
  games.equal_through(plus(with_b, lead), plus(plus(b, rest), lead), plus(plus(b, lead), rest))

  games.substitute(plus(with_b, lead), plus(plus(b, lead), rest), with_a)
  games.substitute(with_a, plus(a, rest), plus(plus(b, lead), rest))
  games.cancels(player, a, plus(b, lead), rest)
}
