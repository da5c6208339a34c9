// How one cooled game compares with numbers, and with its own cooled options.
part of measures

pub proof fn Scale.moves_of_cooled(self, player: Player, game: Game, tax: Int) {
  require not @is_frozen(game, tax)
  claim @cooled(game, tax).moves(player)
    == game.moves(player).map(move => @shifted(@cooled(move, tax), -toward(player, tax)))
}

pub proof fn Scale.frozen_is_mean(self, game: Game, tax: Int) {
  claim if @is_frozen(game, tax) { @cooled(game, tax) == @number(@mean(game)) }
  claim if @as_number(game) is not none and @is_exact(game) { @cooled(game, tax) == game }
}

proof fn Scale.number_is_exact(self, units: Int, tax: Int) {
  claim @is_exact(@number(units)) and @cooled(@number(units), tax) == @number(units)

  @reads_back(units)
}

// Where a player's move in a number leads.
spec fn Scale.after_move(self, player: Player, units: Int) -> Int {
  numbers.after_move(player, units, @digits)
}

proof fn Scale.move_in_number(self, player: Player, units: Int) {
  claim every move in @number(units).moves(player) {
    move == @number(@after_move(player, units))
      and toward(player, @after_move(player, units)) < toward(player, units)
  }

  numbers.moves_of_name(player, @name(units))
}

proof fn Scale.moves_are_exact(self, player: Player, game: Game) {
  require @is_exact(game)
  claim every move in game.moves(player) { @is_exact(move) }

  if @as_number(game) is some(units) {
    @move_in_number(player, units)
    @number_is_exact(@after_move(player, units), 0)
  }
}

pub proof fn Scale.no_cooling(self, game: Game) {
  decreases (game.size(), 1)
  claim equal(@cooled(game, 0), game)

  @temperature_decides(game, 0)
  if @as_number(game) is none {
    @no_cooling_of_moves(:left, game)
    @no_cooling_of_moves(:right, game)
    composing.equal_if_moves_are(@cooled(game, 0), game)
  }
}

proof fn Scale.no_cooling_of_moves(self, player: Player, game: Game) {
  require not @is_frozen(game, 0)
  decreases (game.size(), 0)
  claim are_equal(@cooled(game, 0).moves(player), game.moves(player))

  prove every at, move in game.moves(player) {
    equal(@cooled(game, 0).moves(player)[at], move)
  } by {
    @no_cooling(move)
    @no_shift(@cooled(move, 0))
  }
}

// A cooled game's edge is its wall at one unit less tax. All the other laws of cooling rest on
// this.
proof fn Scale.wall_decides(self, player: Player, game: Game, tax: Int, units: Int) {
  require @is_exact(game), tax > 0
  decreases (game.size(), 1)
  claim as_good(player, @number(units), @cooled(game, tax))
    == (toward(player, units) >= toward(player, @wall(player, game, tax - 1)))

  opponent = player.opponent()
  @wall_by_temperature(player, game, tax - 1)
  if @is_frozen(game, tax) {
    @orders(player, units, @mean(game))
  } else {
    moved = @after_move(opponent, units)
    @temperature_decides(game, tax - 1)
    @scaffold_decides(player, game, tax, units)
    @scaffold_decides(opponent, game, tax, moved)
    @move_in_number(opponent, units)
  }
}

proof fn Scale.scaffold_decides(self, player: Player, game: Game, tax: Int, units: Int) {
  require @is_exact(game), tax > 0, not @is_frozen(game, tax)
  decreases (game.size(), 0)
  claim can_match(player, @cooled(game, tax), @number(units))
    == (toward(player, @scaffold(player, game, tax - 1)) > toward(player, units))

  walls = @walls_after(player, game.moves(player), tax - 1)
  needed = units + toward(player, tax)
  @has_a_move(player, game)
  @moves_of_cooled(player, game, tax)
  @scaffold_by_moves(player, game, tax - 1)
  prove every at in 0..walls.size {
    as_good(player, @cooled(game, tax).moves(player)[at], @number(units))
      == (toward(player, walls[at]) >= toward(player, needed))
  } by {
    move = game.moves(player)[at]
    @lead_flips(player, @cooled(move, tax), @number(units), tax)
    @leads_number(player, @cooled(move, tax), units, tax)
    @wall_decides(player.opponent(), move, tax, needed)
  }
}

// A game doesn't become a number until it's cooled by more than its temperature.
pub proof fn Scale.stays_a_game(self, game: Game, tax: Int) {
  require @is_exact(game), tax > 0, not @is_frozen(game, tax)
  claim @as_number(@cooled(game, tax)) is none

  if @as_number(@cooled(game, tax)) is some(units) {
    @temperature_decides(game, tax - 1)
    @wall_decides(:left, game, tax, units)
    @wall_decides(:right, game, tax, units)
  }
}

// The walls are the cooled game's stops.
proof fn Scale.wall_is_score(self, player: Player, game: Game, tax: Tax) {
  require @is_ample(game), tax.units % 2 == 0
  claim @score(player, @cooled(game, tax.units)) == @wall(player, game, tax.units)

  cooled = @cooled(game, tax.units)
  prove @has_even_walls(game, tax.units)
  if tax.units == 0 {
    @no_cooling(game)
    @same_edge(player, cooled, game)
    @stop_is_near_edge(player, game)
    @wall_starts_at_stop(player, game)
  } else {
    (edge, wall) = (@edge(player, cooled), @wall(player, game, tax.units - 1))
    @wall_decides(player, game, tax.units, edge)
    @wall_decides(player, game, tax.units, wall)
    @edge_decides(player, cooled, edge)
    @edge_decides(player, cooled, wall)
    @wall_leans(player, game, tax.units - 1, tax.units)
  }
}

// The temperature is the least cooling that makes the stops equal, and the mean is that stop.
pub proof fn Scale.stops_meet(self, game: Game, tax: Int) {
  require @is_ample(game), tax >= 0, tax % 2 == 0

  spec left = @score(:left, @cooled(game, tax))
  spec right = @score(:right, @cooled(game, tax))
  claim (left == right) == (@as_number(game) is not none or tax >= @temperature(game))
  claim if left == right { left == @mean(game) }

  @wall_is_score(:left, game, Tax { units: tax })
  @wall_is_score(:right, game, Tax { units: tax })
  @wall_by_temperature(:left, game, tax)
  @wall_by_temperature(:right, game, tax)
  @temperature_decides(game, tax)
}

// Once it's cooled, no move is sure to gain as much as the tax.
proof fn Scale.no_move_gains_the_tax(self, player: Player, game: Game, option: Int, tax: Int) {
  require @is_exact(game), tax > 0, 0 <= option < game.moves(player).size
  claim not @leads(player, @cooled(game.moves(player)[option], tax), @cooled(game, tax), tax)

  move = game.moves(player)[option]
  needed = @mean(game) + toward(player, tax)
  @frozen_is_mean(game, tax)
  @leads_number(player, @cooled(move, tax), @mean(game), tax)
  if @as_number(game) is not none {
    @move_in_number(player, @mean(game))
    @number_is_exact(@after_move(player, @mean(game)), tax)
    @orders(player, @after_move(player, @mean(game)), needed)
  } else if @is_frozen(game, tax) {
    @wall_decides(player.opponent(), move, tax, needed)
    @wall_by_temperature(player, game, tax - 1)
    @scaffold_by_moves(player, game, tax - 1)
  } else {
    games.reflexive(@cooled(game, tax))
    @lead_flips(player, @cooled(move, tax), @cooled(game, tax), tax)
  }
}

// But some move gains within a unit of it, unless one unit less would have frozen the game.
proof fn Scale.some_move_nearly_does(self, player: Player, game: Game, tax: Int) {
  require @is_exact(game), tax > 0, not @is_frozen(game, tax - 1)
  claim any move in game.moves(player) {
    @leads(player, @cooled(move, tax), @cooled(game, tax), tax - 1)
  }

  cooled = @cooled(game, tax)
  if @is_frozen(game, tax) {
    reached = @mean(game) + toward(player, tax - 1)
    walls = @walls_after(player, game.moves(player), tax - 1)
    @has_a_move(player, game)
    @scaffold_by_moves(player, game, tax - 1)
    prove every at, move in game.moves(player) {
      if walls[at] == reached { @leads(player, @cooled(move, tax), cooled, tax - 1) }
    } by {
      @wall_decides(player.opponent(), move, tax, reached)
      @leads_number(player, @cooled(move, tax), @mean(game), tax - 1)
    }
  } else {
    @stays_a_game(game, tax)
    @some_move_loses_little(player, cooled)
    prove every at, taxed in cooled.moves(player) {
      if @leads(player, taxed, cooled, -1) {
        @leads(player, @cooled(game.moves(player)[at], tax), cooled, tax - 1)
      }
    } by {
      move = @cooled(game.moves(player)[at], tax)
      games.reflexive(taxed)
      @lead_flips(player, move, taxed, tax)
      @leads_add(player, move, taxed, cooled, tax, -1)
    }
  }
}

proof fn Scale.some_move_loses_little(self, player: Player, game: Game) {
  require @as_number(game) is none
  claim any move in game.moves(player) { @leads(player, move, game, -1) }

  unit = @name(toward(player, 1))
  @is_no_number(game)
  @no_shift(game)
  numbers.translates(player, game, unit)
  prove every move in game.moves(player) {
    @leads(player, move, game, -1) == as_good(player, plus(move, unit.game()), game)
  } by {
    @lead_flips(player, move, game, -1)
  }
}

// A number is added to a game by adding it to each of the game's moves.
pub proof fn Scale.shifts_moves(self, player: Player, game: Game, units: Int, moves: [Game]) {
  require @as_number(game) is none
  require are_equal(moves, composing.beside(player, game, @number(units)))
  claim standard.are_alike(player, moves, @shifted(game, units).moves(player))

  number = @number(units)
  own = composing.beside(player, game, number)
  others = number.moves(player).map(move => plus(game, move))
  @is_no_number(game)
  numbers.translates(player, game, @name(units))
  prove number == @name(units).game()
  games.moves_of_sum(player, game, number)
  composing.alike_if_equal(player, moves, own)
  prove every target: Game {
    games.any_as_good(player, own, target) == games.any_as_good(player, own + others, target)
  } by {
    standard.covering_matches(player, own, others, target)
  }
}
