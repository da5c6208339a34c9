// The shape of a thermograph.
part of measures

pub spec fn Scale.walls_after(self, player: Player, moves: [Game], tax: Int) -> [Int] {
  moves.map(move => @wall(player.opponent(), move, tax))
}

pub proof fn Scale.scaffold_by_moves(self, player: Player, game: Game, tax: Int) {
  claim @scaffold(player, game, tax)
    == best(player, @walls_after(player, game.moves(player), tax)) - toward(player, tax)

  @walls_are_a_map(player, game, tax, game.moves(player).size)
}

proof fn Scale.walls_are_a_map(self, player: Player, game: Game, tax: Int, count: Int) {
  require 0 <= count <= game.moves(player).size
  claim @first_walls(player, game, tax, count)
    == @walls_after(player, game.moves(player)[..count], tax)

  if count > 0 { @walls_are_a_map(player, game, tax, count - 1) }
}

proof fn Scale.means_are_a_map(self, player: Player, game: Game, count: Int) {
  require 0 <= count <= game.moves(player).size
  claim @first_means(player, game, count) == game.moves(player)[..count].map(move => @mean(move))

  if count > 0 { @means_are_a_map(player, game, count - 1) }
}

// A higher tax never helps the player who moves first, and costs them no more than the rise.
pub proof fn Scale.wall_leans(self, player: Player, game: Game, low: Int, high: Int) {
  require low <= high
  decreases (game.size(), 1)
  claim 0 <= toward(player, @wall(player, game, low) - @wall(player, game, high)) <= high - low

  @scaffold_leans(player, game, low, high)
}

pub proof fn Scale.scaffold_leans(self, player: Player, game: Game, low: Int, high: Int) {
  require low <= high
  decreases (game.size(), 0)
  claim 0
    <= toward(player, @scaffold(player, game, low) - @scaffold(player, game, high))
    <= high - low

  before = @walls_after(player, game.moves(player), low)
  after = @walls_after(player, game.moves(player), high)
  @scaffold_by_moves(player, game, low)
  prove every at in 0..before.size {
    0 <= toward(player, after[at] - before[at]) <= high - low
  } by {
    @wall_leans(player.opponent(), game.moves(player)[at], low, high)
  }
}

pub proof fn Scale.temperature_decides(self, game: Game, tax: Int) {
  require tax >= 0
  claim @temperature(game) >= 0 and (@gap(game, tax) <= 0) == (tax >= @temperature(game))

  temperature = @temperature(game)
  @meeting_is_found(game, 0)
  if tax >= temperature {
    @gap_narrows(game, temperature, tax)
  } else {
    @gap_narrows(game, tax, temperature - 1)
  }
}

proof fn Scale.gap_narrows(self, game: Game, low: Int, high: Int) {
  require low <= high
  claim @gap(game, high) <= @gap(game, low)

  @scaffold_leans(:left, game, low, high)
  @scaffold_leans(:right, game, low, high)
}

proof fn Scale.meeting_is_found(self, game: Game, tax: Int) {
  require tax >= 0
  decreases max(@ceiling(game) - tax, 0)

  spec found = @meeting_from(game, tax, @ceiling(game))
  claim found >= tax and @gap(game, found) <= 0 and (found == tax or @gap(game, found - 1) > 0)

  if tax < @ceiling(game) {
    @meeting_is_found(game, tax + 1)
  } else {
    @scaffold_is_bounded(:left, game, tax)
    @scaffold_is_bounded(:right, game, tax)
  }
}

proof fn Scale.scaffold_is_bounded(self, player: Player, game: Game, tax: Int) {
  spec means = @first_means(player, game, game.moves(player).size)
  claim toward(player, @scaffold(player, game, tax)) <= toward(player, best(player, means)) - tax

  moves = game.moves(player)
  @means_are_a_map(player, game, moves.size)
  @scaffold_by_moves(player, game, tax)
}

// A wall follows its scaffold up to the temperature, and is upright from there.
pub proof fn Scale.wall_by_temperature(self, player: Player, game: Game, tax: Int) {
  require @is_exact(game), tax >= 0

  spec is_number = @as_number(game) is not none
  claim @temperature(game) >= 0
  claim if is_number or tax >= @temperature(game) { @wall(player, game, tax) == @mean(game) }
  claim if not is_number and tax <= @temperature(game) {
    @wall(player, game, tax) == @scaffold(player, game, tax)
  }

  temperature = @temperature(game)
  @temperature_decides(game, 0)
  @scaffold_leans(player, game, min(tax, temperature), max(tax, temperature))
}

pub proof fn Scale.wall_starts_at_stop(self, player: Player, game: Game) {
  require @is_exact(game)
  decreases (game.size(), 1)
  claim @wall(player, game, 0) == @stop(player, game)

  @wall_by_temperature(player, game, 0)
  if @as_number(game) is none { @scaffold_starts_at_stop(player, game) }
}

pub proof fn Scale.scaffold_starts_at_stop(self, player: Player, game: Game) {
  require @as_number(game) is none, every move in game.moves(player) { @is_exact(move) }
  decreases (game.size(), 0)
  claim @scaffold(player, game, 0) == @stop(player, game)

  moves = game.moves(player)
  prove every move in moves {
    @wall(player.opponent(), move, 0) == @stop(player.opponent(), move)
  } by {
    @wall_starts_at_stop(player.opponent(), move)
  }

  prove @walls_after(player, moves, 0) == @stops_after(player, moves)
  @scaffold_by_moves(player, game, 0)
}

// The scaffolds can only start out crossed if the scale is too coarse for the number between them.
pub proof fn Scale.scaffolds_start_apart(self, game: Game) {
  require @as_number(game) is none
  require every move in game.left { @is_exact(move) }, every move in game.right { @is_exact(move) }
  claim @gap(game, 0) >= -1

  @scaffold_starts_at_stop(:left, game)
  @stop_is_near_edge(:right, game)
  edge = @edge(:left, game)
  @edge_decides(:left, game, edge)
  @edge_decides(:right, game, edge)
}

// A number plus a heap has upright walls.
pub proof fn wall_of_name(scale: Scale, player: Player, name: Name, tax: Int) {
  require name.exponent == scale.digits, tax >= 0
  decreases (name.heap, 1)
  claim scale.is_exact(name.game()) and scale.mean(name.game()) == name.n
  claim scale.wall(player, name.game(), tax) == name.n
  claim if name.heap > 0 { scale.temperature(name.game()) == 0 }

  game = name.game()
  number_of_name(scale, name)
  if name.heap > 0 {
    scaffold_of_name(scale, :left, name)
    scaffold_of_name(scale, :right, name)
    scale.temperature_decides(game, 0)
  }

  scale.wall_by_temperature(player, game, tax)
}

proof fn scaffold_of_name(scale: Scale, player: Player, name: Name) {
  require name.exponent == scale.digits, name.heap > 0
  decreases (name.heap, 0)
  claim every move in name.game().moves(player) { scale.is_exact(move) }
  claim scale.scaffold(player, name.game(), 0) == name.n

  numbers.moves_of_name(player, name)
  prove every at, move in name.game().moves(player) { scale.is_exact(move) } by {
    wall_of_name(scale, player, name.moved(player, at), 0)
  }

  number_of_name(scale, name)
  scale.scaffold_starts_at_stop(player, name.game())
  stop_of_name(scale, player, name)
}
