// How games compare with the numbers on a scale.
part of measures

pub proof fn Scale.orders(self, player: Player, a: Int, b: Int) {
  claim as_good(player, @number(a), @number(b)) == (toward(player, a) >= toward(player, b))

  numbers.order_of_names(player, @name(a), @name(b))
}

pub proof fn Scale.edge_decides(self, player: Player, game: Game, units: Int) {
  claim as_good(player, @number(units), game)
    == (toward(player, units) >= toward(player, @edge(player, game)))

  numbers.is_bounded(player, game, @digits)
  high = numbers.bound(player, game, @digits)
  @edge_is_found(player, game, high.n)
  edge = @edge(player, game)
  beyond = edge - toward(player, 1)
  @orders(player, units, edge)
  @orders(player, beyond, units)
  games.transitive(player, @number(units), @number(edge), game)
}

proof fn Scale.edge_is_found(self, player: Player, game: Game, units: Int) {
  require as_good(player, @number(units), game)

  spec edge = @edge_below(player, game, units)

  decreases @room_below(player, game, units)

  claim as_good(player, @number(edge), game)
  claim not as_good(player, @number(edge - toward(player, 1)), game)

  next = units - toward(player, 1)
  numbers.is_bounded(player.opponent(), game, @digits)
  low = numbers.bound(player.opponent(), game, @digits)
  games.transitive(player, @number(next), game, @number(low.n))
  @orders(player, next, low.n)
  if as_good(player, @number(next), game) { @edge_is_found(player, game, next) }
}

pub proof fn Scale.recognizes(self, game: Game, units: Int) {
  claim (@as_number(game) == units) == equal(game, @number(units))

  edge = @edge(:left, game)
  @edge_decides(:left, game, units)
  @edge_decides(:left, game, edge)
  games.transitive(:left, @number(edge), game, @number(units))
  @orders(:left, edge, units)
}

pub proof fn Scale.reads_back(self, units: Int) {
  claim @as_number(@number(units)) == units

  games.reflexive(@number(units))
  @recognizes(@number(units), units)
}

proof fn Scale.is_no_number(self, game: Game) {
  require @as_number(game) is none
  claim not numbers.is_number(game, @digits)

  prove every name: Name {
    if name.heap == 0 and name.exponent == @digits { not equal(game, name.game()) }
  } by {
    @recognizes(game, name.n)
  }
}

pub proof fn Scale.is_not_simple(self, game: Game) {
  require not numbers.is_simple(game)
  claim @as_number(game) is none
}

// Only a game's own moves decide how it compares with a number, unless it's a number too.
proof fn Scale.avoids_number(self, player: Player, game: Game, units: Int) {
  require @as_number(game) is none
  claim as_good(player, @number(units), game) == not can_match(player, game, @number(units))

  @is_no_number(game)
  numbers.avoids_number(player.opponent(), game, @name(units))
}

pub proof fn Scale.has_a_move(self, player: Player, game: Game) {
  require @as_number(game) is none
  claim game.moves(player).size > 0

  units = @edge(player, game) - toward(player, 1)
  @edge_decides(player, game, units)
  @avoids_number(player, game, units)
}

pub proof fn Scale.same_edge(self, player: Player, a: Game, b: Game) {
  require equal(a, b)
  claim @edge(player, a) == @edge(player, b)

  (first, second) = (@edge(player, a), @edge(player, b))
  @edge_decides(player, a, first)
  @edge_decides(player, a, second)
  @edge_decides(player, b, first)
  @edge_decides(player, b, second)
}
