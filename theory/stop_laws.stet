// What a game's stops say about how it compares with numbers.
part of measures

pub spec fn Scale.stops_after(self, player: Player, moves: [Game]) -> [Int] {
  moves.map(move => @stop(player.opponent(), move))
}

pub proof fn Scale.stop_by_moves(self, player: Player, game: Game) {
  claim @stop(player, game)
    == (@as_number(game) else best(player, @stops_after(player, game.moves(player))))
}

pub proof fn Scale.stop_is_near_edge(self, player: Player, game: Game) {
  decreases game.size()
  claim 0 <= toward(player, @edge(player, game) - @stop(player, game)) <= 1

  opponent = player.opponent()
  stop = @stop(player, game)
  (above, below) = (stop + toward(player, 1), stop - toward(player, 1))
  @stop_by_moves(player, game)
  @edge_decides(player, game, above)
  @edge_decides(player, game, below)
  if @as_number(game) is none {
    @has_a_move(player, game)
    @avoids_number(player, game, above)
    stops = @stops_after(player, game.moves(player))
    prove every at, move in game.moves(player) {
      not as_good(player, move, @number(above))
        and if stops[at] == stop { as_good(player, move, @number(below)) }
    } by {
      @stop_is_near_edge(opponent, move)
      @edge_decides(opponent, move, above)
      @edge_decides(opponent, move, below)
    }
  } else {
    @recognizes(game, stop)
    @orders(player, above, stop)
    @orders(player, below, stop)
  }
}

pub proof fn Scale.stops_follow_order(self, player: Player, a: Game, b: Game, first: Player) {
  claim if as_good(player, a, b) { toward(player, @stop(first, b) - @stop(first, a)) <= 1 }

  (high, low) = if first == player { (a, b) } else { (b, a) }
  edge = @edge(first, high)
  @stop_is_near_edge(first, a)
  @stop_is_near_edge(first, b)
  @edge_decides(first, high, edge)
  @edge_decides(first, low, edge)
  games.transitive(first, @number(edge), high, low)
}

pub proof fn Scale.order_follows_stops(self, player: Player, a: Game, b: Game) {
  claim if toward(player, @stop(player.opponent(), a) - @stop(player, b)) >= 2 {
    as_good(player, a, b)
  }

  edge = @edge(player, b)
  @stop_is_near_edge(player.opponent(), a)
  @stop_is_near_edge(player, b)
  @edge_decides(player.opponent(), a, edge)
  @edge_decides(player, b, edge)
  games.transitive(player, a, @number(edge), b)
}

// A heap makes a number something else, however small it is.
pub proof fn number_of_name(scale: Scale, name: Name) {
  require name.exponent == scale.digits
  claim scale.as_number(name.game()) == if name.heap == 0 { name.n } else { none }

  scale.reads_back(name.n)
  if scale.as_number(name.game()) is some(units) {
    numbers.order_of_names(:left, name, scale.name(units))
    numbers.order_of_names(:right, name, scale.name(units))
  }
}

pub proof fn stop_of_name(scale: Scale, player: Player, name: Name) {
  require name.exponent == scale.digits
  decreases name.heap
  claim scale.stop(player, name.game()) == name.n

  number_of_name(scale, name)
  if name.heap > 0 {
    numbers.moves_of_name(player, name)
    prove every at, stop in scale.stops_after(player, name.game().moves(player)) {
      stop == name.n
    } by {
      stop_of_name(scale, player.opponent(), name.moved(player, at))
    }
  }
}
