// What a game's stops say about how it compares with numbers.
part of measures

pub spec fn Scale.stops_after(self, player: Player, moves: [Game]) -> [Int] {
  moves.map(move => @stop(player.opponent(), move))
}

pub proof fn Scale.stop_by_moves(self, player: Player, game: Game) {
  claim @stop(player, game)
    == (@as_number(game) else best(player, @stops_after(player, game.moves(player))))
}

pub proof fn Scale.stop_is_near_edge(self, player: Player, game: Game) {
  decreases game.size()
  claim 0 <= toward(player, @edge(player, game) - @stop(player, game)) <= 1

  opponent = player.opponent()
  stop = @stop(player, game)
  (above, below) = (stop + toward(player, 1), stop - toward(player, 1))
  @stop_by_moves(player, game)
  @edge_decides(player, game, above)
  @edge_decides(player, game, below)
  if @as_number(game) is none {
    @has_a_move(player, game)
    @avoids_number(player, game, above)
    stops = @stops_after(player, game.moves(player))
    prove every at, move in game.moves(player) {
      not as_good(player, move, @number(above))
        and if stops[at] == stop { as_good(player, move, @number(below)) }
    } by {
      @stop_is_near_edge(opponent, move)
      @edge_decides(opponent, move, above)
      @edge_decides(opponent, move, below)
    }
  } else {
    @recognizes(game, stop)
    @orders(player, above, stop)
    @orders(player, below, stop)
  }
}

// A heap makes a number something else, however small it is.
pub proof fn number_of_name(scale: Scale, name: Name) {
  require name.exponent == scale.digits
  claim scale.as_number(name.game()) == if name.heap == 0 { name.n } else { none }

  scale.reads_back(name.n)
  if scale.as_number(name.game()) is some(units) {
    numbers.order_of_names(:left, name, scale.name(units))
    numbers.order_of_names(:right, name, scale.name(units))
  }
}

pub proof fn stop_of_name(scale: Scale, player: Player, name: Name) {
  require name.exponent == scale.digits
  decreases name.heap
  claim scale.stop(player, name.game()) == name.n

  number_of_name(scale, name)
  if name.heap > 0 {
    numbers.moves_of_name(player, name)
    prove every at, stop in scale.stops_after(player, name.game().moves(player)) {
      stop == name.n
    } by {
      stop_of_name(scale, player.opponent(), name.moved(player, at))
    }
  }
}
