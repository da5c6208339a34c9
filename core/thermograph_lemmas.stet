// What a thermograph that's been found means, and why it's built rightly from its options'.
part of store

pub spec fn is_mean(mean: Dyadic, game: Game) -> Bool {
  opaque

  mean.exponent < game.size() and every scale: Scale {
    if scale.resolves(game) {
      scale.is_ample(game) and mean.units(scale) == scale.mean(game)
    }
  }
}

pub spec fn is_temperature(temperature: Dyadic?, game: Game) -> Bool {
  opaque

  (temperature?.exponent else 0) < game.size() and every scale: Scale {
    if scale.resolves(game) {
      scale.is_ample(game) and match temperature {
        some(found) =>
          scale.as_number(game) is none and found.units(scale) == scale.temperature(game)
        none => scale.as_number(game) is not none
      }
    }
  }
}

spec fn Thermograph.describes(self, game: Game) -> Bool {
  is_wall(@left, :left, game) and is_wall(@right, :right, game)
}

spec fn is_wall(found: Wall, player: Player, game: Game) -> Bool {
  opaque

  found.player == player and found.exponent() < game.size() and every scale: Scale {
    if scale.resolves(game) { is_wall_on(scale, found, game) }
  }
}

spec fn is_wall_on(scale: Scale, found: Wall, game: Game) -> Bool {
  scale.is_exact(game)
    and found.is_shaped(scale)
    and found.units(scale) == scale.mean(game)
    and every tax: Tax {
      found.at(scale, tax.units) == scale.wall(found.player, game, tax.units)
    }
}

// Whether `reply` is the opponent's wall after the best of the player's first `count` moves.
spec fn is_reply(reply: Wall, player: Player, game: Game, count: Int) -> Bool {
  opaque

  0 < count <= game.moves(player).size
    and reply.player == player.opponent()
    and reply.exponent() + 1 < game.size()
    and every scale: Scale {
      if scale.resolves(game) {
        is_reply_on(scale, reply, player, game.moves(player)[..count])
      }
    }
}

spec fn is_reply_on(scale: Scale, reply: Wall, player: Player, moves: [Game]) -> Bool {
  reply.is_shaped(scale) and (every move in moves { scale.is_exact(move) }) and every tax: Tax {
    reply.at(scale, tax.units) == measures.best(player, scale.walls_after(player, moves, tax.units))
  }
}

proof fn reply_grows(
  player: Player,
  game: Game,
  count: Int,
  best: Wall?,
  reply: Wall,
  joined: Wall,
) {
  require 0 <= count < game.moves(player).size
  require is_wall(reply, player.opponent(), game.moves(player)[count])
  require match best {
    some(rival) => is_reply(rival, player, game, count) and joined.is_worse_of(rival, reply)
    none => count == 0 and joined == reply
  }

  claim is_reply(joined, player, game, count + 1)

  moves = game.moves(player)
  prove every scale: Scale {
    if scale.resolves(game) { is_reply_on(scale, joined, player, moves[..count + 1]) }
  } by {
    prove if best is some(rival) { is_reply_on(scale, rival, player, moves[..count]) }
    prove every tax: Tax {
      joined.at(scale, tax.units)
        == measures.best(player, scale.walls_after(player, moves[..count + 1], tax.units))
    }
  }
}

proof fn wall_of_simple(named: Simple, found: Wall) {
  require found.is_upright_at(named.number)
  claim is_wall(found, found.player, named.game())

  numbers.digits_are_few(named.name())
  prove every scale: Scale {
    if scale.resolves(named.game()) { is_wall_on(scale, found, named.game()) }
  } by {
    name = named.name().at(scale.digits)
    numbers.rescaled(named.name(), scale.digits)
    measures.wall_of_name(scale, found.player, name, 0)
    prove every tax: Tax { scale.wall(found.player, named.game(), tax.units) == name.n } by {
      measures.wall_of_name(scale, found.player, name, tax.units)
    }
  }
}

proof fn reply_is_scaffold(scale: Scale, reply: Wall, player: Player, game: Game, tax: Int) {
  require is_reply(reply, player, game, game.moves(player).size), scale.resolves(game), tax >= 0
  claim reply.player == player.opponent()
    and reply.exponent() + 1 < game.size()
    and reply.is_shaped(scale)
  claim every move in game.moves(player) { scale.is_exact(move) }
  claim reply.side(player, scale, tax) == scale.scaffold(player, game, tax)

  scale.scaffold_by_moves(player, game, tax)
}

spec fn are_replies(left: Wall, right: Wall, game: Game) -> Bool {
  not numbers.is_simple(game)
    and is_reply(left, :left, game, game.left.size)
    and is_reply(right, :right, game, game.right.size)
}

proof fn meeting_is_mean(scale: Scale, left: Wall, right: Wall, game: Game, found: wall.Meeting) {
  require are_replies(left, right, game), scale.resolves(game)
  require if wall.will_meet(left, right, scale) { wall.meet_at(left, right, scale, found) }
  claim scale.is_exact(game) and found.mean.is_count(scale, scale.mean(game))

  reply_is_scaffold(scale, left, :left, game, 0)
  reply_is_scaffold(scale, right, :right, game, 0)
  scale.scaffolds_start_apart(game)
  left.is_even(scale, 0)
  right.is_even(scale, 0)
  prove wall.will_meet(left, right, scale)

  tax = found.temperature.units(scale)
  before = max(tax - 1, 0)
  reply_is_scaffold(scale, left, :left, game, tax)
  reply_is_scaffold(scale, right, :right, game, tax)
  reply_is_scaffold(scale, left, :left, game, before)
  reply_is_scaffold(scale, right, :right, game, before)
  scale.temperature_decides(game, tax)
  scale.temperature_decides(game, before)
}

proof fn wall_of_form(player: Player, game: Game, mean: Dyadic, reply: Wall, found: Wall) {
  require not numbers.is_simple(game), is_reply(reply, player, game, game.moves(player).size)
  require found.is_choice_of(mean, reply), mean.exponent < game.size()
  require every scale: Scale {
    if scale.resolves(game) {
      scale.is_exact(game) and mean.is_count(scale, scale.mean(game))
    }
  }

  claim is_wall(found, player, game)

  prove every scale: Scale {
    if scale.resolves(game) { is_wall_on(scale, found, game) }
  } by {
    prove every tax: Tax {
      found.at(scale, tax.units) == scale.wall(player, game, tax.units)
    } by {
      reply_is_scaffold(scale, reply, player, game, tax.units)
    }
  }
}

proof fn Thermograph.is_ample(self, scale: Scale, game: Game) {
  require @describes(game), scale.resolves(game)
  claim is_wall_on(scale, @left, game) and is_wall_on(scale, @right, game) and scale.is_ample(game)

  prove every tax: Tax {
    if tax.units % 2 == 0 { scale.has_even_walls(game, tax.units) }
  } by {
    @left.is_even(scale, tax.units)
  }
}

proof fn Thermograph.corner_is_temperature(self, scale: Scale, game: Game) {
  require @describes(game), scale.resolves(game), scale.as_number(game) is none
  claim max(@left.corner_units(scale), @right.corner_units(scale)) == scale.temperature(game)

  @is_ample(scale, game)
  (at, before) =
    (Tax { units: scale.temperature(game) }, Tax { units: max(scale.temperature(game) - 1, 0) })
  scale.temperature_decides(game, before.units)
  @left.corner_decides(scale, at.units)
  @right.corner_decides(scale, at.units)
  @left.corner_decides(scale, before.units)
  @right.corner_decides(scale, before.units)
  scale.wall_by_temperature(:left, game, at.units)
  scale.wall_by_temperature(:right, game, at.units)
}

proof fn Store.number_is_on_scale(self, scale: Scale, id: Id) {
  require @has(id), scale.resolves(@game(id))
  claim @is_number(id) == (scale.as_number(@game(id)) is not none)

  if @nodes[id] is :simple(named) {
    numbers.digits_are_few(named.name())
    numbers.rescaled(named.name(), scale.digits)
    measures.number_of_name(scale, named.name().at(scale.digits))
  }
}
