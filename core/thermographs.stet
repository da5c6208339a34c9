// Finds a game's mean and temperature.
part of store

// Both stops of a game at every amount of cooling.
data Thermograph { left: Wall, right: Wall }

fn Thermograph.wall(self, player: Player) -> Wall {
  match player {
    :left => @left
    :right => @right
  }
}

pub fn Store.mean(edit self, id: Id) -> Dyadic {
  proved require @has(id)
  claim is_mean(result, (old self).game(id))

  spec game = @game(id)
  thermograph = @thermograph(id)
  prove every scale: Scale {
    if scale.resolves(game) { scale.is_ample(game) }
  } by {
    thermograph.is_ample(scale, game)
  }

  thermograph.left.level()
}

// The tax from which both walls are upright. A number has no temperature.
pub fn Store.temperature(edit self, id: Id) -> Dyadic? {
  proved require @has(id)
  claim is_temperature(result, (old self).game(id))

  spec game = @game(id)
  thermograph = @thermograph(id)
  prove every scale: Scale {
    if scale.resolves(game) {
      scale.is_ample(game) and @is_number(id) == (scale.as_number(game) is not none)
    }
  } by {
    thermograph.is_ample(scale, game)
    @number_is_on_scale(scale, id)
  }

  if @is_number(id) { return none }
  (left, right) = (thermograph.left.corner(), thermograph.right.corner())
  higher = if left.compare(right) > 0 { left } else { right }
  prove every scale: Scale {
    if scale.resolves(game) { higher.units(scale) == scale.temperature(game) }
  } by {
    thermograph.corner_is_temperature(scale, game)
  }

  higher
}

fn Store.thermograph(edit self, id: Id) -> Thermograph {
  proved require @has(id)
  claim result.describes((old self).game(id))

  spec game = @game(id)
  if @nodes[id] is :simple(simple) { return Thermograph.of_simple(simple) }
  if @thermographs.get(id) is some(known) { return known }

  // allow(may-not-terminate): each level makes a move in a finite game.
  left = @wall_after_move(id, :left)
  right = @wall_after_move(id, :right)
  found = Thermograph.of_moves(left, right, proof_only(game))
  @thermographs[id] = found
  found
}

// The opponent's wall after the player's best move, which may be a different one at each tax.
fn Store.wall_after_move(edit self, id: Id, player: Player) -> Wall {
  proved require @has(id)
  spec game = (old self).game(id)
  claim is_reply(result, player, game, game.moves(player).size)

  spec before = self
  var best: Wall? = none
  moves = @moves(id, player)
  for at, move in moves {
    invariant @extends(before) and @has_all(moves) and @games_of(moves) == game.moves(player)
    invariant if best is some(rival) { is_reply(rival, player, game, at) } else { at == 0 }

    reply = @thermograph(move).wall(player.opponent())
    spec added = reply
    joined = if best is some(rival) { Wall.worse_of(rival, reply) } else { reply }
    proof reply_grows(player, game, at, best, added, joined)
    best = joined
  }

  best else panic("only a number can lack a move")
}

fn Thermograph.of_simple(named: Simple) -> Thermograph {
  claim result.describes(named.game())

  mean = Frozen.of(named.number)
  (left, right) = (Wall.upright(:left, mean), Wall.upright(:right, mean))
  proof wall_of_simple(named, left)
  proof wall_of_simple(named, right)
  Thermograph { left, right }
}

fn Thermograph.of_moves(left: Wall, right: Wall, game: ProofOnly<Game>) -> Thermograph {
  proved require are_replies(left, right, game)
  claim result.describes(game)

  meeting = wall.meeting(left, right)
  prove every scale: Scale {
    if scale.resolves(game) {
      scale.is_exact(game) and meeting.mean.is_count(scale, scale.mean(game))
    }
  } by {
    meeting_is_mean(scale, left, right, game, meeting)
  }

  mean = Frozen.of(meeting.mean)
  found = Thermograph { left: Wall.with_choice(mean, left), right: Wall.with_choice(mean, right) }
  proof wall_of_form(:left, game, mean.value, left, found.left)
  found
}
