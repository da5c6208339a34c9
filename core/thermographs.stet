// Finds a game's mean and temperature.
part of store

// Both stops of a game at every amount of cooling. A number has no temperature.
pub data Thermograph { left: Wall, right: Wall, temperature: Dyadic? }

pub fn Thermograph.mean(self) -> Dyadic { @left.level }

fn Thermograph.wall(self, player: Player) -> Wall {
  match player {
    :left => @left
    :right => @right
  }
}

pub fn Store.thermograph(edit self, id: Id) -> Thermograph {
  proved require @has(id)

  if @nodes[id] is :simple(simple) { return Thermograph.of_simple(simple) }
  if @thermographs.get(id) is some(known) { return known }

  // allow(may-not-terminate): each level makes a move in a finite game.
  left = @wall_after_move(id, :left)
  right = @wall_after_move(id, :right)
  found = Thermograph.of_moves(left, right)
  @thermographs[id] = found
  found
}

// The opponent's wall after the player's best move, which may be a different one at each tax.
fn Store.wall_after_move(edit self, id: Id, player: Player) -> Wall {
  proved require @has(id)

  var best: Wall? = none
  moves = @moves(id, player)
  for move in moves {
    reply = @thermograph(move).wall(player.opponent())
    best = if best is some(rival) { Wall.worse_of(rival, reply) } else { reply }
  }

  best else panic("only a number can lack a move")
}

fn Thermograph.of_simple(simple: Simple) -> Thermograph {
  Thermograph {
    left: Wall.upright(:left, simple.number),
    right: Wall.upright(:right, simple.number),
    temperature: if simple.heap > 0 { Dyadic.from_int(0) } else { none },
  }
}

fn Thermograph.of_moves(left: Wall, right: Wall) -> Thermograph {
  meeting = wall.meeting(left, right)
  Thermograph {
    left: Wall.with_choice(meeting.mean, left),
    right: Wall.with_choice(meeting.mean, right),
    temperature: meeting.temperature,
  }
}
