// Finds a game's mean and temperature.
part of store

// Both stops of a game at every amount of cooling.
data Thermograph { left: Wall, right: Wall }

fn Thermograph.wall(self, player: Player) -> Wall {
  match player {
    :left => @left
    :right => @right
  }
}

pub fn Store.mean(edit self, id: Id) -> Dyadic {
  proved require @has(id)

  @thermograph(id).left.level()
}

// The tax from which both walls are upright. A number has no temperature.
pub fn Store.temperature(edit self, id: Id) -> Dyadic? {
  proved require @has(id)

  if @is_number(id) { return none }
  thermograph = @thermograph(id)
  (left, right) = (thermograph.left.corner(), thermograph.right.corner())
  if left.compare(right) > 0 { left } else { right }
}

fn Store.thermograph(edit self, id: Id) -> Thermograph {
  proved require @has(id)

  if @nodes[id] is :simple(simple) { return Thermograph.upright(simple.number) }
  if @thermographs.get(id) is some(known) { return known }

  // allow(may-not-terminate): each level makes a move in a finite game.
  left = @wall_after_move(id, :left)
  right = @wall_after_move(id, :right)
  found = Thermograph.of_moves(left, right)
  @thermographs[id] = found
  found
}

// The opponent's wall after the player's best move, which may be a different one at each tax.
fn Store.wall_after_move(edit self, id: Id, player: Player) -> Wall {
  proved require @has(id)

  var best: Wall? = none
  moves = @moves(id, player)
  for move in moves {
    reply = @thermograph(move).wall(player.opponent())
    best = if best is some(rival) { Wall.worse_of(rival, reply) } else { reply }
  }

  best else panic("only a number can lack a move")
}

fn Thermograph.upright(number: Dyadic) -> Thermograph {
  mean = Frozen.of(number)
  Thermograph { left: Wall.upright(:left, mean), right: Wall.upright(:right, mean) }
}

fn Thermograph.of_moves(left: Wall, right: Wall) -> Thermograph {
  mean = Frozen.of(wall.meeting(left, right).mean)
  Thermograph { left: Wall.with_choice(mean, left), right: Wall.with_choice(mean, right) }
}
