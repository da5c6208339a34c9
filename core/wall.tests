// The wall of a form in which each level is more urgent than the last, so each adds a corner.
fn zigzag(player: Player, stop: Int, corners: Int) -> Wall {
  var wall = Wall.upright(player, Frozen.of(Dyadic.from_int(stop)))
  for corner in 1..=corners {
    wall = Wall.with_choice(Frozen.of(Dyadic.from_int(stop + wall.player.sign() * corner)), wall)
  }

  wall
}

test "two walls of the deepest forms can meet under all their corners" {
  found = meeting(zigzag(:right, 1, 100_000), zigzag(:left, 0, 100_000))
  expect "{found.temperature} {found.mean}" == "1/2 1/2"
}
