// One side of a thermograph: a player's stop in a game, for every amount that it may be cooled by.
part wall_lemmas

import ./dyadic { Dyadic }
import ./player { Player }
import ../theory/measures { Scale, Tax, better }
import ../theory/numbers { toward }

// Cooling is a tax on each move. The player either settles for the wall's level, or pays the tax
// and leaves the opponent the wall `below`, whichever is better. So a wall is upright above its top
// corner, and leans the player's way under it. A game's wall shares its lower part with an
// option's, or a deep form's walls could take quadratic space.
pub type Wall {
  pub readonly player: Player,
  // A mean can have a digit for each level of its form, so walls share it too.
  shared_level: Frozen<Dyadic>,
  below: Frozen<Wall>? = none,
}
  claim if @below is some(lower) { lower.player != @player }

// The least tax at which the two stops are equal, and that stop.
pub data Meeting { temperature: Dyadic, mean: Dyadic }

pub fn Wall.upright(player: Player, take level: Frozen<Dyadic>) -> Wall {
  Wall { player, shared_level: level }
}

pub fn Wall.level(self) -> read Dyadic { @shared_level.value }

// The wall of a player who may settle for `level`, or move and leave the opponent `reply`. Corners
// that the choice hides are left out.
pub fn Wall.with_choice(level: Frozen<Dyadic>, reply: Wall) -> Wall {
  claim result.is_choice_of(level.value, reply)

  player = reply.player.opponent()
  if not reply.level().is_better(player, level.value) { return Wall.upright(player, level) }
  if reply.below is some(next) and not next.level().is_better(player, level.value) {
    further = next.below else return Wall.upright(player, level)
    return Wall.with_choice(level, further.value)
  }

  Wall { player, shared_level: level, below: Frozen.of(reply) }
}

// What a player is left with when, at each tax, the opponent chooses between two of their walls.
pub fn Wall.worse_of(a: Wall, b: Wall) -> Wall {
  proved require a.player == b.player
  claim result.is_worse_of(a, b)

  // allow(may-not-terminate): after at most one swap, each level takes a corner off a wall.
  if a.level().is_better(a.player, b.level()) { return Wall.worse_of(b, a) }
  next = a.below else return a
  rest = if next.below is some(further) { Wall.worse_of(further.value, b) } else { b }
  Wall.with_choice(a.shared_level, Wall.with_choice(next.shared_level, rest))
}

// Where the two players' scores meet, if Left's best move leaves the wall `left`, and Right's
// leaves `right`. It works down from the top, dropping the higher corner until they meet above
// both.
pub fn meeting(left: Wall, right: Wall) -> Meeting {
  claim result.mean.exponent <= max(left.exponent(), right.exponent()) + 1
  claim every scale: Scale {
    if will_meet(left, right, scale) { meet_at(left, right, scale, result) }
  }

  var sides = Sides { left, right }
  loop {
    invariant max(sides.left.exponent(), sides.right.exponent())
      <= max(left.exponent(), right.exponent())
    invariant every found: Meeting {
      if sides.meet(found) { Sides { left, right }.meet(found) }
    }

    match sides.descend() {
      :met(found) => return found
      :lower(next) => sides = next
    }
  }
}

type Sides { left: Wall, right: Wall }
type Descent = met(Meeting) | lower(Sides)

fn Sides.descend(self) -> Descent {
  spec digits = max(@left.exponent(), @right.exponent())
  claim match result {
    :met(found) => found.mean.exponent <= digits + 1 and @meet(found)
    :lower(next) => max(next.left.exponent(), next.right.exponent()) <= digits
      and every found: Meeting {
        if next.meet(found) { @meet(found) }
      }
  }

  (left_corner, right_corner) = (@left.corner(), @right.corner())
  is_left_higher = left_corner.compare(right_corner) > 0
  corner = if is_left_higher { left_corner } else { right_corner }
  if meeting_of_tops(@left, @right) is some(found) and found.temperature.compare(corner) > 0 {
    prove every scale: Scale {
      if will_meet(@left, @right, scale) { meet_at(@left, @right, scale, found) }
    } by {
      meets_on_top(@left, @right, scale, found)
    }

    return :met(found)
  }

  below = if is_left_higher { @left.below } else { @right.below }
  lower = below else return :met(Meeting { temperature: Dyadic.from_int(0), mean: @left.level() })
  next = if is_left_higher {
    Sides { ..self, left: lower.value }
  } else {
    Sides { ..self, right: lower.value }
  }

  prove every found: Meeting {
    if next.meet(found) { @meet(found) }
  } by {
    prove every scale: Scale {
      if will_meet(@left, @right, scale) { meet_at(@left, @right, scale, found) }
    } by {
      meets_below(@left, @right, next.left, next.right, scale, found)
    }
  }

  :lower(next)
}

// The same, if neither wall had a corner. A player whose side has come down to their own wall has
// been answered, so the two taxes cancel. If both have, the sides are parallel.
fn meeting_of_tops(left: Wall, right: Wall) -> Meeting? {
  claim (result is none) == (left.player is :left and right.player is :right)
  claim if result is some(found) {
    found.mean.exponent <= max(left.exponent(), right.exponent()) + 1 and every scale: Scale {
      if max(left.exponent(), right.exponent()) < scale.digits {
        tops_meet_at(left, right, scale, found)
      }
    }
  }

  gap = left.level().subtract(right.level())
  match (left.player, right.player) {
    (:right, :left) => Meeting { temperature: gap.half(), mean: right.level().add(gap.half()) }
    (:right, :right) => Meeting { temperature: gap, mean: right.level() }
    (:left, :left) => Meeting { temperature: gap, mean: left.level() }
    (:left, :right) => none
  }
}

// The tax from which the wall is upright.
pub fn Wall.corner(self) -> Dyadic {
  claim result.exponent <= @exponent()
  claim every scale: Scale {
    if @is_shaped(scale) { result.is_count(scale, @corner_units(scale)) }
  }

  lower = @below else return Dyadic.from_int(0)
  lower.level().subtract(@level()).toward(@player)
}
