// What a wall stands for, and why the search finds where two of them meet.
part of wall

pub spec fn Wall.units(self, scale: Scale) -> Int { @shared_level.value.units(scale) }

// The player's stop at this tax.
pub spec fn Wall.at(self, scale: Scale, tax: Int) -> Int {
  claim toward(@player, result) >= toward(@player, @units(scale))

  lower = @below else return @units(scale)
  better(@player, @units(scale), lower.value.at(scale, tax) - toward(@player, tax))
}

// The most binary digits that any of its levels has.
pub spec fn Wall.exponent(self) -> Int {
  claim result >= @shared_level.exponent

  lower = @below else return @shared_level.exponent
  max(@shared_level.exponent, lower.value.exponent())
}

// Each level lies strictly between the two above it.
pub spec fn Wall.is_shaped(self, scale: Scale) -> Bool {
  if not @shared_level.value.fits(scale) { return false }
  lower = @below else return true
  lower.value.is_shaped(scale) and @corner_units(scale) > lower.value.corner_units(scale) >= 0
}

pub spec fn Wall.corner_units(self, scale: Scale) -> Int {
  lower = @below else return 0
  toward(@player, lower.value.units(scale) - @units(scale))
}

// The player's score, if it takes them a move to leave the opponent's wall and none to have their
// own.
pub spec fn Wall.side(self, player: Player, scale: Scale, tax: Int) -> Int {
  @at(scale, tax) - if @player == player { 0 } else { toward(player, tax) }
}

pub spec fn Wall.is_upright_at(self, level: Dyadic) -> Bool {
  @below is none and @shared_level.value == level
}

pub spec fn Wall.is_choice_of(self, level: Dyadic, reply: Wall) -> Bool {
  @player == reply.player.opponent()
    and @shared_level.value == level
    and @exponent() <= max(level.exponent, reply.exponent())
    and every scale: Scale {
      if level.fits(scale) and reply.is_shaped(scale) {
        @is_shaped(scale) and every tax: Tax {
          @at(scale, tax.units)
            == better(@player, level.units(scale), reply.side(@player, scale, tax.units))
        }
      }
    }
}

pub spec fn Wall.is_worse_of(self, a: Wall, b: Wall) -> Bool {
  @player == a.player and @exponent() <= max(a.exponent(), b.exponent()) and every scale: Scale {
    if a.is_shaped(scale) and b.is_shaped(scale) {
      @is_shaped(scale) and every tax: Tax {
        @at(scale, tax.units)
          == better(@player.opponent(), a.at(scale, tax.units), b.at(scale, tax.units))
      }
    }
  }
}

// The sides don't start out crossed, and aren't parallel forever.
pub spec fn will_meet(left: Wall, right: Wall, scale: Scale) -> Bool {
  opaque

  left.is_shaped(scale)
    and right.is_shaped(scale)
    and max(left.exponent(), right.exponent()) < scale.digits
    and left.at(scale, 0) >= right.at(scale, 0)
    and (left.player is :right or right.player is :left or left.units(scale) <= right.units(scale))
}

pub spec fn meet_at(left: Wall, right: Wall, scale: Scale, found: Meeting) -> Bool {
  opaque

  tax = found.temperature.units(scale)
  tax >= 0
    and found.mean.is_count(scale, left.side(:left, scale, tax))
    and found.mean.is_count(scale, right.side(:right, scale, tax))
    and (tax == 0 or left.side(:left, scale, tax - 1) > right.side(:right, scale, tax - 1))
}

spec fn Sides.meet(self, found: Meeting) -> Bool {
  every scale: Scale {
    if will_meet(@left, @right, scale) { meet_at(@left, @right, scale, found) }
  }
}

// How far apart the sides would be, if neither wall had a corner.
spec fn gap_of_tops(left: Wall, right: Wall, scale: Scale, tax: Int) -> Int {
  left.top(:left, scale, tax) - right.top(:right, scale, tax)
}

spec fn Wall.top(self, player: Player, scale: Scale, tax: Int) -> Int {
  @units(scale) - if @player == player { 0 } else { toward(player, tax) }
}

spec fn tops_meet_at(left: Wall, right: Wall, scale: Scale, found: Meeting) -> Bool {
  found.temperature.fits(scale)
    and found.mean.is_count(scale, left.top(:left, scale, found.temperature.units(scale)))
    and found.mean.is_count(scale, right.top(:right, scale, found.temperature.units(scale)))
}

pub proof fn Wall.corner_decides(self, scale: Scale, tax: Int) {
  require @is_shaped(scale), tax >= 0
  claim @corner_units(scale) >= 0
  claim (@at(scale, tax) == @units(scale)) == (tax >= @corner_units(scale))
  claim if @below is some(lower) and tax <= @corner_units(scale) {
    @at(scale, tax) == lower.value.at(scale, tax) - toward(@player, tax)
  }
}

proof fn Wall.leans(self, scale: Scale, low: Int, high: Int) {
  require @is_shaped(scale), low <= high
  claim 0 <= toward(@player, @at(scale, low) - @at(scale, high)) <= high - low

  if @below is some(lower) { lower.value.leans(scale, low, high) }
}

pub proof fn Wall.is_even(self, scale: Scale, tax: Int) {
  require @exponent() < scale.digits, tax % 2 == 0
  claim @at(scale, tax) % 2 == 0

  if @below is some(lower) { lower.value.is_even(scale, tax) }
}

proof fn meets_on_top(left: Wall, right: Wall, scale: Scale, found: Meeting) {
  spec corner = max(left.corner_units(scale), right.corner_units(scale))

  require will_meet(left, right, scale), tops_meet_at(left, right, scale, found)
  require found.temperature.units(scale) > corner, left.player is :right or right.player is :left

  claim meet_at(left, right, scale, found)
}

// If the sides have met by the higher corner, then what's above that corner doesn't matter.
proof fn meets_below(
  left: Wall,
  right: Wall,
  next_left: Wall,
  next_right: Wall,
  scale: Scale,
  found: Meeting,
) {
  spec highest = max(left.corner_units(scale), right.corner_units(scale))

  require will_meet(left, right, scale), gap_of_tops(left, right, scale, highest) <= 0
  require (left.below is some(lower)
      and lower.value == next_left
      and next_right == right
      and left.corner_units(scale) == highest)
    or (right.below is some(lower)
      and lower.value == next_right
      and next_left == left
      and right.corner_units(scale) == highest)

  claim will_meet(next_left, next_right, scale)
  claim if meet_at(next_left, next_right, scale, found) { meet_at(left, right, scale, found) }

  corner = max(left.corner_units(scale), right.corner_units(scale))
  tax = found.temperature.units(scale)
  left.corner_decides(scale, 0)
  right.corner_decides(scale, 0)
  left.corner_decides(scale, corner)
  if meet_at(next_left, next_right, scale, found) and tax > 0 {
    if tax > corner {
      next_left.leans(scale, corner, tax - 1)
      next_right.leans(scale, corner, tax - 1)
    }

    prove tax <= corner
    left.corner_decides(scale, tax)
    left.corner_decides(scale, tax - 1)
    right.corner_decides(scale, tax)
    right.corner_decides(scale, tax - 1)
  }
}
