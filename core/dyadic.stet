// The numbers that a finite game can be worth: fractions whose denominator is a power of two.
import big
import ./player { Player }
import ../theory/measures { Scale }
import ../theory/notation
import ../theory/numbers { Name }

// The number numerator / 2^exponent, of any size. It's always in lowest terms, so `==` compares
// values.
pub type Dyadic { pub readonly numerator: big.Integer, pub readonly exponent: Size }
  claim @exponent == 0 or @numerator.value() % 2 != 0

pub Dyadic is Equal

pub Dyadic is Shown {
  fn text(self) -> Text {
    claim result == notation.of_number(@numerator.value(), @exponent)

    proof same_power(@exponent)
    if @exponent == 0 { return "{@numerator}" }
    "{@numerator}/{big.Integer.from_int(1).shl(@exponent)}"
  }
}

internal spec fn Dyadic.name(self) -> Name {
  Name { n: @numerator.value(), exponent: @exponent, heap: 0 }
}

pub spec fn Dyadic.fits(self, scale: Scale) -> Bool { @exponent <= scale.digits }

// This number, counted on a scale that it fits.
pub spec fn Dyadic.units(self, scale: Scale) -> Int {
  opaque

  if @fits(scale) { @name().at(scale.digits).n } else { 0 }
}

// Whether this number is just that many of the scale's units.
pub spec fn Dyadic.is_count(self, scale: Scale, units: Int) -> Bool {
  @fits(scale) and @units(scale) == units
}

// Returns numerator / 2^exponent.
pub fn Dyadic.new(take numerator: big.Integer, exponent: Size) -> Dyadic {
  claim Name { n: numerator.value(), exponent, heap: 0 }.reduces_to(result.name())

  spec given = numerator.value()
  if numerator.is_zero() { return Dyadic { numerator, exponent: 0 } }

  // Zeros are dropped many at a time, since each shift copies the number. `trailing_zeros` would
  // count them, but it has no claim to prove this by.
  var top = numerator, halvings = exponent, step = exponent
  while halvings > 0 and not top.magnitude.is_odd() {
    invariant halvings <= exponent and top.value() * Int(2).power(exponent - halvings) == given

    // An even number always allows a step of one, so the step never falls to zero.
    invariant step > 0 or halvings == 0
    decreases halvings + step

    step = min(step, halvings)
    proof same_power(step)
    if top.magnitude.low_bits(step).is_zero() {
      spec longer = top.value()
      top = top.shr(step)
      proof divides_exactly(longer, Int(2).power(step), top.value())
      proof powers_multiply(step, exponent - halvings)
      halvings -= step
    } else {
      step /= 2
    }
  }

  Dyadic { numerator: top, exponent: halvings }
}

pub fn Dyadic.from_int(n: Int) -> Dyadic {
  claim result.name() == Name { n, exponent: 0, heap: 0 }

  Dyadic { numerator: big.Integer.from_int(n), exponent: 0 }
}

// Returns numerator / denominator, or none unless the denominator is 1, 2, 4, 8 and so on.
pub fn Dyadic.fraction(numerator: Int, denominator: Int) -> Dyadic? {
  claim (result is not none) == any exponent in 0..63 { denominator == 1 << exponent }
  claim if result is some(found) {
    found.numerator.value() * denominator == numerator * Int(2).power(found.exponent)
  }

  if denominator <= 0 or u64(denominator).count_ones() != 1 { return none }
  exponent = u64(denominator).trailing_zeros()
  reduced = Dyadic.new(big.Integer.from_int(numerator), exponent)
  proof {
    prove denominator == 1 << exponent
    prove denominator == Int(2).power(exponent)
    powers_multiply(exponent - reduced.exponent, reduced.exponent)
  }

  reduced
}

pub fn Dyadic.is_zero(self) -> Bool {
  claim result == (@name().n == 0)

  @numerator.is_zero()
}

pub fn Dyadic.negate(self) -> Dyadic {
  claim result.name() == Name { ..@name(), n: -@name().n }
  claim every scale: Scale { result.units(scale) == -@units(scale) }

  Dyadic { numerator: @numerator.neg(), exponent: @exponent }
}

pub fn Dyadic.add(self, other: Dyadic) -> Dyadic {
  spec common = max(@exponent, other.exponent)
  claim @name().at(common).add(other.name().at(common)).reduces_to(result.name())
  claim every scale: Scale {
    if @fits(scale) and other.fits(scale) {
      result.units(scale) == @units(scale) + other.units(scale)
    }
  } by {
    same_sum(self, other, result, scale)
  }

  exponent = max(@exponent, other.exponent)
  Dyadic.new(@numerator_at(exponent).add(other.numerator_at(exponent)), exponent)
}

pub fn Dyadic.subtract(self, other: Dyadic) -> Dyadic { @add(other.negate()) }

internal fn Dyadic.half(self) -> Dyadic {
  claim result.exponent <= @exponent + 1
  claim every scale: Scale {
    if @exponent < scale.digits { 2 * result.units(scale) == @units(scale) }
  } by {
    numbers.rescaled_twice(result.name(), @exponent + 1, scale.digits)
  }

  Dyadic.new(@numerator, @exponent + 1)
}

// This amount in the player's favor.
internal fn Dyadic.toward(self, player: Player) -> Dyadic {
  match player {
    :left => self
    :right => @negate()
  }
}

// Returns -1, 0 or 1, as this number is less than, equal to or greater than the other.
pub fn Dyadic.compare(self, other: Dyadic) -> Int {
  spec common = max(@exponent, other.exponent)
  spec difference = @name().at(common).n - other.name().at(common).n
  claim result == if difference < 0 { -1 } else if difference == 0 { 0 } else { 1 }
  claim every scale: Scale {
    if @fits(scale) and other.fits(scale) {
      (result < 0) == (@units(scale) < other.units(scale))
        and (result > 0) == (@units(scale) > other.units(scale))
    }
  } by {
    same_order(self, other, scale)
  }

  if @exponent < other.exponent {
    return @numerator_at(other.exponent).compare(other.numerator)
  }

  if @exponent > other.exponent { return @numerator.compare(other.numerator_at(@exponent)) }
  @numerator.compare(other.numerator)
}

// Whether the player would rather have this score than the other.
pub fn Dyadic.is_better(self, player: Player, other: Dyadic) -> Bool {
  @compare(other) == player.sign()
}

// The numerator that this number has over the denominator 2^exponent.
fn Dyadic.numerator_at(self, exponent: Size) -> big.Integer {
  require exponent >= @exponent
  claim result.value() == @name().at(exponent).n

  proof same_power(exponent - @exponent)
  @numerator.shl(exponent - @exponent)
}

// Where a player can move when this number is played as a game. A whole number is that many spare
// moves for the player it favors, and 3/8 is {1/4|1/2}.
internal fn Dyadic.move_for(self, player: Player) -> Dyadic? {
  claim is_move(@name(), player, result)

  if @exponent == 0 and @numerator.sign() != player.sign() { return none }
  Dyadic.new(@numerator.sub_int(player.sign()), @exponent)
}

// The number strictly between two bounds that has the fewest binary digits after the point, and
// then is nearest to zero. Either bound may be missing.
internal fn Dyadic.simplest_between(low: Dyadic?, high: Dyadic?) -> Dyadic {
  proved require are_in_order(low, high)
  claim are_in_order(low, result) and are_in_order(result, high)

  proof if low is some(bound) { order_with_zero(bound) }
  if low is some(bound) and bound.numerator.sign() >= 0 { return bound.simplest_above(high) }
  if high is some(bound) and bound.numerator.sign() <= 0 {
    return bound.negate().simplest_above(low?.negate()).negate()
  }

  Dyadic.from_int(0)
}

fn Dyadic.simplest_above(self, limit: Dyadic?) -> Dyadic {
  proved require are_in_order(self, limit)
  claim are_in_order(self, result) and are_in_order(result, limit)

  high = limit else return @next_above(0)
  gap = high.subtract(self)

  // The most binary digits after the point at which numbers are further apart than the bounds. It's
  // negative for a gap of 1 or more. A number with that many digits or one more is between the
  // bounds, unless those are neighbors, as a fraction's own moves are.
  coarse_digits = gap.exponent - gap.numerator.magnitude.bit_length()
  are_neighbors = coarse_digits + 1 == max(@exponent, high.exponent)
  if not are_neighbors {
    for digits in [coarse_digits, coarse_digits + 1] {
      next = @next_above(max(digits, 0))
      if next.compare(high) < 0 { return next }
    }
  }

  middle = @add(gap.half())
  proof {
    scale = Scale { digits: @exponent + high.exponent + gap.exponent + middle.exponent + 1 }
    same_order(self, high, scale)
    same_order(self, middle, scale)
    same_order(middle, high, scale)
  }

  middle
}

// The least greater number that has at most this many binary digits after the point.
fn Dyadic.next_above(self, digits: Size) -> Dyadic {
  claim are_in_order(self, result)

  exponent = max(@exponent, digits)
  next = Dyadic.new(@numerator_at(exponent).shr(exponent - digits).add_int(1), digits)
  proof {
    same_power(exponent - digits)
    numbers.rescaled_twice(next.name(), digits, exponent)
    prove @name().at(exponent).n < next.name().at(exponent).n
    same_order(self, next, Scale { digits: exponent })
  }

  next
}

// Whether the first number is less than the second, if both are there.
internal spec fn are_in_order(low: Dyadic?, high: Dyadic?) -> Bool {
  (some(a), some(b)) = (low, high) else return true
  common = max(a.exponent, b.exponent)
  a.name().at(common).n < b.name().at(common).n
}

// Whether the player would rather have the first number.
internal spec fn beats(player: Player, a: Dyadic, b: Dyadic) -> Bool {
  opaque

  if player is :left { are_in_order(b, a) } else { are_in_order(a, b) }
}

// Whether `moved` is the player's move in the named number, or is none because they have no move.
internal spec fn is_move(name: Name, player: Player, moved: Dyadic?) -> Bool {
  reached = moved else return name.move_count(player) == 0
  name.move_count(player) == 1 and name.moved(player, 0).reduces_to(reached.name())
}

internal proof fn same_name(a: Dyadic, b: Dyadic) {
  claim (a == b) == (a.name() == b.name())

  a.numerator.equals_by_value(b.numerator)
}

proof fn same_sum(a: Dyadic, b: Dyadic, sum: Dyadic, scale: Scale) {
  spec common = max(a.exponent, b.exponent)

  require a.fits(scale), b.fits(scale)
  require a.name().at(common).add(b.name().at(common)).reduces_to(sum.name())

  claim sum.units(scale) == a.units(scale) + b.units(scale)

  numbers.rescaled_twice(a.name(), common, scale.digits)
  numbers.rescaled_twice(b.name(), common, scale.digits)
  numbers.rescaled_twice(sum.name(), common, scale.digits)
}

proof fn same_order(a: Dyadic, b: Dyadic, scale: Scale) {
  require a.fits(scale), b.fits(scale)

  spec common = max(a.exponent, b.exponent)
  claim (a.name().at(common).n < b.name().at(common).n) == (a.units(scale) < b.units(scale))
  claim (a.name().at(common).n > b.name().at(common).n) == (a.units(scale) > b.units(scale))

  numbers.rescaled_twice(a.name(), common, scale.digits)
  numbers.rescaled_twice(b.name(), common, scale.digits)
}

proof fn order_with_zero(number: Dyadic) {
  claim every zero: Dyadic {
    if zero.numerator.value() == 0 {
      are_in_order(number, zero) == (number.numerator.value() < 0)
        and are_in_order(zero, number) == (number.numerator.value() > 0)
    }
  }
}

internal proof fn order_is_transitive(player: Player, a: Dyadic, b: Dyadic, c: Dyadic) {
  claim if beats(player, a, b) and beats(player, b, c) { beats(player, a, c) }

  scale = Scale { digits: a.exponent + b.exponent + c.exponent }
  same_order(a, b, scale)
  same_order(b, c, scale)
  same_order(a, c, scale)
}

internal proof fn moves_are_in_order(name: Name, low: Dyadic, high: Dyadic) {
  require name.heap == 0, is_move(name, :left, low), is_move(name, :right, high)
  claim are_in_order(low, high)

  same_order(low, high, Scale { digits: name.exponent })
}

pub proof fn Dyadic.keeps_sign(self, scale: Scale) {
  require @fits(scale)
  claim (@units(scale) > 0) == (@numerator.value() > 0)
  claim (@units(scale) < 0) == (@numerator.value() < 0)
}

pub proof fn Dyadic.is_number_on(self, scale: Scale) {
  spec game = numbers.number(@numerator.value(), @exponent)
  claim if scale.resolves(game) { @fits(scale) }
  claim if @fits(scale) { game == scale.number(@units(scale)) }

  numbers.digits_are_few(@name())
  if @fits(scale) { numbers.rescaled(@name(), scale.digits) }
}

pub proof fn Dyadic.is_told_by_units(self, other: Dyadic, scale: Scale) {
  require @fits(scale), other.fits(scale)
  claim (self == other) == (@units(scale) == other.units(scale))

  same_name(self, other)
  if @units(scale) == other.units(scale) {
    numbers.reduction_is_unique(@name().at(scale.digits), @name(), other.name())
  }
}

pub proof fn Dyadic.has_spare_digits(self, scale: Scale) {
  claim if @exponent < scale.digits { @units(scale) % 2 == 0 }
  claim if @exponent + 1 < scale.digits { @units(scale) % 4 == 0 }
}

proof fn same_power(count: Int) {
  require count >= 0
  claim big.power(2, count) == Int(2).power(count)

  if count > 0 { same_power(count - 1) }
}

proof fn powers_multiply(a: Int, b: Int) {
  require a >= 0, b >= 0
  claim Int(2).power(a + b) == Int(2).power(a) * Int(2).power(b)

  if a > 0 { powers_multiply(a - 1, b) }
}

// Rounding down loses nothing from a multiple of the divisor.
proof fn divides_exactly(n: Int, divisor: Int, quotient: Int) {
  require divisor > 0, max(n, -n) % divisor == 0
  require quotient * divisor <= n < (quotient + 1) * divisor
  claim quotient * divisor == n
}
