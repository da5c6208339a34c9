// The numbers that a finite game can be worth: fractions whose denominator is a power of two.
import big
import ./player { Player }

// The number numerator / 2^exponent, of any size. It's always in lowest terms, so `==` compares
// values.
pub type Dyadic { pub readonly numerator: big.Integer, pub readonly exponent: Size }

pub Dyadic is Equal

pub Dyadic is Shown {
  fn text(self) -> Text {
    if @exponent == 0 { return "{@numerator}" }
    "{@numerator}/{big.Integer.from_int(1).shl(@exponent)}"
  }
}

// Returns numerator / 2^exponent.
pub fn Dyadic.new(take numerator: big.Integer, exponent: Size) -> Dyadic {
  if numerator.is_zero() { return Dyadic { numerator, exponent: 0 } }
  var top = numerator, halvings = exponent
  while halvings > 0 and not top.magnitude.is_odd() {
    top = top.shr(1)
    halvings -= 1
  }

  Dyadic { numerator: top, exponent: halvings }
}

pub fn Dyadic.from_int(n: Int) -> Dyadic {
  Dyadic { numerator: big.Integer.from_int(n), exponent: 0 }
}

// Returns numerator / denominator, or none unless the denominator is 1, 2, 4, 8 and so on.
pub fn Dyadic.fraction(numerator: Int, denominator: Int) -> Dyadic? {
  if denominator <= 0 or u64(denominator).count_ones() != 1 { return none }
  Dyadic.new(big.Integer.from_int(numerator), u64(denominator).trailing_zeros())
}

pub fn Dyadic.is_zero(self) -> Bool { @numerator.is_zero() }

pub fn Dyadic.negate(self) -> Dyadic { Dyadic { numerator: @numerator.neg(), exponent: @exponent } }

pub fn Dyadic.add(self, other: Dyadic) -> Dyadic {
  exponent = max(@exponent, other.exponent)
  Dyadic.new(@numerator_at(exponent).add(other.numerator_at(exponent)), exponent)
}

// Returns -1, 0 or 1, as this number is less than, equal to or greater than the other.
pub fn Dyadic.compare(self, other: Dyadic) -> Int {
  exponent = max(@exponent, other.exponent)
  @numerator_at(exponent).compare(other.numerator_at(exponent))
}

// The numerator that this number has over the denominator 2^exponent.
fn Dyadic.numerator_at(self, exponent: Size) -> big.Integer {
  require exponent >= @exponent

  @numerator.shl(exponent - @exponent)
}

// Where a player can move when this number is played as a game. A whole number is that many spare
// moves for the player it favors, and 3/8 is {1/4|1/2}.
internal fn Dyadic.move_for(self, player: Player) -> Dyadic? {
  if @exponent == 0 and @numerator.sign() != player.sign() { return none }
  Dyadic.new(@numerator.sub_int(player.sign()), @exponent)
}

// Returns the number whose only moves are exactly these, if there is one.
internal fn Dyadic.with_moves(left: Dyadic?, right: Dyadic?) -> Dyadic? {
  number = match (left, right) {
    (none, none) => Dyadic.from_int(0)
    (some(low), none) => low.add(Dyadic.from_int(1))
    (none, some(high)) => high.add(Dyadic.from_int(-1))
    (some(low), some(high)) => {
      total = low.add(high)
      Dyadic.new(total.numerator, total.exponent + 1)
    }
  }

  if number.move_for(:left) == left and number.move_for(:right) == right { number } else { none }
}
