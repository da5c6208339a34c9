import random
import ../test/support/making { fraction }

test "a fraction is shown in lowest terms" {
  expect "{fraction(6, 16)} {fraction(-4, 8)} {fraction(8, 4)} {fraction(0, 64)}" == "3/8 -1/2 2 0"
}

test "only a power of two can be a denominator" {
  expect Dyadic.fraction(1, each(0, -2, 3, 6, Int.min_value(), Int.max_value())) is none
}

test "arithmetic agrees with counting in 64ths" (a: i16, b: i16) {
  expect fraction(a, 64).add(fraction(b, 64)) == fraction(Int(a) + b, 64)
  expect fraction(a, 64).negate() == fraction(-Int(a), 64)
  expect fraction(a, 64).compare(fraction(b, 64)) == (Int(a) - b).sign()
}

test "numbers outgrow an Int" {
  largest = Dyadic.from_int(Int.max_value())
  expect "{largest.add(largest)}" == "18446744073709551614"
  expect "{Dyadic.new(big.Integer.from_int(-1), 70)}" == "-1/1180591620717411303424"
}

test "a number's moves lead to simpler numbers" {
  expect fraction(3, 8).move_for(:left) == fraction(1, 4)
    and fraction(3, 8).move_for(:right) == fraction(1, 2)
  expect fraction(2, 1).move_for(:left) == fraction(1, 1)
    and fraction(2, 1).move_for(:right) is none
  expect fraction(-2, 1).move_for(:left) is none
    and fraction(-2, 1).move_for(:right) == fraction(-1, 1)
  expect fraction(0, 1).move_for(each(Player.all)) is none
}

test "a number is known by its moves" (n: i16) {
  number = fraction(n, each(1, 16))
  expect Dyadic.simplest_between(number.move_for(:left), number.move_for(:right)) == number
}

test "the simplest number between two has the smallest denominator, and then is nearest to zero" {
  by_simplicity =
    List.filled_by(129, i => i - 64).sorted_by(n => (fraction(n, 16).exponent, n.abs()))
  bounds = List.filled_by(50, i => if i < 49 { 2 * (i - 24) } else { none })
  for low in bounds {
    for high in bounds {
      simplest = by_simplicity.first_where(n => (low else -99) < n < (high else 99)) else continue
      expect Dyadic.simplest_between(low.map(n => fraction(n, 16)), high.map(n => fraction(n, 16)))
        == fraction(simplest, 16)
    }
  }
}

// At these lengths, only a reduction that takes many digits at a time can finish.
test "a long fraction is reduced, however many of its digits cancel" (seed: u64) {
  var rng = random.new(seed)
  odd = big.Integer.from_int(2 * rng.below(1000) - 999)
  zeros = rng.below(1_000_000)
  for exponent in [0, rng.below(1_000_000), zeros, zeros + 1, 1 << 50] {
    reduced = Dyadic.new(odd.shl(zeros), exponent)
    expect reduced.numerator == odd.shl(max(zeros - exponent, 0))
    expect reduced.exponent == max(exponent - zeros, 0)
  }
}
