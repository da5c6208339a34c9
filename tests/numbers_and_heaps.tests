import big
import game_values { Dyadic, Table, Value }
import ./model
import ./written
import ../test/support/making { fraction }

// The number of eighths strictly between the two that has the smallest denominator, and then is
// nearest to zero.
fn simplest_between(low: Int, high: Int) -> Int? {
  for step in [8, 4, 2, 1] {
    var found = List<Int>()
    for n in low + 1..high {
      if n % step == 0 { found.push(n) }
    }

    if found.min_by(n => n.abs()) is some(simplest) { return simplest }
  }

  none
}

test "a game between two numbers is the simplest number between them" {
  var table = Table.new()
  for low in -24..=24 by 2 {
    for high in -24..=24 by 2 {
      (left, right) = (table.number(fraction(low, 8)), table.number(fraction(high, 8)))
      value = table.value_of([left], [right])
      expect table.as_number(value) == simplest_between(low, high).map(n => fraction(n, 8))
    }
  }
}

test "a game can be a number when its options aren't" {
  var table = Table.new()
  (one, two, star) = (table.integer(1), table.integer(2), table.heap(1))
  one_star = table.value_of([one], [one])
  switch = table.value_of([two], [one])
  expect table.value_of([one_star], [one_star]) == one
  expect table.value_of([switch], []) == one
  expect table.text(table.value_of([star], [one])) == "0"
}

test "a game of heaps is the smallest heap that it can't reach" (
  sizes: List<u8>,
  is_shuffled: Bool,
) {
  var table = Table.new(), missing = 0
  small = sizes.map(size => Int(size % 6))
  while small.has(missing) { missing += 1 }
  heaps = small.map(size => table.heap(size))
  value = table.value_of(heaps, if is_shuffled { heaps.reversed() } else { heaps })
  expect table.as_heap(value) == missing
}

test "numbers and heaps play as their names say" {
  var table = Table.new(), values = List<Value>()
  for n in [-8, -3, 0, 2, 4, 16] {
    var moves = [table.number(fraction(n, 8))].list()
    for _ in 0..3 { moves.push(table.value_of(moves, moves)) }
    values.extend(moves)
  }

  for a in values {
    expect model.value_of(edit table, model.tree_of(edit table, a)) == a
    for b in values {
      played = model.compare(model.tree_of(edit table, a), model.tree_of(edit table, b))
      expect table.compare(a, b) == played
    }
  }
}

test "other games are neither numbers nor heaps" {
  var table = Table.new()
  (zero, one, star) = (table.zero(), table.integer(1), table.heap(1))
  other = each(
    table.value_of([zero], [star]),
    table.value_of([one], [zero]),
    table.value_of([one], [one]),
  )
  expect table.as_number(other) is none and table.as_heap(other) is none
  expect table.as_number(star) is none and table.as_heap(one) is none
}

test "large numbers and heaps cost no more than small ones" {
  var table = Table.new()
  (zero, most, heap) = (table.zero(), table.integer(Int.max_value()), table.heap(Int.max_value()))
  expect table.text(table.value_of([most], [])) == "9223372036854775808"
  expect table.text(table.value_of([zero], [most])) == "1"
  expect table.text(table.value_of([most], [zero])) == "\{9223372036854775807|0}"
  expect table.compare(heap, most) == :less and table.outcome(heap) == :first_player_wins
}

test "a fraction can be halved a hundred times" {
  var table = Table.new()
  zero = table.zero()
  var value = table.integer(1)
  for _ in 0..100 { value = table.value_of([zero], [value]) }
  expect table.text(value) == "1/1267650600228229401496703205376"
}

test "standard forms are written as in the books, whichever was made first" {
  var table = Table.new()
  if each(true, false) { _ = table.heap(1) }
  (zero, one, star) = (table.zero(), table.integer(1), table.heap(1))
  one_star = table.value_of([one], [one])
  up = table.value_of([zero], [star])
  values = [
    zero,
    star,
    table.heap(2),
    one_star,
    table.value_of([one, one_star], [one, one_star]),
    table.value_of([zero, star], [zero]),
    table.value_of([one], [up]),
  ]
  expect values.map(value => table.text(value)).join(" ") == `0 * *2 1* 1*2 {*,0|0} {1|{0|*}}`
}

test "two fractions with millions of binary digits add up to a whole number" {
  var table = Table.new()
  (digits, one) = (4_000_000, big.Integer.from_int(1))
  tiny = table.number(Dyadic.new(one, digits))
  rest = table.number(Dyadic.new(one.shl(digits).sub(one), digits))
  expect table.add(tiny, rest) == table.integer(1)
}

test "a choice of numbers plus heaps may be one itself, but needn't be" {
  var table = Table.new()
  expect table.text(written.value(edit table, `{1/2,1/2*,-3|1/2*,1/2,1/2*3}`)) == "1/2*2"
  expect table.text(written.value(edit table, `{1/2*|3/4}`)) == "1/2"
  expect table.text(written.value(edit table, `{1/2|3/4*}`)) == "3/4"

  uneven = written.value(edit table, `{0,*|0,*2}`)
  expect table.as_heap(uneven) is none and table.text(uneven) == `{*,0|*2,0}`
}
