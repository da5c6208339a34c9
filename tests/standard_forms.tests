import game_values { Comparison, Table, Value }
import random
import ./model
import ./written

test "a dominated move is removed" {
  var table = Table.new()
  zero = table.zero()
  one = table.value_of([zero], [])
  expect table.options(table.value_of([zero, one, one], [one, zero]), :left) == [one]
  expect table.options(table.value_of([zero, one, one], [one, zero]), :right) == [zero]
}

test "a reversible move is bypassed" {
  var table = Table.new()
  zero = table.zero()
  star = table.value_of([zero], [zero])
  up = table.value_of([zero], [star])
  expect table.value_of([star], [star]) == zero
  expect table.value_of([zero, star], [star]) == up
  expect table.value_of([up], [up]) == table.value_of([zero], [up])
}

test "games can be neither greater, smaller nor equal" {
  var table = Table.new()
  zero = table.zero()
  star = table.value_of([zero], [zero])
  up = table.value_of([zero], [star])
  expect table.compare(star, zero) == :incomparable and table.compare(up, star) == :incomparable
  expect table.compare(up, zero) == :greater and table.compare(zero, up) == :less
  expect table.compare(up, up) == :equal
}

fn compare(a: Str, b: Str) -> Comparison {
  var table = Table.new()
  (first, second) = (written.value(edit table, a), written.value(edit table, b))
  table.compare(first, second)
}

test "a star can decide a comparison between games whose stops touch" {
  expect compare(`{2|1}`, `{1|0}`) == :greater
  expect compare(`{2|1}`, "1*") == :greater and compare(`{2|1}`, "1") == :incomparable
  expect compare(`{2|1*}`, "1") == :greater and compare(`{2|1*}`, "1*") == :incomparable
}

test "comparisons and outcomes agree with trying every line of play" (seed: u64) {
  var table = Table.new(), rng = random.new(seed)
  for _ in 0..10 {
    (a, b) = (model.random_tree(edit rng, 5), model.random_tree(edit rng, 5))
    (value_a, value_b) = (model.value_of(edit table, a), model.value_of(edit table, b))
    expect table.outcome(value_a) == model.outcome([a])
    expect table.compare(value_a, value_b) == model.compare(a, b)
    expect (value_a == value_b) == (model.compare(a, b) == :equal)
  }
}

test "a standard form plays like the game that it came from" (seed: u64) {
  var table = Table.new(), rng = random.new(seed)
  tree = model.random_tree(edit rng, 6)
  value = model.value_of(edit table, tree)
  expect model.compare(model.tree_of(edit table, value), tree) == :equal
}

// Every set of these values in which no two can be compared.
fn antichains(edit table: Table, values: [Value]) -> List<List<Value>> {
  var found: List<List<Value>> = [[]]
  for value in values {
    for chain in copy found {
      if chain.all(other => table.compare(value, other) == :incomparable) {
        found.push(chain + [value])
      }
    }
  }

  found
}

// The counts are from Siegel's Combinatorial Game Theory, and are A065401 in the OEIS.
test "there are 1, 4, 22 and 1474 games that last at most 0, 1, 2 and 3 moves" {
  var table = Table.new(), values = List<Value>()
  for count in [1, 4, 22, 1474] {
    sides = antichains(edit table, values)
    var born = Set<Value>()
    for left in sides {
      for right in sides { born.add(table.value_of(left, right)) }
    }

    expect born.size == count
    values = born.keys()
    expect Set.of(values.map(value => table.text(value))).size == count
  }
}
