import game_values { Table, Value }
import random
import ./model
import ./written
import ../test/support/making { fraction }

fn value_of_random_tree(edit table: Table, edit rng: random.Rng, depth: Int) -> Value {
  model.value_of(edit table, model.random_tree(edit rng, depth))
}

test "a sum is worth what its regions are when they're played side by side" (seed: u64) {
  var table = Table.new(), rng = random.new(seed)
  (a, b) = (model.random_tree(edit rng, 4), model.random_tree(edit rng, 4))
  sum = table.add(model.value_of(edit table, a), model.value_of(edit table, b))
  expect sum == model.value_of(edit table, a.beside(b))
  expect table.outcome(sum) == model.outcome([a, b])
}

test "a negative swaps the players' roles" (seed: u64) {
  var table = Table.new(), rng = random.new(seed)
  tree = model.random_tree(edit rng, 6)
  negative = table.negate(model.value_of(edit table, tree))
  expect negative == model.value_of(edit table, tree.mirrored())
}

test "any game plus its negative is zero" (seed: u64) {
  var table = Table.new(), rng = random.new(seed)
  value = value_of_random_tree(edit table, edit rng, 8)
  expect table.add(value, table.negate(value)) == table.zero()
}

test "regions can be added in any order, and taken away again" (seed: u64) {
  var table = Table.new(), rng = random.new(seed)
  values = List.filled_by(3, _ => value_of_random_tree(edit table, edit rng, 5))
  total = table.sum(values)
  expect total == table.sum(values.reversed())
  expect table.subtract(total, values[0]) == table.sum(values[1..])
}

test "the shortcuts for numbers and heaps agree with playing them out" {
  var table = Table.new()
  (zero, one, star) = (table.zero(), table.integer(1), table.heap(1))
  var values = [table.value_of([zero], [star]), table.value_of([one], [zero])].list()
  for quarters in [-8, -3, 0, 2, 4] {
    number = table.number(fraction(quarters, 4))
    for size in 0..3 { values.push(table.add(number, table.heap(size))) }
  }

  for a in values {
    for b in values {
      played = model.tree_of(edit table, a).beside(model.tree_of(edit table, b))
      expect table.add(a, b) == model.value_of(edit table, played)
    }
  }
}

test "sums from the books" {
  var table = Table.new()
  (zero, one, star) = (table.zero(), table.integer(1), table.heap(1))
  (up, switch) = (table.value_of([zero], [star]), table.value_of([one], [table.integer(-1)]))
  expect table.sum([]) == zero
  expect table.text(table.add(up, star)) == `{*,0|0}`
  expect table.text(table.sum([up, up, star])) == `{0|{0|*}}`
  expect table.add(switch, switch) == zero
  expect table.sum([table.heap(3), table.heap(5), table.heap(7)]) == star
}

test "a large number is added without counting up to it" {
  var table = Table.new()
  switch = table.value_of([table.integer(1)], [table.heap(1)])
  sum = table.add(switch, table.integer(1_000_000_000_000))
  expect table.text(sum) == `{1000000000001|1000000000000*}`
}

test "a number is added to each score in a form" {
  var table = Table.new()
  form = written.value(edit table, `{6|{{3|{0|-2}}|-5}}`)
  sum = table.add(form, written.value(edit table, "1/2"))
  expect table.text(sum) == `{13/2|{{7/2|{1/2|-3/2}}|-9/2}}`
}

test "a form is subtracted from a number" {
  var table = Table.new()
  form = written.value(edit table, `{{2|1*}|{0|*2}}`)
  difference = table.subtract(written.value(edit table, "3/4"), form)
  expect table.text(difference) == `{{3/4*2|3/4}|{-1/4*|-5/4}}`
}
