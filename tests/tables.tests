import big
import game_values { Dyadic, Region, Table, Value }
import sim
import tasks

test "a value from another table isn't taken for a different game" {
  var ours = Table.new(), theirs = Table.new()
  (zero, one) = (ours.zero(), ours.integer(1))
  (their_zero, two) = (theirs.zero(), theirs.integer(2))

  // These two have the same id, and so do their options.
  switch = ours.value_of([one], [zero])
  foreign = theirs.value_of([two], [their_zero])
  expect ours.has(switch) and not ours.has(foreign) and not ours.has(two) and switch != foreign
  expect not Table.new().has(zero)

  sim.allow_panics(4)
  expect tasks.isolated(() => ours.text(foreign)) fails tasks.StopReport { .. }
  expect tasks.isolated(() => {
    var table = copy ours
    table.add(one, foreign)
  }) fails tasks.StopReport { .. }

  expect tasks.isolated(() => {
    var table = copy ours
    table.compare(foreign, foreign)
  }) fails tasks.StopReport { .. }

  expect tasks.isolated(() => {
    var table = copy ours
    table.winning_move([Region { left: [zero], right: [foreign] }], :left)
  }) fails tasks.StopReport { .. }
}

type Call =
  | add_to
  | add
  | subtract_from
  | subtract
  | negate
  | sum
  | left_option
  | right_option
  | total
  | winning_move
  | compare
  | compare_with
  | is_as_good
  | is_as_good_as
  | outcome
  | options
  | as_number
  | as_heap
  | text
  | stop
  | mean
  | temperature
  | cool
  | estimate
  | best_move

fn make_call(take table: Table, call: Call, own: Value, given: Value) {
  region = Region { left: [own], right: [given] }
  match call {
    :add_to => _ = table.add(given, own)
    :add => _ = table.add(own, given)
    :subtract_from => _ = table.subtract(given, own)
    :subtract => _ = table.subtract(own, given)
    :negate => _ = table.negate(given)
    :sum => _ = table.sum([own, given])
    :left_option => _ = table.value_of([given], [own])
    :right_option => _ = table.value_of([own], [given])
    :total => _ = table.total([region])
    :winning_move => _ = table.winning_move([region], :left)
    :compare => _ = table.compare(given, own)
    :compare_with => _ = table.compare(own, given)
    :is_as_good => _ = table.is_as_good(:left, given, own)
    :is_as_good_as => _ = table.is_as_good(:left, own, given)
    :outcome => _ = table.outcome(given)
    :options => _ = table.options(given, :left)
    :as_number => _ = table.as_number(given)
    :as_heap => _ = table.as_heap(given)
    :text => _ = table.text(given)
    :stop => _ = table.stop(given, :left)
    :mean => _ = table.mean(given)
    :temperature => _ = table.temperature(given)
    :cool => _ = table.cool(given, Dyadic.from_int(0))
    :estimate => _ = table.estimate([Region { left: [], right: [] }, region])
    :best_move => _ = table.best_move([region], :left)
  }
}

// On the way to their answers, `outcome` makes 0 and `subtract` makes -1.
test "every call refuses a value that the table doesn't have" {
  var ours = Table.new()
  one = ours.integer(1)
  var theirs = copy ours
  foreign = theirs.integer(each(2, 0, -1))
  if each(false, true) { _ = ours.heap(1) }
  call = each(Call.all)
  make_call(ours, call, one, one)

  sim.allow_panics(1)
  expect not ours.has(foreign)
  expect tasks.isolated(() => make_call(ours, call, one, foreign)) fails tasks.StopReport { .. }
}

test "a copy of a table keeps the values that were made before it" {
  var original = Table.new()
  star = original.heap(1)
  var copied = copy original
  one = original.integer(1)
  expect copied.text(copied.add(star, copied.integer(2))) == "2*"
  expect not copied.has(one)
}

// Makes the value of each choice in its own copy of the table, and offers it to all the copies.
fn expect_told_apart<Choice>(
  table: Table,
  choices: [Choice],
  make: fn(edit Table, Choice) -> Value,
) {
  made = choices.map(choice => {
    var own = copy table
    value = make(edit own, choice)
    (own, value)
  })

  for (theirs, value) in made {
    for (ours, _) in made {
      if ours.has(value) { expect ours.text(value) == theirs.text(value) }
    }
  }
}

// These differ in their sign, their denominator, or any one of their 64-bit digits.
fn similar_numbers() -> List<Dyadic> {
  var numbers = List<Dyadic>()
  for low in [-3, -1, 0, 1, 3] {
    for shift in [0, 64, 128] {
      numerator = big.Integer.from_int(low).shl(shift)
      for exponent in [0, 1, 2] {
        numbers.push(Dyadic.new(numerator, exponent))
        numbers.push(Dyadic.new(numerator.add_int(1), exponent))
      }
    }
  }

  numbers
}

test "another table's number isn't taken for a different one" {
  expect_told_apart(Table.new(), similar_numbers(), (edit table, number) => table.number(number))
}

test "another table's heap isn't taken for a different one" {
  sizes = [0, 1, 2, 3, 257, (1 << 32) + 1, Int.max_value()]
  expect_told_apart(Table.new(), sizes, (edit table, size) => table.heap(size))
}

test "another table's number plus a heap isn't taken for a different one" {
  var shared = Table.new()
  numbers = [-2, -1, 0, 1, 2].map(n => shared.integer(n))
  pairs = numbers.flat_map(number => [1, 2, 3].map(size => (number, shared.heap(size))))
  expect_told_apart(shared, pairs, (edit table, (number, heap)) => table.add(number, heap))
}

test "another table's form isn't taken for one with other options" {
  var shared = Table.new(), sides: List<List<Value>> = [[]]
  _ = shared.integer(1)
  heaps = [0, 1, 2].map(size => shared.heap(size))
  _ = shared.integer(-1)
  for heap in heaps { sides += sides.map(side => side + [heap]) }
  sides += [[shared.integer(1)], [shared.integer(-1)]]
  pairs = sides.flat_map(left => sides.map(right => (left, right)))
  expect_told_apart(shared, pairs, (edit table, (left, right)) => table.value_of(left, right))
}

test "another table's form isn't taken for ours, however long ago their options differed" {
  expect_told_apart(Table.new(), [1, 2], (edit table, n) => {
    first = table.integer(n)
    for size in 1..300 { _ = table.heap(size) }
    table.value_of([first], [table.zero()])
  })
}
