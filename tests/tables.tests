import game_values { Region, Table }
import sim
import tasks

test "a value from another table isn't taken for a different game" {
  var ours = Table.new(), theirs = Table.new()
  (zero, one) = (ours.zero(), ours.integer(1))
  (their_zero, two) = (theirs.zero(), theirs.integer(2))

  // These two have the same id, and so do their options.
  switch = ours.value_of([one], [zero])
  foreign = theirs.value_of([two], [their_zero])
  expect ours.has(switch) and not ours.has(foreign) and not ours.has(two) and switch != foreign
  expect not Table.new().has(zero)

  sim.allow_panics(4)
  expect tasks.isolated(() => ours.text(foreign)) fails tasks.StopReport { .. }
  expect tasks.isolated(() => {
    var table = copy ours
    table.add(one, foreign)
  }) fails tasks.StopReport { .. }

  expect tasks.isolated(() => {
    var table = copy ours
    table.compare(foreign, foreign)
  }) fails tasks.StopReport { .. }

  expect tasks.isolated(() => {
    var table = copy ours
    table.winning_move([Region { left: [zero], right: [foreign] }], :left)
  }) fails tasks.StopReport { .. }
}

test "a copy of a table keeps the values that were made before it" {
  var original = Table.new()
  star = original.heap(1)
  var copied = copy original
  one = original.integer(1)
  expect copied.text(copied.add(star, copied.integer(2))) == "2*"
  expect not copied.has(one)
}
