// Puts the deepest forms that README.md says will work through the calls, on a real stack.
import game_values { Dyadic, Move, Player, Region, Table, Value }
import ./support/checking { confirm, in_time }
import ./support/making { fraction, region_of }

fn a_deep_form() {
  depth = 100_000
  var table = Table.new()
  zero = table.zero()
  var value = table.heap(1)
  for _ in 0..depth { value = table.value_of([zero], [value]) }
  confirm(table.text(value) == "\{0|".repeat(depth) + "*" + "}".repeat(depth), "a deep form's text")
  confirm(table.outcome(table.negate(value)) == :right_wins, "a deep form's negative")

  board = [Region { left: [zero], right: [value] }]
  move = table.winning_move(board, :left)
  confirm(move == Move { region: 0, option: 0 }, "the move in a deep form")
  confirm(table.best_move(board, :right)?.wins == false, "the best move in a deep form")

  confirm(Player.all.all(player => table.stop(value, player).is_zero()), "a deep form's stops")
  confirm(table.mean(value).is_zero(), "a deep form's mean")
  confirm(table.temperature(value) == Dyadic.from_int(0), "a deep form's temperature")
  confirm(table.cool(value, Dyadic.from_int(0)) == value, "a deep form cooled by 0")
  confirm(table.cool(value, Dyadic.from_int(1)) == zero, "a deep form cooled by 1")
}

// The players take turns to threaten, and each threat is greater than the one inside it. So each
// level is more urgent, and adds a corner to the thermograph.
fn zigzag(edit table: Table, depth: Int) -> Value {
  var value = table.zero()
  for i in 1..=depth {
    value = if i % 2 == 1 {
      table.value_of([value], [table.integer(-(3 * i + 1) / 2)])
    } else {
      table.value_of([table.integer(3 * i / 2)], [value])
    }
  }

  value
}

fn a_deep_urgent_form() {
  depth = 100_000
  var table = Table.new()
  (value, mean) = (zigzag(edit table, depth), 50_000)
  confirm(table.mean(value) == Dyadic.from_int(mean), "an urgent form's mean")
  confirm(table.temperature(value) == Dyadic.from_int(depth), "an urgent form's temperature")

  half = fraction(1, 2)
  for amount in [Dyadic.from_int(1), half] {
    cooled = table.cool(value, amount)
    expected = Dyadic.from_int(depth).subtract(amount)
    confirm(table.temperature(cooled) == expected, "an urgent form cooled by {amount}")
  }

  star = table.heap(1)
  confirm(table.sum([value, star, table.negate(value)]) == star, "an urgent form and its negative")

  // The form cancels its negative, but not itself.
  for (partner, margin) in [(table.negate(value), 0), (value, depth)] {
    regions = [value, partner].map(form => region_of(edit table, form))
    confirm(table.estimate(regions).margin == Dyadic.from_int(margin), "a pair of urgent forms")
  }

  // Left's second move is only the better one under the lowest of those corners.
  choice = table.value_of([value, table.number(half)], [table.integer(mean - 4 * depth)])
  confirm(table.temperature(choice) == Dyadic.from_int(2 * depth), "a choice of an urgent form")
}

fn sums_with_a_deep_form() {
  for (count, heap) in [(1, 0), (200_000, 0), (-200_000, 0), (0, 1)] {
    var table = Table.new()
    form = zigzag(edit table, 100_000)
    added = table.add(table.number(fraction(count, 2)), table.heap(heap))
    what = "a deep form plus {table.text(added)}"
    sum = in_time(5s, what, () => table.add(form, added))
    confirm(table.mean(sum) == fraction(100_000 + count, 2), "the mean of {what}")
    confirm(table.temperature(sum) == Dyadic.from_int(100_000), "the temperature of {what}")
    confirm(table.stop(sum, :left) == fraction(300_000 + count, 2), "Left's stop of {what}")
    confirm(table.stop(sum, :right) == fraction(count, 2), "Right's stop of {what}")
  }
}

fn main() {
  a_deep_form()
  a_deep_urgent_form()
  sums_with_a_deep_form()
}
