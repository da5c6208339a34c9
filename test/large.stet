// Runs the largest games that README.md says will work, on a real stack.
import game_values { Dyadic, Move, Player, Region, Table }
import ./support/making { fraction, region_of, switch }

fn confirm(is_right: Bool, what: Str) {
  if not is_right { panic("wrong: {what}") }
}

fn a_million_moves() {
  var table = Table.new()
  region = table.explore(1_000_001, (n, _) => if n > 0 { [n - 1] } else { [] })
  confirm(table.as_heap(table.total([region])) == 1, "a game of a million moves")
}

fn large_heaps() {
  var table = Table.new()
  regions = [1000, 999, 500].map(size => table.explore(size, (n, _) => List.filled_by(n, i => i)))
  move = table.winning_move(regions, :left)
  confirm(move == Move { region: 0, option: 999 ^ 500 }, "the move among large heaps")
  confirm(table.best_move(regions, :left)?.move == move, "the best move among large heaps")
}

fn a_deep_form() {
  depth = 100_000
  var table = Table.new()
  zero = table.zero()
  var value = table.heap(1)
  for _ in 0..depth { value = table.value_of([zero], [value]) }
  confirm(table.text(value) == "\{0|".repeat(depth) + "*" + "}".repeat(depth), "a deep form's text")
  confirm(table.outcome(table.negate(value)) == :right_wins, "a deep form's negative")

  board = [Region { left: [zero], right: [value] }]
  move = table.winning_move(board, :left)
  confirm(move == Move { region: 0, option: 0 }, "the move in a deep form")
  confirm(table.best_move(board, :right)?.wins == false, "the best move in a deep form")

  confirm(Player.all.all(player => table.stop(value, player).is_zero()), "a deep form's stops")
  confirm(table.mean(value).is_zero(), "a deep form's mean")
  confirm(table.temperature(value) == Dyadic.from_int(0), "a deep form's temperature")
  confirm(table.cool(value, Dyadic.from_int(0)) == value, "a deep form cooled by 0")
  confirm(table.cool(value, Dyadic.from_int(1)) == zero, "a deep form cooled by 1")
}

// Each level is more urgent than the one inside it, and adds a corner to the thermograph.
fn a_deep_urgent_form() {
  depth = 100_000
  var table = Table.new()
  var value = table.zero(), mean = 0
  for level in 1..=depth {
    if level % 2 == 0 {
      value = table.value_of([table.integer(mean + 2 * level)], [value])
      mean += level
    } else {
      value = table.value_of([value], [table.integer(mean - 2 * level)])
      mean -= level
    }
  }

  confirm(table.mean(value) == Dyadic.from_int(mean), "an urgent form's mean")
  confirm(table.temperature(value) == Dyadic.from_int(depth), "an urgent form's temperature")

  half = fraction(1, 2)
  for amount in [Dyadic.from_int(1), half] {
    cooled = table.cool(value, amount)
    expected = Dyadic.from_int(depth).subtract(amount)
    confirm(table.temperature(cooled) == expected, "an urgent form cooled by {amount}")
  }

  star = table.heap(1)
  confirm(table.sum([value, star, table.negate(value)]) == star, "an urgent form and its negative")

  // The form cancels its negative, but not itself.
  for (partner, margin) in [(table.negate(value), 0), (value, depth)] {
    regions = [value, partner].map(form => region_of(edit table, form))
    confirm(table.estimate(regions).margin == Dyadic.from_int(margin), "a pair of urgent forms")
  }

  // Left's second move is only the better one under the lowest of those corners.
  choice = table.value_of([value, table.number(half)], [table.integer(mean - 4 * depth)])
  confirm(table.temperature(choice) == Dyadic.from_int(2 * depth), "a choice of an urgent form")
}

fn a_thousand_regions() {
  var table = Table.new()
  regions = List.filled_by(1000, i => Region {
    left: [table.value_of([table.integer(9 + i)], [table.integer(2)])],
    right: [table.value_of([table.integer(-1)], [table.integer(-7)])],
  })

  start = Clock.monotonic()
  estimate = table.estimate(regions)
  confirm(Clock.monotonic() - start < 1s, "the time to estimate a thousand regions")
  confirm(estimate.mean == fraction(7985, 4), "the mean of a thousand regions")
}

fn five_hundred_pairs() {
  var table = Table.new()
  var regions = List.filled_by(1000, i => switch(edit table, i + (i / 2 + 1), i - (i / 2 + 1)))
  regions.push(Region { left: [table.number(fraction(1, 2))], right: [table.zero()] })

  start = Clock.monotonic()
  estimate = table.estimate(regions)
  confirm(Clock.monotonic() - start < 1s, "the time to estimate five hundred pairs")
  confirm(estimate.margin == fraction(1, 4), "the margin of five hundred pairs")
}

fn main() {
  a_million_moves()
  large_heaps()
  a_deep_form()
  a_deep_urgent_form()
  a_thousand_regions()
  five_hundred_pairs()
}
