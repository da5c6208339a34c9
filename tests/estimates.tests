import game_values { Dyadic, Estimate, Table }
import random
import ./measures_model as model
import ./written

fn estimate(board: [Str]) -> Estimate {
  var table = Table.new()
  regions = written.board(edit table, board)
  table.estimate(regions)
}

fn expected(mean: Str, margin: Str, most_urgent: Size?) -> Estimate {
  Estimate { mean: written.number(mean), margin: written.number(margin), most_urgent }
}

test "the means are added up, and the first of the hottest regions is the most urgent" {
  expect estimate([`{0|1}`, `{3|-1}`, `{{10|1}|0}`, `{1|-3}`]) == expected("3/2", "2", 1)
}

test "a number is never urgent, but a region whose temperature is 0 can be" {
  expect estimate([`{0|1}`, `{{3|-1}|2}`]) == expected("1/2", "0", none)
  expect estimate([`{0|1}`, `{0|0}`]) == expected("1/2", "0", 1)
  expect estimate([]) == expected("0", "0", none)
}

test "a board that's far too large to add up is estimated" {
  var table = Table.new()
  regions = List.filled_by(1000, i => written.region(edit table, "\{\{{9 + i}|2}|\{-1|-7}}"))
  expect table.estimate(regions) == expected("7985/4", "6", 5)
}

fn is_between(low: Dyadic, number: Dyadic, high: Dyadic) -> Bool {
  low.compare(number) <= 0 and number.compare(high) <= 0
}

test "the board's stops are within the margin of its mean, each on its player's side" (seed: u64) {
  var table = Table.new(), rng = random.new(seed)
  regions = List.filled_by(rng.below(5), _ => model.random_region(edit table, edit rng, 4))
  Estimate { mean, margin, .. } = table.estimate(regions)
  total = table.total(regions)
  expect is_between(mean, model.stop(edit table, total, :left), mean.add(margin))
  expect is_between(mean.subtract(margin), model.stop(edit table, total, :right), mean)
  expect table.mean(total) == mean
}
