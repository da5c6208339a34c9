import game_values { Dyadic, Estimate, Table }
import random
import ./measures_model as model
import ./written

fn estimate(board: [Str]) -> Estimate {
  var table = Table.new()
  regions = written.board(edit table, board)
  table.estimate(regions)
}

fn expected(mean: Str, margin: Str, most_urgent: Size?) -> Estimate {
  Estimate { mean: written.number(mean), margin: written.number(margin), most_urgent }
}

test "the means are added up, and the first of the hottest regions is the most urgent" {
  expect estimate([`{0|1}`, `{3|-1}`, `{{10|1}|0}`, `{1|-3}`]) == expected("3/2", "1", 1)
}

test "a pair is left out of the margin, but counts toward the mean and can be the most urgent" {
  expect estimate([`{1|-1}`, `{1|-1}`, `{0|1}`]) == expected("1/2", "0", 0)
  expect estimate([`{2|-2}`, `{4|-4}`, `{2|-2}`]) == expected("0", "4", 1)
  expect estimate([`{{9|2}|{-1|-7}}`, `{2|-1}`, `{{7|1}|{-2|-9}}`]) == expected("1/2", "3/2", 0)
}

test "three regions with one temperature leave one over, and four leave none" {
  expect estimate([`{3|-1}`, `{1|-3}`, `{5/2|-3/2}`]) == expected("1/2", "2", 0)
  expect estimate([`{3|-1}`, `{1|-3}`, `{5/2|-3/2}`, `{4|0}`]) == expected("5/2", "0", 0)
}

test "regions are paired by their values, and not by how they're written" {
  expect estimate([`{3,1|-1,2}`, `{1|-3}`, `{0|0}`]) == expected("0", "0", 0)
}

test "pairs are found wherever they're listed" {
  var unlisted = [`{5|-5}`, `{2|-2}`, `{1|0}`, `{6|-4}`, `{7|3}`].list(), board = List<Str>()
  expect estimate(unlisted) == expected("13/2", "1/2", 0)

  while not unlisted.is_empty() { board.push(unlisted.remove(each(0..unlisted.size))) }
  expect estimate(board)
    == expected("13/2", "1/2", board.find_where(region => region is `{5|-5}` | `{6|-4}`))
}

test "five hundred pairs are crossed off" {
  var table = Table.new()
  switches = List.filled_by(1000, i => "\{{i + (i / 2 + 1)}|{i - (i / 2 + 1)}}")
  regions = (switches + [`{1/2|0}`]).map(text => written.region(edit table, text))
  expect table.estimate(regions) == expected("1998001/4", "1/4", 998)
}

test "a pair that doesn't cancel isn't left out where that would mislead" {
  // The stops are 2 and 0.
  expect estimate([`{1|-1}`, `{{10|1}|0}`]) == expected("1", "1", 0)
}

test "a number is never urgent, but a region whose temperature is 0 can be" {
  expect estimate([`{0|1}`, `{{3|-1}|2}`]) == expected("1/2", "0", none)
  expect estimate([`{0|1}`, `{0|0}`]) == expected("1/2", "0", 1)
  expect estimate([]) == expected("0", "0", none)
}

test "a board that's far too large to add up is estimated" {
  var table = Table.new()
  regions = List.filled_by(1000, i => written.region(edit table, "\{\{{9 + i}|2}|\{-1|-7}}"))
  expect table.estimate(regions) == expected("7985/4", "6", 5)
}

fn is_between(low: Dyadic, number: Dyadic, high: Dyadic) -> Bool {
  low.compare(number) <= 0 and number.compare(high) <= 0
}

test "the board's stops are within the margin of its mean, each on its player's side" (seed: u64) {
  var table = Table.new(), rng = random.new(seed)
  regions = List.filled_by(rng.below(5), _ => model.random_region(edit table, edit rng, 4))
  Estimate { mean, margin, .. } = table.estimate(regions)
  total = table.total(regions)
  expect is_between(mean, model.stop(edit table, total, :left), mean.add(margin))
  expect is_between(mean.subtract(margin), model.stop(edit table, total, :right), mean)
  expect table.mean(total) == mean
}
