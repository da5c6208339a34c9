import game_values { Dyadic, Estimate, Region, Table, Value }
import random
import ./measures_model
import ./written
import ../test/support/making { fraction, region_of }

fn estimate(board: [Str]) -> Estimate {
  var table = Table.new()
  regions = written.board(edit table, board)
  table.estimate(regions)
}

fn expected(mean: Str, margin: Str, most_urgent: Size?) -> Estimate {
  Estimate { mean: written.number(mean), margin: written.number(margin), most_urgent }
}

test "the means are added up, and the first of the hottest regions is the most urgent" {
  expect estimate([`{0|1}`, `{3|-1}`, `{{10|1}|0}`, `{1|-3}`]) == expected("3/2", "1", 1)
}

test "a pair is left out of the margin, but counts toward the mean and can be the most urgent" {
  expect estimate([`{1|-1}`, `{1|-1}`, `{0|1}`]) == expected("1/2", "0", 0)
  expect estimate([`{2|-2}`, `{4|-4}`, `{2|-2}`]) == expected("0", "4", 1)
  expect estimate([`{{9|2}|{-1|-7}}`, `{2|-1}`, `{{7|1}|{-2|-9}}`]) == expected("1/2", "3/2", 0)
}

test "three regions with one temperature leave one over, and four leave none" {
  expect estimate([`{3|-1}`, `{1|-3}`, `{5/2|-3/2}`]) == expected("1/2", "2", 0)
  expect estimate([`{3|-1}`, `{1|-3}`, `{5/2|-3/2}`, `{4|0}`]) == expected("5/2", "0", 0)
}

test "regions are paired by their values, and not by how they're written" {
  expect estimate([`{3,1|-1,2}`, `{1|-3}`, `{0|0}`]) == expected("0", "0", 0)
}

test "pairs are found wherever they're listed" {
  var unlisted = [`{5|-5}`, `{2|-2}`, `{1|0}`, `{6|-4}`, `{7|3}`].list(), board = List<Str>()
  expect estimate(unlisted) == expected("13/2", "1/2", 0)

  while not unlisted.is_empty() { board.push(unlisted.remove(each(0..unlisted.size))) }
  expect estimate(board)
    == expected("13/2", "1/2", board.find_where(region => region is `{5|-5}` | `{6|-4}`))
}

test "five hundred pairs are crossed off" {
  var table = Table.new()
  switches = List.filled_by(1000, i => "\{{i + (i / 2 + 1)}|{i - (i / 2 + 1)}}")
  regions = (switches + [`{1/2|0}`]).map(text => written.region(edit table, text))
  expect table.estimate(regions) == expected("1998001/4", "1/4", 998)
}

test "a pair that doesn't cancel is still left out, if the stops are within the margin" {
  expect estimate([`{1|-1}`, `{1*|-1*}`]) == expected("0", "0", 0)
  expect estimate([`{1|-1}`, `{{10|1}|0}`, `{1|0}`]) == expected("3/2", "1/2", 0)
}

test "a margin that would mislead is raised just enough to reach the stops" {
  // The stops are 2 and 0.
  expect estimate([`{1|-1}`, `{{10|1}|0}`]) == expected("1", "1", 0)

  // Each of these has temperature 19/4. The stops are 2 and 1, and then 5 and -2.
  twice = [`{{9|2}|{-1|-7}}`, `{{9|2}|{-1|-7}}`]
  expect estimate(twice) == expected("3/2", "1/2", 0)
  expect estimate(twice + [`{3|-3}`]) == expected("3/2", "7/2", 0)
}

test "pairs that cancel don't make a board too large to check" {
  board = [`{1|-1}`, `{1*|-1*}`] + List.filled(500, `{{9|2}|{-1|-7}}`)
  expect estimate(board + List.filled(500, `{{7|1}|{-2|-9}}`)) == expected("0", "0", 2)
}

// Two regions of sizes 3 and 7, whose pair doesn't cancel, and some cooler ones of size 3.
fn pair_with_switches(count: Size) -> Estimate {
  switches = List.filled_by(count, i => "\{{i + 1}|{-i - 1}}")
  estimate([`{100|-100}`, `{100*|-100*}`] + switches.map(text => text[..]))
}

test "a pair that doesn't cancel stays in the margin of a board that's too large to check" {
  // 21 * 3^5 is 5,103, and 21 * 3^6 is 15,309.
  expect pair_with_switches(5) == expected("0", "5", 0)
  expect pair_with_switches(6) == expected("0", "100", 0)

  // A heap of 50 has more positions than an Int can count.
  expect estimate([`{2|-2}`, `{2*|-2*}`, `{3|*50}`]) == expected("3/2", "2", 0)
}

test "a number is never urgent, but a region whose temperature is 0 can be" {
  expect estimate([`{0|1}`, `{{3|-1}|2}`]) == expected("1/2", "0", none)
  expect estimate([`{0|1}`, `{0|0}`]) == expected("1/2", "0", 1)
  expect estimate([]) == expected("0", "0", none)
}

test "a board that's far too large to add up is estimated" {
  var table = Table.new()
  regions = List.filled_by(1000, i => written.region(edit table, "\{\{{9 + i}|2}|\{-1|-7}}"))
  expect table.estimate(regions) == expected("7985/4", "6", 5)
}

fn is_between(low: Dyadic, number: Dyadic, high: Dyadic) -> Bool {
  low.compare(number) <= 0 and number.compare(high) <= 0
}

test "the board's stops are within the margin of its mean, each on its player's side" (seed: u64) {
  var table = Table.new(), rng = random.new(seed)
  regions = List.filled_by(rng.below(5), _ => measures_model.random_region(edit table, edit rng, 4))
  Estimate { mean, margin, .. } = table.estimate(regions)
  total = table.total(regions)
  expect is_between(mean, measures_model.stop(edit table, total, :left), mean.add(margin))
  expect is_between(mean.subtract(margin), measures_model.stop(edit table, total, :right), mean)
  expect table.mean(total) == mean
}

// A few regions, most of which have a partner with the same temperature. That's the same region or
// its negative, either perhaps with a star added, or else a plain switch.
fn board_of_pairs(
  edit table: Table,
  edit rng: random.Rng,
  count: Size,
  depth: Int,
) -> List<Region> {
  var regions = List<Region>()
  for _ in 0..count {
    region = measures_model.random_region(edit table, edit rng, depth)
    value = table.total([region])
    swing = table.number(table.temperature(value) else fraction(8, 8))
    partners = [value, table.negate(value), table.value_of([swing], [table.negate(swing)])]
    regions.push(region)
    for _ in 0..[0, 1, 1, 1, 1, 2][rng.below(6)] {
      extra = [table.zero(), table.number(fraction(3, 8)), table.heap(1)][rng.below(3)]
      partner = table.add(partners[rng.below(3)], extra)
      regions.push(region_of(edit table, partner))
    }
  }

  rng.shuffle(edit regions)
  regions
}

test "a small board's margin is what's left over, or else just reaches the stops" (seed: u64) {
  var table = Table.new(), rng = random.new(seed)
  regions = board_of_pairs(edit table, edit rng, 1 + rng.below(3), 3)
  values = regions.map(region => table.total([region]))
  Estimate { mean, margin, .. } = table.estimate(regions)

  total = table.total(regions)
  left_over = measures_model.left_over(edit table, values)
  needed = measures_model.highest([
    left_over,
    measures_model.stop(edit table, total, :left).subtract(mean),
    mean.subtract(measures_model.stop(edit table, total, :right)),
  ])

  if measures_model.is_small(edit table, values) {
    expect margin == needed
  } else {
    expect is_between(
      needed,
      margin,
      measures_model.highest(values.filter_map(v => table.temperature(v))),
    )
  }
}

test "the margin is the same in any order, and in any table" (seed: u64) {
  var table = Table.new(), rng = random.new(seed)
  var regions = board_of_pairs(edit table, edit rng, rng.below(7), 3)
  margin = table.estimate(regions).margin

  rng.shuffle(edit regions)
  expect table.estimate(regions).margin == margin

  var other = Table.new()
  copies = regions.map(region => Region {
    left: region.left.map(move => written.value(edit other, table.text(move))),
    right: region.right.map(move => written.value(edit other, table.text(move))),
  })

  expect other.estimate(copies).margin == margin
}

test "regions and their negatives leave no margin, however many there are" (seed: u64) {
  var table = Table.new(), rng = random.new(seed), regions = List<Region>()
  for _ in 0..rng.below(30) {
    region = measures_model.random_region(edit table, edit rng, 4)
    shift = table.number(fraction(rng.below(9), 8))
    partner = table.subtract(shift, table.total([region]))
    regions.push(region)
    regions.push(region_of(edit table, partner))
  }

  rng.shuffle(edit regions)
  expect table.estimate(regions).margin.is_zero()
}
