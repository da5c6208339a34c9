// Times the estimates of boards that are far too large to add up.
import big
import game_values { Dyadic, Estimate, Region, Table }
import ./support/checking { confirm, in_time }
import ./support/making { fraction, switch }

fn a_thousand_regions() {
  var table = Table.new()
  regions = List.filled_by(1000, i => Region {
    left: [table.value_of([table.integer(9 + i)], [table.integer(2)])],
    right: [table.value_of([table.integer(-1)], [table.integer(-7)])],
  })

  estimate = in_time(1s, "the estimate of a thousand regions", () => table.estimate(regions))
  confirm(estimate.mean == fraction(7985, 4), "the mean of a thousand regions")
}

fn five_hundred_pairs() {
  var table = Table.new()
  var regions = List.filled_by(1000, i => switch(edit table, i + (i / 2 + 1), i - (i / 2 + 1)))
  regions.push(Region { left: [table.number(fraction(1, 2))], right: [table.zero()] })

  estimate = in_time(1s, "the estimate of five hundred pairs", () => table.estimate(regions))
  confirm(estimate.margin == fraction(1, 4), "the margin of five hundred pairs")
}

fn estimate_beside_a_pair(edit table: Table, regions: [Region]) -> Estimate {
  board = regions + List.filled(2, switch(edit table, 1000, -1000))
  in_time(1s, "an estimate beside a pair", () => table.estimate(board))
}

fn regions_over_a_large_heap() {
  var table = Table.new()
  low = table.value_of([table.zero()], [table.heap(1000)])
  regions = List.filled_by(998, i => Region { left: [table.integer(i + 1)], right: [low] })
  expected = Estimate { mean: fraction(498_501, 2), margin: Dyadic.from_int(499), most_urgent: 998 }
  confirm(estimate_beside_a_pair(edit table, regions) == expected, "regions over a large heap")
}

fn corridors() {
  var table = Table.new(), regions = List<Region>()
  for i in 0..998 {
    regions.push(Region { left: [table.integer(i)], right: [table.total(regions.last_items(1))] })
  }

  tiny = Dyadic.new(big.Integer.from_int(1), 997)
  (mean, margin) = (Dyadic.from_int(496_507).subtract(tiny), Dyadic.from_int(1).subtract(tiny))
  expected = Estimate { mean, margin, most_urgent: 998 }
  confirm(estimate_beside_a_pair(edit table, regions) == expected, "corridors")
}

fn main() {
  a_thousand_regions()
  five_hundred_pairs()
  regions_over_a_large_heap()
  corridors()
}
