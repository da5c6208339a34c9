test "a region's partner is found even if another has the same hash" {
  var table = Table.new(), places: List<Size> = [0, 1]
  kept = [3, 5].map(left => table.value_of([table.integer(left)], [table.zero()]))
  expect table.take_partner(kept[0], kept, edit places) == (0, Dyadic.from_int(3))
  expect table.take_partner(kept[0], kept, edit places) is none
  expect places == [1]
}
