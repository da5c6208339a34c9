// What the calls cost. Work is counted in what a table makes and remembers, which no machine's
// speed can change. A case that needs a clock or a very large input goes in a script in test/.
import big
import random
import ./tests/measures_model
import ./test/support/making { fraction, region_of, switch }

// The usual measure: the values made, and the pairs that were compared or added move by move.
fn Table.work(self) -> Int { store.work(@store) }

// The measure of how large forms and sums are. Where a test allows so many copies or totals, it
// goes by this, since their comparisons would raise the allowance and could hide a needless sum.
fn Table.values_made(self) -> Int { @store.nodes.size }

// A region for each of `takers`. In each, that player may stop and take a prize, and the other may
// move to the region before, or from the first region to `end`. The prizes grow.
fn Table.nested_threats(
  edit self,
  edit rng: random.Rng,
  end: Value,
  takers: [Player],
) -> List<Region> {
  var regions = List<Region>(), prize = 0
  for taker in takers {
    prize += 1 + rng.below(3)
    next = if regions.is_empty() { end } else { @total(regions.last_items(1)) }
    regions.push(match taker {
      :left => Region { left: [@integer(prize)], right: [next] }
      :right => Region { left: [next], right: [@integer(-prize)] }
    })
  }

  regions
}

// The outermost of some nested threats whose prizes are all one player's.
fn Table.run_of_threats(edit self, edit rng: random.Rng, length: Size) -> Region {
  takers = List.filled(length, Player.all[rng.below(2)])
  @nested_threats(edit rng, @zero(), takers)[length - 1]
}

// Players that may never change, always alternate, or anything between.
fn random_takers(edit rng: random.Rng, count: Size) -> List<Player> {
  var taker = Player.left
  changes_in_four = rng.below(5)
  List.filled_by(count, _ => {
    if rng.below(4) < changes_in_four { taker = taker.opponent() }
    taker
  })
}

test "finding a move costs at most a few totals for each region, however long one is" (seed: u64) {
  var table = Table.new(), rng = random.new(seed)
  var regions = List.filled_by(rng.below(5), _ => table.run_of_threats(edit rng, 1))
  regions.push(table.run_of_threats(edit rng, 1 + rng.below(40)))
  rng.shuffle(edit regions)
  _ = table.total(regions)
  cost_of_total = table.values_made()

  for player in Player.all { _ = table.winning_move(regions, player) }
  expect table.values_made() <= 4 * regions.size * cost_of_total
}

test "the best move costs at most a few totals for each region, however many poor moves there are" (
  seed: u64,
) {
  var table = Table.new(), rng = random.new(seed)
  var regions = List.filled_by(rng.below(5), _ => table.run_of_threats(edit rng, 1))
  regions.push(table.run_of_threats(edit rng, 1 + rng.below(40)))
  regions.push(Region { left: List.filled_by(rng.below(200), n => table.integer(n)), right: [] })
  rng.shuffle(edit regions)
  _ = table.total(regions)
  cost_of_total = table.values_made()

  for player in Player.all { _ = table.best_move(regions, player) }
  expect table.values_made() <= 4 * regions.size * cost_of_total
}

test "the best move among several long regions costs no more than adding up the board for each" {
  var table = Table.new(), rng = random.new(1)
  regions = List.filled_by(5, _ => table.run_of_threats(edit rng, 4))
  var adder = copy table
  for at, region in regions {
    _ = adder.add(region.left[0], adder.total(regions[..at] + regions[at + 1..]))
  }

  _ = table.best_move(regions, :left)
  expect table.values_made() <= adder.values_made()
}

// The same moves in a new order, with some of them twice.
fn relisted(edit rng: random.Rng, moves: [Value]) -> List<Value> {
  var listed = moves.flat_map(move => List.filled(1 + rng.below(2), move))
  rng.shuffle(edit listed)
  listed
}

test "a choice of heaps that both players have isn't played out, however each lists it" (
  sizes: List<u8>,
  whole: i8,
  seed: u64,
) {
  var table = Table.new(), rng = random.new(seed)
  heaps = sizes.map(size => table.add(table.integer(whole), table.heap(size)))
  work = table.work()
  _ = table.value_of(relisted(edit rng, heaps), relisted(edit rng, heaps))
  expect table.work() <= work + 1
}

test "adding nothing to a game costs nothing, whichever call does it" (seed: u64) {
  var table = Table.new(), rng = random.new(seed)
  region = measures_model.random_region(edit table, edit rng, 6)
  (zero, empty) = (table.zero(), Region { left: [], right: [] })
  value = table.value_of(region.left, region.right)
  work = table.work()

  expect table.total([region]) == value and table.total([empty, region, empty]) == value
  expect table.sum([value]) == value and table.sum([zero, value, zero]) == value
  expect table.add(zero, value) == value and table.subtract(value, zero) == value
  expect table.work() == work
}

// A number with up to 200 binary digits after the point.
fn random_number(edit rng: random.Rng) -> Dyadic {
  var numerator = big.Integer.from_int(rng.below(9) - 4)
  digits = [0, 0, 1, 2, rng.below(200)][rng.below(5)]
  for _ in 0..digits { numerator = numerator.shl(1).add_int(rng.below(2)) }
  Dyadic.new(numerator, digits)
}

// Moves to `best` plus each heap below `count`, and perhaps to other heaps and worse numbers.
fn Table.simple_moves(
  edit self,
  edit rng: random.Rng,
  player: Player,
  best: Dyadic,
  count: Size,
) -> List<Value> {
  var moves = List.filled_by(count, size => @add(@number(best), @heap(size)))
  for _ in 0..rng.below(4) {
    number = @number(best.subtract(fraction(player.sign() * rng.below(3), 8)))
    moves.push(@add(number, @heap(rng.below(12))))
  }

  relisted(edit rng, moves)
}

test "a number plus a heap isn't played out, whatever numbers and heaps its moves are" (seed: u64) {
  var table = Table.new(), rng = random.new(seed)
  (low, count) = (random_number(edit rng), [0, 1, rng.below(10)][rng.below(3)])
  step = Dyadic.new(big.Integer.from_int(1 + rng.below(5)), rng.below(200))
  high = [low, low.add(step), random_number(edit rng)][rng.below(3)]
  left = table.simple_moves(edit rng, :left, low, count)
  right = table.simple_moves(edit rng, :right, high, [count, count, 0, 1][rng.below(4)])

  work = table.work()
  value = table.value_of(left, right)
  if table.store.nodes[value.id] is :simple(_) { expect table.work() <= work + 1 }

  // A useless move to a switch changes nothing, but has the game simplified move by move.
  useless = table.value_of([table.integer(-50)], [table.integer(-60)])
  expect table.value_of(left + [useless], right) == value
}

test "adding a number to a form, or negating it, costs no more than copying it" (seed: u64) {
  var table = Table.new(), rng = random.new(seed)
  last =
    [table.heap(rng.below(50)), measures_model.random_value(edit table, edit rng, 5)][rng.below(2)]
  takers = random_takers(edit rng, 1 + rng.below(200))
  form = table.total(table.nested_threats(edit rng, last, takers).last_items(1))
  number = table.number(random_number(edit rng))
  (size, work) = (table.values_made(), table.work())

  _ = match rng.below(3) {
    0 => table.add(form, number)
    1 => table.sum([number, form])
    else => table.negate(form)
  }

  expect table.work() <= work + 2 * size
}

test "adding a star to a run of threats costs a few steps for each" (seed: u64) {
  var table = Table.new(), rng = random.new(seed)
  depth = 1 + rng.below(300)
  takers = random_takers(edit rng, depth)
  form = table.total(table.nested_threats(edit rng, table.zero(), takers).last_items(1))
  star = table.add(table.number(random_number(edit rng)), table.heap(1))
  work = table.work()
  _ = table.add(form, star)
  expect table.work() <= work + 30 * depth
}

// README.md has the regions that don't cancel added up, if they're small enough.
fn work_to_check_margin(take table: Table, regions: [Region]) -> Int {
  uncancelled = table.crossed_off_board(regions).uncancelled
  work = table.work()
  if table.store.is_size_product_within(uncancelled.map(value => value.id), 10_000) {
    _ = table.sum_in_order(uncancelled)
  }

  table.work() - work
}

test "an estimate costs about as much as making its board, whatever is paired" (seed: u64) {
  var table = Table.new(), rng = random.new(seed)
  takers = random_takers(edit rng, rng.below(100))
  nested = table.nested_threats(edit rng, table.heap(rng.below(20)), takers)
  urgent = switch(edit table, 1000, -1000)
  var regions = nested + [urgent, urgent]
  for region in nested {
    value = table.total([region])
    match rng.below(4) {
      0 => regions.push(region)
      1 => regions.push(region_of(edit table, table.negate(value)))
      else => {}
    }
  }

  rng.shuffle(edit regions)
  allowed = 3 * table.work() + 20 + work_to_check_margin(table, regions)
  _ = table.estimate(regions)
  expect table.work() <= allowed
}

// Puts some regions and their negatives anywhere among these.
fn Table.with_pairs(edit self, edit rng: random.Rng, take regions: List<Region>) -> List<Region> {
  for _ in 0..rng.below(7) {
    region = measures_model.random_region(edit self, edit rng, 3)
    for added in [region, region_of(edit self, @negate(@total([region])))] {
      regions.insert(rng.below(regions.size + 1), added)
    }
  }

  regions
}

test "regions and their negatives aren't added up, wherever they're listed" (seed: u64) {
  var table = Table.new(), rng = random.new(seed)
  odd_one = measures_model.random_region(edit table, edit rng, 3)
  expected = table.total([odd_one])
  regions = table.with_pairs(edit rng, [odd_one])
  values = regions.map(region => table.total([region]))
  (size, work) = (table.values_made(), table.work())

  expect table.total(regions) == expected and table.sum(values) == expected
  expect table.work() <= work + 4 * size
}

test "a move among regions and their negatives costs no more than in each pair alone" (seed: u64) {
  var table = Table.new(), rng = random.new(seed)
  star = region_of(edit table, table.heap(1))
  regions = table.with_pairs(edit rng, [star])
  var alone = copy table
  for region in regions {
    pair = [region, region_of(edit alone, alone.negate(alone.total([region]))), star]
    for player in Player.all { _ = alone.best_move(pair, player) }
  }

  for player in Player.all {
    expect table.winning_move(regions, player) is not none
    expect table.best_move(regions, player)?.wins == true
  }

  expect table.work() <= 2 * alone.work()
}

test "pairs don't make a long region play against its own copy" {
  var table = Table.new(), rng = random.new(1)
  var regions = [table.run_of_threats(edit rng, 100)].list()
  regions += List.filled(400, switch(edit table, 1, -1))
  work = table.work()
  for player in Player.all { _ = table.winning_move(regions, player) }
  expect table.work() <= 2 * work
}
