// The laws that span several calls. This file is only here for its proofs.
import ./game_values { Dyadic, Move, Player, Region, Scale, Table, Value }
import ./theory/boards { board }
import ./theory/charts { Chart, Line, follow }
import ./theory/games { Game, equal, plus, wins_moving_first }

pub fn any_game_plus_its_negative_is_zero(edit table: Table, value: Value) -> Bool {
  claim result

  negated = table.negate(value)
  sum = table.add(value, negated)
  spec before = table
  zero = table.zero()
  proof {
    game = table.game(value)

    // Making zero didn't change what the other three mean.
    prove game == before.game(value)
      and table.game(negated) == before.game(negated)
      and table.game(sum) == before.game(sum)
    games.reflexive(game)
    games.equal_sums(game, table.game(negated), game, games.negative(game))
    games.inverse(game)
    games.equal_through(
      table.game(sum),
      plus(game, table.game(negated)),
      plus(game, games.negative(game)),
    )
    games.equal_through(table.game(sum), plus(game, games.negative(game)), Game {})
    table.values_are_unique(sum, zero)
  }

  sum == zero
}

pub fn text_shows_whether_games_are_equal(ours: Table, a: Value, theirs: Table, b: Value) -> Bool {
  claim result == equal(ours.game(a), theirs.game(b))

  are_alike = ours.text(a) == theirs.text(b)
  proof ours.texts_are_unique(a, theirs, b)
  are_alike
}

pub fn cooling_adds_up(edit table: Table, a: Value, b: Value, amount: Dyadic) -> Bool {
  claim if amount.numerator.value() >= 0 { succeeds and result }

  sum = table.add(a, b)
  spec (first, second, total) = (table.game(a), table.game(b), table.game(sum))
  spec scale = Scale { digits: first.size() + second.size() + total.size() + amount.exponent }
  spec tax = amount.units(scale)
  cooled_a = cooled_on(edit table, a, amount, proof_only(scale))
  cooled_b = cooled_on(edit table, b, amount, proof_only(scale))
  cooled_sum = cooled_on(edit table, sum, amount, proof_only(scale))
  sum_of_cooled = table.add(cooled_a, cooled_b)
  proof {
    // Both sides equal the sum of the two cooled trees, so they're the same value.
    parts = plus(table.game(cooled_a), table.game(cooled_b))
    exact_parts = plus(scale.cooled(first, tax), scale.cooled(second, tax))
    scale.cooling_adds(first, second, total, tax)
    games.equal_sums(
      table.game(cooled_a),
      table.game(cooled_b),
      scale.cooled(first, tax),
      scale.cooled(second, tax),
    )
    games.equal_through(table.game(sum_of_cooled), parts, exact_parts)
    games.equal_through(table.game(cooled_sum), scale.cooled(total, tax), exact_parts)
    games.equal_through(table.game(sum_of_cooled), exact_parts, table.game(cooled_sum))
    table.values_are_unique(sum_of_cooled, cooled_sum)
  }

  sum_of_cooled == cooled_sum
}

// What `cool` claims, for one scale.
fn cooled_on(edit table: Table, value: Value, amount: Dyadic, scale: ProofOnly<Scale>) -> Value {
  spec game = (old table).game(value)
  spec tax = amount.units(scale)
  proved require scale.resolves(game), amount.fits(scale)
  claim table.extends(old table) and fails == (amount.numerator.value() < 0)
  claim if succeeds {
    table.has(result)
      and equal(table.game(result), scale.cooled(game, tax))
      and (tax == 0 or (tax > 0 and scale.is_exact(game)))
  }

  table.cool(value, amount)
}

// Cooling makes the two stops equal exactly from the temperature up, and then they're the mean.
pub fn the_stops_meet_at_the_temperature(edit table: Table, value: Value, amount: Dyadic) -> Bool {
  claim if amount.numerator.value() >= 0 { succeeds and result }

  spec game = table.game(value)
  mean = table.mean(value)
  temperature = table.temperature(value)
  cooled = table.cool(value, amount)
  spec reached = table.game(cooled)
  spec scale = Scale { digits: game.size() + reached.size() + amount.exponent }
  spec tax = amount.units(scale)
  prove table.game(value) == game and scale.resolves(game) and scale.resolves(reached)
  (left, right) = (table.stop(cooled, :left), table.stop(cooled, :right))
  proof {
    amount.keeps_sign(scale)
    amount.has_spare_digits(scale)
    scale.stops_meet(game, tax)
    scale.same_edge(:left, reached, scale.cooled(game, tax))
    scale.same_edge(:right, reached, scale.cooled(game, tax))
  }

  if temperature is some(least) and amount.compare(least) < 0 { return left.compare(right) != 0 }
  left.compare(mean) == 0 and right.compare(mean) == 0
}

pub fn the_estimate_never_misleads(edit table: Table, regions: [Region]) -> Bool {
  claim result

  spec (before, given) = (table, table.regions_of(regions))
  estimate = table.estimate(regions)
  spec estimated = table
  proof table.keeps_regions(before, regions)
  total = table.total(regions)
  spec game = table.game(total)
  (left, right) = (table.stop(total, :left), table.stop(total, :right))
  spec scale = Scale { digits: estimated.extent() + game.size() + 1 }
  prove estimate.brackets(scale, board(given))
  proof scale.same_edge(:left, game, board(given))
  proof scale.same_edge(:right, game, board(given))

  is_between(estimate.mean, left, estimate.mean.add(estimate.margin))
    and is_between(estimate.mean.subtract(estimate.margin), right, estimate.mean)
}

fn is_between(low: Dyadic, number: Dyadic, high: Dyadic) -> Bool {
  low.compare(number) <= 0 and number.compare(high) <= 0
}

// The rules of any game that has finitely many positions, once those are numbered.
pub data Rules { left: List<List<List<Int>>>, right: List<List<List<Int>>> }

fn Rules.moves(self, position: Int, player: Player) -> List<List<Int>> {
  listed = if player is :left { @left } else { @right }
  listed.get(position) else []
}

pub spec fn Rules.are_charted(self, chart: Chart<Int>) -> Bool {
  chart.is_valid() and follow(chart.listings, (position, player) => @moves(position, player))
}

// If the rules give a position a tree at all, exploring it succeeds, and finds that very tree.
pub fn a_region_is_found(
  edit table: Table,
  rules: Rules,
  start: Int,
  chart: ProofOnly<Chart<Int>>,
) -> Region {
  proved require rules.are_charted(chart), chart.has(start)
  claim table.extends(old table)
  claim succeeds and table.is_region_of(result, chart.tree(start))

  region = table.explore_parts(
    start,
    (position, player) => rules.moves(position, player),
  ) catch problem {
    prove every line: Line<Int> {
      if charts.agree(chart.listings, line.listings) { not line.repeats(start, problem.position) }
    } by {
      charts.never_repeats(chart, line, start, problem.position)
    }

    fail problem
  }

  prove every found: Chart<Int> {
    if charts.agree(found.listings, chart.listings) and table.stands_for(region, found, start) {
      table.is_region_of(region, chart.tree(start))
    }
  } by {
    charts.trees_are_unique(found, chart, start)
  }

  region
}

fn regions_are_found(
  edit table: Table,
  rules: Rules,
  starts: [Int],
  chart: ProofOnly<Chart<Int>>,
) -> List<Region> {
  proved require rules.are_charted(chart), chart.has_all(starts)
  spec trees = chart.trees_of(starts)
  claim succeeds and boards.have_equal_moves(table.regions_of(result), trees)

  var regions = List<Region>()
  for at, start in starts {
    invariant regions.size == at
    invariant every i, region in regions { table.is_region_of(region, trees[i]) }

    spec before = table
    region = a_region_is_found(edit table, rules, start, chart)
    prove every i, earlier in regions { table.is_region_of(earlier, trees[i]) } by {
      table.keeps_region(before, earlier)
    }

    regions.push(region)
  }

  regions
}

// Explored regions add up to the board that the rules describe.
pub fn the_total_follows_the_rules(
  edit table: Table,
  rules: Rules,
  starts: [Int],
  chart: ProofOnly<Chart<Int>>,
) -> Value {
  proved require rules.are_charted(chart), chart.has_all(starts)
  spec trees = chart.trees_of(starts)
  claim succeeds and equal(table.game(result), board(trees))

  regions = regions_are_found(edit table, rules, starts, chart)
  spec given = table.regions_of(regions)
  total = table.total(regions)
  proof {
    boards.equal_regions(given, trees)
    boards.equal_boards(given, trees)
  }

  total
}

// The recommended move wins on that board, and there's none only if the board is lost.
pub fn the_advice_wins_by_the_rules(
  edit table: Table,
  rules: Rules,
  starts: [Int],
  player: Player,
  chart: ProofOnly<Chart<Int>>,
) -> Move? {
  proved require rules.are_charted(chart), chart.has_all(starts)
  spec trees = chart.trees_of(starts)
  claim succeeds and match result {
    some(move) => boards.is_winning_move(player, trees, move.region, move.option)
    none => not wins_moving_first(player, board(trees))
  }

  regions = regions_are_found(edit table, rules, starts, chart)
  spec given = table.regions_of(regions)
  advice = table.winning_move(regions, player)
  proof boards.play_alike(player, given, trees, advice?.region else 0, advice?.option else 0)
  advice
}
