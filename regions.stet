// Works out a region's value from the rules of its game, and finds the move that wins a board.
part of game_values

// A part of a board that no move elsewhere can affect. It has the value of each position that each
// player can move to, in the order that the moves were listed.
pub data Region { left: List<Value>, right: List<Value> }

pub fn Region.options(self, player: Player) -> [Value] {
  match player {
    :left => @left
    :right => @right
  }
}

// Which region to move in, and which of the player's moves to make there. Both count from 0, in the
// order that they were listed.
pub data Move { region: Size, option: Size }

// A position can come up again after it has been played from, so the game need never end, and has
// no value.
pub data Repeats<Position> { position: Position }

pub Repeats<Position> is Shown {
  fn text(self) -> Text { "a position can be repeated, so the game need never end" }
}

fn Table.check_regions(self, regions: [Region]) {
  claim every region in regions { @has_region(region) }

  for region in regions {
    @check(region.left)
    @check(region.right)
  }
}

// The value of all the regions played side by side.
pub fn Table.total(edit self, regions: [Region]) -> Value {
  spec given = (old self).regions_of(regions)
  claim every region in regions { (old self).has_region(region) }
  claim @has(result) and equal(@game(result), board(given))

  values = @values_of(regions)
  spec whole = board(@games_of(values))
  total = @sum(values)
  proof games.equal_through(@game(total), whole, board(given))
  total
}

fn Table.values_of(edit self, regions: [Region]) -> List<Value> {
  spec given = (old self).regions_of(regions)
  claim every region in regions { (old self).has_region(region) }
  claim @extends(old self) and @has_all(result) and are_equal(@games_of(result), given)
  claim equal(board(@games_of(result)), board(given))

  @check_regions(regions)
  spec before = self
  var values = List<Value>()
  for at, region in regions {
    invariant @extends(before) and values.size == at and @has_all(values)
    invariant every i, value in values { equal(@game(value), given[i]) }

    proof @keeps_region(before, region)
    values.push(@value_of(region.left, region.right))
  }

  proof boards.equal_boards(@games_of(values), given)
  values
}

// Returns the first move that leaves the opponent losing against best play, or none if there's no
// such move.
pub fn Table.winning_move(edit self, regions: [Region], player: Player) -> Move? {
  spec given = (old self).regions_of(regions)
  claim every region in regions { (old self).has_region(region) }
  claim match result {
    some(move) => boards.is_winning_move(player, given, move.region, move.option)
    none => not wins_moving_first(player, board(given))
  }

  claim if result is some(move) {
    (every region in 0..move.region { not boards.has_winning_move(player, given, region) })
      and every option in 0..move.option {
        not boards.is_winning_move(player, given, move.region, option)
      }
  }

  spec before = self
  (values, rest) = @values_and_rest(regions)
  spec (listed, whole) = (self, board(@games_of(rest)))
  total = @sum_in_order(rest)
  spec worth = @game(total)
  proof games.equal_through(worth, whole, board(given))
  proof games.substitute(worth, board(given), Game {})
  proof games.zero_decides(player.opponent(), board(given))
  zero = @zero()
  prove @game(total) == worth
  if @is_as_good(player.opponent(), total, zero) { return none }

  board_size = rest.sum(value => @store.size_of(value.id))

  // The moves come from the regions, since a standard form's may not be legal on the board.
  spec summed = self
  for at, region in regions {
    invariant @extends(summed)
    invariant every earlier in 0..at { not boards.has_winning_move(player, given, earlier) }

    prove @games_of(rest) == listed.games_of(rest) and @game(values[at]) == listed.game(values[at])
    prove @game(total) == worth
    needed = @needed_in(values[at], rest, total, board_size)
    proof boards.difference_offsets(given, at, listed.game(values[at]), worth, @game(needed))
    proof @keeps_region(before, region)
    found = @winning_option(at, region.options(player), needed, player, proof_only(given))
    if found is some(option) { return Move { region: at, option } }
  }

  proof boards.loses_without_a_move(player, given)
  none
}

// The first of one region's moves that makes up for all the other regions.
fn Table.winning_option(
  edit self,
  region: Size,
  options: [Value],
  needed: Value,
  player: Player,
  given: ProofOnly<List<Game>>,
) -> Size? {
  proved require @has(needed), boards.offsets_the_rest(@game(needed), given, region)
  proved require @has_all(options), @games_of(options) == given[region].moves(player)
  claim @extends(old self)
  claim if result is some(option) { boards.is_winning_move(player, given, region, option) }
  claim every earlier in 0..(result else options.size) {
    not boards.is_winning_move(player, given, region, earlier)
  }

  spec (before, target) = (self, @game(needed))
  for option, reached in options {
    invariant @extends(before)
    invariant every earlier in 0..option {
      not boards.is_winning_move(player, given, region, earlier)
    }

    // Naming the two trees once keeps the proof quick.
    prove @game(reached) == given[region].moves(player)[option] and @game(needed) == target
    proof boards.judges_move(player, given, region, option, target)
    if @is_as_good(player, reached, needed) { return option }
  }

  none
}

// The negative of all the regions but one, which a move in that one has to make up for. `rest` is
// the board with its pairs crossed off, and `board_size` is the sizes of those forms, added up.
fn Table.needed_in(
  edit self,
  value: Value,
  rest: [Value],
  total: Value,
  board_size: i128,
) -> Value {
  proved require @has(value),
    @has_all(rest),
    @has(total),
    equal(@game(total), board(@games_of(rest)))
  claim @extends(old self) and @has(result)
  claim equal(plus(@game(result), (old self).game(total)), (old self).game(value))

  // One subtraction is the quick way among many small regions. But it plays the region against its
  // own copy in the total, which for a large one costs far more than adding up the others again.
  // Large means over a quarter of the rest, so at most three of those go that way.
  if 4 * @store.size_of(value.id) <= board_size or 4 * @store.size_of(total.id) <= board_size {
    needed = @subtract(value, total)
    proof games.reflexive(negative(@game(total)))
    proof games.undoes(@game(value), @game(total), negative(@game(total)), @game(needed))
    return needed
  }

  spec (part, whole, sum) = (@game(value), board(@games_of(rest)), @game(total))
  others = @sum_without(rest, value)
  spec others_game = @game(others)
  needed = @negate(others)
  proof games.equal_through(plus(others_game, part), whole, sum)
  proof games.leaves_part(others_game, part, sum, @game(needed))
  needed
}

// Returns the region that begins at `start`, where `moves` lists the positions that a player can
// move to. It's asked once for each player in each position that can be reached.
pub fn Table.explore<Position: Key + Copy + Owned, E>(
  edit self,
  start: Position,
  moves: fn(Position, Player) -> List<Position> fails E,
) -> Region fails Repeats<Position> | E {
  claim if succeeds {
    any chart: Chart<Position> {
      follow_unsplit(chart.listings, moves) and @stands_for(result, chart, start)
    }
  }

  claim if fails Repeats { position } {
    any line: Line<Position> {
      follow_unsplit(line.listings, moves) and line.repeats(start, position)
    }
  }

  @explore_parts(start, (position, player) => moves(position, player).map(next => [next].list()))
}

// The same as `explore`, for a game in which a move can split a region. Each move is the list of
// separate parts that it leaves. That's much faster, since a part is explored once and not beside
// every state of the others.
pub fn Table.explore_parts<Position: Key + Copy + Owned, E>(
  edit self,
  start: Position,
  moves: fn(Position, Player) -> List<List<Position>> fails E,
) -> Region fails Repeats<Position> | E {
  claim if succeeds {
    any chart: Chart<Position> {
      follow(chart.listings, moves) and @stands_for(result, chart, start)
    }
  }

  claim if fails Repeats { position } {
    any line: Line<Position> {
      follow(line.listings, moves) and line.repeats(start, position)
    }
  }

  // The line of play is kept in a list, since a long game would overflow the call stack.
  var line = List<Visit<Position>>(), visit = Visit.new(start, moves)
  var entered = Set.of([start]), values = Map<Position, Value>()
  spec before = self
  spec var chart = Chart<Position> {}
  spec var path: [Listing<Position>] = [visit.listing()]
  proof charts.path_begins(visit.listing(), entered)
  loop {
    invariant follow(chart.listings, moves) and follow(path, moves)

    // The chart has the positions that are finished, and the path has those that aren't.
    invariant @extends(before) and chart.is_valid() and @agrees_with(chart, values)
    invariant every listing in chart.listings { values.has(listing.position) }
    invariant every listing in path { not values.has(listing.position) }
    invariant are_listings_of(path, line, visit) and charts.is_path(path, start, entered)

    spec was_entered = entered
    proof charts.path_ends(path, start, entered)
    if visit.unexplored.pop() is some(next) {
      if values.has(next) { continue }
      proof charts.path_repeats(path, start, entered, next)
      if entered.has(next) { fail Repeats { position: next } }
      entered.add(next)
      line.push(replace(edit visit, Visit.new(next, moves)))
      proof charts.path_advances(path, start, was_entered, visit.listing(), entered)
      spec path = path + [visit.listing()]
      continue
    }

    left = @values_after(visit.left, values, proof_only(chart))
    right = @values_after(visit.right, values, proof_only(chart))
    proof chart.grows(visit.listing())
    spec chart = chart.adding(visit.listing())
    prove @stands_for(Region { left, right }, chart, visit.position)
    earlier = line.pop() else return Region { left, right }
    _ = entered.swap_remove(visit.position)
    spec given = @game_of(left, right)
    value = @value_of(left, right)
    proof composing.equal_if_moves_are(given, chart.tree(visit.position))
    proof games.equal_through(@game(value), given, chart.tree(visit.position))
    values[visit.position] = value
    visit = earlier
    proof charts.path_retreats(path, start, was_entered, entered)
    spec path = path[..path.size - 1]
  }
}

// A position on the line of play, with each player's moves.
type Visit<Position: Owned> {
  position: Position,
  left: List<List<Position>>,
  right: List<List<Position>>,
  unexplored: List<Position>,
}

fn Visit.new<Position: Key + Copy + Owned, E>(
  position: Position,
  moves: fn(Position, Player) -> List<List<Position>> fails E,
) -> Visit<Position> fails E {
  claim if succeeds { result.awaits_own_parts() }

  left = moves(position, :left)
  right = moves(position, :right)
  Visit { position, left, right, unexplored: left.flatten() + right.flatten() }
}

// The value that each move leaves. Every part has to be in `values` already.
fn Table.values_after<Position: Key + Owned>(
  edit self,
  moves: [List<Position>],
  values: Map<Position, Value>,
  chart: ProofOnly<Chart<Position>>,
) -> List<Value> {
  proved require @agrees_with(chart, values)
  claim @extends(old self) and @has_all(result)
  claim chart.covers(moves) and are_equal(@games_of(result), chart.after(moves))

  spec before = self
  var reached = List<Value>()
  for at, parts in moves {
    invariant @extends(before) and reached.size == at and @has_all(reached)
    invariant every i, value in reached {
      chart.has_all(moves[i]) and equal(@game(value), board(chart.trees_of(moves[i])))
    }

    reached.push(@value_after(parts, values, chart))
  }

  reached
}

fn Table.value_after<Position: Key + Owned>(
  edit self,
  parts: [Position],
  values: Map<Position, Value>,
  chart: ProofOnly<Chart<Position>>,
) -> Value {
  proved require @agrees_with(chart, values)
  claim @extends(old self) and @has(result)
  claim chart.has_all(parts) and equal(@game(result), board(chart.trees_of(parts)))

  if parts is [only] {
    proof boards.one_region(chart.tree(only))
    return values[only]
  }

  each_part = parts.map(part => values[part])
  spec given = @games_of(each_part)
  proof boards.equal_boards(given, chart.trees_of(parts))
  sum = @sum(each_part)
  sum
}
