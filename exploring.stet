// Works out a region from the rules of its game.
part of game_values

// A position can come up again after it has been played from, so the game need never end, and has
// no value.
pub data Repeats<Position> { position: Position }

pub Repeats<Position> is Shown {
  fn text(self) -> Text { "a position can be repeated, so the game need never end" }
}

// Returns the region that begins at `start`, where `moves` lists the positions that a player can
// move to. It's asked once for each player in each position that can be reached.
pub fn Table.explore<Position: Key + Copy + Owned, E>(
  edit self,
  start: Position,
  moves: fn(Position, Player) -> List<Position> fails E,
) -> Region fails Repeats<Position> | E {
  claim if succeeds {
    any chart: Chart<Position> {
      follow_unsplit(chart.listings, moves) and @stands_for(result, chart, start)
    }
  }

  claim if fails Repeats { position } {
    any line: Line<Position> {
      follow_unsplit(line.listings, moves) and line.repeats(start, position)
    }
  }

  @explore_parts(start, (position, player) => moves(position, player).map(next => [next].list()))
}

// The same as `explore`, for a game in which a move can split a region. Each move is the list of
// separate parts that it leaves. That's much faster, since a part is explored once and not beside
// every state of the others.
pub fn Table.explore_parts<Position: Key + Copy + Owned, E>(
  edit self,
  start: Position,
  moves: fn(Position, Player) -> List<List<Position>> fails E,
) -> Region fails Repeats<Position> | E {
  claim if succeeds {
    any chart: Chart<Position> {
      follow(chart.listings, moves) and @stands_for(result, chart, start)
    }
  }

  claim if fails Repeats { position } {
    any line: Line<Position> {
      follow(line.listings, moves) and line.repeats(start, position)
    }
  }

  // The line of play is kept in a list, since a long game would overflow the call stack.
  var line = List<Visit<Position>>(), visit = Visit.new(start, moves)
  var entered = Set.of([start]), values = Map<Position, Value>()
  spec before = self
  spec var chart = Chart<Position> {}
  spec var path: [Listing<Position>] = [visit.listing()]
  proof charts.path_begins(visit.listing(), entered)
  loop {
    invariant follow(chart.listings, moves) and follow(path, moves)

    // The chart has the positions that are finished, and the path has those that aren't.
    invariant @extends(before) and chart.is_valid() and @agrees_with(chart, values)
    invariant every listing in chart.listings { values.has(listing.position) }
    invariant every listing in path { not values.has(listing.position) }
    invariant are_listings_of(path, line, visit) and charts.is_path(path, start, entered)

    spec was_entered = entered
    proof charts.path_ends(path, start, entered)
    if visit.unexplored.pop() is some(next) {
      if values.has(next) { continue }
      proof charts.path_repeats(path, start, entered, next)
      if entered.has(next) { fail Repeats { position: next } }
      entered.add(next)
      line.push(replace(edit visit, Visit.new(next, moves)))
      proof charts.path_advances(path, start, was_entered, visit.listing(), entered)
      spec path = path + [visit.listing()]
      continue
    }

    left = @values_after(visit.left, values, proof_only(chart))
    right = @values_after(visit.right, values, proof_only(chart))
    proof chart.grows(visit.listing())
    spec chart = chart.adding(visit.listing())
    prove @stands_for(Region { left, right }, chart, visit.position)
    earlier = line.pop() else return Region { left, right }
    _ = entered.swap_remove(visit.position)
    spec given = @game_of(left, right)
    value = @value_of(left, right)
    proof composing.equal_if_moves_are(given, chart.tree(visit.position))
    proof games.equal_through(@game(value), given, chart.tree(visit.position))
    values[visit.position] = value
    visit = earlier
    proof charts.path_retreats(path, start, was_entered, entered)
    spec path = path[..path.size - 1]
  }
}

// A position on the line of play, with each player's moves.
type Visit<Position: Owned> {
  position: Position,
  left: List<List<Position>>,
  right: List<List<Position>>,
  unexplored: List<Position>,
}

fn Visit.new<Position: Key + Copy + Owned, E>(
  position: Position,
  moves: fn(Position, Player) -> List<List<Position>> fails E,
) -> Visit<Position> fails E {
  claim if succeeds { result.awaits_own_parts() }

  left = moves(position, :left)
  right = moves(position, :right)
  Visit { position, left, right, unexplored: left.flatten() + right.flatten() }
}

// The value that each move leaves. Every part has to be in `values` already.
fn Table.values_after<Position: Key + Owned>(
  edit self,
  moves: [List<Position>],
  values: Map<Position, Value>,
  chart: ProofOnly<Chart<Position>>,
) -> List<Value> {
  proved require @agrees_with(chart, values)
  claim @extends(old self) and @has_all(result)
  claim chart.covers(moves) and are_equal(@games_of(result), chart.after(moves))

  spec before = self
  var reached = List<Value>()
  for at, parts in moves {
    invariant @extends(before) and reached.size == at and @has_all(reached)
    invariant every i, value in reached {
      chart.has_all(moves[i]) and equal(@game(value), board(chart.trees_of(moves[i])))
    }

    reached.push(@value_after(parts, values, chart))
  }

  reached
}

fn Table.value_after<Position: Key + Owned>(
  edit self,
  parts: [Position],
  values: Map<Position, Value>,
  chart: ProofOnly<Chart<Position>>,
) -> Value {
  proved require @agrees_with(chart, values)
  claim @extends(old self) and @has(result)
  claim chart.has_all(parts) and equal(@game(result), board(chart.trees_of(parts)))

  if parts is [only] {
    proof boards.one_region(chart.tree(only))
    return values[only]
  }

  each_part = parts.map(part => values[part])
  spec given = @games_of(each_part)
  proof boards.equal_boards(given, chart.trees_of(parts))
  @sum(each_part)
}
