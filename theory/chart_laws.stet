// The rules decide each position's tree, and a position that has a tree can't repeat.
part of charts

// Whether the two lists give the same moves for any position that's in both.
pub spec fn agree<Position: Key>(a: [Listing<Position>], b: [Listing<Position>]) -> Bool {
  every first in a {
    every second in b {
      if first.position == second.position {
        first.left == second.left and first.right == second.right
      }
    }
  }
}

// A move leads to a position on the chart, which has a smaller tree.
proof fn Chart.descends(self, listing: Listing<Position>, next: Position) {
  require @is_valid(), @listings.has(listing), listing.leads_to(next)
  claim @has(next) and @tree(next).size() < @tree(listing.position).size()

  @parts_are_smaller(listing.left, next)
  @parts_are_smaller(listing.right, next)
}

proof fn Chart.parts_are_smaller(self, moves: [List<Position>], next: Position) {
  claim every at, parts in moves {
    if parts.has(next) { @tree(next).size() <= @after(moves)[at].size() }
  } by {
    boards.holds_its_regions(@trees_of(parts))
  }
}

// Any two valid charts of the same rules give a position the same tree.
pub proof fn trees_are_unique<Position: Key>(
  a: Chart<Position>,
  b: Chart<Position>,
  position: Position,
) {
  require a.is_valid(),
    b.is_valid(),
    agree(a.listings, b.listings),
    a.has(position),
    b.has(position)
  decreases a.tree(position).size()
  claim a.tree(position) == b.tree(position)

  if a.listings.first_where(listing => listing.position == position) is some(first) {
    if b.listings.first_where(listing => listing.position == position) is some(second) {
      prove every next: Position {
        if first.leads_to(next) { a.tree(next) == b.tree(next) }
      } by {
        a.descends(first, next)
        trees_are_unique(a, b, next)
      }

      prove every parts in first.left { a.trees_of(parts) == b.trees_of(parts) }
      prove every parts in first.right { a.trees_of(parts) == b.trees_of(parts) }
      prove a.tree_with(first) == b.tree_with(second)
    }
  }
}

// No line of play from a position on a valid chart can repeat.
pub proof fn never_repeats<Position: Key>(
  chart: Chart<Position>,
  line: Line<Position>,
  start: Position,
  position: Position,
) {
  require chart.is_valid(), chart.has(start), agree(chart.listings, line.listings)
  claim not line.repeats(start, position)

  if line.repeats(start, position) {
    last = line.listings.size - 1
    chart.shrinks_along(line, start, last)
    chart.descends_by(line.listings[last], position)
  }
}

proof fn Chart.shrinks_along(self, line: Line<Position>, start: Position, end: Int) {
  require @is_valid(), @has(start), agree(@listings, line.listings), line.is_played_from(start)
  require 0 <= end < line.listings.size
  decreases end

  spec reached = line.listings[end].position
  claim @has(reached)
  claim every at in 0..=end {
    @tree(reached).size() <= @tree(line.listings[at].position).size()
  }

  if end > 0 {
    @shrinks_along(line, start, end - 1)
    @descends_by(line.listings[end - 1], reached)
  }
}

proof fn Chart.descends_by(self, listing: Listing<Position>, next: Position) {
  require @is_valid(), @has(listing.position), agree(@listings, [listing]), listing.leads_to(next)
  claim @has(next) and @tree(next).size() < @tree(listing.position).size()

  if @listings.first_where(own => own.position == listing.position) is some(own) {
    @descends(own, next)
  }
}
