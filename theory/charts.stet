// What a user's rules mean: the whole tree of moves that they give each position.
part paths, chart_laws

import ../core/player { Player }
import ./boards { board }
import ./games { Game }

// A position and each player's moves from it. A move is the list of parts that it leaves.
pub spec data Listing<Position: Exact> {
  position: Position,
  left: List<List<Position>>,
  right: List<List<Position>>,
}

// Whether a move by either player leaves this part.
pub spec fn Listing.leads_to<Position: Key>(self, next: Position) -> Bool {
  (any parts in @left { parts.has(next) }) or any parts in @right { parts.has(next) }
}

// A run of positions, each of which is left by a move from the one before.
pub spec data Line<Position: Key> { listings: List<Listing<Position>> }

pub spec fn Line.is_played_from(self, start: Position) -> Bool {
  @listings.size > 0
    and @listings[0].position == start
    and every at in 1..@listings.size { @listings[at - 1].leads_to(@listings[at].position) }
}

// Whether the line begins at `start`, goes through the position, and has a move back to it.
pub spec fn Line.repeats(self, start: Position, position: Position) -> Bool {
  @is_played_from(start)
    and (any listing in @listings { listing.position == position })
    and @listings[@listings.size - 1].leads_to(position)
}

// Whether each listing is just what the rules say of its position.
pub spec fn follow<Position: Key, E>(
  listings: [Listing<Position>],
  moves: fn(Position, Player) -> List<List<Position>> fails E,
) -> Bool {
  every listing in listings {
    moves(listing.position, :left) returns left
      and moves(listing.position, :right) returns right
      and listing.left == left
      and listing.right == right
  }
}

// The same, for rules in which each move leaves one position.
pub spec fn follow_unsplit<Position: Key, E>(
  listings: [Listing<Position>],
  moves: fn(Position, Player) -> List<Position> fails E,
) -> Bool {
  every listing in listings {
    moves(listing.position, :left) returns left
      and moves(listing.position, :right) returns right
      and are_unsplit(listing.left, left)
      and are_unsplit(listing.right, right)
  }
}

spec fn are_unsplit<Position: Key>(moves: [List<Position>], positions: [Position]) -> Bool {
  moves.size == positions.size and every at, parts in moves { parts == [positions[at]] }
}

// Some of a game's positions, and the tree that begins at each. Rules that can repeat a position
// give it no tree, so a claim can't work one out from them. It says that there's a valid chart.
pub spec data Chart<Position: Key> {
  listings: List<Listing<Position>> = [],
  trees: List<Game> = [],
}

pub spec fn Chart.has(self, position: Position) -> Bool {
  any listing in @listings { listing.position == position }
}

pub spec fn Chart.tree(self, position: Position) -> Game {
  opaque

  at = @listings.find_where(listing => listing.position == position) else return Game {}
  @trees.get(at) else Game {}
}

pub spec fn Chart.trees_of(self, positions: [Position]) -> [Game] {
  positions.map(position => @tree(position))
}

// The tree that each move leads to, in which the parts that it leaves are played side by side.
pub spec fn Chart.after(self, moves: [List<Position>]) -> [Game] {
  moves.map(parts => board(@trees_of(parts)))
}

// The tree that has just a listing's moves, in their order.
pub spec fn Chart.tree_with(self, listing: Listing<Position>) -> Game {
  Game { left: @after(listing.left), right: @after(listing.right) }
}

pub spec fn Chart.has_all(self, positions: [Position]) -> Bool {
  every position in positions { @has(position) }
}

pub spec fn Chart.covers(self, moves: [List<Position>]) -> Bool {
  every parts in moves { @has_all(parts) }
}

// Whether each position's tree has just its moves, and none of them leads off the chart.
pub spec fn Chart.is_valid(self) -> Bool {
  opaque

  @trees.size == @listings.size and every listing in @listings {
    @covers(listing.left)
      and @covers(listing.right)
      and @tree(listing.position) == @tree_with(listing)
  }
}

pub spec fn Chart.adding(self, listing: Listing<Position>) -> Chart<Position> {
  Chart { listings: @listings + [listing], trees: @trees + [@tree_with(listing)] }
}

// Whether this chart has all of the earlier one's positions, with the same trees.
pub spec fn Chart.extends(self, earlier: Chart<Position>) -> Bool {
  every position: Position {
    if earlier.has(position) { @has(position) and @tree(position) == earlier.tree(position) }
  }
}

pub proof fn Chart.grows(self, added: Listing<Position>) {
  require @is_valid(), not @has(added.position), @covers(added.left), @covers(added.right)

  spec grown = @adding(added)
  claim grown.is_valid() and grown.extends(self)
  claim grown.has(added.position) and grown.tree(added.position) == @tree_with(added)

  prove every listing in grown.listings {
    grown.covers(listing.left)
      and grown.covers(listing.right)
      and grown.tree_with(listing) == @tree_with(listing)
  } by {
    grown.keeps_moves(self, listing.left)
  }
}

proof fn Chart.keeps_moves(self, earlier: Chart<Position>, moves: [List<Position>]) {
  require @extends(earlier), earlier.covers(moves)
  claim @covers(moves) and @after(moves) == earlier.after(moves)
}
