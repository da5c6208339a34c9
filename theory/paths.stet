// How the line of play changes as a search goes down it and comes back.
part of charts

// Whether the listings are a line from `start` that has no position twice, and has just those in
// `entered`.
pub spec fn is_path<Position: Key>(
  path: [Listing<Position>],
  start: Position,
  entered: Set<Position>,
) -> Bool {
  opaque

  Line { listings: path }.is_played_from(start)
    and (every listing in path { entered.has(listing.position) })
    and (every position in entered {
      any listing in path { listing.position == position }
    })
    and every j in 0..path.size {
      every i in 0..j { path[i].position != path[j].position }
    }
}

pub proof fn path_begins<Position: Key>(first: Listing<Position>, entered: Set<Position>) {
  require every position: Position { entered.has(position) == (position == first.position) }
  claim is_path([first], first.position, entered)
}

pub proof fn path_ends<Position: Key>(
  path: [Listing<Position>],
  start: Position,
  entered: Set<Position>,
) {
  require is_path(path, start, entered)
  claim path.size > 0 and path[0].position == start
  claim every at in 0..path.size - 1 { path[at].position != path[path.size - 1].position }
}

pub proof fn path_repeats<Position: Key>(
  path: [Listing<Position>],
  start: Position,
  entered: Set<Position>,
  next: Position,
) {
  require is_path(path, start, entered), path.size > 0, path[path.size - 1].leads_to(next)
  claim if entered.has(next) { Line { listings: path }.repeats(start, next) }
}

pub proof fn path_advances<Position: Key>(
  path: [Listing<Position>],
  start: Position,
  before: Set<Position>,
  added: Listing<Position>,
  after: Set<Position>,
) {
  require is_path(path, start, before),
    path.size > 0,
    path[path.size - 1].leads_to(added.position),
    not before.has(added.position)
  require every position: Position {
    after.has(position) == (before.has(position) or position == added.position)
  }

  claim is_path(path + [added], start, after)
}

pub proof fn path_retreats<Position: Key>(
  path: [Listing<Position>],
  start: Position,
  before: Set<Position>,
  after: Set<Position>,
) {
  require is_path(path, start, before), path.size > 1
  require every position: Position {
    after.has(position) == (before.has(position) and position != path[path.size - 1].position)
  }

  claim is_path(path[..path.size - 1], start, after)
}
