// Adds and negates games.
part of store

// Returns the standard form of two games played side by side.
pub fn Store.add(edit self, a: Id, b: Id) -> Id {
  if @nodes[a] is :simple(first) and @nodes[b] is :simple(second) {
    return @id_of(first.add(second))
  }

  pair = (min(a, b), max(a, b))
  if @sums.get(pair) is some(known) { return known }

  left = @moves_in_sum(:left, a, b)
  right = @moves_in_sum(:right, a, b)
  sum = @simplify(Form { left, right })
  @sums[pair] = sum
  sum
}

fn Store.moves_in_sum(edit self, player: Player, a: Id, b: Id) -> List<Id> {
  @moves_beside(player, a, b) + @moves_beside(player, b, a)
}

// The sums that the player can reach by moving in `game`. The two games can't both be simple, since
// this skips the moves in a number, which are never needed while there's something else to play.
fn Store.moves_beside(edit self, player: Player, game: Id, other: Id) -> List<Id> {
  var reached = List<Id>()
  if @is_number(game) { return reached }
  for move in @moves(game, player) { reached.push(@add(move, other)) }
  reached
}

// Returns the standard form of the same game with the players' roles swapped.
pub fn Store.negate(edit self, id: Id) -> Id {
  if @nodes[id] is :simple(simple) { return @id_of(simple.negate()) }
  if @negatives.get(id) is some(known) { return known }

  left = @negated_moves(:right, id)
  right = @negated_moves(:left, id)
  negative = @simplify(Form { left, right })
  @negatives[id] = negative
  negative
}

fn Store.negated_moves(edit self, player: Player, id: Id) -> List<Id> {
  var negated = List<Id>()
  for move in @moves(id, player) { negated.push(@negate(move)) }
  negated
}
