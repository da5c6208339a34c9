// Finds the score that a game comes to.
part of store

// The number, or number plus a heap, that play comes to when each player moves first. They're found
// as each form is stored, so that comparisons can always use them.
data Stops { left: Id, right: Id }

fn Stops.of(self, player: Player) -> Id {
  match player {
    :left => @left
    :right => @right
  }
}

// The number at which play stops, if this player moves first and both play for the best score.
pub fn Store.stop(self, id: Id, player: Player) -> Dyadic {
  proved require @has(id)
  claim is_stop(result, player, @game(id))

  @stored_stop(id, player)
}

// The same, without a copy.
fn Store.stored_stop(self, id: Id, player: Player) -> read Dyadic {
  proved require @has(id)
  claim is_stop(result, player, @game(id))

  :simple(end) = @nodes[@stops[id].of(player)] else panic("play only stops at a simple game")
  end.number
}

// The stops of a node that's about to be stored with this id.
fn Store.stops_of(self, id: Id, node: Node) -> Stops {
  :form(form) = node else return Stops { left: id, right: id }
  Stops {
    left: @stops[@best_scoring(form.left, :left)].right,
    right: @stops[@best_scoring(form.right, :right)].left,
  }
}

// The one of these moves that gets the player the best score, with the opponent to move next.
pub fn Store.best_scoring(self, moves: [Id], player: Player) -> Id {
  proved require @has_all(moves)
  claim @has(result)
    and is_best_stop(@stored_stop(result, player.opponent()), player, @games_of(moves))

  opponent = player.opponent()
  var best = moves.first() else panic("only a number can lack a move")
  for move in moves[1..] {
    if @stored_stop(move, opponent).is_better(player, @stored_stop(best, opponent)) { best = move }
  }

  best
}

// Whether `game` is as good for the player as `other`, if their stops settle it. Otherwise two deep
// forms would be played out against each other, however far apart their scores are.
fn Store.settled_by_stops(self, player: Player, game: Id, other: Id) -> Bool? {
  proved require @has(game), @has(other)
  claim if result is some(answer) { answer == as_good(player, @game(game), @game(other)) }

  opponent = player.opponent()
  if @stored_stop(other, player).is_better(player, @stored_stop(game, player)) { return false }
  if @stored_stop(other, opponent).is_better(player, @stored_stop(game, opponent)) { return false }
  if @stored_stop(game, opponent).is_better(player, @stored_stop(other, player)) {
    true
  } else {
    none
  }
}
