// Finds the score that a game comes to.
part of store

// The number, or number plus a heap, that play comes to when each player moves first. They're found
// as each form is stored, so that comparisons can always use them.
data Stops { left: Id, right: Id }

fn Stops.of(self, player: Player) -> Id {
  match player {
    :left => @left
    :right => @right
  }
}

// The number at which play stops, if this player moves first and both play for the best score.
pub fn Store.stop(self, id: Id, player: Player) -> Dyadic {
  proved require @has(id)
  claim is_stop(result, player, @game(id))

  @stored_stop(id, player)
}

// The same, without a copy.
fn Store.stored_stop(self, id: Id, player: Player) -> read Dyadic {
  proved require @has(id)
  claim is_stop(result, player, @game(id))

  :simple(end) = @nodes[@stops[id].of(player)] else panic("play only stops at a simple game")
  end.number
}

// The stops of a node that's about to be stored with this id.
fn Store.stops_of(self, id: Id, node: Node) -> Stops {
  spec game = node_game(@games, node)
  proved require id == @nodes.size, describes(@games, node, game)
  claim result.describe(@nodes + [node], game)

  proof if node is :simple(named) {
    stop_of_simple(named, :left)
    stop_of_simple(named, :right)
  }

  :form(form) = node else return Stops { left: id, right: id }
  (left, right) = (@best_scoring(form.left, :left), @best_scoring(form.right, :right))
  proof stop_of_form(@stored_stop(left, :right), :left, game)
  proof stop_of_form(@stored_stop(right, :left), :right, game)
  Stops { left: @stops[left].right, right: @stops[right].left }
}

// The one of these moves that gets the player the best score, with the opponent to move next.
pub fn Store.best_scoring(self, moves: [Id], player: Player) -> Id {
  proved require @has_all(moves)
  claim @has(result)
    and is_best_stop(@stored_stop(result, player.opponent()), player, @games_of(moves))

  opponent = player.opponent()
  var best = moves.first() else panic("only a number can lack a move")
  spec given = @games_of(moves)
  proof best_stop_grows(player, none, [], @stored_stop(best, opponent), given[0])
  for at in 1..moves.size {
    invariant @has(best) and is_best_stop(@stored_stop(best, opponent), player, given[..at])

    rival = @stored_stop(best, opponent)
    stop = @stored_stop(moves[at], opponent)
    proof best_stop_grows(player, rival, given[..at], stop, given[at])
    if stop.is_better(player, rival) { best = moves[at] }
  }

  best
}

// Whether `game` is as good for the player as `other`, if their stops settle it. Otherwise two deep
// forms would be played out against each other, however far apart their scores are.
fn Store.settled_by_stops(self, player: Player, game: Id, other: Id) -> Bool? {
  proved require @has(game), @has(other)
  claim if result is some(answer) { answer == as_good(player, @game(game), @game(other)) }

  opponent = player.opponent()
  proof {
    @stops_follow_order(player, game, other, player)
    @stops_follow_order(player, game, other, opponent)
    @order_follows_stops(player, game, other)
  }

  if @stored_stop(other, player).is_better(player, @stored_stop(game, player)) { return false }
  if @stored_stop(other, opponent).is_better(player, @stored_stop(game, opponent)) { return false }
  if @stored_stop(game, opponent).is_better(player, @stored_stop(other, player)) {
    true
  } else {
    none
  }
}
