// Finds the move that gets the best score, whether it wins or not.
part of game_values

pub data BestMove {
  move: Move,
  // The opponent's stop of the whole board after the move.
  score: Dyadic,
  // Whether the move leaves the opponent losing against best play.
  wins: Bool,
}

// Returns the move whose score is best for the player, or none if they have no move. Among equal
// scores, a winning move comes first, and then the first listed.
pub fn Table.best_move(edit self, regions: [Region], player: Player) -> BestMove? {
  spec given = (old self).regions_of(regions)
  claim every region in regions { (old self).has_region(region) }
  claim @is_best_move(result, player, given)
  claim (result is none) == every region in given { region.moves(player).size == 0 }

  // It never claims a win that isn't there, and never throws one away.
  claim if result is some(best) {
    best.wins == boards.is_winning_move(player, given, best.move.region, best.move.option)
      and best.wins == wins_moving_first(player, board(given))
  }

  spec before = self
  CrossedOffBoard { values, uncancelled } = @crossed_off_board(regions)
  spec (listed, whole) = (self, board(@games_of(uncancelled)))
  var best: BestMove? = none
  for at, region in regions {
    invariant @extends(listed) and @choice(player, given).is_best(best, at)

    spec earlier = @choice(player, given)
    if region.options(player).is_empty() { continue }

    // Subtracting the region from the total would play it against its own copy there, which can
    // cost many times more than adding up the others again.
    prove @games_of(uncancelled) == listed.games_of(uncancelled)
    prove @game(values[at]) == listed.game(values[at])
    others = @sum_without(uncancelled, values[at])
    proof boards.difference_is_the_others(given, at, listed.game(values[at]), whole, @game(others))
    proof @keeps_region(before, region)
    found = @best_move_in(at, region.options(player), others, player, proof_only(given))
    kept = better_of(player, best, found)
    proof @choice(player, given).adds_region(earlier, best, at, found, kept)
    best = kept
  }

  proof @choice(player, given).wins_if_any_does(best)
  best
}

// The best of one region's moves, where `others` is the total of all the other regions.
fn Table.best_move_in(
  edit self,
  region: Size,
  options: [Value],
  others: Value,
  player: Player,
  given: ProofOnly<List<Game>>,
) -> BestMove {
  proved require region < given.size,
    @has(others),
    equal(@game(others), board(given.without(region)))
  proved require @has_all(options), @games_of(options) == given[region].moves(player)
  claim @extends(old self) and @choice(player, given).is_best_in(result, region)

  spec (before, moves) = (self, given[region].moves(player))
  ids = options.map(option => option.id)
  prove @store.games_of(ids) == moves
  assured = @store.stop(@store.best_scoring(ids, player), player.opponent())
  spec leader = store.leader(assured, player, moves)
  var best: BestMove? = none
  for option, reached in options {
    invariant @extends(before)
      and @choice(player, given).is_best_so_far(best, region, option, leader)

    spec earlier = @choice(player, given)
    move = Move { region, option }
    at_most = @store.stop(reached.id, player)
    prove @game(reached) == moves[option] and @game(options[leader]) == moves[leader]

    // A move can't be best if it would score less than another, even with the next turn thrown in.
    // Passing over it saves a sum as large as the board's.
    if assured.is_better(player, at_most) {
      proof @choice(player, given).skips_move(earlier, best, move, leader, assured, at_most)
      continue
    }

    found = @scored(move, reached, others, player, given)
    kept = better_of(player, best, found)
    proof @choice(player, given).adds_move(earlier, best, leader, found, kept)
    best = kept
  }

  best else panic("the move that assures the most isn't passed over")
}

fn Table.scored(
  edit self,
  move: Move,
  reached: Value,
  others: Value,
  player: Player,
  given: ProofOnly<List<Game>>,
) -> BestMove {
  proved require boards.has_move(player, given, move.region, move.option)
  proved require @has(reached), @game(reached) == given[move.region].moves(player)[move.option]
  proved require @has(others), equal(@game(others), board(given.without(move.region)))
  claim @extends(old self) and result.move == move and @choice(player, given).offers(result)

  spec others_game = @game(others)
  after = @add(reached, others)
  spec whole = @game(after)
  proof boards.board_after_move(given, move.region, @game(reached), others_game, whole)
  score = @store.stop(after.id, player.opponent())
  found = BestMove { move, score, wins: @is_as_good(player, after, @zero()) }
  proof @choice(player, given).scores_move(found, whole)
  found
}

// The earlier move is kept on a tie.
fn better_of(player: Player, earlier: BestMove?, later: BestMove) -> BestMove {
  claim is_better_of(player, earlier, later, result)

  first = earlier else return later
  order = later.score.compare(first.score)
  if order == player.sign() or (order == 0 and later.wins and not first.wins) {
    later
  } else {
    first
  }
}
