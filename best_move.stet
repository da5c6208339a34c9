// Finds the move that gets the best score, whether it wins or not.
part of game_values

pub data BestMove {
  move: Move,
  // The opponent's stop of the whole board after the move.
  score: Dyadic,
  // Whether the move leaves the opponent losing against best play.
  wins: Bool,
}

// Returns the move whose score is best for the player, or none if they have no move. Among equal
// scores, a winning move comes first, and then the first listed.
pub fn Table.best_move(edit self, regions: [Region], player: Player) -> BestMove? {
  claim every region in regions { (old self).has_region(region) }

  @check_regions(regions)
  total = @total(regions)
  board_size = @board_size(regions)
  var best: BestMove? = none
  for at, region in regions {
    if region.options(player).is_empty() { continue }
    needed = @needed_in(regions, at, total, board_size)
    best = better_of(player, best, @best_move_in(at, region.options(player), needed, player))
  }

  best
}

// The best of one region's moves, where `needed` is the negative of all the other regions.
fn Table.best_move_in(
  edit self,
  region: Size,
  options: [Value],
  needed: Value,
  player: Player,
) -> BestMove? {
  assured = try @store.best_stop(options.map(option => option.id), player)
  var best: BestMove? = none
  for option, reached in options {
    // A move can't be best if it would score less than another, even with the next turn thrown in.
    // Passing over it saves a sum as large as the board's.
    if assured.is_better(player, @stop(reached, player)) { continue }
    best = better_of(player, best, @scored(Move { region, option }, reached, needed, player))
  }

  best
}

fn Table.scored(edit self, move: Move, reached: Value, needed: Value, player: Player) -> BestMove {
  after = @subtract(reached, needed)
  score = @stop(after, player.opponent())
  BestMove { move, score, wins: @is_as_good(player, reached, needed) }
}

fn better_of(player: Player, earlier: BestMove?, later: BestMove?) -> BestMove? {
  first = earlier else return later
  second = later else return earlier
  if first.score == second.score {
    if second.wins and not first.wins { later } else { earlier }
  } else {
    if second.score.is_better(player, first.score) { later } else { earlier }
  }
}
