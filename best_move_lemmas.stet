// What it means to be the best move, and why the search finds it. None of this is compiled.
part of game_values

// Whether this is the first of the player's moves that rank highest, with its true score and
// result, on every scale that resolves all of the table's values.
pub spec fn Table.is_best_move(self, best: BestMove?, player: Player, regions: [Game]) -> Bool {
  @choice(player, regions).is_best(best, regions.size)
}

// A player's choice among a board's moves. Scores are counted on scales of more than `digits`.
spec data Choice { player: Player, regions: List<Game>, digits: Int }

spec fn Choice.rank(self, scale: Scale, region: Int, option: Int) -> Int {
  scale.rank(@player, @regions, region, option)
}

spec fn Choice.move_count(self, region: Int) -> Int {
  @regions.get(region)?.moves(@player).size else 0
}

// Whether `best` is one of the moves, with its true score and result.
spec fn Choice.offers(self, best: BestMove) -> Bool {
  opaque

  Move { region, option } = best.move
  boards.has_move(@player, @regions, region, option)
    and best.wins == boards.is_winning_move(@player, @regions, region, option)
    and every scale: Scale {
      if scale.digits > @digits {
        best.score.is_count(scale, scale.score_after(@player, @regions, region, option))
      }
    }
}

// Whether `best` ranks higher than this move, or as high and isn't listed after it.
spec fn Choice.prefers(self, scale: Scale, best: BestMove?, region: Int, option: Int) -> Bool {
  move = best?.move else return false
  is_later = move.region > region or (move.region == region and move.option > option)
  lead = @rank(scale, move.region, move.option) - @rank(scale, region, option)
  lead > 0 or (lead == 0 and not is_later)
}

// Whether this is the best move in the first `count` regions, or is none because they have no move.
spec fn Choice.is_best(self, best: BestMove?, count: Int) -> Bool {
  opaque

  (if best is some(found) { @offers(found) and found.move.region < count } else { true })
    and every scale: Scale {
      scale.digits <= @digits or every region in 0..count {
        every option in 0..@move_count(region) { @prefers(scale, best, region, option) }
      }
    }
}

// The same for a region's first `count` moves, apart from those that rank below the move `leader`.
spec fn Choice.is_best_so_far(self, best: BestMove?, region: Int, count: Int, leader: Int) -> Bool {
  opaque

  (if best is some(found) {
    @offers(found) and found.move.region == region and found.move.option < count
  } else {
    true
  })
    and every scale: Scale {
      scale.digits <= @digits or every option in 0..count {
        @prefers(scale, best, region, option)
          or @rank(scale, region, option) < @rank(scale, region, leader)
      }
    }
}

spec fn Choice.is_best_in(self, best: BestMove?, region: Int) -> Bool {
  opaque

  best is some(found) and @offers(found) and found.move.region == region and every scale: Scale {
    scale.digits <= @digits
      or every option in 0..@move_count(region) { @prefers(scale, best, region, option) }
  }
}

spec fn Table.choice(self, player: Player, regions: [Game]) -> Choice {
  Choice { player, regions, digits: @extent() }
}

spec fn Choice.refines(self, earlier: Choice) -> Bool {
  @player == earlier.player and @regions == earlier.regions and @digits >= earlier.digits
}

proof fn Choice.still_offers(self, earlier: Choice, best: BestMove?) {
  require @refines(earlier)
  claim if best is some(found) and earlier.offers(found) { @offers(found) }
}

// The rank that a move has by its own account.
spec fn BestMove.rank(self, player: Player, scale: Scale) -> Int {
  2 * numbers.toward(player, @score.units(scale)) + if @wins { 1 } else { 0 }
}

proof fn Choice.rank_is_true(self, best: BestMove?) {
  claim if best is some(found) and @offers(found) {
    every scale: Scale {
      scale.digits <= @digits
        or (found.score.fits(scale)
          and found.rank(@player, scale) == @rank(scale, found.move.region, found.move.option))
    }
  }
}

// Whether `kept` is the one of the two that ranks higher, or the earlier on a tie.
spec fn is_better_of(player: Player, earlier: BestMove?, later: BestMove, kept: BestMove) -> Bool {
  first = earlier else return kept == later
  (kept == first or kept == later) and every scale: Scale {
    if first.score.fits(scale) and later.score.fits(scale) {
      kept == if later.rank(player, scale) > first.rank(player, scale) { later } else { first }
    }
  }
}

proof fn Choice.adds_region(
  self,
  earlier: Choice,
  best: BestMove?,
  region: Int,
  found: BestMove,
  kept: BestMove,
) {
  require @refines(earlier), earlier.is_best(best, region), @is_best_in(found, region)
  require is_better_of(@player, best, found, kept)
  claim @is_best(kept, region + 1)

  @rank_is_true(best)
  @rank_is_true(found)
}

proof fn Choice.adds_move(
  self,
  earlier: Choice,
  best: BestMove?,
  leader: Int,
  found: BestMove,
  kept: BestMove,
) {
  require @refines(earlier),
    earlier.is_best_so_far(best, found.move.region, found.move.option, leader)
  require @offers(found), is_better_of(@player, best, found, kept)
  claim @is_best_so_far(kept, found.move.region, found.move.option + 1, leader)

  @rank_is_true(best)
}

proof fn Choice.skips_move(
  self,
  earlier: Choice,
  best: BestMove?,
  move: Move,
  leader: Int,
  assured: Dyadic,
  stop: Dyadic,
) {
  spec moves = @regions[move.region].moves(@player)

  require boards.has_move(@player, @regions, move.region, move.option),
    boards.has_move(@player, @regions, move.region, leader)
  require @refines(earlier), earlier.is_best_so_far(best, move.region, move.option, leader)
  require store.is_stop(assured, @player.opponent(), moves[leader]),
    store.is_stop(stop, @player, moves[move.option])
  require max(moves[leader].size(), moves[move.option].size()) <= @digits

  claim if assured.is_better(@player, stop) {
    @is_best_so_far(best, move.region, move.option + 1, leader)
  }

  good = @regions[move.region].moves(@player)[leader]
  poor = @regions[move.region].moves(@player)[move.option]
  @still_offers(earlier, best)
  games.reflexive(good)
  if assured.is_better(@player, stop) {
    prove every scale: Scale {
      if scale.digits > @digits {
        @rank(scale, move.region, move.option) < @rank(scale, move.region, leader)
      }
    } by {
      store.stop_is_score(assured, @player.opponent(), good, good, scale)
      store.stop_is_score(stop, @player, poor, poor, scale)
      scale.outclasses(@player, @regions, move.region, leader, move.option)
    }

    unfold earlier.is_best_so_far(best, move.region, move.option, leader)
  }
}

proof fn Choice.scores_move(self, found: BestMove, after: Game) {
  spec move = @regions[found.move.region].moves(@player)[found.move.option]

  require boards.has_move(@player, @regions, found.move.region, found.move.option)
  require equal(after, board(@regions.with_item_at(found.move.region, move))),
    after.size() <= @digits
  require store.is_stop(found.score, @player.opponent(), after)
  require found.wins == as_good(@player, after, Game {})

  claim @offers(found)

  Move { region, option } = found.move
  reached = board(@regions.with_item_at(region, @regions[region].moves(@player)[option]))
  games.substitute(after, reached, Game {})
  games.zero_decides(@player, reached)
  prove every scale: Scale {
    if scale.digits > @digits {
      found.score.is_count(scale, scale.score_after(@player, @regions, region, option))
    }
  } by {
    store.stop_is_score(found.score, @player.opponent(), after, reached, scale)
  }
}

proof fn Choice.wins_if_any_does(self, best: BestMove?) {
  require @is_best(best, @regions.size)
  claim (best is none) == every region in @regions { region.moves(@player).size == 0 }
  claim if best is some(found) {
    found.wins == boards.is_winning_move(@player, @regions, found.move.region, found.move.option)
      and found.wins == wins_moving_first(@player, board(@regions))
  }

  scale = Scale { digits: max(@digits + 1, 0) }
  unfold @is_best(best, @regions.size)

  if best is some(found) {
    scale.winning_ranks_higher(@player, @regions, found.move.region, found.move.option)
    if found.wins {
      boards.is_move_of_board(@player, @regions, found.move.region, found.move.option)
    } else {
      boards.loses_without_a_move(@player, @regions)
    }
  }
}
