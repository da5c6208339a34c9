// Why a pair of regions can be crossed off a board, and their sum set aside.
import ./boards { board }
import ./games { Game, equal, plus }

// Whether the regions that are kept, and what's been set aside, are worth those that were seen.
pub spec fn account_for(kept: [Game], settled: Game, seen: [Game]) -> Bool {
  opaque

  equal(plus(board(kept), settled), board(seen))
}

pub proof fn keeps(kept: [Game], settled: Game, seen: [Game], game: Game) {
  require account_for(kept, settled, seen)
  claim account_for(kept + [game], settled, seen + [game])

  front = board(kept)
  games.swaps(front, game, settled)
  games.reflexive(game)
  games.equal_sums(plus(front, settled), game, board(seen), game)
  games.equal_through(
    plus(plus(front, game), settled),
    plus(plus(front, settled), game),
    plus(board(seen), game),
  )
}

pub proof fn crosses_off(
  kept: [Game],
  so_far: Game,
  seen: [Game],
  game: Game,
  partner: Int,
  pair: Game,
  settled: Game,
) {
  require account_for(kept, so_far, seen), 0 <= partner < kept.size
  require equal(plus(kept[partner], game), pair), equal(plus(pair, so_far), settled)
  claim account_for(kept.with_item_at(partner, Game {}), settled, seen + [game])

  (rest, other) = (board(kept.with_item_at(partner, Game {})), kept[partner])
  games.reflexive(rest)
  games.reflexive(game)
  games.reflexive(so_far)

  // kept + game = (rest + other) + game = rest + pair.
  takes_out(kept, partner)
  games.equal_sums(board(kept), game, plus(rest, other), game)
  games.associates(rest, other, game)
  games.equal_sums(rest, plus(other, game), rest, pair)
  games.equal_through(plus(board(kept), game), plus(rest, plus(other, game)), plus(rest, pair))

  // So (kept + game) + so_far = rest + (pair + so_far) = rest + settled.
  whole = plus(plus(board(kept), game), so_far)
  games.equal_sums(plus(board(kept), game), so_far, plus(rest, pair), so_far)
  games.associates(rest, pair, so_far)
  games.equal_sums(rest, plus(pair, so_far), rest, settled)
  games.equal_through(whole, plus(rest, plus(pair, so_far)), plus(rest, settled))
  keeps(kept, so_far, seen, game)
  games.equal_through(plus(rest, settled), whole, board(seen + [game]))
}

proof fn takes_out(regions: [Game], at: Int) {
  require 0 <= at < regions.size

  spec rest = board(regions.with_item_at(at, Game {}))
  claim equal(board(regions), plus(rest, regions[at]))

  (game, others) = (regions[at], board(regions.without(at)))
  boards.splits(regions, at, Game {})
  games.zero_adds_nothing(others)
  games.reflexive(game)
  boards.others_plus_one(regions, at, game, board(regions))
  games.equal_sums(others, game, rest, game)
  games.equal_through(board(regions), plus(others, game), plus(rest, game))
}
