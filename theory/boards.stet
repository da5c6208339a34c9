// A board is several regions side by side, where each turn is a move in one of them.
import ./games { Game, as_good, equal, negative, plus, wins_moving_first }

pub spec fn board(regions: [Game]) -> Game {
  last = regions.last() else return Game {}
  plus(board(regions[..regions.size - 1]), last)
}

// Adding up values that only equal the regions gives the same total.
pub proof fn adds_region(regions: [Game], at: Int, total: Game, value: Game, sum: Game) {
  require 0 <= at < regions.size, equal(total, board(regions[..at])), equal(value, regions[at])
  require equal(sum, plus(total, value))
  claim equal(sum, board(regions[..at + 1]))

  games.equal_sums(total, value, board(regions[..at]), regions[at])
  prove regions[..at + 1][..at] == regions[..at]
  games.equal_through(sum, plus(total, value), board(regions[..at + 1]))
}
