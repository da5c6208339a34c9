// A board is several regions side by side, where each turn is a move in one of them.
import ../core/player { Player }
import ./composing { are_equal }
import ./games { Game, as_good, equal, negative, plus, wins_moving_first }

pub spec fn board(regions: [Game]) -> Game {
  last = regions.last() else return Game {}
  plus(board(regions[..regions.size - 1]), last)
}

// Whether the opponent loses against best play, once the player has made this move in this region.
pub spec fn is_winning_move(player: Player, regions: [Game], region: Int, option: Int) -> Bool {
  opaque

  move = regions.get(region)?.moves(player).get(option) else return false
  not wins_moving_first(player.opponent(), board(regions.with_item_at(region, move)))
}

// Adding up values that only equal the regions gives the same total.
pub proof fn adds_region(regions: [Game], at: Int, total: Game, value: Game, sum: Game) {
  require 0 <= at < regions.size, equal(total, board(regions[..at])), equal(value, regions[at])
  require equal(sum, plus(total, value))
  claim equal(sum, board(regions[..at + 1]))

  games.equal_sums(total, value, board(regions[..at]), regions[at])
}

// A board is any one of its regions plus all the others.
pub proof fn splits(regions: [Game], at: Int, game: Game) {
  require 0 <= at < regions.size
  decreases regions.size
  claim equal(board(regions.with_item_at(at, game)), plus(game, board(regions.without(at))))

  end = regions.size - 1
  (front, last) = (regions[..end], regions[end])
  if at == end {
    games.commutes(board(front), game)
  } else {
    splits(front, at, game)
    games.reflexive(last)
    games.equal_sums(
      board(front.with_item_at(at, game)),
      last,
      plus(game, board(front.without(at))),
      last,
    )
    games.associates(game, board(front.without(at)), last)
  }
}

// Whether `needed` is the negative of all the regions but one.
pub spec fn offsets_the_others(needed: Game, regions: [Game], at: Int) -> Bool {
  0 <= at < regions.size and equal(plus(needed, board(regions.without(at))), Game {})
}

// A board's total is the other regions plus the value of any one.
pub proof fn others_plus_one(regions: [Game], at: Int, value: Game, total: Game) {
  require 0 <= at < regions.size, equal(value, regions[at]), equal(total, board(regions))
  claim equal(total, plus(board(regions.without(at)), value))

  others = board(regions.without(at))
  splits(regions, at, regions[at])
  prove regions.with_item_at(at, regions[at]) == regions
  games.reflexive(others)
  games.equal_sums(regions[at], others, value, others)
  games.commutes(value, others)
  games.equal_through(total, board(regions), plus(regions[at], others))
  games.equal_through(total, plus(regions[at], others), plus(value, others))
  games.equal_through(total, plus(value, others), plus(others, value))
}

pub proof fn difference_is_the_others(
  regions: [Game],
  at: Int,
  value: Game,
  total: Game,
  rest: Game,
) {
  require 0 <= at < regions.size, equal(value, regions[at]), equal(total, board(regions))
  require equal(plus(rest, value), total)
  claim equal(rest, board(regions.without(at)))

  others = board(regions.without(at))
  others_plus_one(regions, at, value, total)
  games.equal_through(plus(rest, value), total, plus(others, value))
  games.cancels(:left, rest, others, value)
  games.cancels(:right, rest, others, value)
}

pub proof fn difference_offsets(regions: [Game], at: Int, value: Game, total: Game, needed: Game) {
  require 0 <= at < regions.size, equal(value, regions[at]), equal(total, board(regions))
  require equal(plus(needed, total), value)
  claim offsets_the_others(needed, regions, at)

  others = board(regions.without(at))
  others_plus_one(regions, at, value, total)

  // (needed + others) + value = needed + total = 0 + value.
  games.reflexive(needed)
  games.equal_sums(needed, plus(others, value), needed, total)
  games.associates(needed, others, value)
  games.equal_through(plus(plus(needed, others), value), plus(needed, total), value)
  games.zero_adds_nothing(value)
  games.cancels(:left, plus(needed, others), Game {}, value)
  games.cancels(:right, plus(needed, others), Game {}, value)
}

// A move wins exactly when it makes up for all the other regions.
pub proof fn judges_move(player: Player, regions: [Game], region: Int, option: Int, needed: Game) {
  require offsets_the_others(needed, regions, region),
    0 <= option < regions[region].moves(player).size

  spec move = regions[region].moves(player)[option]
  claim is_winning_move(player, regions, region, option) == as_good(player, move, needed)

  (rest, after) = (board(regions.without(region)), board(regions.with_item_at(region, move)))
  splits(regions, region, move)
  games.cancels(player, move, needed, rest)
  games.substitute(plus(needed, rest), Game {}, plus(move, rest))
  games.substitute(after, plus(move, rest), Game {})
  games.zero_decides(player, after)
}

// A move plus all the other regions is the whole board after that move.
pub proof fn board_after_move(regions: [Game], at: Int, move: Game, rest: Game, after: Game) {
  require 0 <= at < regions.size, equal(rest, board(regions.without(at)))
  require equal(after, plus(move, rest))
  claim equal(after, board(regions.with_item_at(at, move)))

  others = board(regions.without(at))
  games.reflexive(move)
  games.equal_sums(move, rest, move, others)
  splits(regions, at, move)
  games.equal_through(after, plus(move, rest), plus(move, others))
  games.equal_through(after, plus(move, others), board(regions.with_item_at(at, move)))
}

pub spec fn has_move(player: Player, regions: [Game], region: Int, option: Int) -> Bool {
  0 <= region < regions.size and 0 <= option < regions[region].moves(player).size
}

pub proof fn is_move_of_board(player: Player, regions: [Game], region: Int, option: Int) {
  require has_move(player, regions, region, option)
  decreases regions.size

  spec after = board(regions.with_item_at(region, regions[region].moves(player)[option]))
  claim board(regions).moves(player).has(after) and after.size() < board(regions).size()

  end = regions.size - 1
  front = regions[..end]
  move = regions[region].moves(player)[option]
  games.moves_of_sum(player, board(front), regions[end])
  prove regions.with_item_at(region, move)[..end]
    == if region < end { front.with_item_at(region, move) } else { front }
  if region < end {
    is_move_of_board(player, front, region, option)
  } else {
    prove board(regions).moves(player)[board(front).moves(player).size + option]
      == plus(board(front), move)
  }
}

pub spec fn has_winning_move(player: Player, regions: [Game], region: Int) -> Bool {
  0 <= region < regions.size and any option in 0..regions[region].moves(player).size {
    is_winning_move(player, regions, region, option)
  }
}

// A player who has no winning move in any region loses the board.
pub proof fn loses_without_a_move(player: Player, regions: [Game]) {
  require every region in 0..regions.size { not has_winning_move(player, regions, region) }
  claim not wins_moving_first(player, board(regions))

  prove every at, after in board(regions).moves(player) {
    wins_moving_first(player.opponent(), after)
  } by {
    (region, option) = located(player, regions, at)
    prove not has_winning_move(player, regions, region)
    unfold is_winning_move(player, regions, region, option)
  }
}

// The region and the option that make one of the board's moves.
pub spec fn located(player: Player, regions: [Game], at: Int) -> (Int, Int) {
  require 0 <= at < board(regions).moves(player).size
  decreases regions.size
  claim 0 <= result.0 < regions.size and 0 <= result.1 < regions[result.0].moves(player).size
  claim board(regions).moves(player)[at]
    == board(regions.with_item_at(result.0, regions[result.0].moves(player)[result.1]))

  end = regions.size - 1
  front = regions[..end]
  proof games.moves_of_sum(player, board(front), regions[end])
  in_front = board(front).moves(player).size
  (region, option) = if at < in_front { located(player, front, at) } else { (end, at - in_front) }
  move = regions[region].moves(player)[option]
  prove regions.with_item_at(region, move)[..end]
    == if region < end { front.with_item_at(region, move) } else { front }
  (region, option)
}

// Boards are equal if their regions are.
pub proof fn equal_boards(a: [Game], b: [Game]) {
  require are_equal(a, b)
  decreases a.size
  claim equal(board(a), board(b))

  if a.size > 0 {
    end = a.size - 1
    equal_boards(a[..end], b[..end])
    games.equal_sums(board(a[..end]), a[end], board(b[..end]), b[end])
  }
}

pub proof fn one_region(game: Game) {
  claim board([game]) == game

  games.zero_adds_nothing(game)
}

pub proof fn two_regions(a: Game, b: Game) {
  claim board([a, b]) == plus(a, b)

  one_region(a)
}

pub proof fn holds_its_regions(regions: [Game]) {
  decreases regions.size
  claim every region in regions { region.size() <= board(regions).size() }

  if regions.last() is some(last) {
    front = regions[..regions.size - 1]
    holds_its_regions(front)
    games.sum_is_larger(board(front), last)
  }
}

// Whether the two boards have the same moves in the same order, or moves that equal them.
pub spec fn have_equal_moves(a: [Game], b: [Game]) -> Bool {
  a.size == b.size and every at, region in a {
    are_equal(region.left, b[at].left) and are_equal(region.right, b[at].right)
  }
}

pub proof fn equal_regions(a: [Game], b: [Game]) {
  require have_equal_moves(a, b)
  claim are_equal(a, b)

  // Games with equal moves are equal.
  prove every at, game in a { equal(game, b[at]) } by { composing.equal_if_moves_are(game, b[at]) }
}

// Such boards have the same winner, and the same winning moves.
pub proof fn play_alike(player: Player, a: [Game], b: [Game], region: Int, option: Int) {
  require have_equal_moves(a, b)
  claim wins_moving_first(player, board(a)) == wins_moving_first(player, board(b))
  claim is_winning_move(player, a, region, option) == is_winning_move(player, b, region, option)

  equal_regions(a, b)

  // The boards are equal now, and again after the move.
  same_winner(player, a, b)
  if 0 <= region < a.size and 0 <= option < a[region].moves(player).size {
    same_winner(
      player.opponent(),
      a.with_item_at(region, a[region].moves(player)[option]),
      b.with_item_at(region, b[region].moves(player)[option]),
    )
  }
}

proof fn same_winner(player: Player, a: [Game], b: [Game]) {
  require are_equal(a, b)
  claim wins_moving_first(player, board(a)) == wins_moving_first(player, board(b))

  equal_boards(a, b)
  games.substitute(board(a), board(b), Game {})
  games.zero_decides(player.opponent(), board(a))
  games.zero_decides(player.opponent(), board(b))
}
