import game_values { BestMove, Move, Player, Region, Table }
import random
import ./measures_model
import ./model
import ./written

fn best_move(board: [Str], player: Player) -> BestMove? {
  var table = Table.new()
  regions = written.board(edit table, board)
  table.best_move(regions, player)
}

fn winning_move(board: [Str], player: Player) -> Move? {
  var table = Table.new()
  regions = written.board(edit table, board)
  table.winning_move(regions, player)
}

fn scoring(score: Str, region: Size, option: Size, wins: Bool) -> BestMove {
  BestMove { move: Move { region, option }, score: written.number(score), wins }
}

test "the best move needn't be in the most urgent region" {
  board = [`{0|1}`, `{3|-1}`, `{{10|1}|0}`, `{1|-3}`]
  expect best_move(board, :left) == scoring("3/2", region: 1, option: 0, wins: true)
  expect best_move(board, :right) == scoring("1/2", region: 2, option: 0, wins: false)
}

test "a player who can't win is still advised" {
  board = [`{1|-1}`, `{3|-3}`, `{|-4}`]
  expect winning_move(board, :left) is none
  expect best_move(board, :left) == scoring("-3", region: 1, option: 0, wins: false)
  expect best_move(board, :right) == scoring("-7", region: 1, option: 0, wins: true)
}

test "among equal scores a winning move comes first, and then the first listed" {
  expect best_move([`{*,0|-1}`], :left) == scoring("0", region: 0, option: 1, wins: true)
  expect best_move([`{0|0}`, `{0,*|0,*}`], :right) == scoring("0", region: 1, option: 1, wins: true)

  // The second move is better, but not by any number.
  expect best_move([`{0,{0|*}|-1}`], :left) == scoring("0", region: 0, option: 0, wins: true)
}

test "moves in a number count, and the best needn't be the first that wins" {
  expect best_move([`{1,5|}`], :left) == scoring("5", region: 0, option: 1, wins: true)
  expect winning_move([`{1,5|}`], :left) == Move { region: 0, option: 0 }
}

test "a player who has no move has no best move" {
  expect best_move([`{1,5|}`], :right) is none
  expect best_move([], each(Player.all)) is none
}

// Adds up the whole board afresh after each move.
fn slow_best_move(edit table: Table, regions: [Region], player: Player) -> BestMove? {
  var moves = List<BestMove>()
  for at, region in regions {
    for option, reached in region.options(player) {
      var values = regions.map(other => table.total([other]))
      values[at] = reached
      after = table.sum(values)
      score = measures_model.stop(edit table, after, player.opponent())
      wins = (table.outcome(after), player) is (:second_player_wins, _)
        | (:left_wins, :left)
        | (:right_wins, :right)
      moves.push(BestMove { move: Move { region: at, option }, score, wins })
    }
  }

  moves.sort_by(move => not move.wins)
  moves.sort_with((a, b) => a.score.compare(b.score) == if player is :left { 1 } else { -1 })
  moves.first()
}

test "the best move has the best score, and wins if any move does" (seed: u64) {
  set_time_limit(120s)
  var table = Table.new(), rng = random.new(seed)
  regions = List.filled_by(rng.below(6), _ => measures_model.random_region(edit table, edit rng, 3))
  for player in Player.all {
    best = table.best_move(regions, player)
    expect best == slow_best_move(edit table, regions, player)
    expect (best?.wins == true) == (table.winning_move(regions, player) is not none)
  }
}

test "the best move is said to win exactly when it wins against every line of play" (seed: u64) {
  var table = Table.new(), rng = random.new(seed)
  board = List.filled_by(1 + rng.below(3), _ => model.random_tree(edit rng, 4))
  regions = board.map(tree => model.explore(edit table, tree))
  for player in Player.all {
    best = table.best_move(regions, player) else {
      expect board.all(tree => tree.moves(player).is_empty())
      continue
    }

    var after = copy board
    after[best.move.region] = board[best.move.region].moves(player)[best.move.option]
    expect best.wins == not model.wins_moving_first(player.opponent(), after)
    expect best.wins == model.wins_moving_first(player, board)
  }
}
