// Small boards with known answers, each of which is put through several calls.
import game_values { BestMove, Estimate, Move, Player, Table }
import ./written

test "a pair that adds up to 3/2, beside a region that isn't urgent" {
  var table = Table.new()
  board = written.board(edit table, [`{3|-1}`, `{0|*}`, `{5/2|-3/2}`])
  move = Move { region: 0, option: 0 }
  expect table.text(table.total(board)) == `{3/2|3/2*}`
  expect table.winning_move(board, :left) == move and table.winning_move(board, :right) is none
  expect table.best_move(board, :right)
    == BestMove { move, score: written.number("3/2"), wins: false }
}

test "two regions that cancel once their poor moves are removed, beside a star" {
  var table = Table.new()
  board = written.board(edit table, [`{-5,4|9,0}`, `{0|0}`, `{0|7,-4}`])
  (player, move) = (each(Player.all), Move { region: 0, option: 1 })
  expect table.text(table.total(board)) == "*"
  expect table.winning_move(board, player) == move
  expect table.best_move(board, player) == BestMove { move, score: written.number("0"), wins: true }
}

test "three equal switches, among a pair and a number" {
  var table = Table.new()
  board = written.board(edit table, [`{1|-1}`, `{-5,4|0}`, `{1|-1}`, `{0|7,-4}`, `{1|-1}`, `{|0}`])
  move = Move { region: 0, option: 0 }
  expect table.text(table.total(board)) == `{0|-2}`
  expect table.estimate(board)
    == Estimate { mean: written.number("-1"), margin: written.number("1"), most_urgent: 1 }
  expect table.best_move(board, :left) == BestMove { move, score: written.number("0"), wins: true }
  expect table.best_move(board, :right)
    == BestMove { move, score: written.number("-2"), wins: true }
}

test "switches that cancel but for a heap" {
  var table = Table.new()
  board = written.board(edit table, [`{2|-2}`, `{2*|-2*}`, `{2|-2}`, `{2*2|-2*2}`])
  zero = written.number("0")
  expect table.text(table.total(board)) == "*3"
  expect table.estimate(board) == Estimate { mean: zero, margin: zero, most_urgent: 0 }
}

test "copies of a region that cancel in fours, but not in pairs" {
  var table = Table.new()
  (copies, total, mean, margin) = each((4, "3", "3", "0"), (6, `{{11|5}|{4|-2}}`, "9/2", "19/4"))
  board = List.filled(copies, written.region(edit table, `{{9|2}|{-1|-7}}`))
  estimate = table.estimate(board)
  expect estimate.mean == written.number(mean) and estimate.margin == written.number(margin)
  expect table.text(table.total(board)) == total
}
