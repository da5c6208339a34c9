// Times totals and moves on boards whose regions cancel in pairs, wherever those are listed.
import game_values { BestMove, Dyadic, Move, Player, Region, Table }
import random
import ./support/checking { confirm, in_time }
import ./support/making { switch }

// Each call gets its own copy of the table, so that none gains by another's work.
fn confirm_quickly(table: Table, what: Str, is_right: fn(edit Table) -> Bool) {
  var own = copy table
  confirm(in_time(1s, what, () => is_right(edit own)), what)
}

fn confirm_cancels(table: Table, board: [Region]) {
  confirm_quickly(table, "a total that cancels", (edit own) => own.total(board) == own.zero())
  confirm_quickly(table, "a sum that cancels", (edit own) => {
    values = board.map(region => own.total([region]))
    own.sum(values) == own.zero()
  })

  for player in Player.all {
    confirm_quickly(table, "no winning move", (edit own) => own.winning_move(board, player) is none)
  }
}

fn mirrored_switches() {
  var table = Table.new()
  var board = List.filled_by(100, i => switch(edit table, 1 + i % 50, -1 - i % 50))
  confirm_cancels(table, board)

  board.push(switch(edit table, 0, 0))
  confirm_quickly(table, "a total of a star", (edit own) => own.total(board) == own.heap(1))
  move = Move { region: 0, option: 0 }
  best = BestMove { move, score: Dyadic.from_int(0), wins: true }
  for player in Player.all {
    confirm_quickly(table, "a winning move", (edit own) => own.winning_move(board, player) == move)
    confirm_quickly(table, "a best move", (edit own) => own.best_move(board, player) == best)
  }
}

fn mirrored_switches_of_switches() {
  var table = Table.new(), rng = random.new(1)
  half = List.filled_by(12, i => Region {
    left: [table.total([switch(edit table, 9 + 3 * i, 2 + i)])],
    right: [table.total([switch(edit table, -1 - i, -7 - 2 * i)])],
  })

  var board = half + half.map(region => {
    Region { left: [table.negate(region.right[0])], right: [table.negate(region.left[0])] }
  })

  for _ in 0..20 {
    confirm_cancels(table, board)
    rng.shuffle(edit board)
  }
}

fn main() {
  mirrored_switches()
  mirrored_switches_of_switches()
}
