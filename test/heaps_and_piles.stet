// Explores games with very many moves, and adds up and plays the regions that they give.
import game_values { Move, Player, Table }
import ./support/checking { confirm, in_time }

fn a_million_moves() {
  var table = Table.new()
  region = table.explore(1_000_001, (n, _) => if n > 0 { [n - 1] } else { [] })
  confirm(table.as_heap(table.total([region])) == 1, "a game of a million moves")
}

fn pile_moves(pile: Int, player: Player) -> List<Int> {
  takes = if player is :left { [1, 3] } else { [1, 2] }
  takes.map(taken => pile - taken).filter(rest => rest >= 0)
}

// Its form is too deep for any call that recurses through it.
fn a_lone_pile() {
  var table = Table.new()
  board = [table.explore(700_000, pile_moves)]
  confirm(table.outcome(table.total(board)) == :right_wins, "a lone pile's outcome")
  confirm(table.winning_move(board, :left) is none, "Left's move in a lone pile")
  move = Move { region: 0, option: 0 }
  confirm(table.winning_move(board, :right) == move, "Right's move in a lone pile")
}

fn large_heaps() {
  var table = Table.new()
  regions = [1000, 999, 500].map(size => table.explore(size, (n, _) => List.filled_by(n, i => i)))
  move = table.winning_move(regions, :left)
  confirm(move == Move { region: 0, option: 999 ^ 500 }, "the move among large heaps")
  confirm(table.best_move(regions, :left)?.move == move, "the best move among large heaps")
}

// Left can also move to position -1, which is worth -1.
fn heap_moves(size: Int, player: Player) -> List<Int> {
  if size < 0 {
    return if player is :left { [] } else { [0] }
  }

  smaller = List.filled_by(size, i => i)
  if size > 0 and player is :left { smaller + [-1] } else { smaller }
}

// A Hackenbush stalk whose lowest edge is blue, and the rest green.
fn stalk_moves(height: Int, player: Player) -> List<Int> {
  List.filled_by(height, i => i).filter(rest => rest > 0 or player is :left)
}

fn explored_text(start: Int, moves: fn(Int, Player) -> List<Int>) -> Text {
  var table = Table.new()
  region = table.explore(start, moves)
  value = table.total([region])
  table.text(value)
}

fn heaps_with_uneven_moves() {
  heap = in_time(5s, "a heap with a useless move", () => explored_text(2000, heap_moves))
  confirm(heap == "*2000", "a heap with a useless move")
  stalk = in_time(2s, "a stalk with a blue edge", () => explored_text(1000, stalk_moves))
  confirm(stalk == "1*999", "a stalk with a blue edge")
}

fn main() {
  a_million_moves()
  in_time(10s, "a lone pile", () => a_lone_pile())
  large_heaps()
  heaps_with_uneven_moves()
}
