// Times questions that have simple answers, however large they are.
import game_values { Move, Player, Region, Table }

fn confirm(is_right: Bool, what: Str) {
  if not is_right { panic("wrong: {what}") }
}

fn in_time<T, E>(limit: Duration, what: Str, job: fn() -> T fails E) -> T fails E {
  start = Clock.monotonic()
  answer = job()
  taken = Clock.monotonic() - start
  if taken >= limit { panic("slow: {what} took {taken}") }
  answer
}

fn pile_moves(pile: Int, player: Player) -> List<Int> {
  takes = if player is :left { [1, 3] } else { [1, 2] }
  takes.map(taken => pile - taken).filter(rest => rest >= 0)
}

// Its form is too deep for any call that recurses through it.
fn a_lone_pile() {
  var table = Table.new()
  board = [table.explore(700_000, pile_moves)]
  confirm(table.outcome(table.total(board)) == :right_wins, "a lone pile's outcome")
  confirm(table.winning_move(board, :left) is none, "Left's move in a lone pile")
  move = Move { region: 0, option: 0 }
  confirm(table.winning_move(board, :right) == move, "Right's move in a lone pile")
}

fn main() { in_time(10s, "a lone pile", () => a_lone_pile()) }
