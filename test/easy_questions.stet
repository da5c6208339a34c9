// Times questions that have simple answers, however large they are.
import big
import game_values { BestMove, Dyadic, Estimate, Move, Player, Region, Table, Value }
import random
import ./support/making { fraction, switch }

fn confirm(is_right: Bool, what: Str) {
  if not is_right { panic("wrong: {what}") }
}

fn in_time<T, E>(limit: Duration, what: Str, job: fn() -> T fails E) -> T fails E {
  start = Clock.monotonic()
  answer = job()
  taken = Clock.monotonic() - start
  if taken >= limit { panic("slow: {what} took {taken}") }
  answer
}

fn pile_moves(pile: Int, player: Player) -> List<Int> {
  takes = if player is :left { [1, 3] } else { [1, 2] }
  takes.map(taken => pile - taken).filter(rest => rest >= 0)
}

// Its form is too deep for any call that recurses through it.
fn a_lone_pile() {
  var table = Table.new()
  board = [table.explore(700_000, pile_moves)]
  confirm(table.outcome(table.total(board)) == :right_wins, "a lone pile's outcome")
  confirm(table.winning_move(board, :left) is none, "Left's move in a lone pile")
  move = Move { region: 0, option: 0 }
  confirm(table.winning_move(board, :right) == move, "Right's move in a lone pile")
}

// Left can also move to position -1, which is worth -1.
fn heap_moves(size: Int, player: Player) -> List<Int> {
  if size < 0 {
    return if player is :left { [] } else { [0] }
  }

  smaller = List.filled_by(size, i => i)
  if size > 0 and player is :left { smaller + [-1] } else { smaller }
}

// A Hackenbush stalk whose lowest edge is blue, and the rest green.
fn stalk_moves(height: Int, player: Player) -> List<Int> {
  List.filled_by(height, i => i).filter(rest => rest > 0 or player is :left)
}

fn explored_text(start: Int, moves: fn(Int, Player) -> List<Int>) -> Text {
  var table = Table.new()
  region = table.explore(start, moves)
  value = table.total([region])
  table.text(value)
}

fn heaps_with_uneven_moves() {
  heap = in_time(5s, "a heap with a useless move", () => explored_text(2000, heap_moves))
  confirm(heap == "*2000", "a heap with a useless move")
  stalk = in_time(2s, "a stalk with a blue edge", () => explored_text(1000, stalk_moves))
  confirm(stalk == "1*999", "a stalk with a blue edge")
}

// The players take turns to threaten, and each threat is greater than the one inside it.
fn zigzag(edit table: Table, depth: Int) -> Value {
  var value = table.zero()
  for i in 1..=depth {
    value = if i % 2 == 1 {
      table.value_of([value], [table.integer(-(3 * i + 1) / 2)])
    } else {
      table.value_of([table.integer(3 * i / 2)], [value])
    }
  }

  value
}

fn sums_with_a_deep_form() {
  for (count, heap) in [(1, 0), (200_000, 0), (-200_000, 0), (0, 1)] {
    var table = Table.new()
    form = zigzag(edit table, 100_000)
    added = table.add(table.number(fraction(count, 2)), table.heap(heap))
    what = "a deep form plus {table.text(added)}"
    sum = in_time(5s, what, () => table.add(form, added))
    confirm(table.mean(sum) == fraction(100_000 + count, 2), "the mean of {what}")
    confirm(table.temperature(sum) == Dyadic.from_int(100_000), "the temperature of {what}")
    confirm(table.stop(sum, :left) == fraction(300_000 + count, 2), "Left's stop of {what}")
    confirm(table.stop(sum, :right) == fraction(count, 2), "Right's stop of {what}")
  }
}

fn estimate_beside_a_pair(edit table: Table, regions: [Region]) -> Estimate {
  board = regions + List.filled(2, switch(edit table, 1000, -1000))
  in_time(1s, "an estimate beside a pair", () => table.estimate(board))
}

fn regions_over_a_large_heap() {
  var table = Table.new()
  low = table.value_of([table.zero()], [table.heap(1000)])
  regions = List.filled_by(998, i => Region { left: [table.integer(i + 1)], right: [low] })
  expected = Estimate { mean: fraction(498_501, 2), margin: Dyadic.from_int(499), most_urgent: 998 }
  confirm(estimate_beside_a_pair(edit table, regions) == expected, "regions over a large heap")
}

fn corridors() {
  var table = Table.new(), regions = List<Region>()
  for i in 0..998 {
    regions.push(Region { left: [table.integer(i)], right: [table.total(regions.last_items(1))] })
  }

  tiny = Dyadic.new(big.Integer.from_int(1), 997)
  (mean, margin) = (Dyadic.from_int(496_507).subtract(tiny), Dyadic.from_int(1).subtract(tiny))
  expected = Estimate { mean, margin, most_urgent: 998 }
  confirm(estimate_beside_a_pair(edit table, regions) == expected, "corridors")
}

// Each call gets its own copy of the table, so that none gains by another's work.
fn confirm_quickly(table: Table, what: Str, is_right: fn(edit Table) -> Bool) {
  var own = copy table
  confirm(in_time(1s, what, () => is_right(edit own)), what)
}

fn confirm_cancels(table: Table, board: [Region]) {
  confirm_quickly(table, "a total that cancels", (edit own) => own.total(board) == own.zero())
  confirm_quickly(table, "a sum that cancels", (edit own) => {
    values = board.map(region => own.total([region]))
    own.sum(values) == own.zero()
  })

  for player in Player.all {
    confirm_quickly(table, "no winning move", (edit own) => own.winning_move(board, player) is none)
  }
}

fn mirrored_switches() {
  var table = Table.new()
  var board = List.filled_by(100, i => switch(edit table, 1 + i % 50, -1 - i % 50))
  confirm_cancels(table, board)

  board.push(switch(edit table, 0, 0))
  confirm_quickly(table, "a total of a star", (edit own) => own.total(board) == own.heap(1))
  move = Move { region: 0, option: 0 }
  best = BestMove { move, score: Dyadic.from_int(0), wins: true }
  for player in Player.all {
    confirm_quickly(table, "a winning move", (edit own) => own.winning_move(board, player) == move)
    confirm_quickly(table, "a best move", (edit own) => own.best_move(board, player) == best)
  }
}

fn mirrored_switches_of_switches() {
  var table = Table.new(), rng = random.new(1)
  half = List.filled_by(12, i => Region {
    left: [table.total([switch(edit table, 9 + 3 * i, 2 + i)])],
    right: [table.total([switch(edit table, -1 - i, -7 - 2 * i)])],
  })

  var board = half + half.map(region => {
    Region { left: [table.negate(region.right[0])], right: [table.negate(region.left[0])] }
  })

  for _ in 0..20 {
    confirm_cancels(table, board)
    rng.shuffle(edit board)
  }
}

fn main() {
  mirrored_switches()
  mirrored_switches_of_switches()
  regions_over_a_large_heap()
  corridors()
  in_time(10s, "a lone pile", () => a_lone_pile())
  heaps_with_uneven_moves()
  sums_with_a_deep_form()
}
