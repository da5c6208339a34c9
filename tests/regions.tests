import game_values { Player, Region, Repeats, Table }
import random
import ./model

fn take_up_to(most: Int, counters: Int) -> List<Int> {
  List.filled_by(min(most, counters), taken => counters - taken - 1)
}

test "a region has the value of each move, in the order given" {
  var table = Table.new()
  region = table.explore(3, (n, player) => if player is :left { take_up_to(3, n) } else { [] })
  expect region == Region { left: [2, 1, 0].map(n => table.integer(n)), right: [] }
  expect table.total([region, region]) == table.integer(6)
}

test "taking up to three counters is a heap of the remainder by four" {
  var table = Table.new()
  counters = each(0..10)
  region = table.explore(counters, (n, _) => take_up_to(3, n))
  expect table.as_heap(table.total([region])) == counters % 4
}

test "exploring agrees with giving every position by hand" (seed: u64) {
  var table = Table.new(), rng = random.new(seed)
  tree = model.random_tree(edit rng, 6)
  region = model.explore(edit table, tree)
  expect region.left == tree.left.map(move => model.value_of(edit table, move))
  expect region.right == tree.right.map(move => model.value_of(edit table, move))
}

// In Kayles, a move knocks down one pin or two that are side by side.
fn kayles(pins: Int) -> List<List<Int>> {
  var moves = List<List<Int>>()
  for hit in 1..=2 {
    for before in 0..=pins - hit { moves.push([before, pins - hit - before].filter(n => n > 0)) }
  }

  moves
}

// The heaps are from Winning Ways, and are A002186 in the OEIS.
test "a move can split a region into parts" {
  var table = Table.new()
  heaps = [0, 1, 2, 3, 1, 4, 3, 2, 1, 4, 2, 6, 4, 1, 2, 7, 1, 4, 3, 2, 1, 4, 6, 7, 4, 1, 2, 8]
  for pins, heap in heaps {
    region = table.explore_parts(pins, (n, _) => kayles(n))
    expect table.as_heap(table.total([region])) == heap
  }
}

test "the rules are asked once for each player in each position" {
  var table = Table.new(), asked = List<(Int, Player)>()
  _ = table.explore(20, (n, player) => {
    asked.push((n, player))
    take_up_to(3, n)
  })

  expect asked.size == 42 and Set.of(asked).size == 42
}

test "a part is asked about once in each call, however many moves leave it" {
  var table = Table.new()
  for _ in 0..2 {
    var asked = List<(Int, Player)>()
    _ = table.explore_parts(9, (n, player) => {
      asked.push((n, player))
      kayles(n)
    })

    expect asked.size == 18 and Set.of(asked).size == 18
  }
}

test "a game that can repeat a position is refused" {
  var table = Table.new()
  expect table.explore(0, (n, _) => [n]) fails Repeats { position: 0 }
  expect table.explore(9, (n, _) => [(n + 1) % 3]) fails Repeats { position: 1 }

  // Right may move twice running here, if Left answers in another region.
  expect table.explore(0, (n, player) => if player is :right {
    [1 - n]
  } else {
    []
  }) fails Repeats { position: 0 }
}

test "a refusal says why" {
  expect "{Repeats { position: 0 }}" == "a position can be repeated, so the game need never end"
}

data TooFar {}

test "the rules can stop an endless search by failing" {
  var table = Table.new()
  expect table.explore(0, (n, _) => if n < 100 { [n + 1] } else { fail TooFar {} }) fails TooFar {}
}

test "a Repeats that the rules fail with is passed on as it is" {
  var table = Table.new(), other = Table.new()
  expect table.explore(0, (_, _) => {
    _ = other.explore(77, (n, _) => [n])
    List<Int>()
  }) fails Repeats { position: 77 }
}

test "a game can last longer than the call stack is deep" {
  var table = Table.new()
  region = table.explore(100_001, (n, _) => take_up_to(1, n))
  expect table.as_heap(table.total([region])) == 1
}

test "a large heap is recognized when the players list its moves in opposite orders" {
  var table = Table.new()
  region = table.explore(1000, (n, player) => {
    if player is :left { take_up_to(n, n) } else { take_up_to(n, n).reversed() }
  })

  expect table.as_heap(table.total([region])) == 1000
}
