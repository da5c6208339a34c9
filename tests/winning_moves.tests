import game_values { Move, Player, Region, Table }
import random
import ./model { Tree }

// The first move after which the opponent loses, found by trying every line of play.
fn first_winning_move(board: [Tree], player: Player) -> Move? {
  for region, tree in board {
    for option, move in tree.moves(player) {
      var after = copy board
      after[region] = move
      if not model.wins_moving_first(player.opponent(), after) { return Move { region, option } }
    }
  }

  none
}

fn nim_heap(edit table: Table, size: Int) -> Region {
  table.explore(size, (n, _) => List.filled_by(n, left => left))
}

test "the recommended move is the first that wins against every line of play" (seed: u64) {
  var table = Table.new(), rng = random.new(seed)
  board = List.filled_by(1 + rng.below(3), _ => model.random_tree(edit rng, 4))
  regions = board.map(tree => model.explore(edit table, tree))
  for player in Player.all {
    expect table.winning_move(regions, player) == first_winning_move(board, player)
  }
}

test "following the advice wins the game, however the opponent plays" (seed: u64) {
  var table = Table.new(), rng = random.new(seed)
  var board = List.filled_by(5, _ => model.random_tree(edit rng, 4))
  advised = Player.all[rng.below(2)]
  if table.winning_move(board.map(tree => model.explore(edit table, tree)), advised) is none {
    return
  }

  loop {
    regions = board.map(tree => model.explore(edit table, tree))
    advice = table.winning_move(regions, advised) else panic("the advice led to a lost position")
    board[advice.region] = board[advice.region].moves(advised)[advice.option]

    var replies = List<(Int, Tree)>()
    for at, tree in board {
      replies.extend(tree.moves(advised.opponent()).map(move => (at, move)))
    }

    (at, reply) = rng.choice(replies) else return
    board[at] = reply
  }
}

test "in Nim with heaps of 3, 4 and 5, the winning move leaves one of the three" {
  var table = Table.new()
  regions = [3, 4, 5].map(size => nim_heap(edit table, size))
  expect table.winning_move(regions, each(Player.all)) == Move { region: 0, option: 1 }
}

test "nothing is recommended on a lost board or an empty one" {
  var table = Table.new()
  player = each(Player.all)
  expect table.winning_move([1, 2, 3].map(size => nim_heap(edit table, size)), player) is none
  expect table.winning_move([], player) is none
  expect table.winning_move([Region { left: [], right: [] }], player) is none
}

test "a move is one that was listed, even if the standard form doesn't have it" {
  var table = Table.new()

  // This region equals 1, whose standard move is to 0.
  one_star = table.add(table.integer(1), table.heap(1))
  region = Region { left: [table.integer(-5), one_star], right: [one_star] }
  expect table.total([region]) == table.integer(1)
  expect table.winning_move([region], :left) == Move { region: 0, option: 1 }
}

test "a move is found in a region that lasts a thousand moves" {
  var table = Table.new()

  // Left can stop and take n spare moves, or Right can cut that prize to n - 1.
  var rest = table.zero()
  for prize in 1..1000 { rest = table.value_of([table.integer(prize)], [rest]) }
  region = Region { left: [table.integer(1000)], right: [rest] }
  expect table.winning_move([region], :left) == Move { region: 0, option: 0 }
}
