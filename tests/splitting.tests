// Explores games with random rules, whose moves leave any number of parts, and judges the answers
// by playing those rules out.
import game_values { Move, Player, Region, Repeats, Table }
import random
import ./model { Tree }

// The parts that each move leaves, for each position and player.
type Rules = Map<(Int, Player), List<List<Int>>>

// Position n is a pile of n counters. A move takes at least one, and may split up the rest.
fn random_rules(edit rng: random.Rng, largest: Int) -> Rules {
  var rules = Rules()
  for pile in 0..=largest {
    for player in Player.all {
      count = if pile == 0 { 0 } else { rng.below(4) }
      rules[(pile, player)] = List.filled_by(count, _ => random_parts(edit rng, pile - 1))
    }
  }

  rules
}

fn random_parts(edit rng: random.Rng, counters: Int) -> List<Int> {
  var parts = List.filled(rng.below(6), 0)
  if parts.is_empty() { return parts }
  for _ in 0..counters { parts[rng.below(parts.size)] += 1 }
  parts
}

fn explored(edit table: Table, rules: Rules, start: Int) -> Region {
  table.explore_parts(start, (position, player) => rules[(position, player)])
}

// The whole tree of some piles that are played side by side.
fn tree_of(rules: Rules, piles: [Int]) -> Tree {
  var tree = Tree {}
  for pile in piles {
    left = rules[(pile, :left)].map(parts => tree_of(rules, parts))
    right = rules[(pile, :right)].map(parts => tree_of(rules, parts))
    tree = tree.beside(Tree { left, right })
  }

  tree
}

test "each move is worth all the parts that it leaves" (seed: u64) {
  var table = Table.new(), rng = random.new(seed)
  rules = random_rules(edit rng, 5)
  for pile in 0..=5 {
    region = explored(edit table, rules, pile)
    for player in Player.all {
      trees = rules[(pile, player)].map(parts => tree_of(rules, parts))
      expect region.options(player) == trees.map(tree => model.value_of(edit table, tree))
    }
  }
}

test "no part is left out, however many there are and however often one comes up" {
  var table = Table.new()
  parts = List.filled_by(each(0, 1, 2, 3, 4, 5, 1000), at => at % 3 + 1)

  // From -1, Left moves to those parts. Any other position is that many spare moves for Left.
  region = table.explore_parts(-1, (n, player) => {
    if player is :right or n == 0 { return [] }
    if n == -1 { [parts] } else { [[n - 1]] }
  })

  expect region == Region { left: [table.integer(parts.sum())], right: [] }
}

// The first move after which the opponent loses, found by trying every line of play.
fn first_winning_move(
  rules: Rules,
  piles: [Int],
  player: Player,
  edit wins: Map<(List<Int>, Player), Bool>,
) -> Move? {
  next: Player = if player is :left { :right } else { :left }
  for region, pile in piles {
    for option, parts in rules[(pile, player)] {
      after = (piles[..region] + parts + piles[region + 1..]).filter(n => n > 0).sorted()
      if not wins.has((after, next)) {
        reply = first_winning_move(rules, after, next, edit wins)
        wins[(after, next)] = reply is not none
      }

      if not wins[(after, next)] { return Move { region, option } }
    }
  }

  none
}

test "the recommended move is the first that wins when the rules are played out" (seed: u64) {
  var table = Table.new(), rng = random.new(seed), wins = Map<(List<Int>, Player), Bool>()
  rules = random_rules(edit rng, 8)
  piles = List.filled_by(1 + rng.below(3), _ => rng.below(9))
  regions = piles.map(pile => explored(edit table, rules, pile))
  for player in Player.all {
    expect table.winning_move(regions, player)
      == first_winning_move(rules, piles, player, edit wins)
  }
}

// The positions that come up after one or more moves, by either player.
fn reachable(rules: Rules, start: Int) -> Set<Int> {
  var found = Set<Int>(), waiting = [start].list()
  while waiting.pop() is some(position) {
    for next in (rules[(position, :left)] + rules[(position, :right)]).flatten() {
      if not found.has(next) { waiting.push(next) }
      found.add(next)
    }
  }

  found
}

test "a game is refused exactly when a position can repeat, and that one is named" (seed: u64) {
  var table = Table.new(), rng = random.new(seed)
  var rules = random_rules(edit rng, 6)
  for _ in 0..2 {
    stray = random_parts(edit rng, 2) + [rng.below(7)] + random_parts(edit rng, 2)
    rules.get_or_insert((rng.below(7), Player.all[rng.below(2)]), []).push(stray)
  }

  for start in 0..=6 {
    repeating = reachable(rules, start).filter(n => reachable(rules, n).has(n))
    _ = explored(edit table, rules, start) catch Repeats { position } {
      expect repeating.has(position)
      continue
    }

    expect repeating.is_empty()
  }
}
