// Games as plain trees, judged by trying every line of play. It shares no logic with the package.
import game_values { Comparison, Outcome, Player, Region, Table, Value }
import random

pub data Tree { left: List<Tree> = [], right: List<Tree> = [] }

pub fn Tree.moves(self, player: Player) -> [Tree] {
  if player is :left { @left } else { @right }
}

// The same game with the players' roles swapped.
pub fn Tree.mirrored(self) -> Tree {
  Tree { left: @right.map(tree => tree.mirrored()), right: @left.map(tree => tree.mirrored()) }
}

// The two games side by side, as one tree.
pub fn Tree.beside(self, other: Tree) -> Tree {
  Tree {
    left: @left.map(move => move.beside(other)) + other.left.map(move => @beside(move)),
    right: @right.map(move => move.beside(other)) + other.right.map(move => @beside(move)),
  }
}

// Whether the player whose turn it is wins, when each turn is one move in one of the regions.
pub fn wins_moving_first(player: Player, regions: [Tree]) -> Bool {
  next: Player = if player is :left { :right } else { :left }
  for at, region in regions {
    for move in region.moves(player) {
      var after = copy regions
      after[at] = move
      if not wins_moving_first(next, after) { return true }
    }
  }

  false
}

pub fn outcome(regions: [Tree]) -> Outcome {
  match (wins_moving_first(:left, regions), wins_moving_first(:right, regions)) {
    (true, true) => :first_player_wins
    (true, false) => :left_wins
    (false, true) => :right_wins
    (false, false) => :second_player_wins
  }
}

pub fn compare(a: Tree, b: Tree) -> Comparison {
  match outcome([a, b.mirrored()]) {
    :left_wins => :greater
    :right_wins => :less
    :first_player_wins => :incomparable
    :second_player_wins => :equal
  }
}

// A game that lasts at most `depth` moves.
pub fn random_tree(edit rng: random.Rng, depth: Int) -> Tree {
  var tree = Tree {}
  if depth == 0 { return tree }
  for _ in 0..rng.below(4) { tree.left.push(random_tree(edit rng, rng.below(depth))) }
  for _ in 0..rng.below(4) { tree.right.push(random_tree(edit rng, rng.below(depth))) }
  tree
}

// Gives a tree to the package.
pub fn value_of(edit table: Table, tree: Tree) -> Value {
  left = tree.left.map(move => value_of(edit table, move))
  right = tree.right.map(move => value_of(edit table, move))
  table.value_of(left, right)
}

// Has the package explore a tree, as the rules of a game.
pub fn explore(edit table: Table, tree: Tree) -> Region {
  table.explore(tree, (position, player) => position.moves(player).list())
}

// Reads a standard form back from the package.
pub fn tree_of(edit table: Table, value: Value) -> Tree {
  left = table.options(value, :left).map(option => tree_of(edit table, option))
  right = table.options(value, :right).map(option => tree_of(edit table, option))
  Tree { left, right }
}
