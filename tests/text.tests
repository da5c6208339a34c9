// `text` is how a user sees whether two games are equal, even if they come from two tables.
import game_values { Table, Value }
import random
import ./model { Tree }
import ../test/support/making { fraction }

// The same game, with each list of moves in a new order.
fn shuffled(edit rng: random.Rng, tree: Tree) -> Tree {
  var left = tree.left.map(move => shuffled(edit rng, move))
  var right = tree.right.map(move => shuffled(edit rng, move))
  rng.shuffle(edit left)
  rng.shuffle(edit right)
  Tree { left, right }
}

fn text_in_new_table(tree: Tree) -> Text {
  var table = Table.new()
  value = model.value_of(edit table, tree)
  table.text(value)
}

fn named(edit table: Table, numerator: Int, denominator: Int, heap: Int) -> Value {
  table.add(table.number(fraction(numerator, denominator)), table.heap(heap))
}

test "a game is written alike by tables that met its moves in different orders" (seed: u64) {
  var rng = random.new(seed)
  for _ in 0..10 {
    tree = model.random_tree(edit rng, 7)
    expect text_in_new_table(shuffled(edit rng, tree)) == text_in_new_table(tree)
  }
}

test "two tables write games alike exactly when they play alike" (seed: u64) {
  var rng = random.new(seed)
  for _ in 0..10 {
    (a, b) = (model.random_tree(edit rng, 4), model.random_tree(edit rng, 4))
    expect (text_in_new_table(a) == text_in_new_table(b)) == (model.compare(a, b) == :equal)
  }
}

test "both players' options are sorted, whichever was made first" {
  var table = Table.new()
  for size in each([0, 1, 2], [2, 1, 0], [1, 2, 0]) { _ = table.heap(size) }
  heaps = [0, 1, 2].map(size => table.heap(size))
  expect table.text(table.value_of(heaps, [table.integer(-1)])) == `{*,*2,0|-1}`
  expect table.text(table.value_of([table.integer(1)], heaps)) == `{1|*,*2,0}`
}

test "a number plus a heap shows both" {
  var table = Table.new()
  numbers = [(1, 4, "1/4"), (-1, 4, "-1/4"), (11, 8, "11/8"), (1, 1, "1"), (-12, 1, "-12")]
  for (numerator, denominator, number) in numbers {
    for (heap, star) in [(0, ""), (1, "*"), (2, "*2"), (10, "*10")] {
      expect table.text(named(edit table, numerator, denominator, heap)) == "{number}{star}"
    }
  }
}

test "no two numbers plus heaps are written alike" {
  var table = Table.new(), texts = Set<Text>()
  for sixteenths in -200..200 {
    for heap in 0..25 {
      texts.add(table.text(named(edit table, sixteenths, 16, heap)))
    }
  }

  expect texts.size == 400 * 25
}
