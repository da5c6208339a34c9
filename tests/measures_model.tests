// The measures of an endgame, worked out slowly from their definitions. They use the package's
// standard forms, and none of its measures.
import big
import game_values { Dyadic, Player, Region, Table, Value }
import random

pub fn stop(edit table: Table, value: Value, player: Player) -> Dyadic {
  if table.as_number(value) is some(number) { return number }
  var stops = table.options(value, player).map(move => stop(edit table, move, player.opponent()))
  stops.sort_with((a, b) => a.compare(b) < 0)
  if player is :left { stops[stops.size - 1] } else { stops[0] }
}

pub fn eighths(count: Int) -> Dyadic { Dyadic.new(big.Integer.from_int(count), 3) }

// A region whose lines of play reach a number or a heap within `depth` moves. Most moves gain a
// little for their player, so that many regions are urgent and many scores tie.
pub fn random_region(edit table: Table, edit rng: random.Rng, depth: Int, lead: Int = 0) -> Region {
  sides = Player.all.map(player => List.filled_by([0, 1, 1, 1, 1, 2, 2, 2, 3][rng.below(9)], _ => {
    gain = [-4, 0, 0, 2, 4, 8, 8, 16, 24, 56][rng.below(10)]
    random_value(edit table, edit rng, rng.below(depth), lead + player.sign() * gain)
  }))

  Region { left: sides[0], right: sides[1] }
}

pub fn random_value(edit table: Table, edit rng: random.Rng, depth: Int, lead: Int = 0) -> Value {
  if depth > 0 {
    return table.total([random_region(edit table, edit rng, depth, lead)])
  }

  table.add(table.number(eighths(lead)), table.heap([0, 0, 0, 0, 1, 2][rng.below(6)]))
}
