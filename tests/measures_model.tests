// The measures of an endgame, worked out slowly from their definitions. They use the package's
// standard forms, and none of its measures.
import big
import game_values { Dyadic, Player, Region, Table, Value }
import random
import ../test/support/making { fraction }

pub fn stop(edit table: Table, value: Value, player: Player) -> Dyadic {
  if table.as_number(value) is some(number) { return number }
  var stops = table.options(value, player).map(move => stop(edit table, move, player.opponent()))
  stops.sort_with((a, b) => a.compare(b) < 0)
  if player is :left { stops[stops.size - 1] } else { stops[0] }
}

// Remembers each value's mean and temperature, since cooling asks for them again and again.
pub data Cooler { known: Map<Text, (Dyadic, Dyadic)> = Map() }

pub fn Cooler.cool(edit self, edit table: Table, value: Value, tax: Dyadic) -> Value {
  (mean, temperature) = @mean_and_temperature(edit table, value)
  limit = temperature else return value
  if tax.compare(limit) > 0 { table.number(mean) } else { @taxed(edit table, value, tax) }
}

fn Cooler.taxed(edit self, edit table: Table, value: Value, tax: Dyadic) -> Value {
  paid = table.number(tax)
  left = table.options(value, :left).map(move => table.subtract(@cool(edit table, move, tax), paid))
  right = table.options(value, :right).map(move => table.add(@cool(edit table, move, tax), paid))
  table.value_of(left, right)
}

// Searches by halves for the least tax that makes the stops equal.
pub fn Cooler.mean_and_temperature(
  edit self,
  edit table: Table,
  value: Value,
) -> (Dyadic, Dyadic?) {
  if table.as_number(value) is some(number) { return (number, none) }
  name = table.text(value)
  if @known.get(name) is some((mean, temperature)) { return (mean, temperature) }

  var low = 0, high = 256 << digits
  while low < high {
    middle = (low + high) / 2
    if @has_equal_stops(edit table, value, steps(middle)) {
      high = middle
    } else {
      low = middle + 1
    }
  }

  cooled = @taxed(edit table, value, steps(low))
  mean = stop(edit table, cooled, :left)
  @known[name] = (mean, steps(low))
  (mean, steps(low))
}

fn Cooler.has_equal_stops(edit self, edit table: Table, value: Value, tax: Dyadic) -> Bool {
  cooled = @taxed(edit table, value, tax)
  stop(edit table, cooled, :left) == stop(edit table, cooled, :right)
}

// Crosses off two regions with the same temperature, again and again, and gives the highest
// temperature among those that are left over.
pub fn left_over(edit table: Table, values: [Value]) -> Dyadic {
  var cooler = Cooler {}, left = List<Dyadic>()
  var unseen = values.filter_map(value => cooler.mean_and_temperature(edit table, value).1)
  while unseen.pop() is some(temperature) {
    if unseen.find(temperature) is some(partner) {
      _ = unseen.remove(partner)
    } else {
      left.push(temperature)
    }
  }

  highest(left)
}

// The highest of these, or 0 if there's none.
pub fn highest(amounts: [Dyadic]) -> Dyadic {
  amounts.first_where(a => amounts.all(b => a.compare(b) >= 0)) else Dyadic.from_int(0)
}

// Whether README.md promises that the board is checked, even if none of its pairs cancel.
pub fn is_small(edit table: Table, values: [Value]) -> Bool {
  var product = 1
  for value in values { product = product.saturating_mul(size(edit table, value)) }
  product <= 10_000
}

fn size(edit table: Table, value: Value) -> Int {
  if table.as_number(value) is not none { return 1 }
  moves = table.options(value, :left) + table.options(value, :right)
  1 + moves.map(move => size(edit table, move)).sum()
}

// No temperature of the games below has more binary digits than this after the point.
const digits = 12

fn steps(count: Int) -> Dyadic { Dyadic.new(big.Integer.from_int(count), digits) }

// A region whose lines of play reach a number or a heap within `depth` moves. Most moves gain a
// little for their player, so that many regions are urgent and many scores tie.
pub fn random_region(edit table: Table, edit rng: random.Rng, depth: Int, lead: Int = 0) -> Region {
  sides = Player.all.map(player => List.filled_by([0, 1, 1, 1, 1, 2, 2, 2, 3][rng.below(9)], _ => {
    gain = [-4, 0, 0, 2, 4, 8, 8, 16, 24, 56][rng.below(10)]
    random_value(edit table, edit rng, rng.below(depth), lead + player.sign() * gain)
  }))

  Region { left: sides[0], right: sides[1] }
}

pub fn random_value(edit table: Table, edit rng: random.Rng, depth: Int, lead: Int = 0) -> Value {
  if depth > 0 {
    return table.total([random_region(edit table, edit rng, depth, lead)])
  }

  table.add(table.number(fraction(lead, 8)), table.heap([0, 0, 0, 0, 1, 2][rng.below(6)]))
}
