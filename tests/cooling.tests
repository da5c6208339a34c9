import game_values { NegativeCooling, Table }
import random
import ./measures_model
import ./written
import ../test/support/making { fraction }

fn cooled(game: Str, amount: Str) -> Text {
  var table = Table.new()
  value = written.value(edit table, game)
  result = table.cool(value, written.number(amount))
  table.text(result)
}

test "cooling taxes each move, until only the mean is left" {
  game = `{3,{10|2}|-6}`
  expect cooled(game, "0") == game
  expect cooled(game, "1/2") == `{5/2,{9|2}|-11/2}`
  expect cooled(game, "2") == `{{6|2}|-4}`
  expect cooled(game, "4") == `{2*|-2}`
  expect cooled(game, "6") == "*"
  expect cooled(game, "7") == "0"
}

test "any cooling at all freezes a game whose temperature is 0" {
  expect cooled(`{0|*}`, "0") == `{0|*}` and cooled(`{0|*}`, "1/1024") == "0"
  expect cooled("1*1000000000000", "0") == "1*1000000000000"
  expect cooled("1*1000000000000", "1/1024") == "1"
}

test "a number stays as it is" { expect cooled("3/4", each("0", "1/8", "100")) == "3/4" }

test "a negative amount is refused, even for a number" {
  expect cooled(each(`{3,{10|2}|-6}`, "3/4"), each("-1/2", "-1")) fails NegativeCooling { .. }
  expect "{NegativeCooling { amount: written.number("-1/2") }}"
    == "can't cool a game by -1/2, which is negative"
}

test "cooling follows its definition, at the temperature too" (seed: u64) {
  var table = Table.new(), rng = random.new(seed), cooler = measures_model.Cooler {}
  value = measures_model.random_value(edit table, edit rng, 5)
  var amounts = [fraction(rng.below(8), 8), fraction(rng.below(40), 8)].list()
  if table.temperature(value) is some(temperature) { amounts.push(temperature) }
  for amount in amounts {
    expect table.cool(value, amount) == cooler.cool(edit table, value, amount)
  }
}

test "cooling two games and adding them is the same as cooling their sum" (seed: u64) {
  var table = Table.new(), rng = random.new(seed)
  a = measures_model.random_value(edit table, edit rng, 4)
  b = measures_model.random_value(edit table, edit rng, 4)
  sum = table.add(a, b)
  temperatures = [a, b, sum].filter_map(value => table.temperature(value))
  for amount in temperatures + [fraction(rng.below(24), 8)] {
    expect table.add(table.cool(a, amount), table.cool(b, amount)) == table.cool(sum, amount)
  }
}
