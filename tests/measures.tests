import game_values { Player, Table }
import random
import ./measures_model as model
import ./written

fn stops(game: Str) -> Text {
  var table = Table.new()
  value = written.value(edit table, game)
  "{table.stop(value, :left)} {table.stop(value, :right)}"
}

test "both stops of a number are that number, whatever heap is added" {
  expect stops("3/4") == "3/4 3/4"
  expect stops(`{{3|-1}|2}`) == "0 0"
  expect stops("1*1000000000000") == "1 1"
}

test "a player's stop is the best of the opponent's stops after a move" {
  expect stops(`{2|-1/2}`) == "2 -1/2"
  expect stops(`{{9|2}|{-1|-7}}`) == "2 -1"
  expect stops(`{{10|1}|0}`) == "1 0"
  expect stops(`{3,{10|2}|-6}`) == "3 -6"
}

test "stops follow their definition" (seed: u64) {
  var table = Table.new(), rng = random.new(seed)
  value = model.random_value(edit table, edit rng, 5)
  for player in Player.all {
    expect table.stop(value, player) == model.stop(edit table, value, player)
  }
}
