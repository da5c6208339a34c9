import game_values { Player, Table }
import random
import ./measures_model
import ./written

fn stops(game: Str) -> Text {
  var table = Table.new()
  value = written.value(edit table, game)
  "{table.stop(value, :left)} {table.stop(value, :right)}"
}

test "both stops of a number are that number, whatever heap is added" {
  expect stops("3/4") == "3/4 3/4"
  expect stops(`{{3|-1}|2}`) == "0 0"
  expect stops("1*1000000000000") == "1 1"
}

test "a player's stop is the best of the opponent's stops after a move" {
  expect stops(`{2|-1/2}`) == "2 -1/2"
  expect stops(`{{9|2}|{-1|-7}}`) == "2 -1"
  expect stops(`{{10|1}|0}`) == "1 0"
  expect stops(`{3,{10|2}|-6}`) == "3 -6"
}

test "stops follow their definition" (seed: u64) {
  var table = Table.new(), rng = random.new(seed)
  value = measures_model.random_value(edit table, edit rng, 5)
  for player in Player.all {
    expect table.stop(value, player) == measures_model.stop(edit table, value, player)
  }
}

fn mean_and_temperature(game: Str) -> Text {
  var table = Table.new()
  value = written.value(edit table, game)
  temperature = table.temperature(value).map(found => "{found}") else "none"
  "{table.mean(value)} {temperature}"
}

test "a number is its own mean and has no temperature, unless a heap is added" {
  expect mean_and_temperature("3/4") == "3/4 none"
  expect mean_and_temperature(`{{3|-1}|2}`) == "0 none"
  expect mean_and_temperature(`{{10|0}|{0|-10}}`) == "0 none"
  expect mean_and_temperature("1*1000000000000") == "1 0"
}

test "the temperature is where the stops meet, and the mean is that stop" {
  expect mean_and_temperature(`{2|-1/2}`) == "3/4 5/4"
  expect mean_and_temperature(`{{9|2}|{-1|-7}}`) == "3/4 19/4"
  expect mean_and_temperature(`{{10|1}|0}`) == "1 1"
  expect mean_and_temperature(`{3,{10|2}|-6}`) == "0 6"
  expect mean_and_temperature(`{1000000000000|-1/1024}`)
    == "1023999999999999/2048 1024000000000001/2048"
}

test "stops that stay equal through a range of taxes meet at the start of it" {
  expect mean_and_temperature(`{{10|*}|{0|-10}}`) == "0 0"
  expect mean_and_temperature(`{2,{20|0}|{0|-10}}`) == "0 2"
}

test "means and temperatures follow their definition" (seed: u64) {
  var table = Table.new(), rng = random.new(seed), cooler = measures_model.Cooler {}
  first = measures_model.random_value(edit table, edit rng, 5)
  value = table.add(first, measures_model.random_value(edit table, edit rng, rng.below(3)))
  expect (table.mean(value), table.temperature(value))
    == cooler.mean_and_temperature(edit table, value)
}
