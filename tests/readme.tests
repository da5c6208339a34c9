// The examples in README.md.
import game_values { Dyadic, Move, Player, Region, Table }

fn moves(pile: Int, player: Player) -> List<Int> {
  takes = if player is :left { [1, 3] } else { [1, 2] }
  takes.map(taken => pile - taken).filter(rest => rest >= 0)
}

test "the README's example gives the answers that it shows" {
  var table = Table.new()
  regions = [1, 2].map(pile => table.explore(pile, moves))
  values = regions.map(region => table.total([region]))
  expect values.map(value => table.text(value)) == ["*", `{*|0}`]
  expect "{table.outcome(table.total(regions))}" == "first_player_wins"
  expect table.winning_move(regions, :left) == Move { region: 1, option: 0 }
}

test "the README's endgame has the measures that it shows" {
  var table = Table.new()
  regions = [(1, -1), (2, -5)].map(((left, right)) => {
    Region { left: [table.integer(left)], right: [table.integer(right)] }
  })

  estimate = table.estimate(regions)
  expect "{estimate.mean} {estimate.margin}" == "-3/2 7/2" and estimate.most_urgent == 1
  best = table.best_move(regions, :left) else panic("Left has a move")
  expect "{best.move.region} {best.score} {best.wins}" == "1 1 true"

  total = table.total(regions)
  expect "{table.stop(total, :left)} {table.stop(total, :right)}" == "1 -4"
  cooled = table.cool(total, Dyadic.from_int(2))
  expect table.text(total) == `{{3|1}|{-4|-6}}` and table.text(cooled) == `{0|-3}`
}
