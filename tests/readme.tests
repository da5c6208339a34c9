// The example at the top of README.md.
import game_values { Move, Player, Table }

fn moves(pile: Int, player: Player) -> List<Int> {
  takes = if player is :left { [1, 3] } else { [1, 2] }
  takes.map(taken => pile - taken).filter(rest => rest >= 0)
}

test "the README's example gives the answers that it shows" {
  var table = Table.new()
  regions = [1, 2].map(pile => table.explore(pile, moves))
  values = regions.map(region => table.total([region]))
  expect values.map(value => table.text(value)) == ["*", `{*|0}`]
  expect "{table.outcome(table.total(regions))}" == "first_player_wins"
  expect table.winning_move(regions, :left) == Move { region: 1, option: 0 }
}
