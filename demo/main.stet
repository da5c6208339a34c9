// Analyzes an ending in Domineering. Give a board's rows as arguments, with a dot for each free
// cell, or give none to see a sample.
import game_values { Player, Table }
import ./domineering { Cell }

const sample: List<Text> = ["..#.#...", "..#.#.#.", "###..###", "########", ".#...#..", ".##.####"]

fn place(cell: Cell) -> Text { "row {cell.row + 1}, column {cell.column + 1}" }

fn report(rows: [Text]) -> List<Text> {
  var table = Table.new(), lines = List<Text>()
  areas = domineering.separate_areas(domineering.free_cells(rows))
  regions = areas.map(area => table.explore_parts(area, domineering.moves))
  for at, region in regions {
    value = table.total([region])
    lines.push("The region at {place(areas[at][0])} is worth {table.text(value)}.")
  }

  total = table.total(regions)
  lines.push("The board is worth {table.text(total)}.")
  for player in Player.all {
    if table.winning_move(regions, player) is some(move) {
      (first, second) = domineering.dominoes(areas[move.region], player)[move.option]
      lines.push("Moving first, {player.name} wins by covering {place(first)} and {place(second)}.")
    } else {
      lines.push("Moving first, {player.name} loses.")
    }
  }

  lines
}

fn main() {
  given = Env.args().map(row => row.utf8_lossy())
  rows = if given.is_empty() { sample } else { given }
  for line in rows + report(rows) { Console.print(line) }
}
