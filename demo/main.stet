// Analyzes an ending in Domineering. Give a board's rows as arguments, with a dot for each free
// cell, or give none to see a sample.
import game_values { Estimate, Move, Player, Table }
import ./domineering { Area, Cell }

const sample: List<Text> = ["..#.#...", "..#.#.#.", "###..###", "########", ".#...#..", ".##.####"]

fn place(cell: Cell) -> Text { "row {cell.row + 1}, column {cell.column + 1}" }

fn covered_cells(areas: [Area], player: Player, move: Move) -> Text {
  (first, second) = domineering.dominoes(areas[move.region], player)[move.option]
  "{place(first)} and {place(second)}"
}

fn describe_estimate(areas: [Area], estimate: Estimate) -> List<Text> {
  urgency = match estimate.most_urgent {
    some(region) => "The region at {place(areas[region][0])} is the most urgent."
    none => "No region is urgent."
  }

  ["Its mean is {estimate.mean}, with a margin of {estimate.margin}.", urgency]
}

fn report(rows: [Text]) -> List<Text> {
  var table = Table.new(), lines = List<Text>()
  areas = domineering.separate_areas(domineering.free_cells(rows))
  regions = areas.map(area => table.explore_parts(area, domineering.moves))
  for at, region in regions {
    value = table.total([region])
    lines.push("The region at {place(areas[at][0])} is worth {table.text(value)}.")
  }

  total = table.total(regions)
  lines.push("The board is worth {table.text(total)}.")
  lines += describe_estimate(areas, table.estimate(regions))
  for player in Player.all {
    if table.winning_move(regions, player) is some(move) {
      cells = covered_cells(areas, player, move)
      lines.push("Moving first, {player.name} wins by covering {cells}.")
    } else {
      lines.push("Moving first, {player.name} loses.")
    }

    if table.best_move(regions, player) is some(best) {
      cells = covered_cells(areas, player, best.move)
      lines.push("The best move for {player.name} covers {cells}, and scores {best.score}.")
    } else {
      lines.push("There's no move for {player.name}.")
    }
  }

  lines
}

fn main() {
  given = Env.args().map(row => row.utf8_lossy())
  rows = if given.is_empty() { sample } else { given }
  for line in rows + report(rows) { Console.print(line) }
}
