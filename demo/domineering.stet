// The rules of Domineering. Left places upright dominoes on the free cells, and Right flat ones.
import game_values { Player }

pub data Cell { row: Int, column: Int }

pub Cell is Ordered

// Free cells, in reading order.
pub type Area = List<Cell>

// Reads a board in which each dot is a free cell.
pub fn free_cells(rows: [Text]) -> Area {
  var cells = Area()
  for row, line in rows {
    for column, mark in line.char_list() {
      if mark == '.' { cells.push(Cell { row, column }) }
    }
  }

  cells
}

// The pairs of cells that a player can cover.
pub fn dominoes(area: Area, player: Player) -> List<(Cell, Cell)> {
  (down, across) = if player is :left { (1, 0) } else { (0, 1) }
  area
    .map(cell => (cell, Cell { row: cell.row + down, column: cell.column + across }))
    .filter(((_, second)) => area.has(second))
}

// The shapes that each of the player's dominoes leaves, in the order of `dominoes`.
pub fn moves(area: Area, player: Player) -> List<List<Area>> {
  dominoes(area, player).map(((first, second)) => {
    separate_areas(area.filter(cell => cell != first and cell != second)).map(shape)
  })
}

// Splits cells into the groups that no domino can join.
pub fn separate_areas(cells: Area) -> List<Area> {
  var areas = List<Area>()
  for cell in cells {
    joined = areas.filter(area => touches(area, cell)).flatten() + [cell]
    areas.retain(area => not touches(area, cell))
    areas.push(joined.sorted())
  }

  areas.sorted()
}

fn touches(area: Area, cell: Cell) -> Bool {
  area.any(other => (other.row - cell.row).abs() + (other.column - cell.column).abs() == 1)
}

// Slides an area to the top left corner, so that a shape is explored once wherever it lies.
fn shape(area: Area) -> Area {
  top = area.map(cell => cell.row).min() else return []
  edge = area.map(cell => cell.column).min() else return []
  area.map(cell => Cell { row: cell.row - top, column: cell.column - edge })
}
