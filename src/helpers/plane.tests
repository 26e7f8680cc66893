// The tests' own arithmetic on points and cells.
import graph
import /src/geometry { Point }
import /src/scale { Cell }
import /src/strokes { Staircase }

// Returns whether a point is at most this many quarters of a metre from a line. It's exact, and
// shares nothing with the code that simplifies.
pub fn is_within(point: Point, line: [Point], quarters: Int) -> Bool {
  for at, from in line {
    (x, y) = (i128(point.x - from.x), i128(point.y - from.y))
    if 16 * (x * x + y * y) <= quarters * quarters { return true }
    to = line.get(at + 1) else break
    (run, rise) = (i128(to.x - from.x), i128(to.y - from.y))
    (along, aside, squared) = (x * run + y * rise, x * rise - y * run, run * run + rise * rise)
    if 0 < along < squared and 16 * aside * aside <= squared * quarters * quarters { return true }
  }

  false
}

pub table Side | east: Int | south: Int {
  up           | 0         | -1
  right        | 1         | 0
  down         | 0         | 1
  left         | -1        | 0
}

// Returns whether there are cells, and all are joined by their sides.
pub fn is_unbroken(cells: Set<Cell>) -> Bool {
  reached = graph.reachable(cells.keys().first_items(1), cell => {
    Side.all
      .map(side => Cell { column: cell.column + side.east, row: cell.row + side.south })
      .filter(next => cells.has(next))
  })

  not cells.is_empty() and reached == cells
}

// Returns the cells that a segment is drawn in, in order.
pub fn cells_between(from: Cell, to: Cell) -> List<Cell> {
  var cells = List<Cell>()
  for column in min(from.column, to.column)..=max(from.column, to.column) {
    (top, bottom) = Staircase.new(from, to).rows_in(column)
    for row in top..=bottom { cells.push(Cell { column, row }) }
  }

  cells.sorted_by(cell => (cell.column - from.column).abs() + (cell.row - from.row).abs())
}

// Returns whether the straight line between the middles of two cells touches a third.
pub fn is_on_straight_line(cell: Cell, from: Cell, to: Cell) -> Bool {
  (run, rise) = (to.column - from.column, to.row - from.row)
  aside = run * (cell.row - from.row) - rise * (cell.column - from.column)
  min(from.column, to.column) <= cell.column <= max(from.column, to.column)
    and min(from.row, to.row) <= cell.row <= max(from.row, to.row)
    and 2 * aside.abs() <= run.abs() + rise.abs()
}
