// At each scale the ground is ruled into cells, one for each character. The cells belong to the
// ground and not to the screen, which is only a window onto them. That's why panning moves nothing.
import ./geometry { Bounds, Point }

type Metres = Int where 1 <= it <= 5_000_000

// The width of a cell at each level. A cell is twice as tall as it's wide, like a character.
const cell_widths: [Metres; 33] = [
  2, 3, 5, 8, 12,
  20, 30, 50, 80, 120,
  200, 300, 500, 800, 1_200,
  2_000, 3_000, 5_000, 8_000, 12_000,
  20_000, 30_000, 50_000, 80_000, 120_000,
  200_000, 300_000, 500_000, 800_000, 1_200_000,
  2_000_000, 3_000_000, 5_000_000,
]

pub const max_level = 32

pub type Level = Int where 0 <= it <= max_level

// Level 0 is the closest.
pub data Scale { level: Level }

// Columns count to the east, and rows to the south.
pub data Cell { column: Int, row: Int }

// Returns whether they're the same, or touch by a side or a corner.
pub fn Cell.touches(self, other: Cell) -> Bool {
  (@column - other.column).abs() <= 1 and (@row - other.row).abs() <= 1
}

pub fn Scale.cell_width(self) -> Metres { cell_widths[@level] }

pub fn Scale.cell_height(self) -> Int { 2 * @cell_width() }

pub fn Scale.cell_of(self, point: Point) -> Cell {
  // The point is in that cell. The claims about labels and marks take this function's word for it.
  claim result.column * @cell_width() <= point.x < (result.column + 1) * @cell_width()
  claim result.row * 2 * @cell_width() <= -point.y < (result.row + 1) * 2 * @cell_width()

  Cell { column: point.x.floor_div(@cell_width()), row: (-point.y).floor_div(@cell_height()) }
}

pub fn Scale.cells_of(self, bounds: Bounds) -> Window {
  first = @cell_of(Point { x: bounds.west, y: bounds.north })
  last = @cell_of(Point { x: bounds.east, y: bounds.south })
  Window.spanning(first, last)
}

// Returns whether any of the bounds is in a window's cells.
pub fn Scale.shows(self, bounds: Bounds, window: Window) -> Bool {
  (width, height) = (@cell_width(), @cell_height())
  window.left * width <= bounds.east
    and bounds.west < window.right() * width
    and window.top * height <= -bounds.south
    and -bounds.north < window.bottom() * height
}

// A rectangle of cells, such as those that are on the screen.
pub data Window { left: Int, top: Int, columns: Size, rows: Size }

pub fn Window.around(center: Cell, columns: Size, rows: Size) -> Window {
  Window { left: center.column - columns / 2, top: center.row - rows / 2, columns, rows }
}

// Returns the smallest that has both cells.
pub fn Window.spanning(a: Cell, b: Cell) -> Window {
  Window {
    left: min(a.column, b.column),
    top: min(a.row, b.row),
    columns: (a.column - b.column).abs() + 1,
    rows: (a.row - b.row).abs() + 1,
  }
}

// Returns it with one more cell on each side.
pub fn Window.widened(self) -> Window {
  Window { left: @left - 1, top: @top - 1, columns: @columns + 2, rows: @rows + 2 }
}

// The first column past the window.
pub fn Window.right(self) -> Int { @left + @columns }

// The first row below the window.
pub fn Window.bottom(self) -> Int { @top + @rows }

pub fn Window.has(self, cell: Cell) -> Bool {
  @left <= cell.column < @right() and @top <= cell.row < @bottom()
}

pub fn Window.overlaps(self, other: Window) -> Bool {
  @left < other.right()
    and other.left < @right()
    and @top < other.bottom()
    and other.top < @bottom()
}

// Returns whether both cells are past the same edge, so that no line between them comes in.
pub fn Window.has_to_one_side(self, a: Cell, b: Cell) -> Bool {
  max(a.column, b.column) < @left
    or min(a.column, b.column) >= @right()
    or max(a.row, b.row) < @top
    or min(a.row, b.row) >= @bottom()
}

// Numbers the window's cells row by row.
pub fn Window.position(self, cell: Cell) -> Size? {
  if not @has(cell) { return none }
  (cell.row - @top) * @columns + cell.column - @left
}

pub fn Window.cell_at(self, position: Size) -> Cell {
  Cell { column: @left + position % @columns, row: @top + position / @columns }
}

test "cells are the same size on both sides of zero" {
  scale = Scale { level: 2 }
  expect scale.cell_of(Point { x: 4, y: -9 }) == Cell { column: 0, row: 0 }
  expect scale.cell_of(Point { x: -1, y: 1 }) == Cell { column: -1, row: -1 }
  expect scale.cell_of(Point { x: -5, y: 10 }) == Cell { column: -1, row: -1 }
  expect scale.cell_of(Point { x: -6, y: 11 }) == Cell { column: -2, row: -2 }
}

test "the quick tests of what's in a window agree with the cells" (
  corners: [(i8, i8); 2],
  place: (i8, i8),
  level: u8,
) {
  (scale, points) = (Scale { level: level % 6 }, corners.map(((x, y)) => Point { x, y }))
  (a, b) = (scale.cell_of(points[0]), scale.cell_of(points[1]))
  window = Window { left: place.0 / 8, top: place.1 / 8, columns: 3, rows: 2 }
  overlaps = window.overlaps(Window.spanning(a, b))
  expect scale.shows(Bounds.of_points(points), window) == overlaps
  expect window.has_to_one_side(a, b) != overlaps
}
