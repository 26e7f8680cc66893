// Draws lines as box characters that join up.
import ./scale { Cell, Window }

// Lines on one layer join where they touch. A later layer bridges over an earlier one.
pub type Layer = waterways | railways | roads

pub table Pen | layer: Layer | weight: Weight | color: u8 {
  stream      | :waterways   | 1              | 31
  river       | :waterways   | 2              | 31
  railway     | :railways    | 1              | 240
  path        | :roads       | 1              | 130
  street      | :roads       | 1              | 244
  road        | :roads       | 1              | 236
  highway     | :roads       | 2              | 136
  motorway    | :roads       | 2              | 124
}

// 0 is no line, 1 a light one and 2 a heavy one.
pub type Weight = Int where 0 <= it <= 2

// What's drawn in a cell: an arm toward each neighbor that a line goes on to.
pub data Stroke { pen: Pen, up: Weight = 0, right: Weight = 0, down: Weight = 0, left: Weight = 0 }

// These are indexed by the arms' weights, as digits in the order up, right, down, left.
const single_lines =
  "·╴╸╷╮┑╻┒┓╶─╾╭┬┭┎┰┱╺╼━┍┮┯┏┲┳╵╯┙│┤┥╽┧┪╰┴┵├┼┽┟╁╅┕┶┷┝┾┿┢╆╈╹┚┛╿┦┩┃┨┫┖┸┹┞╀╃┠╂╉┗┺┻┡╄╇┣╊╋".char_list()

const double_lines = "·═║╗══╔╦║╝║╣╚╩╠╬".char_list()

// Only color tells a waterway's lines from a road's, so without that it's drawn in waves.
pub fn Stroke.glyph(self, has_colors: Bool) -> Char {
  if @pen.layer is :waterways and not has_colors {
    return if @pen is :river { '≈' } else { '~' }
  }

  if @pen is :railway {
    return double_lines[@up * 8 + @right * 4 + @down * 2 + @left]
  }

  glyph = single_lines[@up * 27 + @right * 9 + @down * 3 + @left]
  match (@pen, glyph) {
    (:path, '─') => '╌'
    (:path, '│') => '╎'
    else => glyph
  }
}

pub type Arm = up | right | down | left

pub fn Stroke.add_arm(edit self, arm: Arm, weight: Weight) {
  match arm {
    :up => @up = max(@up, weight)
    :right => @right = max(@right, weight)
    :down => @down = max(@down, weight)
    :left => @left = max(@left, weight)
  }
}

// Returns both joined up, in the greater pen.
pub fn Stroke.joined(self, other: Stroke) -> Stroke {
  Stroke {
    pen: if Int(other.pen) > Int(@pen) { other.pen } else { @pen },
    up: max(@up, other.up),
    right: max(@right, other.right),
    down: max(@down, other.down),
    left: max(@left, other.left),
  }
}

// Returns whether joining the other to it would change nothing.
pub fn Stroke.covers(self, other: Stroke) -> Bool { @joined(other) == self }

pub fn Stroke.has_arm(self, arm: Arm) -> Bool { @weights()[Int(arm)] > 0 }

pub fn Stroke.arm_count(self) -> Size { @weights().count(weight => weight > 0) }

pub fn Stroke.shares_arm(self, other: Stroke) -> Bool {
  @joined(other).arm_count() < @arm_count() + other.arm_count()
}

fn Stroke.weights(self) -> [Weight; 4] { [@up, @right, @down, @left] }

// The strokes in a window. What a cell gets doesn't depend on where the window is.
pub type Strokes { pub readonly window: Window, cells: List<Stroke?> }

pub fn Strokes.new(window: Window) -> Strokes {
  Strokes { window, cells: List.filled(window.columns * window.rows, none) }
}

pub fn Strokes.at(self, cell: Cell) -> Stroke? { @cells[try @window.position(cell)] }

// Draws a staircase between two cells.
pub fn Strokes.add_segment(edit self, from: Cell, to: Cell, pen: Pen) {
  window = @window
  Staircase.new(from, to).each_stroke_in(window, pen, (cell, stroke) => @add(cell, stroke))
}

pub fn Strokes.add(edit self, cell: Cell, stroke: Stroke) {
  edit there = @cells[@window.position(cell) else panic("only the window is drawn")]
  there = match there {
    some(had) if had.pen.layer == stroke.pen.layer => had.joined(stroke)
    some(had) if Int(had.pen.layer) > Int(stroke.pen.layer) => had
    else => stroke
  }
}

// The cells that a segment is drawn in.
pub type Staircase { west: Cell, east: Cell }

pub fn Staircase.new(from: Cell, to: Cell) -> Staircase {
  (west, east) = if from.column <= to.column { (from, to) } else { (to, from) }
  Staircase { west, east }
}

// Returns its top and bottom rows in one of its columns.
pub fn Staircase.rows_in(self, column: Int) -> (Int, Int) {
  (entry, exit) = (row_entering(column, @west, @east), row_entering(column + 1, @west, @east))
  (min(entry, exit), max(entry, exit))
}

// It only visits the part that's in the window, since a segment may be millions of cells long.
pub fn Staircase.each_stroke_in(self, window: Window, pen: Pen, visit: fn(Cell, Stroke)) {
  for column in max(@west.column, window.left)..min(@east.column + 1, window.right()) {
    (top, bottom) = @rows_in(column)
    (entry, exit) = if @west.row <= @east.row { (top, bottom) } else { (bottom, top) }
    for row in max(top, window.top)..min(bottom + 1, window.bottom()) {
      var stroke = Stroke { pen }
      if row > top { stroke.up = pen.weight }
      if row < bottom { stroke.down = pen.weight }
      if row == entry and column > @west.column { stroke.left = pen.weight }
      if row == exit and column < @east.column { stroke.right = pen.weight }
      visit(Cell { column, row }, stroke)
    }
  }
}

// Returns the cell itself if the staircase has it, and otherwise one of its own that's close by.
pub fn Staircase.nearest(self, cell: Cell) -> Cell {
  (run, rise) = (@east.column - @west.column, @east.row - @west.row)
  row = cell.row.clamp(min(@west.row, @east.row), max(@west.row, @east.row))
  var column = cell.column.clamp(@west.column, @east.column)
  if rise.abs() > run and @in_column(column, row).row != row {
    column = @west.column + (2 * run * (row - @west.row).abs() + rise.abs()) / (2 * rise.abs())
  }

  @in_column(column, row)
}

fn Staircase.in_column(self, column: Int, row: Int) -> Cell {
  (top, bottom) = @rows_in(column)
  Cell { column, row: row.clamp(top, bottom) }
}

// Returns the arm by which a segment leaves one of its cells, other than `to`.
pub fn arm_leaving(cell: Cell, from: Cell, to: Cell) -> Arm {
  (top, bottom) = Staircase.new(from, to).rows_in(cell.column)
  if to.row < cell.row and top < cell.row { return :up }
  if to.row > cell.row and bottom > cell.row { return :down }
  if to.column > cell.column { :right } else { :left }
}

// Returns the row in which a segment crosses the west side of a column.
fn row_entering(column: Int, west: Cell, east: Cell) -> Int {
  if column <= west.column { return west.row }
  if column > east.column { return east.row }
  (run, rise) = (east.column - west.column, east.row - west.row)
  west.row + (rise * (2 * (column - west.column) - 1) + run).floor_div(2 * run)
}
