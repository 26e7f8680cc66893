// Reads a painted map cell by cell, and checks what it shows.
import colors { ColorSupport }
import unicode
import extra/tui { Frame, Style }
import /src/atlas { Atlas }
import /src/geometry { Point }
import /src/looks
import /src/marks { Marks }
import /src/paint { Pointers }
import /src/scale { Cell, Window }
import /src/sheet { Sheet }
import /src/strokes { Pen }
import ./generated { Letter }
import ./plane { Side, is_on_straight_line }

// The box characters with a light or a heavy arm on each side, going by their names in Unicode.
table glyphs_with_arm(side: Side, is_heavy: Bool) -> Str {
  :up    | false => "│┕┙├┝┟┢┤┥┧┪┴┵┶┷┼┽┾┿╁╅╆╈╎╯╰╵╽║╚╝╠╣╩╬"
  :up    | true  => "┃┖┗┚┛┞┠┡┣┦┨┩┫┸┹┺┻╀╂╃╄╇╉╊╋╹╿"
  :right | false => "─┎┖├┞┟┠┬┭┰┱┴┵┸┹┼┽╀╁╂╃╅╉╌╭╰╶╾═╔╚╠╦╩╬"
  :right | true  => "━┍┏┕┗┝┡┢┣┮┯┲┳┶┷┺┻┾┿╄╆╇╈╊╋╺╼"
  :down  | false => "│┍┑├┝┞┡┤┥┦┩┬┭┮┯┼┽┾┿╀╃╄╇╎╭╮╷╿║╔╗╠╣╦╬"
  :down  | true  => "┃┎┏┒┓┟┠┢┣┧┨┪┫┰┱┲┳╁╂╅╆╈╉╊╋╻╽"
  :left  | false => "─┒┚┤┦┧┨┬┮┰┲┴┶┸┺┼┾╀╁╂╄╆╊╌╮╯╴╼═╗╝╣╦╩╬"
  :left  | true  => "━┑┓┙┛┥┩┪┫┭┯┱┳┵┷┹┻┽┿╃╅╇╈╉╋╸╾"
}

// Returns 0 if the glyph has no arm on that side, 1 for a light or double one and 2 for a heavy
// one.
pub fn arm_weight(glyph: Str, side: Side) -> Int {
  if glyphs_with_arm(side, true).contains(glyph) { return 2 }
  if glyphs_with_arm(side, false).contains(glyph) { 1 } else { 0 }
}

// What one cell shows. The further cells of a wide character have no text.
pub data Tile { text: Text, style: Style }

// What's on the screen, cell by cell, and which cells of the ground those are.
pub data Picture { window: Window, rows: List<List<Tile>> }

// Reads the window's rows from a frame, starting at `first_row`.
pub fn Picture.read(frame: Frame, window: Window, first_row: Size = 0) -> Picture {
  rows = frame.runs()[first_row..first_row + window.rows].map(runs => {
    var tiles = List<Tile>()
    for run in runs {
      for text in unicode.graphemes(run.text) {
        tiles.push(Tile { text, style: run.style })
        tiles.grow_by(tui.display_width(text) - 1, Tile { text: "", style: run.style })
      }
    }

    tiles.grow_to(window.columns, Tile { text: " ", style: Style {} })
    tiles
  })

  Picture { window, rows }
}

pub fn Picture.new(
  atlas: Atlas,
  sheet: Sheet,
  window: Window,
  pointers: Pointers? = none,
  palette: ColorSupport = :ansi256,
) -> Picture {
  var frame = Frame.new((window.columns, window.rows))
  paint.map(edit frame, atlas, sheet, window, pointers, palette)
  Picture.read(frame, window)
}

pub fn Picture.at(self, cell: Cell) -> read Tile {
  @rows[cell.row - @window.top][cell.column - @window.left]
}

// Returns the rows of a window onto a sheet, each at its full width.
pub fn painted(atlas: Atlas, sheet: Sheet, window: Window) -> List<Text> {
  Picture.new(atlas, sheet, window).rows.map(tiles => tiles.map(tile => tile.text[..]).join(""))
}

// Returns what each of a label's cells should show. A character that an edge cuts leaves a blank.
fn spelled(text: Str, start: Int, window: Window) -> List<Text> {
  var cells = List<Text>()
  for character in unicode.graphemes(text) {
    width = Letter.all.first_where(letter => letter.text == character)?.columns else 1
    is_cut = start + cells.size < window.left or start + cells.size + width > window.right()
    cells.push(if is_cut { " " } else { character })
    cells.grow_by(width - 1, if is_cut { " " } else { "" })
  }

  cells
}

// Rule 1. Each label's text fills its cells exactly, and can be read there.
pub fn Picture.expect_whole_names(self, atlas: Atlas, sheet: Sheet) {
  for row in @window.top..@window.bottom() {
    for label in sheet.labels.between(row, @window.left, @window.right()) {
      feature = atlas.features[label.id]
      symbol = if looks.look(feature.kind) is :symbol(own) { own } else { '◆' }
      text = if label.part is :name { feature.name } else { "{symbol}" }
      cells = spelled(text, label.start, @window)
      expect cells.size == label.end - label.start
      for offset, expected in cells {
        cell = Cell { column: label.start + offset, row }
        if @window.has(cell) { expect (cell, @at(cell).text) == (cell, expected) }
      }
    }
  }
}

// Returns whether a cell has half of a wide character, whose other half is outside `other`.
fn Picture.is_cut_by(self, other: Window, cell: Cell) -> Bool {
  next = Cell { ..cell, column: cell.column + 1 }
  (cell.column == other.left and @at(cell).text.is_empty())
    or (next.column == other.right() and @window.has(next) and @at(next).text.is_empty())
}

// Rule 2. Each cell of the ground that's in both pictures has the same text and style in both.
pub fn Picture.expect_same_ground(self, other: Picture) {
  for row in max(@window.top, other.window.top)..min(@window.bottom(), other.window.bottom()) {
    for column in max(@window.left, other.window.left)..min(@window.right(), other.window.right()) {
      cell = Cell { column, row }
      if @is_cut_by(other.window, cell) {
        expect other.at(cell).text == " "
      } else if other.is_cut_by(@window, cell) {
        expect @at(cell).text == " "
      } else {
        expect (cell, @at(cell)) == (cell, other.at(cell))
      }
    }
  }
}

// Returns the letter in each cell that should have one. Each is expected to be in its mark's
// cell if that's clear, or else in a clear one beside it, or else in the first free one to the
// east.
fn mark_letters(marks: Marks, sheet: Sheet) -> Map<Cell, Text> {
  points: List<Point> = match marks {
    :unset => []
    :one(a) => [a]
    :two(a, b) => [a, b]
  }

  placed = marks.lettered(sheet.scale, sheet.labels)
  var letters = Map<Cell, Text>()
  for at, point in points {
    (own, cell) = (sheet.scale.cell_of(point), placed[at].1)
    clear = List
      .filled_by(9, n => Cell { column: own.column - 1 + n % 3, row: own.row - 1 + n / 3 })
      .filter(near => {
        not letters.has(near)
          and sheet.labels.between(near.row, near.column - 1, near.column + 2)
            .all(label => label.part is :symbol and label.start != near.column)
      })

    if clear.is_empty() {
      expect cell.row == own.row and cell.column >= own.column
      for column in own.column..=cell.column {
        is_free = not letters.has(Cell { ..own, column })
          and sheet.labels.between(own.row, column, column + 1).is_empty()
        expect is_free == (column == cell.column)
      }
    } else {
      expect if clear.has(own) { cell == own } else { clear.has(cell) }
    }

    letters[cell] = if at == 0 { "A" } else { "B" }
  }

  letters
}

// A line that's all in one cell is drawn as a dot. Its style tells a stream's waves from a lake's.
fn Tile.is_line(self) -> Bool {
  @text.chars.any(char => char is '─'..='╿' | '·' | '≈')
    or (@text == "~" and @style.color == :numbered(Pen.stream.color))
}

// This picture is `plain` with the marks' letters, the crosshair and the dots between the marks.
// Nothing else differs, nothing covers a label, and only a letter covers a road.
pub fn Picture.expect_only_pointers_over(self, plain: Picture, sheet: Sheet, pointers: Pointers) {
  letters = mark_letters(pointers.marks, sheet)
  crosshair = sheet.scale.cell_of(pointers.center)
  ruler: (Cell, Cell)? = match pointers.marks {
    :unset => none
    :one(a) => (sheet.scale.cell_of(a), crosshair)
    :two(a, b) => (sheet.scale.cell_of(a), sheet.scale.cell_of(b))
  }

  for row in @window.top..@window.bottom() {
    for column in @window.left..@window.right() {
      cell = Cell { column, row }
      (shown, under) = (@at(cell), plain.at(cell))
      is_label = not sheet.labels.between(row, column, column + 1).is_empty()
      if letters.get(cell) is some(letter) {
        expect (cell, shown.text) == (cell, letter) and not is_label
      } else if cell == crosshair and not is_label {
        expect shown.style.reverse and shown.style.color == :numbered(looks.pointer_color)
        if under.style.color != :numbered(looks.found_color) {
          expect shown.text == if under.is_line() { under.text } else { "+" }
        }
      } else if shown != under {
        expect shown.text == "·" and not is_label and not under.is_line()
        expect ruler is some((from, to)) and is_on_straight_line(cell, from, to)
      }
    }
  }
}
