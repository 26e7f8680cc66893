import ./helpers/pictures { arm_weight }
import ./helpers/plane { Side }

type CellOffset = Int where -9 <= it <= 9

// Each segment is a pen, and the column and row of both ends.
fn drawn(window: Window, segments: [(Pen, Int, Int, Int, Int)]) -> Strokes {
  var strokes = Strokes.new(window)
  for (pen, column, row, to_column, to_row) in segments {
    strokes.add_segment(Cell { column, row }, Cell { column: to_column, row: to_row }, pen)
  }

  strokes
}

fn picture(segments: [(Pen, Int, Int, Int, Int)]) -> List<Text> {
  strokes = drawn(Window { left: 0, top: 0, columns: 7, rows: 3 }, segments)
  List.filled_by(3, row => {
    var line = ""
    for column in 0..7 {
      line.push_char(strokes.at(Cell { column, row })?.glyph(has_colors: true) else ' ')
    }

    line
  })
}

test "a slanting line is a staircase" {
  expect picture([(:road, 1, 0, 5, 2)]) == [" ╶╮    ", "  ╰─╮  ", "    ╰╴ "]
}

test "roads join, and each arm keeps its weight" {
  expect picture([(:highway, 0, 1, 6, 1), (:street, 2, 0, 2, 2), (:path, 4, 1, 4, -5)])
    == ["  ╷ ╎  ", "╺━┿━┷━╸", "  ╵    "]
}

test "every glyph has just the arms of its stroke" {
  pen = each(Pen.all)
  heaviest = if pen is :railway { 1 } else { 2 }
  (up, right, down, left) =
    (each(0..=heaviest), each(0..=heaviest), each(0..=heaviest), each(0..=heaviest))
  glyph = "{Stroke { pen, up, right, down, left }.glyph(has_colors: true)}"
  shown = Side.all.map(side => arm_weight(glyph, side))
  if pen is :railway and up + right + down + left == 1 {
    // Unicode has no half of a double line, so a railway ends in a whole one.
    expect shown == [up + down, left + right, up + down, left + right]
  } else {
    expect shown == [up, right, down, left]
  }
}

test "a road bridges a river or a railway, whichever is drawn first" {
  expect picture([(:river, 1, -1, 1, 3), (:road, -1, 1, 7, 1), (:railway, 5, -1, 5, 3)])
    == [" ┃   ║ ", "───────", " ┃   ║ "]
}

test "a segment across the whole grid is drawn at once" {
  expect picture([(:road, -25_000_000, 1, 25_000_000, 1), (:road, 3, -12_500_000, 3, 12_500_000)])
    == ["   │   ", "───┼───", "   │   "]
}

test "following the arms from one end leads to the other" (
  a: CellOffset,
  b: CellOffset,
  c: CellOffset,
  d: CellOffset,
) {
  strokes = drawn(Window { left: -9, top: -9, columns: 19, rows: 19 }, [(:road, a, b, c, d)])
  var column = a, row = b
  for _ in 0..(c - a).abs() + (d - b).abs() {
    stroke = strokes.at(Cell { column, row }) else panic("there's a gap")
    if c > column and stroke.right > 0 {
      column += 1
    } else if c < column and stroke.left > 0 {
      column -= 1
    } else if d > row and stroke.down > 0 {
      row += 1
    } else if d < row and stroke.up > 0 {
      row -= 1
    }
  }

  expect (column, row) == (c, d)
}

test "a small window shows what a large one does" (
  segments: List<(Pen, CellOffset, CellOffset, CellOffset, CellOffset)>,
) {
  wide = segments.map(((pen, a, b, c, d)) => (pen, Int(a), Int(b), Int(c), Int(d)))
  large = drawn(Window { left: -9, top: -9, columns: 19, rows: 19 }, wide)
  small = drawn(Window { left: -1, top: 0, columns: 4, rows: 3 }, wide)
  for row in 0..3 {
    for column in -1..3 {
      expect small.at(Cell { column, row }) == large.at(Cell { column, row })
    }
  }
}
