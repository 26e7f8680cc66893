// Paints the part of a sheet that's in a window.
import extra/tui { Frame, Style }
import ./atlas { Atlas }
import ./ground { Ground }
import ./looks
import ./scale { Cell, Window }
import ./sheet { Sheet }
import ./strokes { Strokes }

// `frame` is the same size as `window`.
pub fn map(edit frame: Frame, atlas: Atlas, sheet: Sheet, window: Window) {
  ground = filled_ground(atlas, sheet, window)
  strokes = drawn_strokes(atlas, sheet, window)
  for row in window.top..window.bottom() {
    for column in window.left..window.right() {
      (glyph, style) = cell_look(Cell { column, row }, ground, strokes)
      frame.put(column - window.left, row - window.top, "{glyph}", style)
    }
  }
}

fn filled_ground(atlas: Atlas, sheet: Sheet, window: Window) -> Ground {
  var ground = Ground.new(window, sheet.scale)
  ground.fill(atlas.bounds.corners(), :land)
  for area in sheet.areas {
    feature = atlas.features[area.id]
    if not window.overlaps(sheet.scale.cells_of(feature.bounds)) { continue }
    :area(cover) = looks.look(feature.kind) else panic("an area's kind has a cover")
    ground.fill(area.points, cover)
  }

  ground
}

fn drawn_strokes(atlas: Atlas, sheet: Sheet, window: Window) -> Strokes {
  var strokes = Strokes.new(window)
  for line in sheet.lines {
    feature = atlas.features[line.id]
    if not window.overlaps(sheet.scale.cells_of(feature.bounds)) { continue }
    :line(pen) = looks.look(feature.kind) else panic("a line's kind has a pen")
    cells = line.points.map(point => sheet.scale.cell_of(point))
    for end in 1..cells.size { strokes.add_segment(cells[end - 1], cells[end], pen) }
  }

  strokes
}

fn cell_look(cell: Cell, ground: Ground, strokes: Strokes) -> (Char, Style) {
  (upper, lower) = ground.at(cell)
  if strokes.at(cell) is some(stroke) {
    (stroke.glyph(), colored(stroke.pen.color, lower.color))
  } else if upper != lower {
    ('▀', colored(upper.color, lower.color))
  } else {
    (if has_texture(cell) { lower.texture } else { ' ' }, colored(lower.texture_color, lower.color))
  }
}

fn has_texture(cell: Cell) -> Bool { (cell.column + 3 * cell.row) % 6 == 0 }

fn colored(color: u8, background: u8) -> Style {
  Style { color: :numbered(color), background: :numbered(background) }
}
