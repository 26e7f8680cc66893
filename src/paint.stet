// Paints the part of a sheet that's in a window.
import unicode
import extra/tui { Frame, Style }
import ./atlas { Atlas, Feature }
import ./ground { Ground }
import ./labels { Label, Labels }
import ./looks
import ./scale { Cell, Window }
import ./sheet { Sheet }
import ./strokes { Strokes }

// `frame` is the same size as `window`.
pub fn map(edit frame: Frame, atlas: Atlas, sheet: Sheet, window: Window) {
  ground = filled_ground(atlas, sheet, window)
  strokes = drawn_strokes(atlas, sheet, window)
  for row in window.top..window.bottom() {
    for column in window.left..window.right() {
      (glyph, style) = cell_look(Cell { column, row }, ground, strokes, sheet.labels)
      frame.put(column - window.left, row - window.top, "{glyph}", style)
    }

    for label in sheet.labels.between(row, window.left, window.right()) {
      put_label(edit frame, label, atlas.features[label.id], ground, window)
    }
  }
}

fn filled_ground(atlas: Atlas, sheet: Sheet, window: Window) -> Ground {
  var ground = Ground.new(window, sheet.scale)
  ground.fill(atlas.bounds.corners(), :land)
  for area in sheet.areas {
    feature = atlas.features[area.id]
    if not window.overlaps(sheet.scale.cells_of(feature.bounds)) { continue }
    :area(cover) = looks.look(feature.kind) else panic("an area's kind has a cover")
    ground.fill(area.points, cover)
  }

  ground
}

fn drawn_strokes(atlas: Atlas, sheet: Sheet, window: Window) -> Strokes {
  var strokes = Strokes.new(window)
  for line in sheet.lines {
    feature = atlas.features[line.id]
    if not window.overlaps(sheet.scale.cells_of(feature.bounds)) { continue }
    :line(pen) = looks.look(feature.kind) else panic("a line's kind has a pen")
    cells = line.points.map(point => sheet.scale.cell_of(point))
    for end in 1..cells.size { strokes.add_segment(cells[end - 1], cells[end], pen) }
  }

  strokes
}

fn cell_look(cell: Cell, ground: Ground, strokes: Strokes, labels: Labels) -> (Char, Style) {
  (upper, lower) = ground.at(cell)
  if strokes.at(cell) is some(stroke) {
    (stroke.glyph(), colored(stroke.pen.color, lower.color))
  } else if upper != lower {
    ('▀', colored(upper.color, lower.color))
  } else {
    glyph = if has_texture(cell, labels) { lower.texture } else { ' ' }
    (glyph, colored(lower.texture_color, lower.color))
  }
}

// Each character keeps the color of the ground behind it.
fn put_label(edit frame: Frame, label: Label, feature: Feature, ground: Ground, window: Window) {
  var column = label.start
  for character in unicode.graphemes(label_text(label, feature)) {
    cell = Cell { column, row: label.row }
    if window.has(cell) {
      style = Style {
        ..looks.lettering(feature.kind),
        background: :numbered(ground.at(cell).1.color),
      }

      frame.put(column - window.left, label.row - window.top, character, style)
    }

    column += tui.display_width(character)
  }
}

fn label_text(label: Label, feature: Feature) -> Text {
  if label.part is :name { return feature.name }
  :symbol(symbol) = looks.look(feature.kind) else panic("only a point has a symbol")
  "{symbol}"
}

// A texture that touched a name would read as one of its letters.
fn has_texture(cell: Cell, labels: Labels) -> Bool {
  (cell.column + 3 * cell.row) % 6 == 0 and labels.has_room(cell.row, cell.column, cell.column + 1)
}

fn colored(color: u8, background: u8) -> Style {
  Style { color: :numbered(color), background: :numbered(background) }
}
