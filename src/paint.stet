// Paints the part of a sheet that's in a window.
import colors { ColorSupport }
import extra/tui { Frame, Style }
import ./atlas { Atlas, Feature, characters }
import ./geometry { Point }
import ./ground { Ground }
import ./labels { Label, Labels }
import ./looks
import ./marks { Marks }
import ./naming
import ./scale { Cell, Scale, Window }
import ./sheet { Sheet }
import ./strokes { Pen, Strokes }
import ./trail { Trail }

// What's under the labels in a window.
type Layers {
  window: Window,
  ground: Ground,
  strokes: Strokes,
  highlight: Strokes,
  // What the highlight is drawn in, if not in lines.
  edge_glyph: Char?,
  ruler: Strokes,
  way: Set<Cell>,
  crosshair: Cell?,
  has_colors: Bool,
  has_fills: Bool,
}

// What the user has put on the map.
pub data Pointers { center: Point, marks: Marks, trail: Frozen<Trail>? = none }

// `frame` is the same size as `window`.
pub fn map(
  edit frame: Frame,
  atlas: Atlas,
  sheet: Sheet,
  window: Window,
  pointers: Pointers? = none,
  palette: ColorSupport = :ansi256,
) {
  proved require naming.all_fit(sheet.labels, atlas.features, sheet.scale)

  var ruler = Strokes.new(window), way = Set<Cell>()
  if pointers is some(given) and given.trail is some(trail) {
    way = trail.value.cells_in(window)
  } else if pointers is some(given) and given.marks.ends(given.center) is some((from, to)) {
    add_line(edit ruler, [from, to], sheet.scale, :road)
  }

  layers = Layers {
    window,
    ground: filled_ground(atlas, sheet, window),
    strokes: drawn_strokes(atlas, sheet, window),
    highlight: traced_find(sheet, window),
    edge_glyph: edge_glyph(atlas, sheet, palette),
    ruler,
    way,
    crosshair: pointers.map(given => sheet.scale.cell_of(given.center)),
    has_colors: looks.has_colors(palette),
    has_fills: looks.has_fills(palette),
  }

  for row in window.top..window.bottom() {
    for column in window.left..window.right() {
      (glyph, style) = layers.look_at(Cell { column, row }, sheet.labels)
      frame.put(column - window.left, row - window.top, "{glyph}", style)
    }

    for label in sheet.labels.between(row, window.left, window.right()) {
      layers.put_label(edit frame, label, atlas.features[label.id], sheet.found == label.id)
    }
  }

  if pointers is some(given) { put_marks(edit frame, given.marks, sheet, window) }
}

fn put_marks(edit frame: Frame, marks: Marks, sheet: Sheet, window: Window) {
  // A letter is never written over a name or a symbol.
  claim before Frame.put(_, at_column, at_row, _, _) {
    not sheet.labels.covers(at_row + window.top, at_column + window.left)
  }

  for (letter, cell) in marks.lettered(sheet.scale, sheet.labels) {
    frame.put(cell.column - window.left, cell.row - window.top, "{letter}", looks.mark_lettering)
  }
}

fn filled_ground(atlas: Atlas, sheet: Sheet, window: Window) -> Ground {
  var ground = Ground.new(window, sheet.scale)
  ground.fill(atlas.bounds.corners(), :land)
  for area in sheet.areas {
    feature = atlas.features[area.id]
    if not sheet.scale.shows(feature.bounds, window) { continue }
    :area(cover) = looks.look(feature.kind) else panic("an area's kind has a cover")
    ground.fill(area.points, cover)
  }

  ground
}

fn drawn_strokes(atlas: Atlas, sheet: Sheet, window: Window) -> Strokes {
  var strokes = Strokes.new(window)
  nearby = window.widened()  // A junction may take a line a metre past its bounds.
  for line in sheet.lines {
    feature = atlas.features[line.id]
    if feature.kind.is_road() or not sheet.scale.shows(feature.bounds, nearby) { continue }
    add_line(edit strokes, line.points, sheet.scale, looks.pen(feature.kind))
  }

  sheet.roads.draw(edit strokes)
  strokes
}

// Traces the line that was searched for, or the area's outline.
fn traced_find(sheet: Sheet, window: Window) -> Strokes {
  var strokes = Strokes.new(window)
  if sheet.lines.first_where(shape => sheet.found == shape.id) is some(line) {
    add_line(edit strokes, line.points, sheet.scale, :road)
  }

  if sheet.areas.first_where(shape => sheet.found == shape.id) is some(area) {
    add_line(edit strokes, area.points + area.points[..1], sheet.scale, :road)
  }

  strokes
}

// Only color tells a searched area's outline from a road around it.
fn edge_glyph(atlas: Atlas, sheet: Sheet, palette: ColorSupport) -> Char? {
  kind = atlas.features[try sheet.found].kind
  if kind.form is :area and not looks.has_colors(palette) { looks.plain_edge(kind) } else { none }
}

fn add_line(edit strokes: Strokes, points: [Point], scale: Scale, pen: Pen) {
  for end in 1..points.size {
    strokes.add_segment(scale.cell_of(points[end - 1]), scale.cell_of(points[end]), pen)
  }
}

fn Layers.look_at(self, cell: Cell, labels: Labels) -> (Char, Style) {
  (upper, lower) = @ground.at(cell)
  pointer = Style { ..looks.colored(looks.pointer_color, lower.color), bold: true }
  if @crosshair == cell {
    glyph = if @way.has(cell) {
      looks.way_glyph
    } else {
      @strokes.at(cell)?.glyph(@has_colors) else '+'
    }

    (glyph, Style { ..pointer, reverse: true })
  } else if @way.has(cell) {
    // What was searched for shows through it.
    behind = if @highlight.at(cell) is none { lower.color } else { looks.found_color }
    (looks.way_glyph, looks.colored(looks.way_color, behind))
  } else if @highlight.at(cell) is some(traced) {
    // The glyph still shows the roads that join here.
    glyph = @strokes.at(cell)?.glyph(@has_colors) else @edge_glyph else traced.glyph(@has_colors)
    (glyph, Style { ..looks.colored(looks.found_color, lower.color), bold: true })
  } else if @strokes.at(cell) is some(stroke) {
    (stroke.glyph(@has_colors), looks.colored(stroke.pen.color, lower.color))
  } else if @ruler.at(cell) is not none {
    ('·', pointer)
  } else if upper != lower and @has_fills {
    ('▀', looks.colored(upper.color, lower.color))
  } else {
    // With no fills, a closer texture has to show the area's shape.
    spacing = if @has_fills { 6 } else { 2 }
    glyph = if has_texture(cell, spacing, labels) { lower.texture } else { ' ' }
    (glyph, looks.colored(lower.texture_color, lower.color))
  }
}

// Each character keeps the color of the ground behind it.
fn Layers.put_label(self, edit frame: Frame, label: Label, feature: Feature, is_found: Bool) {
  proved require if label.part is :name { label.end - label.start == feature.name_width }

  // A name is written only in its label's cells, which no other label has.
  claim before Frame.put(_, at_column, at_row, written, _) {
    if label.part is :name {
      at_row + @window.top == label.row
        and label.start <= at_column + @window.left
        and at_column + @window.left + tui.display_width(written) <= label.end
    }
  }

  text = label_text(label, feature)
  all = characters(text)
  var column = label.start
  for at, character in all {
    invariant column == label.start + all[..at].sum(each => tui.display_width(each))

    end = column + tui.display_width(character)

    // A wide character that the left edge cuts is put too, which blanks the half that's in view.
    cell = Cell { column: max(column, @window.left), row: label.row }
    if cell.column < end and @window.has(cell) {
      (_, lower) = @ground.at(cell)
      usual = Style { ..looks.lettering(feature.kind), background: :numbered(lower.color) }
      style = if is_found { looks.found_lettering } else { usual }
      frame.put(column - @window.left, label.row - @window.top, character, style)
    }

    column = end
  }
}

fn label_text(label: Label, feature: Feature) -> Text {
  if label.part is :name { return feature.name }
  if looks.look(feature.kind) is :symbol(symbol) { "{symbol}" } else { "{looks.found_symbol}" }
}

// A texture that touched a name would read as one of its letters.
fn has_texture(cell: Cell, spacing: Int, labels: Labels) -> Bool {
  (cell.column + spacing / 2 * cell.row) % spacing == 0
    and labels.has_room(cell.row, cell.column, cell.column + 1)
}
