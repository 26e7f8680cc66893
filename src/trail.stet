// The cells that the way takes on a sheet. Along a line that's drawn, they're that line's own
// cells, however it was simplified. Anywhere else they follow the file's points.
import ./atlas { Atlas, FeatureId }
import ./geometry { Point }
import ./scale { Cell, Scale, Window }
import ./segment { Segment }
import ./sheet { Sheet }
import ./strokes { Staircase }
import ./way { Way }

// A staircase never turns back, so a part of it is all that it has within a rectangle.
data Section { staircase: Staircase, within: Window }

pub type Trail { sections: List<Section> = [], reached: Cell? = none }

pub fn Trail.new(atlas: Atlas, sheet: Sheet, way: Way) -> Trail {
  var trail = Trail {}, drawn = Map<FeatureId, DrawnLine?>()
  for stretch in way.stretches {
    // Such a stretch may be on a side road that the way never takes.
    if stretch.length == 0 and way.metres > 0 { continue }
    (link, from, to) = (stretch.link, stretch.from.point, stretch.to.point)
    shown = drawn.get_or_insert_by(link.line, () => DrawnLine.of(atlas, sheet, link.line))
    if shown is some(line) and not link.is_gap {
      trail.follow(line, line.locate(link.at, from), line.locate(link.at, to))
    } else {
      trail.go_to(sheet.scale.cell_of(from))
      trail.go_to(sheet.scale.cell_of(to))
    }
  }

  trail
}

pub fn Trail.cells_in(self, window: Window) -> Set<Cell> {
  var cells = Set<Cell>()
  for Section { staircase, within } in @sections {
    if not within.overlaps(window) { continue }
    for column in max(within.left, window.left)..min(within.right(), window.right()) {
      (top, bottom) = staircase.rows_in(column)
      first = max(top, max(within.top, window.top))
      for row in first..min(bottom + 1, min(within.bottom(), window.bottom())) {
        cells.add(Cell { column, row })
      }
    }
  }

  cells
}

// Goes straight on to a cell. That also closes any gap between a line that's been simplified and
// one that's been dropped.
fn Trail.go_to(edit self, cell: Cell) {
  if @reached == cell { return }
  from = @reached else cell
  @sections.push(Section {
    staircase: Staircase.new(from, cell),
    within: Window.spanning(from, cell),
  })

  @reached = cell
}

fn Trail.follow(edit self, line: DrawnLine, from: Place, to: Place) {
  @go_to(from.cell)
  (low, high) = if from.after <= to.after { (from, to) } else { (to, from) }
  for after in low.after..=high.after {
    start = if after == low.after { low.cell } else { line.corners[after].cell }
    end = if after == high.after { high.cell } else { line.corners[after + 1].cell }
    if start == end { continue }
    @sections.push(Section {
      staircase: line.staircase(after),
      within: Window.spanning(start, end),
    })
  }

  @reached = to.cell
}

// This grows along a line. It's a segment's position, and then the order of the junctions on it.
type Order = (Int, Int, Int, Int)

fn order(points: [Point], at: Size, point: Point) -> Order {
  along = if at < points.size {
    Segment { from: points[at - 1], to: points[at] }.along(point)
  } else {
    0
  }

  (at, along, point.x, point.y)
}

// A point that simplifying kept.
data Corner { cell: Cell, order: Order }

// A cell of a drawn line, between this corner and the next.
data Place { after: Size, cell: Cell }

// `points` are those of the file.
type DrawnLine { points: List<Point>, scale: Scale, corners: List<Corner> }

// Returns none if the sheet doesn't draw that line.
fn DrawnLine.of(atlas: Atlas, sheet: Sheet, id: FeatureId) -> DrawnLine? {
  shape = try sheet.lines.get(sheet.lines.partition_point(line => line.id < id))
  if shape.id != id { return none }

  // The route has the file's points in order, and the shape's too.
  points = atlas.features[id].points
  var corners = List<Corner>(), passed = 0
  for point in atlas.routes[id] {
    if points.get(passed) == point { passed += 1 }
    if shape.points.get(corners.size) == point {
      corners.push(Corner { cell: sheet.scale.cell_of(point), order: order(points, passed, point) })
    }
  }

  DrawnLine { points, scale: sheet.scale, corners }
}

fn DrawnLine.staircase(self, after: Size) -> Staircase {
  Staircase.new(@corners[after].cell, @corners[after + 1].cell)
}

// Returns where a point is drawn, which is on the file's segment that ends at `at`.
fn DrawnLine.locate(self, at: Size, point: Point) -> Place {
  sought = order(@points, at, point)
  after = @corners[1..@corners.size - 1].partition_point(corner => corner.order <= sought)
  Place { after, cell: @staircase(after).nearest(@scale.cell_of(point)) }
}
