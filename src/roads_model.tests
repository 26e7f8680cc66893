// A slow model of bridges and turnings. It goes through every cell of every road, and takes the
// junctions from the file's points. It shares only the sheet's shapes and the staircases.
// roads_meet.tests checks rule 3 with it.
import graph
import ./atlas { Atlas }
import ./county/county
import ./geometry { Point }
import ./helpers/generated { Branch, Position, criss_crossed_atlas, heaped_atlas }
import ./helpers/maps { atlas_of }
import ./helpers/pictures { Picture, Tile, arm_weight }
import ./helpers/plane { Side, cells_between, is_within }
import ./kinds { Kind }
import ./scale { Cell, Scale, Window }
import ./sheet { Sheet }

// From the top down, with their colors.
const road_kinds: [(Kind, u8); 5] = [
  (:motorway, 124),
  (:highway, 136),
  (:road, 236),
  (:street, 244),
  (:path, 130),
]

// One stay of a road in a cell, with the points that it has there.
pub data Visit { road: Size, height: Size, cell: Cell, points: List<Point> = [] }

pub data Model {
  roads: Map<Size, List<Point>>,
  visits: List<Visit>,
  in_cell: Map<Cell, List<Size>>,
}

pub fn Model.new(atlas: Atlas, sheet: Sheet) -> Model {
  var model = Model { roads: Map(), visits: [], in_cell: Map() }
  for id, feature in atlas.features {
    height = road_kinds.find_where(((kind, _)) => kind == feature.kind) else continue
    model.roads[id] = feature.points
    line = sheet.lines.first_where(each => each.id == id) else continue
    for at, point in line.points {
      from = sheet.scale.cell_of(line.points[max(at - 1, 0)])
      for cell in cells_between(from, sheet.scale.cell_of(point))[min(at, 1)..] {
        model.in_cell.get_or_insert(cell, []).push(model.visits.size)
        model.visits.push(Visit { road: id, height, cell })
      }

      model.visits[model.visits.size - 1].points.push(point)
    }
  }

  model
}

// Both have the point because they list it, or because a road ends there and is near both.
fn Model.meet_at(self, one: Visit, other: Visit, point: Point) -> Bool {
  both = [one, other].map(visit => @roads.get(visit.road) else panic("it's a road"))
  listings = if one.road == other.road { 2 } else { 1 }
  both.all(line => line.count(each => each == point) >= listings) or @roads.any((_, third) => {
    [third[0], third[third.size - 1]].any(end => {
      is_within(end, [point], 4) and both.all(line => is_within(end, line, 4))
    })
  })
}

pub fn Model.meet(self, a: Size, b: Size) -> Bool {
  (one, other) = (@visits[a], @visits[b])
  one.points.any(point => other.points.has(point) and @meet_at(one, other, point))
}

// Returns the visits that junctions join to this one within its cell.
pub fn Model.joined(self, start: Size) -> List<Size> {
  there = @in_cell.get(@visits[start].cell) else panic("it's listed")
  graph.reachable([start], at => there.filter(next => @meet(at, next))).keys()
}

// Returns the visits before and after these on their roads.
fn Model.beside(self, visits: [Size]) -> List<Size> {
  var found = List<Size>()
  for at in visits {
    for next in [at - 1, at + 1] {
      if @visits.get(next)?.road == @visits[at].road { found.push(next) }
    }
  }

  found
}

fn Model.weight(self, visits: [Size], cell: Cell, side: Side) -> Int {
  next = Cell { column: cell.column + side.east, row: cell.row + side.south }
  leaving = @beside(visits).filter(at => @visits[at].cell == next)
  leaving.map(at => if @visits[at].height < 2 { 2 } else { 1 }).max() else 0
}

// Returns whether travellers on these two visits could get to a junction of their two roads,
// without ever being over a cell apart. Each may change roads only where its own ends, and the
// lower only to another that ends there.
fn Model.may_be_fork(self, upper: Size, lower: Size) -> Bool {
  graph.first_reachable(
    [(upper, lower)],
    ((a, b)) => a == b or @meet(a, b),
    ((a, b)) => {
      over = if @is_end(a) { @joined(a) } else { [] }
      pieces = @joined(b).filter(next => @is_end(b) and @is_end(next) and @meet(b, next))
      moves = (over + @beside([a])).map(next => (next, b))
        + (pieces + @beside([b])).map(next => (a, next))
      moves.filter(((c, d)) => {
        span = Window.spanning(@visits[c].cell, @visits[d].cell)
        span.columns <= 2 and span.rows <= 2
      })
    },
  ) is not none
}

fn Model.is_end(self, at: Size) -> Bool {
  line = @roads.get(@visits[at].road) else panic("it's a road")
  @visits[at].points.any(point => point == line.first() or point == line.last())
}

// Each cell has the color and the arms of its upper road, and the arms of those that join it there.
// It has no others, unless they're of a fork or of a junction with another part of a road that's
// shown.
fn expect_same_as_model(atlas: Atlas, sheet: Sheet) {
  model = Model.new(atlas, sheet)
  picture = Picture.new(atlas, sheet, sheet.scale.cells_of(atlas.bounds))
  for cell, visits in model.in_cell {
    if not sheet.labels.between(cell.row, cell.column, cell.column + 1).is_empty() { continue }
    upper = visits.min_by(at => (model.visits[at].height, at)) else panic("it has a visit")

    // A dead end may give way to a junction, or to a fork that parts here. But no road that goes
    // through the cell is ever hidden by a lower one.
    through = visits.first_where(at => model.sides(model.joined(at)).size > 1)
    choices = visits.filter(at => {
      is_under = through is some(over) and over < at
      at == upper or (not is_under and model.most_joined(at, visits).size > 1)
    })

    tile = picture.at(cell)
    expect (cell, tile.text, choices.any(top => model.allows(tile, top, visits)))
      == (cell, tile.text, true)
  }
}

fn Model.allows(self, tile: Tile, top: Size, visits: [Size]) -> Bool {
  (cell, least) = (@visits[top].cell, @joined(top))
  height = least.map(at => @visits[at].height).min() else panic("it has itself")
  tile.style.color == :numbered(road_kinds[height].1) and Side.all.all(side => {
    (shown, needed) = (arm_weight(tile.text, side), @weight(least, cell, side))
    shown == needed or (needed < shown <= @weight(@most_joined(top, visits), cell, side))
  })
}

// Returns all of a cell's visits that may be drawn joined to the top one, or to each other in turn.
fn Model.most_joined(self, top: Size, visits: [Size]) -> List<Size> {
  reached = graph.reachable(
    [top],
    shown => @joined(shown) + visits.filter(at => {
      is_later_part = at != shown and @visits[at].road == @visits[shown].road
      (is_later_part and @meets_another(at, visits)) or @may_be_fork(shown, at)
    }),
  )

  reached.keys()
}

fn Model.meets_another(self, at: Size, visits: [Size]) -> Bool {
  @joined(at).size > 1
    or visits.any(other => @visits[other].road != @visits[at].road and @may_be_fork(at, other))
}

// Returns the sides by which these visits leave their cell.
pub fn Model.sides(self, visits: [Size]) -> List<Side> {
  Side.all.filter(side => @weight(visits, @visits[visits[0]].cell, side) > 0)
}

test "bridges and turnings agree with the model" (
  lines: [(u8, [(Position, Position); 3]); 6],
  level: u8,
) {
  atlas = criss_crossed_atlas(lines)
  expect_same_as_model(atlas, Sheet.new(atlas, Scale { level: level % 6 }))
}

test "the county's bridges and turnings agree with the model" {
  atlas = county.make_up(1)
  expect_same_as_model(atlas, Sheet.new(atlas, Scale { level: each(10, 12) }))
}

test "dead ends, bridges and junctions that are heaped up agree with the model" (
  branches: [Branch; 4],
  stubs: [(u8, Position, Position, Position); 3],
  level: u8,
) {
  atlas = heaped_atlas(branches, stubs)
  expect_same_as_model(atlas, Sheet.new(atlas, Scale { level: 4 + level % 3 }))
}

test "every cell looks the same in a window of its own" (
  lines: [(u8, [(Position, Position); 3]); 6],
  level: u8,
) {
  atlas = criss_crossed_atlas(lines)
  whole = Sheet.new(atlas, Scale { level: 2 + level % 4 })
  picture = Picture.new(atlas, whole, whole.scale.cells_of(atlas.bounds))
  for cell, _ in Model.new(atlas, whole).in_cell {
    picture.expect_same_ground(Picture.new(atlas, whole, Window.spanning(cell, cell)))
  }
}

test "a fork of a road that doubles back agrees with the model" {
  atlas = atlas_of("road: 0,0 48,24 0,36\nroad: 36,24 -36,36 48,24")
  expect_same_as_model(atlas, Sheet.new(atlas, Scale { level: 0 }))
}
