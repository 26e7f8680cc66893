// A slow model of bridges and turnings. It goes through every cell of every road, and takes the
// junctions from the file's points. It shares only the sheet's shapes and the staircases.
import graph
import ./atlas { Atlas }
import ./county/county
import ./geometry { Point }
import ./helpers/generated {
  Branch, Position, Sketch, branching_atlas, criss_crossed_atlas, crowded_lines, heaped_atlas,
}
import ./helpers/maps { atlas_of, scale_of }
import ./helpers/pictures { Picture, Tile, arm_weight }
import ./helpers/plane { Side, cells_between, is_within }
import ./kinds { Kind }
import ./scale { Cell, Scale, Window }
import ./sheet { Sheet }

// From the top down, with their colors.
const road_kinds: [(Kind, u8); 5] = [
  (:motorway, 124),
  (:highway, 136),
  (:road, 236),
  (:street, 244),
  (:path, 130),
]

// One stay of a road in a cell, with the points that it has there.
data Visit { road: Size, height: Size, cell: Cell, points: List<Point> = [] }

type Model { roads: Map<Size, List<Point>>, visits: List<Visit>, in_cell: Map<Cell, List<Size>> }

fn Model.new(atlas: Atlas, sheet: Sheet) -> Model {
  var model = Model { roads: Map(), visits: [], in_cell: Map() }
  for id, feature in atlas.features {
    height = road_kinds.find_where(((kind, _)) => kind == feature.kind) else continue
    model.roads[id] = feature.points
    line = sheet.lines.first_where(each => each.id == id) else continue
    for at, point in line.points {
      from = sheet.scale.cell_of(line.points[max(at - 1, 0)])
      for cell in cells_between(from, sheet.scale.cell_of(point))[min(at, 1)..] {
        model.in_cell.get_or_insert(cell, []).push(model.visits.size)
        model.visits.push(Visit { road: id, height, cell })
      }

      model.visits[model.visits.size - 1].points.push(point)
    }
  }

  model
}

// Both have the point because they list it, or because a road ends there and is near both.
fn Model.meet_at(self, one: Visit, other: Visit, point: Point) -> Bool {
  both = [one, other].map(visit => @roads.get(visit.road) else panic("it's a road"))
  listings = if one.road == other.road { 2 } else { 1 }
  both.all(line => line.count(each => each == point) >= listings) or @roads.any((_, third) => {
    [third[0], third[third.size - 1]].any(end => {
      is_within(end, [point], 4) and both.all(line => is_within(end, line, 4))
    })
  })
}

fn Model.meet(self, a: Size, b: Size) -> Bool {
  (one, other) = (@visits[a], @visits[b])
  one.points.any(point => other.points.has(point) and @meet_at(one, other, point))
}

// Returns the visits that junctions join to this one within its cell.
fn Model.joined(self, start: Size) -> List<Size> {
  there = @in_cell.get(@visits[start].cell) else panic("it's listed")
  graph.reachable([start], at => there.filter(next => @meet(at, next))).keys()
}

// Returns the visits before and after these on their roads.
fn Model.beside(self, visits: [Size]) -> List<Size> {
  var found = List<Size>()
  for at in visits {
    for next in [at - 1, at + 1] {
      if @visits.get(next)?.road == @visits[at].road { found.push(next) }
    }
  }

  found
}

fn Model.weight(self, visits: [Size], cell: Cell, side: Side) -> Int {
  next = Cell { column: cell.column + side.east, row: cell.row + side.south }
  leaving = @beside(visits).filter(at => @visits[at].cell == next)
  leaving.map(at => if @visits[at].height < 2 { 2 } else { 1 }).max() else 0
}

// Returns whether travellers on these two visits could get to a junction of their two roads,
// without ever being over a cell apart. Each may change roads only where its own ends, and the
// lower only to another that ends there.
fn Model.may_be_fork(self, upper: Size, lower: Size) -> Bool {
  graph.first_reachable(
    [(upper, lower)],
    ((a, b)) => a == b or @meet(a, b),
    ((a, b)) => {
      over = if @is_end(a) { @joined(a) } else { [] }
      pieces = @joined(b).filter(next => @is_end(b) and @is_end(next) and @meet(b, next))
      moves = (over + @beside([a])).map(next => (next, b))
        + (pieces + @beside([b])).map(next => (a, next))
      moves.filter(((c, d)) => {
        span = Window.spanning(@visits[c].cell, @visits[d].cell)
        span.columns <= 2 and span.rows <= 2
      })
    },
  ) is not none
}

fn Model.is_end(self, at: Size) -> Bool {
  line = @roads.get(@visits[at].road) else panic("it's a road")
  @visits[at].points.any(point => point == line.first() or point == line.last())
}

// Each cell has the color and the arms of its upper road, and the arms of those that join it there.
// It has no others, unless they're of a fork or of a junction with another part of a road that's
// shown.
fn expect_same_as_model(atlas: Atlas, sheet: Sheet) {
  model = Model.new(atlas, sheet)
  picture = Picture.new(atlas, sheet, sheet.scale.cells_of(atlas.bounds))
  for cell, visits in model.in_cell {
    if not sheet.labels.between(cell.row, cell.column, cell.column + 1).is_empty() { continue }
    upper = visits.min_by(at => (model.visits[at].height, at)) else panic("it has a visit")

    // A dead end may give way to a junction, or to a fork that parts here. But no road that goes
    // through the cell is ever hidden by a lower one.
    through = visits.first_where(at => model.sides(model.joined(at)).size > 1)
    choices = visits.filter(at => {
      is_under = through is some(over) and over < at
      at == upper or (not is_under and model.most_joined(at, visits).size > 1)
    })

    tile = picture.at(cell)
    expect (cell, tile.text, choices.any(top => model.allows(tile, top, visits)))
      == (cell, tile.text, true)
  }
}

fn Model.allows(self, tile: Tile, top: Size, visits: [Size]) -> Bool {
  (cell, least) = (@visits[top].cell, @joined(top))
  height = least.map(at => @visits[at].height).min() else panic("it has itself")
  tile.style.color == :numbered(road_kinds[height].1) and Side.all.all(side => {
    (shown, needed) = (arm_weight(tile.text, side), @weight(least, cell, side))
    shown == needed or (needed < shown <= @weight(@most_joined(top, visits), cell, side))
  })
}

// Returns all of a cell's visits that may be drawn joined to the top one, or to each other in turn.
fn Model.most_joined(self, top: Size, visits: [Size]) -> List<Size> {
  reached = graph.reachable(
    [top],
    shown => @joined(shown) + visits.filter(at => {
      is_later_part = at != shown and @visits[at].road == @visits[shown].road
      (is_later_part and @meets_another(at, visits)) or @may_be_fork(shown, at)
    }),
  )

  reached.keys()
}

fn Model.meets_another(self, at: Size, visits: [Size]) -> Bool {
  @joined(at).size > 1
    or visits.any(other => @visits[other].road != @visits[at].road and @may_be_fork(at, other))
}

// Rule 3, on the screen as it's really drawn. From each junction, both roads are followed each way
// to the last cell that they share. That cell has all their arms, unless it's under a third road.
fn expect_junctions_joined(atlas: Atlas, sheet: Sheet) {
  model = Model.new(atlas, sheet)
  picture = Picture.new(atlas, sheet, sheet.scale.cells_of(atlas.bounds).widened())
  for (one, other) in model.junctions() {
    for steps in [(1, 1), (1, -1), (-1, 1), (-1, -1)] {
      last = model.last_together(one, other, steps)

      if not model.part_here(last[0], last[1]) { continue }
      cell = model.visits[last[0]].cell
      if not sheet.labels.between(cell.row, cell.column, cell.column + 1).is_empty() { continue }
      (glyph, sides) = (picture.at(cell).text, model.sides(last))
      is_joined = sides.all(side => arm_weight(glyph, side) > 0)
      expect (cell, glyph, is_joined or model.is_under_third_road(last)) == (cell, glyph, true)
    }
  }
}

// Returns each two visits at which different roads have a junction, with the upper one first.
fn Model.junctions(self) -> List<(Size, Size)> {
  var found = List<(Size, Size)>()
  for _, there in @in_cell {
    for one in there {
      for other in there {
        if @visits[one].road < @visits[other].road and @meet(one, other) {
          found.push((one, other))
        }
      }
    }
  }

  found
}

fn Model.last_together(self, upper: Size, lower: Size, steps: (Int, Int)) -> [Size; 2] {
  var a = upper, b = lower
  while @next_cell(a, steps.0) is some(next) and @next_cell(b, steps.1) == next {
    (a, b) = (a + steps.0, b + steps.1)
  }

  [a, b]
}

// They don't if the upper road is all within this cell, or if the lower one leaves by no side of
// its own. An upper road that steps to a junction and back has two visits that count as one.
fn Model.part_here(self, upper: Size, lower: Size) -> Bool {
  sides = @sides(@joined(upper).filter(at => @visits[at].road == @visits[upper].road))
  not sides.is_empty() and @sides([lower]).any(side => not sides.has(side))
}

fn Model.next_cell(self, at: Size, step: Int) -> Cell? {
  next = try @visits.get(at + step)
  if next.road == @visits[at].road { next.cell } else { none }
}

// Returns the sides by which these visits leave their cell.
fn Model.sides(self, visits: [Size]) -> List<Side> {
  Side.all.filter(side => @weight(visits, @visits[visits[0]].cell, side) > 0)
}

// A third road is over these visits if it's higher than all that join them, and has no junction
// with their roads in that cell. If it only ends there, it also has to come in over a road.
fn Model.is_under_third_road(self, visits: [Size]) -> Bool {
  there = @in_cell.get(@visits[visits[0]].cell) else panic("it's listed")
  highest = visits.flat_map(at => @joined(at)).min() else panic("it has itself")
  there.any(over => {
    third = @joined(over)
    below = there.filter(at => at > over and not third.has(at))
    over < highest
      and not third.any(at => visits.any(own => @visits[own].road == @visits[at].road))
      and (@sides(third).size > 1 or @sides(third).any(side => @sides(below).has(side)))
  })
}

test "bridges and turnings agree with the model" (
  lines: [(u8, [(Position, Position); 3]); 6],
  level: u8,
) {
  atlas = criss_crossed_atlas(lines)
  expect_same_as_model(atlas, Sheet.new(atlas, Scale { level: level % 6 }))
}

test "the county's bridges and turnings agree with the model" {
  atlas = county.make_up(1)
  expect_same_as_model(atlas, Sheet.new(atlas, Scale { level: each(10, 12) }))
}

test "dead ends, bridges and junctions that are heaped up agree with the model" (
  branches: [Branch; 4],
  stubs: [(u8, Position, Position, Position); 3],
  level: u8,
) {
  atlas = heaped_atlas(branches, stubs)
  expect_same_as_model(atlas, Sheet.new(atlas, Scale { level: 4 + level % 3 }))
}

test "among many forks, every junction that isn't under a third road is drawn joined" (
  branches: [Branch; 6],
) {
  atlas = branching_atlas(branches)
  for level in 1..7 {
    expect_junctions_joined(atlas, Sheet.new(atlas, Scale { level }))
  }
}

test "on a crowded map, every junction that isn't under a third road is drawn joined" (
  first: Sketch,
  rest: List<Sketch>,
  level: u8,
) {
  atlas = crowded_lines(first, rest)
  expect_junctions_joined(atlas, Sheet.new(atlas, Scale { level: level % 9 }))
}

test "in the county, every junction that isn't under a third road is drawn joined" {
  atlas = county.make_up(1)
  expect_junctions_joined(atlas, Sheet.new(atlas, Scale { level: each(10, 12) }))
}

test "every cell looks the same in a window of its own" (
  lines: [(u8, [(Position, Position); 3]); 6],
  level: u8,
) {
  atlas = criss_crossed_atlas(lines)
  whole = Sheet.new(atlas, Scale { level: 2 + level % 4 })
  picture = Picture.new(atlas, whole, whole.scale.cells_of(atlas.bounds))
  for cell, _ in Model.new(atlas, whole).in_cell {
    picture.expect_same_ground(Picture.new(atlas, whole, Window.spanning(cell, cell)))
  }
}

test "a fork is joined under another part of a road that's only shown as a fork itself" {
  roads = "road: -22,17 3,51 23,0 24,17 2,34\nroad: 0,0 -22,17 24,17"
  atlas = atlas_of("motorway: 0,0 1,17 23,0 0,0\n{roads}")
  expect_junctions_joined(atlas, Sheet.new(atlas, scale_of(20)))
}

test "a dead end gives way to a junction that's right under another part of one of its roads" {
  roads = "highway: 0,0 70,17 -1,-17 0,0 1,17 0,0\nhighway: 0,0 -1,-17 0,0 1,17 70,17"
  atlas = atlas_of("motorway: 25,34 -20,51 0,0\n{roads}")
  expect_junctions_joined(atlas, Sheet.new(atlas, scale_of(50)))
}

test "a fork of a road that doubles back agrees with the model" {
  atlas = atlas_of("road: 0,0 48,24 0,36\nroad: 36,24 -36,36 48,24")
  expect_same_as_model(atlas, Sheet.new(atlas, Scale { level: 0 }))
}
