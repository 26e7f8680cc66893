// Rule 3 of NOTES.md: roads that share a junction still meet, however far I zoom out. The claims of
// `Sheet.new` prove that their shapes share a point, and these tests go on from there.
import ./atlas { Atlas, Feature }
import ./county/county
import ./geometry { Point }
import ./helpers/generated {
  Branch, CloseLevel, Position, Scribble, Sketch, branching_atlas, crowded_lines, tangled_atlas,
}
import ./helpers/maps { atlas_of, scale_of }
import ./helpers/pictures { Picture, arm_weight }
import ./helpers/plane { Side, cells_between, is_within }
import ./helpers/player { Player, map_area }
import ./kinds { Kind }
import ./roads_model { Model }
import ./scale { Cell, Scale }
import ./sheet { Sheet }
import ./strokes { Pen, Strokes }

// First, the shapes on the sheet.

test "a line of any kind meets every line that's within a metre of its end, at any scale" (
  first: Scribble,
  rest: List<Scribble>,
  level: u8,
) {
  atlas = tangled_atlas(first, rest)
  lines = Sheet.new(atlas, Scale { level: level % 12 }).lines
  for line in lines {
    points = atlas.features[line.id].points
    for end in [points[0], points[points.size - 1]] {
      for other in lines {
        if not is_within(end, atlas.features[other.id].points, 4) { continue }
        expect line.points.any(point => is_within(point, [end], 4) and other.points.has(point))
      }
    }
  }
}

// Next, the screen as it's really drawn, on maps that are written out.

test "a line that ends on another, between its points, meets it in the opening view and after -" {
  (text, junction) = each(
    ("road: 0,0 1000,40 3000,40 4000,0\nroad: 2400,40 2400,1500", "┴"),
    ("road: 2400,1500 2400,45\nroad: 0,0 1000,40 3000,47 4000,0", "┴"),
    ("river: 0,0 1000,40 3000,40 4000,0\nstream: 2400,1500 2400,40", "┷"),
  )
  var player = Player.on(text)
  for keys in ["", "-"] { expect player.press(keys).contains(junction) }
}

test "a side road that ends 1 m short meets the main road, and one that's 2 m short doesn't" {
  (y, expected) = each((1, "╷│││││││┴"), (2, "╷││││││╵─"))
  var player = Player.on("road: 0,0 100,0\nroad: 50,{y} 50,30")
  shown = map_area(player.press(""))
  middle = shown.lines().filter_map(line => line.char_list().get(40)).map(char => "{char}")
  expect middle.join("").trim() == expected
  expect shown.lines().count(line => line.contains("─")) == 1
}

test "a slip road keeps its turning when a slanting highway is in two pieces" {
  pieces =
    each("-100,200 20,-40 / highway: 20,-40 100,-200", "100,-200 20,-40 / highway: -100,200 20,-40")
  rest = "road: 0,0 60,-140 -140,-140 / street: 20,-40 220,-40"
  var cut = Player.on("highway: {pieces} / {rest}")
  var whole = Player.on("highway: -100,200 20,-40 100,-200 / {rest}")
  for keys in ["", "-"] {
    shown = cut.press(keys)
    expect shown.contains("───┺┓") and shown == whole.press(keys)
  }
}

test "a street keeps its turning when a greater road joins where it parts" {
  greater = each("highway: 410,0 100,200", "motorway: 100,200 410,0")
  file = "road: 0,0 1000,0 / street: 200,0 600,-70 600,-300 / {greater}"
  var player = Player.on(file)
  for keys in ["", "-"] {
    _ = player.press(keys)
    expect player.glyphs_at(410, 0) == "┭" and player.glyphs_at(410, 0, rows: 3).ends_with("╰")
  }

  player = Player.between(file, "0,0", "600,-300")
  expect player.measured("w").ends_with("drive 836 m")
}

test "a turning may be far from its junction, and a path that ends at a bridge joins it" {
  var player = Player.on("highway: 0,0 2000,0 / road: 100,0 100,-25 1700,-25 1700,300")
  expect player.glyphs_at(1_700, 0) == "┷" and player.glyphs_at(100, 0) == "━"
  player = Player.on("motorway: 0,0 4000,0 / road: 1500,-900 1500,900 / path: 1500,0 1700,-300")
  expect player.glyphs_at(1_500, 0) == "┿"
}

test "a junction under a motorway stays hidden until zooming in parts them" {
  roads = "road: 1500,-900 1500,-10 / road: 1500,-10 1500,900 / road: 1500,-10 2500,-700"
  var player = Player.on("motorway: 0,0 4000,0 / {roads}")
  rows = player.press("").lines()
  at = rows.find_where(row => row.contains("╺{"━".repeat(49)}╸")) else panic("it has a turning")
  expect rows[at + 1].contains("│ ╰──╮")
  player.center_on(Point { x: 1_500, y: -10 })
  _ = player.press("+".repeat(20))
  expect player.glyphs_at(1_500, -10) == "├"
}

test "a service road's junctions stay hidden under its main road until zooming in parts them" {
  streets = "street: 300,0 300,-25 700,-25 700,0 / street: 500,-25 500,-300"
  var player = Player.on("road: 0,0 1000,0 / {streets}")
  expect player.press("").contains("╶{"─".repeat(49)}╴")
  _ = player.press("+")
  for (x, y) in [(300, 0), (700, 0), (500, -25)] { expect player.glyphs_at(x, y) == "┬" }
}

// Next, the screen as it's really drawn, on generated maps whose junctions the slow model finds.

// From each junction, both roads are followed each way to the last cell that they share. That cell
// has all their arms, unless it's under a third road.
fn expect_junctions_joined(atlas: Atlas, sheet: Sheet) {
  model = Model.new(atlas, sheet)
  picture = Picture.new(atlas, sheet, sheet.scale.cells_of(atlas.bounds).widened())
  for (one, other) in model.junctions() {
    for steps in [(1, 1), (1, -1), (-1, 1), (-1, -1)] {
      last = model.last_together(one, other, steps)

      if not model.part_here(last[0], last[1]) { continue }
      cell = model.visits[last[0]].cell
      if not sheet.labels.between(cell.row, cell.column, cell.column + 1).is_empty() { continue }
      (glyph, sides) = (picture.at(cell).text, model.sides(last))
      is_joined = sides.all(side => arm_weight(glyph, side) > 0)
      expect (cell, glyph, is_joined or model.is_under_third_road(last)) == (cell, glyph, true)
    }
  }
}

// Returns each two visits at which different roads have a junction, with the upper one first.
fn Model.junctions(self) -> List<(Size, Size)> {
  var found = List<(Size, Size)>()
  for _, there in @in_cell {
    for one in there {
      for other in there {
        if @visits[one].road < @visits[other].road and @meet(one, other) {
          found.push((one, other))
        }
      }
    }
  }

  found
}

fn Model.last_together(self, upper: Size, lower: Size, steps: (Int, Int)) -> [Size; 2] {
  var a = upper, b = lower
  while @next_cell(a, steps.0) is some(next) and @next_cell(b, steps.1) == next {
    (a, b) = (a + steps.0, b + steps.1)
  }

  [a, b]
}

// They don't if the upper road is all within this cell, or if the lower one leaves by no side of
// its own. An upper road that steps to a junction and back has two visits that count as one.
fn Model.part_here(self, upper: Size, lower: Size) -> Bool {
  sides = @sides(@joined(upper).filter(at => @visits[at].road == @visits[upper].road))
  not sides.is_empty() and @sides([lower]).any(side => not sides.has(side))
}

fn Model.next_cell(self, at: Size, step: Int) -> Cell? {
  next = try @visits.get(at + step)
  if next.road == @visits[at].road { next.cell } else { none }
}

// A third road is over these visits if it's higher than all that join them, and has no junction
// with their roads in that cell. If it only ends there, it also has to come in over a road.
fn Model.is_under_third_road(self, visits: [Size]) -> Bool {
  there = @in_cell.get(@visits[visits[0]].cell) else panic("it's listed")
  highest = visits.flat_map(at => @joined(at)).min() else panic("it has itself")
  there.any(over => {
    third = @joined(over)
    below = there.filter(at => at > over and not third.has(at))
    over < highest
      and not third.any(at => visits.any(own => @visits[own].road == @visits[at].road))
      and (@sides(third).size > 1 or @sides(third).any(side => @sides(below).has(side)))
  })
}

test "among many forks, every junction that isn't under a third road is drawn joined" (
  branches: [Branch; 6],
) {
  atlas = branching_atlas(branches)
  for level in 1..7 {
    expect_junctions_joined(atlas, Sheet.new(atlas, Scale { level }))
  }
}

test "on a crowded map, every junction that isn't under a third road is drawn joined" (
  first: Sketch,
  rest: List<Sketch>,
  level: u8,
) {
  atlas = crowded_lines(first, rest)
  expect_junctions_joined(atlas, Sheet.new(atlas, Scale { level: level % 9 }))
}

test "in the county, every junction that isn't under a third road is drawn joined" {
  atlas = county.make_up(1)
  expect_junctions_joined(atlas, Sheet.new(atlas, Scale { level: each(10, 12) }))
}

test "a fork is joined under another part of a road that's only shown as a fork itself" {
  roads = "road: -22,17 3,51 23,0 24,17 2,34\nroad: 0,0 -22,17 24,17"
  atlas = atlas_of("motorway: 0,0 1,17 23,0 0,0\n{roads}")
  expect_junctions_joined(atlas, Sheet.new(atlas, scale_of(20)))
}

test "a dead end gives way to a junction that's right under another part of one of its roads" {
  roads = "highway: 0,0 70,17 -1,-17 0,0 1,17 0,0\nhighway: 0,0 -1,-17 0,0 1,17 70,17"
  atlas = atlas_of("motorway: 25,34 -20,51 0,0\n{roads}")
  expect_junctions_joined(atlas, Sheet.new(atlas, scale_of(50)))
}

// The rest follow whole roads by their arms, which a bridge would cut. So they don't read the
// screen as it's drawn, but with its bridges repainted as turnings.

// Paints a whole sheet, and then repaints each cell where one road may be under another, with all
// its roads joined. That's where two segments pass that don't end together, unless the cell has
// this junction.
fn with_bridges_joined(atlas: Atlas, sheet: Sheet, junction: Point? = none) -> Picture {
  var on_others = Set<Point>()
  for id, feature in atlas.features {
    if not feature.kind.is_road() { on_others.extend(atlas.routes[id]) }
  }

  window = sheet.scale.cells_of(atlas.bounds)
  var joined = Strokes.new(window), passing = Map<Cell, List<List<Point>>>()
  for line in sheet.lines {
    road = atlas.features[line.id]
    if not road.kind.is_road() { continue }
    for at in 1..line.points.size {
      (from, to) = (line.points[at - 1], line.points[at])
      joined.add_segment(sheet.scale.cell_of(from), sheet.scale.cell_of(to), :road)

      // A point that the road gained from water or a railway may be in the middle of a bridge.
      ends = [from, to].filter(end => {
        is_listed = line.points.count(each => each == end) == road.points.count(each => each == end)
        is_listed or not on_others.has(end)
      })

      for cell in cells_between(sheet.scale.cell_of(from), sheet.scale.cell_of(to)) {
        passing.get_or_insert(cell, []).push(ends)
      }
    }
  }

  var picture = Picture.new(atlas, sheet, window)
  for cell, segments in passing {
    all_meet = segments.all(one => {
      segments.all(other => one.any(end => other.any(near => near.squared_distance(end) <= 1)))
    })

    if all_meet or junction.map(point => sheet.scale.cell_of(point)) == cell { continue }
    edit tile = picture.rows[cell.row - window.top][cell.column - window.left]
    expect Pen.all.any(pen => pen.layer is :roads and tile.style.color == :numbered(pen.color))
    tile.text = "{(joined.at(cell) else panic("a road is there")).glyph(has_colors: true)}"
  }

  picture
}

// Returns the cells that can be reached from `start` by the arms of a picture's characters.
fn reached_from(start: Cell, picture: Picture) -> Set<Cell> {
  var reached = Set.of([start]), waiting: List<Cell> = [start]
  while waiting.pop() is some(cell) {
    for side in Side.all {
      next = Cell { column: cell.column + side.east, row: cell.row + side.south }
      if arm_weight(picture.at(cell).text, side) == 0 or reached.has(next) { continue }
      facing = Side.all[(Int(side) + 2) % 4]
      expect arm_weight(picture.at(next).text, facing) > 0

      reached.add(next)
      waiting.push(next)
    }
  }

  reached
}

type Bend = Int where 0 <= it <= 6

test "once bridges are repainted, a side road leads along the main road, wherever it joins" (
  main_road: [(Position, Position); 7],
  far_end: (Position, Position),
  junction: Bend,
  level: CloseLevel,
) {
  // The main road goes east, with bends of about a cell at the middle scales.
  through = List.filled_by(7, at => Point { x: 60 * at + main_road[at].0, y: 9 * main_road[at].1 })
  side: List<Point> = [through[junction], Point { x: 180 + 40 * far_end.0, y: 150 + far_end.1 }]
  atlas = Atlas.new("", [Feature.new(:highway, "", through), Feature.new(:road, "", side)])
  sheet = Sheet.new(atlas, Scale { level: level % 11 })
  picture = with_bridges_joined(atlas, sheet, side[0])
  reached = reached_from(sheet.scale.cell_of(side[1]), picture)
  for point in [side[0], through[0], through[6]] { expect reached.has(sheet.scale.cell_of(point)) }
}

test "once bridges are repainted, a road that ends within a metre of another leads along it" (
  main_road: [(Position, Position); 7],
  far_end: (Position, Position),
  share: u8,
  is_reversed: Bool,
  is_greater: Bool,
) {
  through = List.filled_by(7, at => Point { x: 30 * at + main_road[at].0, y: 5 * main_road[at].1 })
  spot = through[share % 6].toward(through[share % 6 + 1], share, 255)
  ends = List
    .filled_by(9, n => Point { x: spot.x - 1 + n % 3, y: spot.y - 1 + n / 3 })
    .filter(end => is_within(end, through, 4))
  far = Point { x: 90 + 20 * far_end.0, y: 70 + far_end.1 }
  for end in ends {
    side: List<Point> = if is_reversed { [far, end] } else { [end, far] }
    kind: Kind = if is_greater { :highway } else { :road }
    atlas = Atlas.new("", [Feature.new(:road, "", through), Feature.new(kind, "", side)])
    for level in 0..=10 {
      sheet = Sheet.new(atlas, Scale { level })
      picture = with_bridges_joined(atlas, sheet, end)
      reached = reached_from(sheet.scale.cell_of(far), picture)
      for point in [end, through[0], through[6]] { expect reached.has(sheet.scale.cell_of(point)) }
    }
  }
}

test "once bridges are repainted, each road leads to all its junctions, over rivers and railways" (
  first: Sketch,
  rest: List<Sketch>,
  level: CloseLevel,
) {
  atlas = crowded_lines(first, rest)
  sheet = Sheet.new(atlas, Scale { level: level % 9 })
  picture = with_bridges_joined(atlas, sheet)
  roads = atlas.features.filter(line => {
    atlas.draws(line, sheet.scale) and line.kind is not :river | :stream | :railway
  })

  for at, road in roads {
    reached = reached_from(sheet.scale.cell_of(road.points[0]), picture)
    for other_at, other in roads {
      if other_at == at { continue }
      for junction in road.points.filter(point => other.points.has(point)) {
        expect reached.has(sheet.scale.cell_of(junction))
      }
    }
  }
}
