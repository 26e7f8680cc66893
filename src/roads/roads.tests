import /src/geometry { Point }
import /src/helpers/generated { Position }
import /src/helpers/maps { atlas_of, scale_of }
import /src/helpers/pictures { Picture, painted }
import /src/helpers/plane { cells_between, is_within }
import /src/sheet { Sheet }

// Returns just the lines of a map, at 20 m to a column and 40 m to a row. Each cell is painted in a
// window of its own.
fn lines_of(file: Str) -> List<Text> {
  atlas = atlas_of(file)
  whole = Sheet.new(atlas, scale_of(20))
  Window { left, top, columns, rows } = whole.scale.cells_of(atlas.bounds)
  List.filled_by(rows, row => {
    cells = List.filled_by(columns, column => {
      painted(atlas, whole, Window { left: left + column, top: top + row, columns: 1, rows: 1 })[0]
    })

    "{cells.join("").replace("▀", " ").trim_end()}"
  })
}

test "roads that cross are joined only if they have a junction" {
  (x, y) = (each("", "40,0"), each("", "40,0"))
  middle = if x == "" or y == "" { "╺━━━╸" } else { "╺━┿━╸" }
  expect lines_of("road: 40,40 {y} 40,-40 / highway: 0,0 {x} 80,0") == ["  ╷", middle, "  ╵"]
}

test "roads that have a junction still have a bridge where they cross beside it" {
  expect lines_of("highway: 0,0 80,0 / road: 20,0 20,40 40,40 40,-40") == [" ╭╮", "╺┷━━╸", "  ╵"]
}

test "a slip road is drawn as a turning where it leaves the main road's row" {
  (start, row) = each((-5, "╺━━━━━━┯━━╸"), (-6, "╺━━━━━━┯━━╸"), (-7, "╺━━━━━━━━━╸"))
  slip = each("40,{start} 140,-35 140,-80", "140,-80 140,-35 40,{start}")
  expect lines_of("highway: 0,-5 200,-5 / road: {slip}") == [row, "       │", "       ╵"]
}

test "a slip road is followed past the main road's other junctions" {
  file = "highway: 0,0 200,0 / road: 20,0 160,-35 160,-80 / street: 60,0 60,40"
  expect lines_of(file) == ["   ╷", "╺━━┷━━━━┯━╸", "        │", "        ╵"]
}

test "a lane that joins a slip road still goes under the main road" {
  file = "highway: 0,0 200,0 / road: 20,0 80,-20 160,-35 160,-80 / street: 80,40 80,-20 80,-40"
  expect lines_of(file) == ["    ╷", "╺━━━━━━━┯━╸", "    ╵   │", "        ╵"]
}

test "a slip road that ends under the main road is a turning only if one road leads off" {
  (north, middle) = each((40, "╺━━━━━━━━━╸"), (-15, "╺━━━━━━┯━━╸"), (-20, "╺━━━━━━┯━━╸"))
  file = "highway: 0,0 200,0 / road: 20,0 140,-20 / street: 140,{north} 140,-80"
  expect lines_of(file).last_items(3) == [middle, "       │", "       ╵"]
}

test "a slip road is followed under a greater road that takes over from the main one" {
  file = "road: 0,0 80,0 80,40 / highway: 80,0 200,0 / street: 20,0 160,-35 160,-80"
  expect lines_of(file) == ["    ╷", "╶───┶━━━┯━╸", "        │", "        ╵"]
}

test "a junction of two streets is no turning off the motorway that passes over it" {
  file = "motorway: 0,0 80,0 / street: 0,-9 40,-9 80,-9 / street: 40,40 40,-9 40,-40"
  expect lines_of(file) == ["  ╷", "╺━━━╸", "  ╵"]
}

test "a path under a junction isn't joined to it" {
  file = "road: 0,0 80,0 / road: 40,0 40,40 / path: 50,-9 50,-40"
  expect lines_of(file) == ["  ╷", "╶─┴─╴", "  ╵"]
}

test "a side road meets a road that's under an earlier part of itself" {
  file = "road: 0,0 200,0 200,-70 140,-70 140,-30 0,-30 / street: 40,-30 40,-70"
  expect lines_of(file) == ["╶─┬───────╮", "  ╵    ╰──╯"]
}

test "a cell's first junction brings in its roads' later parts, even if it adds no arm itself" {
  file = "highway: 48,0 -16,16 8,32 / street: 7,31 48,-48 40,32 -8,48 16,-16"
  expect lines_of(file) == ["╭╮", "╺╅─╮", " ┗━╸", "  ╰╯"]
}

test "a road that ends a metre from its junction, in the next cell, doesn't break the other" {
  expect lines_of("road: 0,0 120,5 180,0 / highway: 130,70 119,5")[1] == "   ╭─╼┹╮"
  expect lines_of("road: 0,0 40,-9 200,-9 / road: 39,-9 100,70")[2] == "╶─┴───────╴"
}

test "a road that's in its junction's cell twice isn't broken by the side road" {
  file = "road: 0,0 20,-14 40,7 60,-14 80,0 120,0 / highway: 59,-14 87,47"
  expect lines_of(file)[2] == "╶─┶┹──╴"
}

test "roads that cross are joined by a road that ends there, and not by water or a railway" {
  (kind, row) =
    each(("street", "╶─┼─╴"), ("river", "╶───╴"), ("stream", "╶───╴"), ("railway", "╶───╴"))
  file = "road: 0,0 {each("", "40,0")} 80,0 / road: 40,40 40,-40 / {kind}: 40,0 49,-9"
  expect lines_of(file) == ["  ╷", row, "  ╵"]
}

test "a river that ends where a road crosses itself makes no crossroads" {
  file = "road: 0,0 {each("", "40,0")} 80,0 80,40 40,40 40,-40 / river: 40,0 49,-9"
  expect lines_of(file) == ["  ╭─╮", "╶───╯", "  ╵"]
}

test "two roads that end on a river from each side aren't joined by it" {
  expect lines_of("road: 0,0 49,0 / river: 50,0 50,-9 / road: 51,0 80,0") == ["╶─╴─╴"]
}

test "a slip road is a turning though it and the main road are given in pieces" {
  main = each("0,0 200,0", "0,0 60,0 / highway: 65,0 60,0 / highway: 200,0 65,0")
  slip = each("20,0 160,-35", "20,0 100,-20 / road: 100,-20 160,-35")
  file = "highway: {main} / road: {slip} {each("", "/ road: 160,-35")} 160,-80"
  expect lines_of(file) == ["╺━━━━━━━┯━╸", "        │", "        ╵"]
}

test "a lane that joins a slip road goes under the main road, though both are cut there" {
  slip = "road: 20,0 80,-20 / road: 80,-20 160,-35 160,-80"
  file = "highway: 0,0 200,0 / {slip} / road: 80,40 80,-20 / road: 80,-20 80,-40"
  expect lines_of(file) == ["    ╷", "╺━━━━━━━┯━╸", "    ╵   │", "        ╵"]
}

test "a street off a ring road isn't joined to another ring in the same cells" {
  rings = "highway: 0,0 80,0 80,-80 0,-80 0,0 / road: 5,-5 85,-5 85,-85 5,-85 5,-5"
  expect lines_of("{rings} / street: 40,-5 40,-40") == ["┏━━━┓", "┃ ╵ ┃", "┗━━━┛"]
}

test "a road that ends beside a junction doesn't part its streets, or seem to join them" {
  streets = "street: 50,40 50,-40 / street: 50,0 80,0"
  expect lines_of("{streets} / highway: 0,0 45,0") == ["  ╷", "╺━├─╴", "  ╵"]
  expect lines_of("{streets} / highway: 42,0 45,0") == ["╷", "├─╴", "╵"]
  expect lines_of("{streets} / highway: 80,-9 55,-9") == ["╷", "╺━╸", "╵"]
  expect lines_of("street: 50,40 50,0 / street: 50,0 80,0 / highway: 0,0 45,0") == ["  ╷", "╺━╰─╴"]
}

test "a road that ends beside a street with no junction is on top" {
  expect lines_of("street: 50,40 50,-40 / highway: 0,0 45,0") == ["  ╷", "╺━╸", "  ╵"]
}

type Heading = (Position, Position)

// Returns a line of a file. Positions are along the heading, and then to its left.
fn line(heading: Heading, kind: Str, positions: [(Int, Int)], is_reversed: Bool = false) -> Text {
  (east, north) = (2 * heading.0 + 1, 2 * heading.1)
  var points =
    positions.map(((on, left)) => "{on * east - left * north},{on * north + left * east}")
  if is_reversed { points.reverse() }
  "{kind}: {points.join(" ")}"
}

// A road of any heading, with a slip road that runs beside it past a bend and then turns off. Each
// has a side road at its bend.
data Fork {
  heading: Heading,
  bend: Position,
  gap: Position,
  side_roads: [(Position, Position); 2],
  is_slip_upper: Bool,
  is_reversed: [Bool; 4],
}

fn Fork.file(self, is_cut: Bool) -> Text {
  (upper, lower) = if @is_slip_upper { ("road", "highway") } else { ("highway", "road") }
  main: List<(Int, Int)> = [(-20, 0), (16, 0), (56, 10 * @bend)]
  slip: List<(Int, Int)> = [(0, 0), (18, @gap), (36, 5 * @bend + @gap), (36, 80)]
  var lines = List<Text>()
  for at, (kind, side_kind, road) in [(upper, "street", main), (lower, "path", slip)] {
    (on, left) = @side_roads[at]
    lines.push(line(@heading, side_kind, [road[1], (road[1].0 + 6 * on, road[1].1 + 6 * left)]))
    if is_cut {
      lines.push(line(@heading, kind, road[..2], @is_reversed[2 * at]))
      lines.push(line(@heading, kind, road[1..], @is_reversed[2 * at + 1]))
    } else {
      lines.push(line(@heading, kind, road))
    }
  }

  lines.join("\n")
}

// A cut within a metre of another road makes a new junction, and so a different map.
fn has_cut_by_another(whole: Atlas) -> Bool {
  lines = whole.features
  lines.filter(line => line.kind is :street | :path).any(side_road => {
    lines.count(line => is_within(side_road.points[0], line.points, 4)) > 2
  })
}

// Returns a line's cells in order.
fn cells_along(shape: Shape, scale: Scale) -> List<Cell> {
  corners = shape.points.map(point => scale.cell_of(point))
  var cells = List
    .filled_by(corners.size - 1, at => cells_between(corners[at], corners[at + 1]))
    .flat_map(part => part)
  cells.dedup()
  cells
}

test "a fork of any heading looks the same when its roads are given in pieces" (forks: [Fork; 8]) {
  for fork in forks {
    file = fork.file(is_cut: true)
    (cut, whole) = (atlas_of(file), atlas_of(fork.file(is_cut: false)))
    if has_cut_by_another(whole) { continue }
    (sheet, window) = (Sheet.new(whole, scale_of(20)), scale_of(20).cells_of(whole.bounds))
    expected = Picture.new(whole, sheet, window)
    shown = Picture.new(cut, Sheet.new(cut, sheet.scale), window)

    // Where a road passes over itself, its earlier part is on top, but of pieces it's the greater.
    courses = sheet.lines.map(shape => cells_along(shape, sheet.scale))
    for cell in courses.flat_map(cells => cells) {
      if courses.any(cells => cells.count(each => each == cell) > 1) { continue }
      expect (file, cell, shown.at(cell)) == (file, cell, expected.at(cell))
    }
  }
}

// A highway with a bridge and a side road, and a line beside it that has a junction with both of
// those but none with the highway. That line may stop at each, go on past it or turn off along it.
data Verge {
  heading: Heading,
  kind: u8,
  gap: u8,
  beyond: [Beyond; 2],
  is_cut: [Bool; 3],
  is_reversed: Bool,
  ends_at_side_road: Bool,
  is_crossroads: Bool,
}

type Beyond = stops | goes_on | turns_left | turns_right

fn Verge.left(self) -> Int { -2 - Int(@gap % 4) }

// A road that isn't cut lists the point twice, so that it's kept with or without the line beside.
fn Verge.crossing(self, on: Int, is_cut: Bool, reach: Int) -> Text {
  near: List<(Int, Int)> = [(on, reach), (on, 0), (on, @left())]
  far: List<(Int, Int)> = [(on, @left()), (on, -70)]
  start = if on == 0 { near[..1] + near[2..] } else { near }
  if not is_cut { return line(@heading, "road", start + far) }
  "{line(@heading, "road", start)}\n{line(@heading, "road", far)}"
}

fn Verge.roads(self) -> Text {
  (end, reach) = (if @ends_at_side_road { 90 } else { 130 }, if @is_crossroads { 70 } else { 0 })
  [
    line(@heading, "highway", [(-40, 0), (90, 0), (end, 0)]),
    @crossing(0, @is_cut[0], 70),
    @crossing(90, @is_cut[1], reach),
  ].join("\n")
}

fn Verge.beside(self) -> Text {
  kind = ["road", "street", "path"][@kind % 3]
  halves = [(0, -20, @beyond[0]), (90, 110, @beyond[1])].map(((on, past, beyond)) => {
    further: List<(Int, Int)> = match beyond {
      :stops => []
      :goes_on => [(past, @left())]
      // Straight along the side road, it would pass that road's junction and so be a part of it.
      :turns_left => if on == 0 { [(on, 50)] } else { [(on + 5, @left()), (on + 5, 50)] }
      :turns_right => [(on, -50)]
    }

    [(45, @left()), (on, @left())] + further
  })

  if @is_cut[2] {
    return halves.map(half => line(@heading, kind, half, @is_reversed)).join("\n")
  }

  line(@heading, kind, halves[0].reversed() + halves[1][1..], @is_reversed)
}

// Returns the cells of the sheet's lines that have this point.
fn cells_through(sheet: Sheet, point: Point) -> Set<Cell> {
  lines = sheet.lines.filter(shape => shape.points.has(point))
  Set.of(lines.flat_map(shape => cells_along(shape, sheet.scale)))
}

test "a line that only runs beside the upper road leaves its bridge a bridge" (verges: [Verge; 8]) {
  for verge in verges {
    file = "{verge.roads()}\n{verge.beside()}"
    (before, after) = (atlas_of(verge.roads()), atlas_of(file))
    for scale in [scale_of(12), scale_of(20), scale_of(30)] {
      (sheet, window) = (Sheet.new(before, scale), scale.cells_of(before.bounds))
      plain = Picture.new(before, sheet, window)
      beside = Picture.new(after, Sheet.new(after, scale), window)

      // The side road's own cells show whatever joins it there.
      side_road = cells_through(sheet, atlas_of(verge.crossing(90, false, 0)).features[0].points[2])
      for cell in cells_through(sheet, before.features[0].points[0]).difference(side_road) {
        expect (file, cell, beside.at(cell).text) == (file, cell, plain.at(cell).text)
      }
    }
  }
}
