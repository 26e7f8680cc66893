import ./helpers { Position, atlas_of, is_within, painted, scale_of }
import ./sheet { Sheet }

// Returns just the lines of a map, at 20 m to a column and 40 m to a row. A slash parts the lines
// of the file. Each cell is painted in a window of its own.
fn lines_of(file: Str) -> List<Text> {
  atlas = atlas_of(file.replace(" / ", "\n"))
  whole = Sheet.new(atlas, scale_of(20))
  Window { left, top, columns, rows } = whole.scale.cells_of(atlas.bounds)
  List.filled_by(rows, row => {
    cells = List.filled_by(columns, column => {
      painted(atlas, whole, Window { left: left + column, top: top + row, columns: 1, rows: 1 })[0]
    })

    "{cells.join("").replace("▀", " ").trim_end()}"
  })
}

test "roads that cross are joined only if they have a junction" {
  (x, y) = (each("", "40,0"), each("", "40,0"))
  middle = if x == "" or y == "" { "╺━━━╸" } else { "╺━┿━╸" }
  expect lines_of("road: 40,40 {y} 40,-40 / highway: 0,0 {x} 80,0") == ["  ╷", middle, "  ╵"]
}

test "roads that have a junction still have a bridge where they cross beside it" {
  expect lines_of("highway: 0,0 80,0 / road: 20,0 20,40 40,40 40,-40") == [" ╭╮", "╺┷━━╸", "  ╵"]
}

test "a slip road is drawn as a turning where it leaves the main road's row" {
  (start, row) = each((-5, "╺━━━━━━┯━━╸"), (-6, "╺━━━━━━┯━━╸"), (-7, "╺━━━━━━━━━╸"))
  slip = each("40,{start} 140,-35 140,-80", "140,-80 140,-35 40,{start}")
  expect lines_of("highway: 0,-5 200,-5 / road: {slip}") == [row, "       │", "       ╵"]
}

test "a slip road is followed past the main road's other junctions" {
  file = "highway: 0,0 200,0 / road: 20,0 160,-35 160,-80 / street: 60,0 60,40"
  expect lines_of(file) == ["   ╷", "╺━━┷━━━━┯━╸", "        │", "        ╵"]
}

test "a lane that joins a slip road still goes under the main road" {
  file = "highway: 0,0 200,0 / road: 20,0 80,-20 160,-35 160,-80 / street: 80,40 80,-20 80,-40"
  expect lines_of(file) == ["    ╷", "╺━━━━━━━┯━╸", "    ╵   │", "        ╵"]
}

test "a junction of two streets is no turning off the motorway that passes over it" {
  file = "motorway: 0,0 80,0 / street: 0,-9 40,-9 80,-9 / street: 40,40 40,-9 40,-40"
  expect lines_of(file) == ["  ╷", "╺━━━╸", "  ╵"]
}

test "a path under a junction isn't joined to it" {
  file = "road: 0,0 80,0 / road: 40,0 40,40 / path: 50,-9 50,-40"
  expect lines_of(file) == ["  ╷", "╶─┴─╴", "  ╵"]
}

test "a side road meets a road that's under an earlier part of itself" {
  file = "road: 0,0 200,0 200,-70 140,-70 140,-30 0,-30 / street: 40,-30 40,-70"
  expect lines_of(file) == ["╶─┬───────╮", "  ╵    ╰──╯"]
}

test "a road that ends a metre from its junction, in the next cell, doesn't break the other" {
  expect lines_of("road: 0,0 120,5 180,0 / highway: 130,70 119,5")[1] == "   ╭─╼┹╮"
  expect lines_of("road: 0,0 40,-9 200,-9 / road: 39,-9 100,70")[2] == "╶─┴───────╴"
}

test "a road that's in its junction's cell twice isn't broken by the side road" {
  file = "road: 0,0 20,-14 40,7 60,-14 80,0 120,0 / highway: 59,-14 87,47"
  expect lines_of(file)[2] == "╶─┶┹──╴"
}

test "roads that cross are joined by a road that ends there, and not by water or a railway" {
  (kind, row) =
    each(("street", "╶─┼─╴"), ("river", "╶───╴"), ("stream", "╶───╴"), ("railway", "╶───╴"))
  file = "road: 0,0 {each("", "40,0")} 80,0 / road: 40,40 40,-40 / {kind}: 40,0 49,-9"
  expect lines_of(file) == ["  ╷", row, "  ╵"]
}

test "a river that ends where a road crosses itself makes no crossroads" {
  file = "road: 0,0 {each("", "40,0")} 80,0 80,40 40,40 40,-40 / river: 40,0 49,-9"
  expect lines_of(file) == ["  ╭─╮", "╶───╯", "  ╵"]
}

test "two roads that end on a river from each side aren't joined by it" {
  expect lines_of("road: 0,0 49,0 / river: 50,0 50,-9 / road: 51,0 80,0") == ["╶─╴─╴"]
}

test "a slip road is a turning though it and the main road are given in pieces" {
  main = each("0,0 200,0", "0,0 60,0 / highway: 65,0 60,0 / highway: 200,0 65,0")
  slip = each("20,0 160,-35", "20,0 100,-20 / road: 100,-20 160,-35")
  file = "highway: {main} / road: {slip} {each("", "/ road: 160,-35")} 160,-80"
  expect lines_of(file) == ["╺━━━━━━━┯━╸", "        │", "        ╵"]
}

test "a lane that joins a slip road goes under the main road, though both are cut there" {
  slip = "road: 20,0 80,-20 / road: 80,-20 160,-35 160,-80"
  file = "highway: 0,0 200,0 / {slip} / road: 80,40 80,-20 / road: 80,-20 80,-40"
  expect lines_of(file) == ["    ╷", "╺━━━━━━━┯━╸", "    ╵   │", "        ╵"]
}

test "a street off a ring road isn't joined to another ring in the same cells" {
  rings = "highway: 0,0 80,0 80,-80 0,-80 0,0 / road: 5,-5 85,-5 85,-85 5,-85 5,-5"
  expect lines_of("{rings} / street: 40,-5 40,-40") == ["┏━━━┓", "┃ ╵ ┃", "┗━━━┛"]
}

test "a road that ends beside a junction doesn't part its streets, or seem to join them" {
  streets = "street: 50,40 50,-40 / street: 50,0 80,0"
  expect lines_of("{streets} / highway: 0,0 45,0") == ["  ╷", "╺━├─╴", "  ╵"]
  expect lines_of("{streets} / highway: 42,0 45,0") == ["╷", "├─╴", "╵"]
  expect lines_of("{streets} / highway: 80,-9 55,-9") == ["╷", "╺━╸", "╵"]
  expect lines_of("street: 50,40 50,0 / street: 50,0 80,0 / highway: 0,0 45,0") == ["  ╷", "╺━╰─╴"]
}

test "a road that ends beside a street with no junction is on top" {
  expect lines_of("street: 50,40 50,-40 / highway: 0,0 45,0") == ["  ╷", "╺━╸", "  ╵"]
}

// A road of any heading, with a slip road that runs beside it past a bend and then turns off. Each
// has a side road at its bend. Positions are along the heading, and then to its left.
data Fork {
  heading: (Position, Position),
  bend: Position,
  gap: Position,
  side_roads: [(Position, Position); 2],
  is_slip_upper: Bool,
  is_reversed: [Bool; 4],
}

fn Fork.line(self, kind: Str, positions: [(Int, Int)], is_reversed: Bool = false) -> Text {
  (east, north) = (2 * @heading.0 + 1, 2 * @heading.1)
  var points =
    positions.map(((on, left)) => "{on * east - left * north},{on * north + left * east}")
  if is_reversed { points.reverse() }
  "{kind}: {points.join(" ")}"
}

fn Fork.file(self, is_cut: Bool) -> Text {
  (upper, lower) = if @is_slip_upper { ("road", "highway") } else { ("highway", "road") }
  main: List<(Int, Int)> = [(-20, 0), (16, 0), (56, 10 * @bend)]
  slip: List<(Int, Int)> = [(0, 0), (18, @gap), (36, 5 * @bend + @gap), (36, 80)]
  var lines = List<Text>()
  for at, (kind, side_kind, road) in [(upper, "street", main), (lower, "path", slip)] {
    (on, left) = @side_roads[at]
    lines.push(@line(side_kind, [road[1], (road[1].0 + 6 * on, road[1].1 + 6 * left)]))
    if is_cut {
      lines.push(@line(kind, road[..2], @is_reversed[2 * at]))
      lines.push(@line(kind, road[1..], @is_reversed[2 * at + 1]))
    } else {
      lines.push(@line(kind, road))
    }
  }

  lines.join(" / ")
}

// A cut within a metre of another road makes a new junction, and so a different map.
fn has_cut_by_another(file: Str) -> Bool {
  lines = atlas_of(file.replace(" / ", "\n")).features
  lines.filter(line => line.kind is :street | :path).any(side_road => {
    lines.count(line => is_within(side_road.points[0], line.points, 4)) > 2
  })
}

test "a fork of any heading looks the same when its roads are given in pieces" (forks: [Fork; 8]) {
  for fork in forks {
    (file, whole) = (fork.file(is_cut: true), fork.file(is_cut: false))
    if has_cut_by_another(whole) { continue }
    expect (file, lines_of(file)) == (file, lines_of(whole))
  }
}
