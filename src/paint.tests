import ./county/county
import ./geometry { Bounds }
import ./ground { Cover }
import ./helpers/generated { CloseLevel, Letter, Position, Sketch, crowded_atlas }
import ./helpers/maps { atlas_of, scale_of }
import ./helpers/pictures { Picture, Tile, painted }
import ./helpers/plane { cells_between }
import ./kinds { Kind }

fn whole_map(text: Str, cell_width: Int) -> List<Text> {
  (atlas, scale) = (atlas_of(text), scale_of(cell_width))
  painted(atlas, Sheet.new(atlas, scale), scale.cells_of(atlas.bounds))
}

test "every kind has a look of its own form" {
  kind = each(Kind.all)
  expect (kind.form, looks.look(kind)) is (:point, :symbol(_))
    | (:line, :line(_))
    | (:area, :area(_))
}

test "the kinds that are roads are those that are drawn as roads" {
  kind = each(Kind.all)
  expect kind.is_road() == (looks.look(kind) is :line(pen) and pen.layer is :roads)
}

test "every symbol is one column wide" {
  symbol = if looks.look(each(Kind.all)) is :symbol(own) { own } else { looks.found_symbol }
  expect tui.display_width("{symbol}") == 1
}

test "zooming out straightens a road and drops a street" {
  text = "highway: 0,-90 100,-90 100,-122 140,-122 140,-90 240,-90\nstreet: 140,-122 140,-160"
  expect whole_map(text, 20) == ["╺━━━━┓ ┏━━━━╸", "     ┗━┩     ", "       ╵     "]
  expect whole_map(text, 50) == ["╺━━━╸", "▀▀▀▀▀"]  // The paper ends halfway down.
}

test "zooming out straightens a shore, and the outline of an area that was searched for" {
  straight = "water Mere: 0,0 800,0 800,-400 0,-400"
  notched = "water Mere: 0,0 300,0 350,-58 450,-58 500,0 800,0 800,-400 0,-400"
  found = each(none, some(0))
  for (cell_width, is_straightened) in [(20, false), (80, true)] {
    pictures = [straight, notched].map(text => {
      (atlas, scale) = (atlas_of(text), scale_of(cell_width))
      Picture.new(atlas, Sheet.new(atlas, scale, found), scale.cells_of(atlas.bounds))
    })

    expect (pictures[0] == pictures[1]) == is_straightened
  }
}

test "a long, narrow lake isn't simplified away" {
  lake = "water: 0,0 100,36 2900,36 3000,0 2900,-36 100,-36 0,0\npeak: 0,200\npeak: 0,-200"
  expect whole_map(lake, 50).any(row => row.contains("▀".repeat(55)))
}

test "a map of nothing but streets doesn't go blank" {
  expect whole_map("street: 0,0 1000,0", 200) == ["╶────╴"]
}

test "a map with a place or a line shows one at every scale, whatever else it has" {
  kinds = [each(Kind.all.filter(kind => kind.form is not :area)), each(Kind.all)]
  points = [Point { x: 0, y: 0 }, Point { x: 9, y: 0 }, Point { x: 9, y: 9 }]
  atlas =
    Atlas.new("", kinds.map(kind => Feature.new(kind, "", copy points[..kind.form.min_points])))
  for level in 0..=32 {
    sheet = Sheet.new(atlas, Scale { level })
    shown = painted(atlas, sheet, sheet.scale.cells_of(atlas.bounds)).join("")
    expect shown.chars.any(char => char != '▀' and Cover.all.all(cover => cover.texture != char))
  }
}

test "an island is painted over its lake, whichever is given first" {
  (lake, island) = ("water: 0,0 24,0 24,-12 0,-12", "island: 10,-2 16,-2 16,-8 10,-8")
  expect whole_map(each("{lake}\n{island}", "{island}\n{lake}"), 2)
    == ["~    ▀▀▀     ", "   ~     ~   ", "~     ~      ", "             "]
}

test "a lake or a wide river is painted over a larger wood, though it spans as far" {
  water = each("0,0 1000,0 1000,500", "-50,-25 50,-25 1050,525 950,525")
  rows = whole_map("wood: 0,0 1000,0 1000,500 0,500\nwater: {water}", 12)
  expect rows[4..rows.size - 4].any(row => row.contains("~"))
}

// Returns how many half cells have this cover, at the closest scale.
fn count_covered(take features: List<Feature>, cover: Cover) -> Int {
  atlas = Atlas.new("", features)
  window = scale_of(2).cells_of(atlas.bounds)
  ground = filled_ground(atlas, Sheet.new(atlas, scale_of(2)), window)
  var count = 0
  for row in window.top..window.bottom() {
    for column in window.left..window.right() {
      (upper, lower) = ground.at(Cell { column, row })
      count += [upper, lower].count(half => half == cover)
    }
  }

  count
}

fn expect_smaller_whole(
  lake_corners: [(Position, Position)],
  wood_corners: [(Position, Position)],
) {
  lake = Feature.new(:water, "", lake_corners.map(((x, y)) => Point { x: 32 * x, y: 32 * y }))
  wood = Feature.new(:wood, "", wood_corners.map(((x, y)) => Point { x: 32 * x, y: 32 * y }))
  (of_lake, of_wood) = (count_covered([lake], :water), count_covered([wood], :wood))

  // Counting cells only comes close to an area's size.
  if (of_lake - of_wood).abs() < 200 { return }
  smaller: Cover = if of_lake < of_wood { :water } else { :wood }
  expect count_covered([lake, wood], smaller) == min(of_lake, of_wood)
}

test "of two areas of any shape, the one that's clearly smaller is painted whole" (
  lake_corners: [(Position, Position); 4],
  wood_corners: [(Position, Position); 5],
) {
  expect_smaller_whole(lake_corners, wood_corners)
}

test "an outline that crosses itself isn't mismeasured at a level edge" {
  expect_smaller_whole(
    [(-4, 0), (0, 4), (2, 0), (0, 1)],
    [(2, 3), (-4, 2), (3, 2), (1, -4), (1, 0)],
  )
}

test "the paper ends where the map does, so no land shows past a sea at its edge" {
  atlas = atlas_of("water: 0,0 40,0 40,-40 0,-40\npeak: 0,40")
  ground = filled_ground(
    atlas,
    Sheet.new(atlas, scale_of(20)),
    Window.around(Cell { column: 0, row: 0 }, 5, 5),
  )
  expect List.filled_by(4, row => ground.at(Cell { column: 0, row: row - 2 }).0)
    == [:off_map, :land, :water, :off_map]
}

test "a name is cut by the window's edge, and not moved" {
  atlas = atlas_of("town Ashby: 0,0\npeak: 400,0")
  sheet = Sheet.new(atlas, scale_of(20))
  expect painted(atlas, sheet, Window { left: -1, top: 0, columns: 10, rows: 1 }) == [" ● Ashby  "]
  expect painted(atlas, sheet, Window { left: 4, top: 0, columns: 5, rows: 1 }) == ["hby  "]
  expect painted(atlas, sheet, Window { left: -1, top: 0, columns: 5, rows: 1 }) == [" ● As"]
}

// Returns eight columns of a road, with the name of a searched town written over it.
fn over_a_road(name: Str, left: Int) -> Text {
  atlas = atlas_of("town {name}: 0,0\nroad: -900,40 900,40")
  window = Window { left, top: -1, columns: 8, rows: 1 }
  painted(atlas, Sheet.new(atlas, scale_of(20), 0), window)[0]
}

test "a wide character is painted in two columns, and an accent or an invisible one in none" {
  expect over_a_road("東京都", -4) == "─東京都─"
  expect over_a_road("Cafe\u{301}s", -4) == "──Cafe\u{301}s─"
  expect over_a_road("\u{301}ab\u{200b}c\u{200b}", -4) == "───abc──"
}

test "the road doesn't show through a wide character that an edge cuts in half" {
  expect over_a_road("東京都", -2) == " 京都───"
  expect over_a_road("東京都", -6) == "───東京 "
}

test "no texture touches a name, where it would read as a letter" {
  atlas = atlas_of("water: -900,-900 900,-900 900,900 -900,900\ntown Ashby: {20 * each(0..6)},0")
  [row] = painted(atlas, Sheet.new(atlas, scale_of(20)), Window {
    left: -9,
    top: 0,
    columns: 30,
    rows: 1,
  }) else panic("there's one row")

  expect row.contains(" ● Ashby ") and row.contains("~")
}

test "a searched street is drawn and named at a scale that has no streets" {
  atlas = atlas_of("highway: 0,0 2400,0\nstreet Cut: 1200,0 1200,-1600")
  scale = scale_of(200)
  window = Window { left: 3, top: 0, columns: 7, rows: 4 }
  expect painted(atlas, Sheet.new(atlas, scale), window)
    == ["━━━━━━━", "       ", "       ", "       "]
  expect painted(atlas, Sheet.new(atlas, scale, 1), window)
    == ["━━━┯━━━", "  Cut  ", "   ◆   ", "   │   "]
}

test "a searched area is outlined" {
  atlas = atlas_of("urban Docks: 0,0 160,0 160,-160 0,-160")
  scale = scale_of(20)
  expect painted(atlas, Sheet.new(atlas, scale, 0), scale.cells_of(atlas.bounds))
    == ["╭───────╮", "│ Docks │", "│   ◆ . │", "│  .    │", "╰───────╯"]
}

// Returns whether a line, a texture, a symbol or a pointer may be drawn in this character.
fn is_taken(glyph: Char) -> Bool {
  glyph is '─'..='╿' | '·' | '≈' | '+' | '▓' | '◆'
    or Cover.all.any(cover => cover.texture == glyph)
    or Kind.all.any(kind => looks.look(kind) is :symbol(symbol) and symbol == glyph)
}

test "with no colors, a searched area's edge is a shore's waves or else like nothing on a map" (
  corners: [(Position, Position); 5],
  level: CloseLevel,
) {
  points = corners.map(((x, y)) => Point { x: 23 * x + y, y: 17 * y })
  palette: ColorSupport = each(:plain, :no_color)
  for kind in Kind.all.filter(kind => kind.form is :area) {
    atlas = Atlas.new("", [Feature.new(kind, "N", points)])
    sheet = Sheet.new(atlas, Scale { level }, 0)
    picture = Picture.new(atlas, sheet, sheet.scale.cells_of(atlas.bounds), none, palette)
    outline = sheet.areas[0].points.map(point => sheet.scale.cell_of(point))
    for at, from in outline {
      for cell in cells_between(from, outline[(at + 1) % outline.size]) {
        if not sheet.labels.between(cell.row, cell.column, cell.column + 1).is_empty() { continue }
        [glyph] = picture.at(cell).text.char_list() else panic("it's one character")
        is_right = if kind is :water | :island { glyph == '~' } else { not is_taken(glyph) }
        expect (kind, glyph, is_right) == (kind, glyph, true)
      }
    }
  }
}

test "whatever is searched for stands out, with its symbol on it and not just near it" {
  // The middle of this horseshoe's bounds is off the line, and outside the area.
  horseshoe = [
    (0, 0),
    (900, 0),
    (900, 800),
    (700, 800),
    (700, 100),
    (200, 100),
    (200, 800),
    (0, 800),
  ].map(((x, y)) => Point { x, y })
  kind = each(Kind.all)
  points = if kind.form is :point { copy horseshoe[..1] } else { horseshoe }
  atlas = Atlas.new("", [Feature.new(kind, "U", points)])
  scale = scale_of(20)
  window = Window { left: -2, top: -22, columns: 50, rows: 25 }
  picture = Picture.new(atlas, Sheet.new(atlas, scale, 0), window)
  spot = scale.cell_of(atlas.features[0].anchor)
  above = Cell { ..spot, row: spot.row - 1 }
  expect picture.at(above) == Tile { text: "U", style: looks.found_lettering }
  expect picture.at(spot).style == looks.found_lettering
  for corner in points {
    expect picture.at(scale.cell_of(corner)).style.color == :numbered(looks.found_color)
  }

  match looks.look(kind) {
    :symbol(symbol) =>
      expect spot == scale.cell_of(points[0]) and picture.at(spot).text == "{symbol}"
    :line(_) => expect drawn_strokes(atlas, Sheet.new(atlas, scale), window).at(spot) is not none
    :area(cover) =>
      expect filled_ground(atlas, Sheet.new(atlas, scale), window).at(spot) == (cover, cover)
  }
}

test "a searched landmark takes the room of a city, at every scale" {
  atlas = atlas_of("city Ashby: 0,0\nlandmark Old Pump: 0,0")
  sheet = Sheet.new(atlas, Scale { level: each(0..=32) }, 1)
  expect painted(atlas, sheet, Window.around(Cell { column: 0, row: 0 }, 8, 2))
    == ["Old Pump", "    ✦   "]
}

test "a city keeps its name when a searched landmark takes its symbol's place" {
  atlas = atlas_of("city Ashby: 0,0\nlandmark Old Pump: 0,0")
  sheet = Sheet.new(atlas, scale_of(500), 1)
  expect painted(atlas, sheet, Window.around(Cell { column: 0, row: 0 }, 8, 3))
    == ["Old Pump", "    ✦   ", "  Ashby "]
}

// The rest check NOTES.md's rules on what's painted, which is past the end of their proofs.

// How far a window is panned, or a spot is moved.
type Shift = Int where 0 <= it <= 12

fn expect_steady_pan(atlas: Atlas, sheet: Sheet, window: Window, columns: Size, rows: Size) {
  panned = Window { ..window, left: window.left + columns, top: window.top + rows }
  (before, after) = (Picture.new(atlas, sheet, window), Picture.new(atlas, sheet, panned))
  before.expect_whole_names(atlas, sheet)
  after.expect_whole_names(atlas, sheet)
  before.expect_same_ground(after)
}

test "a name of any characters is painted whole, wherever the window's edges cut it" {
  (first, last) = (each(Letter.all), each(Letter.all))
  roads = [-40, 0, 40].map(y => "road: -900,{y} 900,{y}").join("\n")
  atlas = atlas_of("town {first.text}x{last.text}: 0,0\n{roads}")
  sheet = Sheet.new(atlas, scale_of(20), each(none, some(0)))
  for left in -14..8 {
    expect_steady_pan(atlas, sheet, Window { left, top: -2, columns: 8, rows: 4 }, 1, 0)
  }
}

test "on a crowded map, every name is painted whole, and panning only slides the picture" (
  first: Sketch,
  rest: List<Sketch>,
  level: CloseLevel,
  pan: (Shift, Shift),
  left: Position,
) {
  atlas = crowded_atlas(first, rest)
  sheet = Sheet.new(atlas, Scale { level: level / 2 }, atlas.features.size / 2)
  window = Window { left: 4 * left - 20, top: -8, columns: 30, rows: 14 }
  expect_steady_pan(atlas, sheet, window, pan.0, pan.1)
}

test "a road that steps past its bounds to a junction is painted the same in every window" {
  atlas = atlas_of("road: -50,0 50,0\nroad: 0,1 0,30")
  sheet = Sheet.new(atlas, scale_of(2))
  for top in -4..4 {
    expect_steady_pan(atlas, sheet, Window { left: -2, top, columns: 9, rows: 3 }, 0, 1)
  }
}

// A spot on a crowded map, or just off it.
data Spot { x: Position, y: Position, nudge: Shift }

fn Spot.point(self) -> Point { Point { x: 23 * @x + 2 * @nudge, y: 17 * @y } }

test "marks and the crosshair change only their own cells, and slide with the picture" (
  first: Sketch,
  rest: List<Sketch>,
  level: CloseLevel,
  pan: (Shift, Shift),
  spots: [Spot; 3],
  palette: ColorSupport,
) {
  atlas = crowded_atlas(first, rest)
  sheet = Sheet.new(atlas, Scale { level: level / 2 }, atlas.features.size / 2)
  (center, a, b) = (spots[0].point(), spots[1].point(), spots[2].point())
  window = Window.around(sheet.scale.cell_of(a), 30, 14)
  panned = Window { ..window, left: window.left + pan.0, top: window.top + pan.1 / 2 }
  plain = Picture.new(atlas, sheet, window, none, palette)
  plain.expect_whole_names(atlas, sheet)
  for marks in [Marks.unset, :one(a), :two(a, b)] {
    pointers = Pointers { center, marks }
    picture = Picture.new(atlas, sheet, window, pointers, palette)
    picture.expect_only_pointers_over(plain, sheet, pointers)
    picture.expect_same_ground(Picture.new(atlas, sheet, panned, pointers, palette))
  }
}

test "neither a mark nor the crosshair covers any of a name" {
  atlas = atlas_of("town a東京b: 0,0\npeak: 400,0")
  sheet = Sheet.new(atlas, scale_of(20))
  window = Window { left: 0, top: 0, columns: 9, rows: 1 }
  point = Point { x: 20 * each(-1..=9), y: 0 }
  pointers = Pointers { center: point, marks: each(Marks.unset, :one(point)) }
  Picture.new(atlas, sheet, window, pointers)
    .expect_only_pointers_over(Picture.new(atlas, sheet, window), sheet, pointers)
}

test "among names with no clear cell, the marks take the first free ones to the east" {
  atlas = atlas_of([-40, 0, 40].map(y => "road Long Way: 0,{y} 160,{y}").join("\n"))
  sheet = Sheet.new(atlas, scale_of(20))
  window = Window { left: -4, top: -1, columns: 20, rows: 3 }
  point = Point { x: 80, y: 0 }
  pointers = Pointers { center: point, marks: :two(point, point) }
  picture = Picture.new(atlas, sheet, window, pointers)
  picture.expect_only_pointers_over(Picture.new(atlas, sheet, window), sheet, pointers)
  expect picture.rows[1].map(tile => tile.text[..]).join("").contains("Long WayAB")
}

test "names are whole and panning is steady in the county, at every scale" {
  atlas = county.make_up(1)
  for level in 0..=16 {
    sheet = Sheet.new(atlas, Scale { level })
    window = Window.around(sheet.scale.cell_of(atlas.features[0].anchor), 80, 22)
    expect_steady_pan(atlas, sheet, window, 7, 3)
  }
}

// Rule 6 says that a file is shown whole, and not just read whole.

test "each of thousands of features is painted" {
  (kind, shown) = each((Kind.peak, "▲"), (Kind.road, "─"), (Kind.water, "▀"))
  spots = List.filled_by(5_000, at => Point { x: 8 * (at % 100), y: -8 * (at / 100) })
  atlas = Atlas.new("", spots.map(spot => {
    Point { x, y } = spot
    points = match kind.form {
      :point => copy [spot][..]
      :line => [Point { x: x - 2, y }, Point { x: x + 2, y }]
      :area => copy Bounds { west: x - 2, south: y - 2, east: x + 2, north: y }.corners()[..]
    }

    Feature.new(kind, "", points)
  }))

  sheet = Sheet.new(atlas, scale_of(2))
  picture = Picture.new(atlas, sheet, sheet.scale.cells_of(atlas.bounds))
  for spot in spots { expect picture.at(sheet.scale.cell_of(spot)).text == shown }
}

test "a line or an area of thousands of points is painted to its last bend" {
  // This is a comb, with a tooth in every eight columns.
  var points = List<Point>()
  for tooth in 0..1_000 {
    for (x, y) in [(0, -16), (0, 0), (8, 0), (8, -16)] {
      points.push(Point { x: 16 * tooth + x, y })
    }
  }

  kind: Kind = each(:road, :water)
  atlas = Atlas.new("", [Feature.new(kind, "", points)])
  window = Window { left: 0, top: 0, columns: 8 * 999, rows: 1 }
  picture = Picture.new(atlas, Sheet.new(atlas, scale_of(2)), window)
  for column, tile in picture.rows[0] {
    if kind is :road {
      expect tile.text == "{"╭───╮   ".char_list()[column % 8]}"
    } else {
      expect (tile.style.background == :numbered(Cover.water.color)) == (column % 8 < 4)
    }
  }
}
