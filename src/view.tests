// A Session runs the view with no terminal.
import extra/tui { Frame }
import ./atlas { Atlas, Feature }
import ./county/county
import ./geometry { Point }
import ./helpers/generated { Position, Sketch, crowded_atlas }
import ./helpers/maps { atlas_of }
import ./helpers/pictures { Picture, Tile }
import ./helpers/plane { is_unbroken }
import ./kinds { Kind }
import ./marks { Marks }
import ./scale { Cell, Window }
import ./sheet { Sheet }
import ./strokes { Pen }

const district = """
  title: Combe Parish
  town Combe: 3500,2500
  highway A30: 0,0 3500,2500 7000,3000
  street Mill Lane: 1000,2000 1200,2000
  street Mill Row: 6000,500 6200,500
  landmark Old Pump: 3510,2500
  """

type Player { screen: Screen, session: ui.Session }

fn Player.new(take atlas: Atlas, columns: Size = 80, rows: Size = 24) -> Player {
  app = App.new(Frozen.of(atlas), columns, max(rows - bars.rows, 0))
  Player { screen: Screen.new(app, :ansi256), session: ui.Session.new((columns, rows)) }
}

fn Player.frame(edit self) -> Frame {
  @session.render((edit provider) => with ui.View = edit provider { @screen.show() })
}

// Returns the text on the screen after these keys are typed.
fn Player.press(edit self, keys: Str) -> Text {
  @session.send_keys(keys, uses_alt: false)
  @frame().text()
}

fn Player.wait(edit self, time: Duration) -> Text {
  @session.advance(time)
  @frame().text()
}

fn Player.center(self) -> Point { @screen.app.camera.center }

fn screen_after(keys: Str) -> Text {
  var player = Player.new(atlas_of(district))
  player.press(keys)
}

test "the map is drawn" { expect screen_after("").contains("Combe┏●━━━━━━┛") }

test "a map of streets doesn't open blank because it has a pond" {
  streets = "street: 0,0 3000,0 3000,2000\nstreet: 0,0 0,2000 3000,2000"
  var player = Player.new(atlas_of("{streets}\nwater Pond: 100,100 120,100 120,120"))
  expect map_area(player.press("")).contains("───")
}

test "a line that ends on another, between its points, meets it in the opening view and after -" {
  (text, junction) = each(
    ("road: 0,0 1000,40 3000,40 4000,0\nroad: 2400,40 2400,1500", "┴"),
    ("road: 2400,1500 2400,45\nroad: 0,0 1000,40 3000,47 4000,0", "┴"),
    ("river: 0,0 1000,40 3000,40 4000,0\nstream: 2400,1500 2400,40", "┷"),
  )
  var player = Player.new(atlas_of(text))
  for keys in ["", "-"] { expect player.press(keys).contains(junction) }
}

test "a side road that ends 1 m short meets the main road, and one that's 2 m short doesn't" {
  (y, expected) = each((1, "╷│││││││┴"), (2, "╷││││││╵─"))
  var player = Player.new(atlas_of("road: 0,0 100,0\nroad: 50,{y} 50,30"))
  shown = map_area(player.press(""))
  middle = shown.lines().filter_map(line => line.char_list().get(40)).map(char => "{char}")
  expect middle.join("").trim() == expected
  expect shown.lines().count(line => line.contains("─")) == 1
}

test "a place that's 3 m from another is named beside it, and stays there as I pan" {
  var player = Player.new(atlas_of("landmark Gate: 0,0\nlandmark Valve: 3,0"))
  shown = player.press("")
  expect shown.lines()[11..13] == ["{" ".repeat(39)}Valve", "{" ".repeat(40)}✦ Gate"]
  expect shown.count("✦") == 1
  for key in PanKey.all { player.expect_steady_pan(key) }
}

test "a place on the same spot as a greater one is named at the closest scale, and no other" {
  text = "village Combe: 0,0\nlandmark Old Pump: 0,0\nroad: -70,-30 70,-30"
  var player = Player.new(atlas_of(text))
  closest = player.press("")
  expect closest.contains("○ Combe") and closest.contains("Old Pump") and not closest.contains("✦")
  next = player.press("-")
  expect next.contains("○ Combe") and not next.contains("Old Pump")
}

test "with few colors, an area is shown by its texture alone" {
  var player = Player.new(atlas_of("water: 0,0 900,0 0,700"))
  expect player.press("").contains("▀")
  player.screen = Screen.new(player.screen.app, each(:no_color, :ansi16))
  expect player.press("").contains("~ ~ ~ ~") and not player.press("").contains("▀")
}

// Returns what two features of one kind are drawn in with no colors, from close up until they're
// in one cell, under the crosshair, and when one is searched for.
fn plain_glyphs(kind: Kind, corners: [(Position, Position)]) -> Set<Char> {
  points = corners.map(((x, y)) => "{20 + 3 * x},{20 + 3 * y}")
  text = "{kind.name} N: {points[..3].join(" ")}\n{kind.name}: {points[3..].join(" ")}"
  var player = Player.new(atlas_of("{text}\nisland: -600,0 640,0 640,40"), 20, 12)
  player.screen = Screen.new(player.screen.app, :no_color)
  var glyphs = Set<Char>()
  for keys in ["", "++++++++", "/n\r++++", "L", "0"] {
    shown = player.press(keys).lines()[1..11].join("")
    glyphs.extend(shown.char_list().filter(char => char is not ' ' | '+' | 'N' | '◆'))
  }

  glyphs
}

test "with no colors, water of any shape has no character of a road, a path or a railway" (
  corners: [(Position, Position); 6],
) {
  (river, stream) = (plain_glyphs(:river, corners), plain_glyphs(:stream, corners))
  expect not river.is_empty() and not stream.is_empty() and not river.has_any(stream)
  water = river.union(stream).union(plain_glyphs(:water, corners))
  for kind in Kind.all.filter(kind => kind.form is :line and kind is not :river | :stream) {
    expect (kind, water.intersection(plain_glyphs(kind, corners)).keys()) == (kind, [])
  }
}

test "with no colors, a stream joins a river, and a road bridges it" {
  text = "river: 0,0 16,0\nstream: 4,0 4,8\nroad: 12,-8 12,8"
  var player = Player.new(atlas_of(text), 9, 7)
  player.screen = Screen.new(player.screen.app, :no_color)
  expect player.press("").lines()[1..6] == ["  ~   ╷", "  ~   │", "≈≈≈≈≈≈│≈≈", "      │", "      ╵"]
}

// Returns the runs that a terminal with this palette shows, since it's sent only colors that it
// has.
fn as_received(frame: Frame, palette: ColorSupport) -> List<tui.Run> {
  var pane = tui.Pane.new(frame.columns, frame.rows, 0)
  _ = pane.push(frame.runs().map(runs => tui.format_runs(runs, palette)).join("\r\n"))
  pane.frame(0).runs().flat_map(runs => runs)
}

test "with 16 colors, a highway isn't the color of the land" {
  var player = Player.new(atlas_of("highway: 0,0 900,0\npeak: 0,300\npeak: 0,-300"))
  player.screen = Screen.new(player.screen.app, :ansi16)
  highway = as_received(player.frame(), :ansi16).first_where(run => run.text.contains("━━━"))
    else panic("it's drawn")
  expect highway.style.color != highway.style.background
}

test "nothing is drawn in the color of the ground behind it, with 16 colors or 256" {
  palette: ColorSupport = each(:ansi16, :ansi256)
  var unseen = List<(Kind, Char)>()
  for ground in Kind.all.filter(kind => kind.form is :area) {
    for kind in Kind.all {
      points = ["10,10", "70,10", "70,30"][..kind.form.min_points].join(" ")
      atlas = atlas_of("{ground.name}: 0,0 150,0 150,80 0,80\n{kind.name} N: {points}")
      var player = Player.new(atlas)
      player.screen = Screen.new(player.screen.app, palette)
      for keys in ["mlml", "/n\r0"] {
        _ = player.press(keys)
        for run in as_received(player.frame(), palette) {
          if run.style.color != run.style.background { continue }

          // A town's dots are only meant to show with no colors, since its fill is like no other.
          for char in run.text.chars {
            if char is not ' ' | '.' { unseen.push_unique((ground, char)) }
          }
        }
      }
    }
  }

  expect unseen == []
}

test "arrows and letters pan, by one cell with Shift" {
  expect screen_after("").contains("3500,1500")
  expect screen_after(each("l", "\x1b[C")).contains("4220,1500")
  expect screen_after(each("K", "\x1b[1;2A")).contains("3500,1740")
}

test "+ and - zoom, and 0 goes back to the whole map" {
  expect screen_after("++-").contains("┤ 800 m")
  expect screen_after("+++hj0") == screen_after("")
}

test "the scale bar gives the length of its ten columns, at every scale" {
  var player = Player.new(atlas_of("road: -50000000,-50000000 50000000,50000000"))
  _ = player.press("+".repeat(33))
  for level in 0..=32 {
    scale = player.screen.app.camera.scale
    bar = player.frame().text().lines()[23].words().list()
    metres = (bar[1].replace(",", "").to_int() else panic("it's a number"))
      * if bar[2] == "km" { 1_000 } else { 1 }
    expect scale.level == level and bar[0].char_count() == 11 and metres == 10 * scale.cell_width()
    _ = player.press("-")
  }
}

test "a search lists its matches, and Esc leaves the map as it was" {
  listed = screen_after("/mill")
  expect listed.contains("Mill Lane")
    and listed.contains("2,452 m W")
    and listed.contains("Mill Row")
  expect not listed.contains("Old Pump")
  expect screen_after("/qh+0\r").contains("Nothing has that name.")
  expect screen_after("/qh+0\x1b") == screen_after("")
}

test "Enter flies to the selected match" {
  var player = Player.new(atlas_of(district))
  _ = player.press("/mill\x1b[B\r")
  _ = player.wait(600ms)
  expect 3_500 < player.center().x < 6_100
  expect player.wait(700ms).contains("Mill Row") and player.center() == Point { x: 6_100, y: 500 }
  expect player.session.next_timeout() is none
}

test "typing more selects the best match again" {
  expect screen_after("/m\x1b[Bill\r0").lines()[0].contains("Mill Lane")
}

test "a key during a flight acts on where it was going, and f flies back" {
  var player = Player.new(atlas_of(district))
  _ = player.press("/pump\rL")
  _ = player.wait(2s)
  expect player.center() == Point { x: 3_518, y: 2_500 }
  _ = player.press("0f")
  _ = player.wait(2s)
  expect player.center() == Point { x: 3_510, y: 2_500 }
}

test "the found place stays on the whole map until Esc" {
  expect screen_after("/pump\r0").contains("✦")
  expect screen_after("/pump\r0\x1b") == screen_after("")
}

test "the whole map names a found place that's at its edge" {
  name = each("Old Pump", "West Gate")
  text = "road: 0,0 3900,2001\nlandmark Old Pump: 2000,2001\nlandmark West Gate: 0,1000"
  var player = Player.new(atlas_of(text))
  expect map_area(player.press("/{name}\r0")).contains(name)
}

test "each key that picks a view shows the found name whole, wherever the place is" (
  size: (u8, u8),
  screen: (u8, u8),
) {
  (east, north) = (Int(size.0), Int(size.1))
  for x in [0, east / 2, east] {
    for y in [0, north / 2, north] {
      atlas = atlas_of("road: 0,0 {east},{north}\nlandmark Old Pump: {x},{y}")
      var player = Player.new(atlas, 20 + screen.0 % 30, 7 + screen.1 % 12)
      for keys in ["/pump\r", "0", "f"] {
        _ = player.press(keys)
        expect player.wait(2s).lines()[1..].any(line => line.contains("Old Pump"))
      }
    }
  }
}

test "two marks give the distance between two places, at any scale" {
  expect screen_after("/mill lane\rm/mill row\r ").contains("A to here: 5,220 m E")
  expect screen_after("/mill lane\rm/mill row\rm{each("", "+++", "0", "hhj")}")
    .contains("A to B: 5,220 m E")
}

test "marks are drawn with dots between them" {
  expect screen_after("jmlm l").contains("A·····B     +")
  dots = screen_after("+++++jjmjjm").lines().filter_map(line => line.char_list().get(40))
  expect dots.map(char => "{char}").join("").contains("A·····B")
}

test "a third mark starts again, and c clears them" {
  expect screen_after("mlmlmk").contains("A to here: 720 m N")
  expect screen_after("mlmhc") == screen_after("")
}

// Returns what can be typed that isn't meant to change the marks, each ending back on the map.
fn other_keys() -> List<Text> {
  var keys: List<Text> = [
    "\r", "\t", "\x7f", "\x1b", "\x1b[A", "\x1b[1;2D", "\x1b[H", "\x1b[3~", "\x1bOP", "\x0c",
    "\x1b[109;5u", "\x1b[99;3u", "\x1b[200~mc\x1b[201~",  // Ctrl-M, Alt-C and a paste
    "?m", "?c", "/mc\x1b", "/combe\r", "/pump\r0", "/pump\r\x1b", "/mill\x1b[B\rhf",
    "d\x1b", "d\r", "wd\x1b", "wd\x1b[B\r",
  ]
  for byte in u8(' ')..=u8('~') {
    if not "mcq/?d".has(byte) { keys.push("{Char(byte)}") }
  }

  keys
}

test "no other key moves or clears a mark" {
  var player = Player.new(atlas_of(district))
  _ = player.press(each("", "mlk", "mlkmh"))
  marks = player.screen.app.marks
  for keys in other_keys() {
    _ = player.press(keys)
    expect (keys, player.screen.app.marks) == (keys, marks)
  }
}

// Returns the name of the far end and the metres that the bottom line gives, if it gives any.
fn reading(screen: Str) -> (Text, Int)? {
  measure = try screen.lines()[screen.lines().size - 1].cut_text("A to ").1
  (end, rest) = measure.cut_text(": ")
  (end, try (try rest).cut_text(" m").0.replace(",", "").to_int())
}

type Errand = mark | clear | pan(PanKey) | other(u8) | search_and_mark | wait(u8) | resize(u8)

test "the marks and their distance agree with a plain list of where m was pressed" (
  is_vast: Bool,
  errands: [Errand; 16],
) {
  far_corner = "\ncity Far: -50000000,-50000000\npeak: 50000000,50000000"
  var player = Player.new(atlas_of("{district}{if is_vast { far_corner } else { "" }}"), 80, 8)
  var marked = List<Point>()
  keys = other_keys()
  for errand in errands {
    match errand {
      :mark | :search_and_mark => {
        _ = player.press(if errand is :mark { "m" } else { "/mill row\rm" })
        if marked.size == 2 { marked.clear() }
        marked.push(if errand is :mark { player.center() } else { Point { x: 6_100, y: 500 } })
      }
      :clear => {
        _ = player.press("c")
        marked.clear()
      }
      :pan(key) => _ = player.press(key.keys)
      :other(choice) => _ = player.press(keys[choice % keys.size])
      :wait(time) => _ = player.wait(10ms * time)
      :resize(extra) => player.session.resize((80 + extra % 20, 4 + extra % 9))
    }

    shown = reading(player.frame().text())
    from = marked.first() else {
      expect player.screen.app.marks is :unset and shown is none
      continue
    }

    to = marked.get(1) else player.center()
    expect player.screen.app.marks
      == if marked.size == 2 { Marks.two(from, to) } else { :one(from) }
    (end, metres) = shown else panic("the distance isn't shown")
    expect end == if marked.size == 2 { "B" } else { "here" }
    doubled_squared = 4 * ((to.x - from.x).pow(2) + (to.y - from.y).pow(2))
    expect max(2 * metres - 1, 0).pow(2) <= doubled_squared < (2 * metres + 1).pow(2)
  }
}

test "a mark doesn't hide the place that was searched for" {
  expect screen_after("/pump\rm").contains("✦A")
  shown = map_area(screen_after("/pump\rKm"))
  expect shown.contains("Old Pump") and shown.lines()[10].char_list()[40] == 'A'
}

test "a mark doesn't turn the A39 into another road" {
  var player = Player.new(atlas_of("highway A39: 0,0 600,0"))
  expect player.press("HmLm").contains("A39")
}

test "two marks under the searched name are both shown" {
  shown = map_area(screen_after("/pump\rKHHmLLLm")).replace("A30", "")
  expect shown.contains("A") and shown.contains("B")
}

test "the top line names the found place when it's off the screen" {
  screen = screen_after("/pump\r{"h".repeat(20)}")
  expect screen.lines()[0].contains("Old Pump (landmark, 960 m E)") and not screen.contains("✦")
}

test "a screen of 40 columns gives the distance between the marks" {
  var player = Player.new(atlas_of(district), 40, 14)
  expect player.press("/mill lane\rm/mill row\rm").contains("A to B: 5,220 m E")
}

test "a screen of 30 columns lists matches by name" {
  var player = Player.new(atlas_of(district), 30, 14)
  expect player.press("/mill").contains("Mill Lane")
}

test "at any size with room for them, the selected match, its name and the distance are whole" {
  atlas = atlas_of(List.filled_by(9, n => "landmark Old Pump {n}: {12_345 * n},0").join("\n"))
  for columns in 24..=80 {
    var player = Player.new(atlas, columns, 5 + columns % 9)
    _ = player.press("/pump 0\rm/pump")
    for n in 1..9 { expect player.press("\x1b[B").contains("│ Old Pump {n}") }

    lines = player.press("\r ").lines().map(line => "{line}")
    expect lines[0].contains("Old Pump 8")
    expect lines[lines.size - 1].contains("A to here: 98,760 m E")
    expect lines[lines.size - 1].contains("┤ 80 m") == (columns >= 40)
    expect lines[lines.size - 1].contains("? help") == (columns >= 49)
  }
}

test "the help fits an ordinary screen, and any key closes it" {
  shown = screen_after("?")
  expect shown.contains("clear the marks") and not shown.contains("…")
  expect shown.contains("w          the way: drive, walk or off")
  expect shown.contains("d          directions") and shown.contains("Any key closes this.")
  for kind in Kind.all { expect shown.contains(" {kind.name}") }
  expect screen_after(each("?q", "?\x1b", "?l")) == screen_after("")
}

// Returns the screen without its bars, which name the found place too.
fn map_area(screen: Str) -> Text { screen.lines()[1..23].join("\n") }

test "whatever is searched for on a crowded map is named on it, at every scale" (
  first: Sketch,
  rest: List<Sketch>,
  choice: u8,
) {
  atlas = crowded_atlas(first, rest)
  name = atlas.features[choice % atlas.features.size].name
  var player = Player.new(atlas, 20, 24)
  _ = player.press("/{name}\r")
  expect map_area(player.wait(2s)).contains(name)
  for key in ["m", "+++++", "-", "-", "--", "-----"] {
    expect map_area(player.press(key)).contains(name)
  }
}

test "the county's most minor places are named on the whole map once they're searched for" {
  atlas = county.make_up(1)
  kinds: [Kind; 4] = [:landmark, :field, :street, :path]
  var player = Player.new(atlas)
  for kind in kinds {
    feature = atlas.features.last_where(each => each.kind == kind) else panic("it has every kind")
    expect map_area(player.press("/{feature.name}\r------------")).contains(feature.name)
  }
}

// Expects the screen to be a window onto a newly made sheet, with whole names, and nothing over it
// but the marks and the crosshair. Returns that window.
fn Player.expect_true_picture(edit self) -> Window {
  frame = @frame()
  app = @screen.app
  atlas = app.atlas.value
  sheet = Sheet.new(atlas, app.camera.scale, app.found)
  crosshair = sheet.scale.cell_of(app.camera.center)
  (column, row) = frame.cursor else panic("the cursor is on the crosshair")
  expect (column, row) == (frame.columns / 2, frame.rows / 2)
  window = Window {
    left: crosshair.column - column,
    top: crosshair.row - (row - 1),
    columns: frame.columns,
    rows: frame.rows - 2,
  }

  plain = Picture.new(atlas, sheet, window)
  plain.expect_whole_names(atlas, sheet)
  pointers = paint.Pointers { center: app.camera.center, marks: app.marks }
  Picture.read(frame, window, 1).expect_only_pointers_over(plain, sheet, pointers)
  window
}

table PanKey  | keys: Str   | columns: Int | rows: Int {
  h           | "h"         | -6           | 0
  j           | "j"         | 0            | 3
  k           | "k"         | 0            | -3
  l           | "l"         | 6            | 0
  shift_h     | "H"         | -1           | 0
  shift_j     | "J"         | 0            | 1
  shift_k     | "K"         | 0            | -1
  shift_l     | "L"         | 1            | 0
  up          | "\x1b[A"    | 0            | -3
  down        | "\x1b[B"    | 0            | 3
  right       | "\x1b[C"    | 6            | 0
  left        | "\x1b[D"    | -6           | 0
  shift_up    | "\x1b[1;2A" | 0            | -1
  shift_down  | "\x1b[1;2B" | 0            | 1
  shift_right | "\x1b[1;2C" | 1            | 0
  shift_left  | "\x1b[1;2D" | -1           | 0
}

// Expects the key to move the window over the same sheet, as far as it should or to the map's edge.
fn Player.expect_steady_pan(edit self, key: PanKey) {
  before = @screen.app
  from = @expect_true_picture()
  _ = @press(key.keys)
  to = @expect_true_picture()
  after = @screen.app
  expect (after.camera.scale, after.found, after.marks)
    == (before.camera.scale, before.found, before.marks)

  paper = before.camera.scale.cells_of(before.atlas.bounds)
  start = before.camera.scale.cell_of(before.camera.center)
  expect to.left - from.left
    == key.columns.clamp(paper.left - start.column, paper.right() - 1 - start.column)
  expect to.top - from.top == key.rows.clamp(paper.top - start.row, paper.bottom() - 1 - start.row)
}

test "each key pans the county steadily, with no mark, one or two, and after a search" {
  var player = Player.new(county.make_up(1))
  _ = player.press(each("++", "+++m", "++++mlkm", "/road\rmLm"))
  for key in PanKey.all { player.expect_steady_pan(key) }
}

type Move = pan(PanKey) | mark | zoom_in | zoom_out | find(u8)

test "panning a crowded map by keys keeps names whole and in place, whatever came before" (
  first: Sketch,
  rest: List<Sketch>,
  moves: [Move; 8],
  is_odd_size: Bool,
) {
  atlas = crowded_atlas(first, rest)
  var player = if is_odd_size { Player.new(atlas, 31, 13) } else { Player.new(atlas, 30, 12) }
  for move in moves {
    match move {
      :pan(key) => player.expect_steady_pan(key)
      :mark => _ = player.press("m")
      :zoom_in => _ = player.press("+")
      :zoom_out => _ = player.press("-")
      :find(choice) => {
        _ = player.press("/{atlas.features[choice % atlas.features.size].name}\r")
        _ = player.wait(2s)
      }
    }
  }

  _ = player.expect_true_picture()
}

type Step = key(u8) | resize(u8, u8) | wait(u8)

test "no keys on any screen cause a panic, or lead off the map" (is_vast: Bool, steps: List<Step>) {
  keys = [
    "h", "j", "K", "L", "+++", "----", "0", "/", "/o\r", "\x1b[B", "\r", "\x1b", "f", "m", "c", "?",
    "mlmw", "w", "d",
  ]
  vast = "water Ocean: -50000000,-50000000 50000000,-50000000 50000000,50000000\ncity 東o: -50000000,50000000"
  var player = Player.new(atlas_of(if is_vast { vast } else { district }), 30, 8)
  for step in steps.first_items(20) {
    match step {
      :key(choice) => _ = player.press(keys[choice % keys.size])
      :resize(columns, rows) => player.session.resize((columns % 40, rows % 12))
      :wait(time) => _ = player.wait(5ms * time)
    }

    expect player.screen.app.atlas.bounds.has(player.center())
  }
}

const sample: [u8] = embed "../maps/combe.map"

fn Player.on_sample() -> Player {
  var player = Player.new(atlas_of(sample.utf8() else panic("it's text")))
  _ = player.press("/upper combe\rm/beacon hill\rm")
  player
}

// Puts the marks on two landmarks, Start and Finish.
fn Player.between(file: Str, a: Str, b: Str) -> Player {
  text = "{file} / landmark Start: {a} / landmark Finish: {b}"
  var player = Player.new(atlas_of(text))
  _ = player.press("/start\rm/finish\rm")
  player
}

// Returns what the bottom line says of the marks after these keys.
fn Player.measured(edit self, keys: Str) -> Text {
  line = @press(keys).lines().last() else panic("there's a bottom line")
  line.split_text("  ").first_where(part => part.starts_with("A to ")) else ""
}

test "w steps through driving, walking and off" {
  var player = Player.on_sample()
  before = player.frame().runs()
  expect player.measured("w") == "A to B: 1,901 m E, drive 2,121 m + 690 m off road"
  expect player.measured("w") == "A to B: 1,901 m E, walk 2,866 m"
  expect player.measured("w") == "A to B: 1,901 m E" and player.frame().runs() == before
}

test "with fewer than two marks, w does nothing" {
  expect screen_after(each("wmlm", "mwlm")) == screen_after("mlm")
  expect screen_after(each("mlmwhcwmlm", "mlmwhmwlm")) == screen_after("mlmw")
  expect screen_after("mlmwmk") == screen_after("mlmmk")
}

const crossing = "road Long Road: 0,0 1000,0 / road Cross Road: 500,-400 500,400"
const way_round = "{crossing} / street: 1000,0 1000,400 500,400"

test "the bottom line says whether there's a way between roads that cross" {
  (file, ending) = each(
    (crossing, "no way to drive"),
    (way_round, "drive 1,900 m"),
    ("road Long Road: 0,0 500,0 1000,0 / road Cross Road: 500,-400 500,0 500,400", "drive 900 m"),
  )
  var player = Player.between(file, "0,0", "500,400")
  expect player.measured("w") == "A to B: 640 m NE, {ending}"
}

test "with nothing to use, there's no way" {
  var player = Player.between("railway: 0,0 90,0", "0,0", "90,0")
  expect player.measured("ww") == "A to B: 90 m E, no way to walk"
}

const high_street = "street High Street: 0,0 300,0 / street High Street: 600,0 300,0 / street Well Lane: 450,500 450,0"

test "the way follows the marks when they change" {
  var player = Player.between("{high_street} / landmark Other: 250,40", "100,-30", "470,200")
  expect player.measured("w") == "A to B: 436 m NE, drive 550 m + 50 m off road"
  expect player.measured("/start\rm") == "A to here: 0 m"
  expect player.measured("/other\rm") == "A to B: 166 m NE, drive 150 m + 70 m off road"
}

const linked =
  "highway A1: 0,0 4000,0 / street Link: 4000,0 4000,2000 / highway A2: 4000,2000 0,2000"

test "the way is the same at every scale, whatever was searched for" {
  var player = Player.between(linked, "0,0", "0,2000")
  _ = player.press(each("0w", "w/link\r", "\x1bw") + "+".repeat(20))
  for _ in 0..20 {
    expect player.measured("-") == "A to B: 2,000 m N, drive 10,000 m"
  }
}

test "on a narrow screen the hint gives way, then the scale, and then the way's length" {
  var player = Player.between(linked, "0,0", "0,2000")
  _ = player.press("w")
  for columns in 17..=80 {
    player.session.resize((columns, 24))
    line = player.press("").lines()[23].trim()
    expect line.contains("? help") == (columns >= 61)
    expect line.contains("┤ 80 m") == (columns >= 52)
    expect line.contains("A to B: 2,000 m N, drive 10,000 m") == (columns >= 33)
    expect columns >= 33 or line == "A to B: 2,000 m N"
  }
}

fn Player.picture(edit self) -> Picture {
  frame = @frame()
  Picture.read(frame, @screen.app.camera.window(frame.columns, frame.rows - bars.rows), 1)
}

test "the way runs along a street that the scale drops, with colors and without" {
  var player = Player.between(linked, "0,0", "0,2000")
  player.screen = Screen.new(player.screen.app, each(:ansi256, :no_color))
  _ = player.press("\x1b0")
  off = player.picture()
  _ = player.press("w")
  on = player.picture()
  scale = player.screen.app.camera.scale
  north = scale.cell_of(Point { x: 4_000, y: 2_000 })
  for row in north.row + 1..0 {
    (east, west) = (Cell { column: north.column, row }, Cell { column: 0, row })
    expect off.at(east).text == " " and on.at(east).text == "▓"
    expect off.at(west).text == "·" and on.at(west).text == " "
  }

  on.expect_whole_names(player.screen.app.atlas.value, player.screen.app.sheet.value)
}

test "with no way, the dots stay" {
  var player = Player.between(crossing, "0,0", "500,400")
  before = map_area(player.press("0"))
  expect before.contains("···") and map_area(player.press("w")) == before
}

test "the crosshair doesn't break the way, and a searched line shows through it" {
  var player = Player.between(high_street, "100,-30", "470,200")
  _ = player.press("w/high\rHHH")
  picture = player.picture()
  center = player.screen.app.camera.scale.cell_of(player.center())
  expect picture.at(center).text == "▓" and picture.at(center).style.reverse
  expect picture.at(Cell { ..center, column: center.column + 1 })
    == Tile { text: "▓", style: looks.colored(looks.way_color, looks.found_color) }
}

test "the way can be seen on any ground, with 16 colors or 256" {
  (palette, ground) =
    (each(ColorSupport.ansi16, :ansi256), each(Kind.all.filter(kind => kind.form is :area)))
  var player =
    Player.between("{ground.name}: 0,0 150,0 150,80 0,80 / road: 9,9 99,9", "9,9", "99,9")
  _ = player.press("w0")
  run = as_received(player.frame(), palette).first_where(run => run.text.contains("▓▓▓"))
    else panic("it's drawn")
  expect run.style.color != run.style.background
}

test "on a crowded map the way is unbroken at any scale, and covers no label or letter" (
  sketches: [Sketch; 7],
  marks: [(Position, Position); 2],
  found: u8,
) {
  landmarks = ["Start", "Finish"].map(name => {
    (x, y) = marks[if name == "Start" { 0 } else { 1 }]
    Feature.new(:landmark, name, [Point { x: 20 * x, y: 15 * y }])
  })

  atlas = Atlas.new("", crowded_atlas(sketches[0], sketches[1..]).features + landmarks)
  var player = Player.new(atlas, 50, 20)
  _ = player.press("/start\rm/finish\rm/{atlas.features[found % 9].name}\r0")
  for zoom in ["", "--"] {
    _ = player.press(zoom)
    _ = player.expect_true_picture()
    off = player.picture()
    _ = player.press("w")
    if player.screen.app.way.value is none { return }
    on = player.picture()
    app = player.screen.app
    letters = app.marks.lettered(app.camera.scale, app.sheet.labels).map(((_, cell)) => cell)
    cells = (app.trail else panic("it has a trail")).value.cells_in(on.window.widened())
    expect is_unbroken(cells)
    for row in on.window.top..on.window.bottom() {
      for column in on.window.left..on.window.right() {
        cell = Cell { column, row }
        if letters.has(cell) or not app.sheet.labels.between(row, column, column + 1).is_empty() {
          expect on.at(cell) == off.at(cell)
        } else {
          expect (on.at(cell).text == "▓") == cells.has(cell)
          expect cells.has(cell) or on.at(cell) == off.at(cell) or off.at(cell).text == "·"
        }
      }
    }

    _ = player.press("ww")
  }
}

// Returns the total and the legs that the directions show, with single spaces.
fn listed(screen: Str) -> List<Text> {
  lines = screen.lines()
  top = lines.find_where(line => line.contains("Directions")) else return []
  left = lines[top].cut_text("Directions").0.char_count() - 2
  var rows = List<Text>()
  for line in lines[top + 1..] {
    chars = line.char_list()[left..]
    if chars[0] != '│' { break }
    words = chars[1..58].map(char => "{char}").join("").words().list()
    if not words.is_empty() and not words[0].starts_with("─") { rows.push(words.join(" ")) }
  }

  rows
}

test "d lists the legs from A, with the total" {
  var player = Player.on_sample()
  expect listed(player.press("wd")) == [
    "drive 2,121 m + 690 m off road",
    "Combe Road 819 m SE",
    "A39 1,302 m E",
    "Off road 690 m N",
  ]
  expect listed(player.press("\x1b")).is_empty()
  expect listed(player.press("wd"))
    == ["walk 2,866 m", "Combe Road 819 m SE", "A39 1,302 m E", "Beacon Way 745 m N"]
}

test "Enter goes to a leg's start at the same scale, and keeps the marks and what was found" {
  var player = Player.on_sample()
  before = player.screen.app
  expect listed(player.press("wwd\x1b[B\x1b[B\r")).is_empty()
  after = player.screen.app
  expect player.center() == Point { x: 2_300, y: 1_040 }
  expect (after.camera.scale, after.marks, after.found)
    == (before.camera.scale, before.marks, before.found)
}

test "a leg off the road starts at A, or at B's spot" {
  (downs, x, y) = each((0, 100, -30), (1, 100, 0), (2, 450, 0), (3, 450, 200))
  var player = Player.between(high_street, "100,-30", "470,200")
  _ = player.press("wd\x1b[B\x1b[A{"\x1b[B".repeat(downs)}\r")
  expect player.center() == Point { x, y }
}

test "Esc only closes the directions, and the map's keys do nothing under them" {
  var player = Player.on_sample()
  before = player.press("w")
  expect player.press("d\x1b[Bmcw+h/q\x1b") == before
}

test "with no way, d does nothing" {
  keys = each("", "m", "mlm", "mlmwc", "mlmwm")
  expect screen_after("{keys}d") == screen_after(keys)

  var player = Player.between(crossing, "0,0", "500,400")
  expect player.press("w") == player.press("d")
}

test "a way of no length has a total and no legs" {
  var player = Player.between("road: 0,0 90,0", "40,0", "40,0")
  before = player.press("w")
  expect listed(player.press("d")) == ["drive 0 m"] and player.press("\r") == before
}

test "a long list scrolls to the chosen leg, on a small screen too" {
  lanes = List.filled_by(40, n => "street Lane {n}: {10 * n},0 {10 * n + 10},0")
  var player = Player.between(lanes.join(" / "), "0,0", "400,0")
  player.session.resize(each((80, 24), (24, 7), (24, 5)))
  _ = player.press("wd")
  for n in 1..40 {
    shown = player.press("\x1b[B")
    expect shown.lines().any(line => line.contains("Lane {n} ") and line.contains(" 10 m E"))
    expect shown.contains("drive 400 m")
  }

  _ = player.press("\r")
  expect player.center() == Point { x: 390, y: 0 }
}

fn Player.on(file: Str) -> Player { Player.new(atlas_of(file)) }

fn Player.cell_of(self, x: Int, y: Int) -> Cell { @screen.app.camera.scale.cell_of(Point { x, y }) }

// Returns the characters in the cell of x,0 and in those above and below it, from the top.
fn Player.down_through(edit self, x: Int) -> Text {
  (picture, cell) = (@picture(), @cell_of(x, 0))
  [-1, 0, 1].map(row => picture.at(Cell { ..cell, row }).text).join("")
}

fn Player.has_color(edit self, x: Int, color: u8) -> Bool {
  cell = @cell_of(x, 0)
  @picture().at(cell).style.color == :numbered(color)
}

test "a road passes under a motorway, at every scale that draws both" {
  (motorway, road) = ("motorway M5: 0,0 4000,0", "road: 1500,-900 1500,900")
  var player = Player.on(each("{motorway} / {road}", "{road} / {motorway}"))
  expect player.down_through(1_500) == "│━│" and player.has_color(1_500, Pen.motorway.color)

  player.screen = Screen.new(player.screen.app, each(:ansi256, :no_color))
  player.screen.app.center_on(Point { x: 1_500, y: 0 })
  _ = player.press("+".repeat(20))
  for level in 0..=10 {
    expect player.screen.app.camera.scale.level == level
    expect player.down_through(1_500) == "│━│" and player.has_color(1_500, looks.pointer_color)
    _ = player.press("L")
    expect player.down_through(1_500) == "│━│" and player.has_color(1_500, Pen.motorway.color)
    _ = player.press("H-")
  }
}

test "a bridge is the same in the screen's first column" {
  var player = Player.on("motorway M5: 0,0 4000,0 / road: 1500,-900 1500,900")
  player.screen.app.center_on(Point { x: 1_500, y: 0 })
  _ = player.press("+".repeat(each(1, 20)) + "L".repeat(40))
  expect player.picture().window.left == player.cell_of(1_500, 0).column
  expect player.down_through(1_500) == "│━│" and player.has_color(1_500, Pen.motorway.color)
}

test "a motorway and a road that both list the point are a crossroads" {
  var player = Player.on("motorway M5: 0,0 1500,0 4000,0 / road: 1500,-900 1500,0 1500,900")
  expect player.down_through(1_500) == "│┿│"
}

test "within a kind, the road that spans further is on top, and then the first in the file" {
  (reach, expected) = each((400, "│─│"), (600, "│││"), (500, "│─│"))
  var player = Player.on("road: 0,0 1000,0 / road: 300,-{reach} 300,{reach}")
  expect player.down_through(300) == expected
}

test "the greater kind of road is on top, however short it is" {
  kinds = [Pen.motorway, :highway, :road, :street, :path]
  upper = each(0..4)
  lower = each(upper + 1..5)
  var player = Player.on("{kinds[lower].name}: 0,0 600,0 / {kinds[upper].name}: 200,-100 200,100")
  expect player.down_through(200) == if upper < 2 { "┃┃┃" } else { "│││" }
  expect player.has_color(200, kinds[upper].color)
  if upper == 3 { expect player.press("").contains("╌╌╌│╌╌╌") }
}

test "a street that stops 3 m short of a road isn't joined to it, and one that's 1 m short is" {
  (y, expected) = each((-3, " ─│"), (-1, " ┬│"))
  var player = Player.on("road: 0,0 1000,0 / street: 300,-300 300,{y}")
  expect player.down_through(300) == expected
}

test "a road's earlier part is on top where it crosses itself, and it keeps its corners" {
  points = ["0,0", "1000,0", "1000,300", "400,300", "400,-300"]
  (line, expected) = each((points.join(" "), "│─│"), (points.reversed().join(" "), "│││"))
  var player = Player.on("road: {line}")
  expect player.down_through(400) == expected
  picture = player.picture()
  for (x, y, corner) in [(1_000, 0, "╯"), (1_000, 300, "╮"), (400, 300, "╭")] {
    expect picture.at(player.cell_of(x, y)).text == corner
  }
}

test "a road that crosses at a narrow angle is hidden in every cell that it shares" {
  var player = Player.on("highway: 0,0 2000,0 / road: 0,-200 1400,200")
  rows = player.press("").lines()[11..14].map(row => row.trim())
  expect rows == ["╭──────╯", "╺{"━".repeat(65)}╸", "╭─────╯"]
}

test "a searched road keeps its color under a bridge, and the way is drawn over that" {
  roads = "motorway M5: 0,0 4000,0 / road Low Road: 1500,-300 1500,900"
  var player = Player.on("{roads} / landmark Ford: 1500,-300 / landmark Gate: 1500,900")
  _ = player.press("/low road\r0")
  cell = player.cell_of(1_500, 0)
  expect player.picture().at(cell).text == "━" and player.has_color(1_500, looks.found_color)
  expect player.measured("/ford\rm/gate\rm0w") == "A to B: 1,200 m N, drive 1,200 m"
  expect player.picture().at(cell).text == "▓"
}

test "a slip road keeps its turning when a slanting highway is in two pieces" {
  pieces =
    each("-100,200 20,-40 / highway: 20,-40 100,-200", "100,-200 20,-40 / highway: -100,200 20,-40")
  rest = "road: 0,0 60,-140 -140,-140 / street: 20,-40 220,-40"
  var cut = Player.on("highway: {pieces} / {rest}")
  var whole = Player.on("highway: -100,200 20,-40 100,-200 / {rest}")
  for keys in ["", "-"] {
    shown = cut.press(keys)
    expect shown.contains("───┺┓") and shown == whole.press(keys)
  }
}

// Returns the characters in a point's cell and in those beside it, row by row.
fn Player.around(edit self, x: Int, y: Int) -> List<Text> {
  (picture, middle) = (@picture(), @cell_of(x, y))
  List.filled_by(3, down => {
    row = middle.row + down - 1
    [-1, 0, 1].map(east => picture.at(Cell { column: middle.column + east, row }).text).join("")
  })
}

fn Player.glyph_at(edit self, x: Int, y: Int) -> Text {
  cell = @cell_of(x, y)
  @picture().at(cell).text
}

test "a street keeps its turning when a greater road joins where it parts" {
  greater = each("highway: 410,0 100,200", "motorway: 100,200 410,0")
  file = "road: 0,0 1000,0 / street: 200,0 600,-70 600,-300 / {greater}"
  var player = Player.on(file)
  for keys in ["", "-"] {
    _ = player.press(keys)
    expect player.glyph_at(410, 0) == "┭" and player.around(410, 0)[2].char_list()[1] == '╰'
  }

  player = Player.between(file, "0,0", "600,-300")
  expect player.measured("w").ends_with("drive 836 m")
}

test "a dead end doesn't put a street's corner on top of a road" {
  file = "road: 0,-10 1000,-10 / street: 510,-20 510,-300 / street: 510,-20 700,-100"
  var player = Player.on("{file} / highway: 505,300 505,-5"), without = Player.on(file)
  for _ in 0..2 {
    rows = player.around(510, -10)
    expect rows[1] == "─╹─" and rows[2].char_list()[1] == '│'
    expect without.around(510, -10)[1..] == ["───", rows[2]]
    _ = [player.press("+"), without.press("+")]
  }
}

test "a path or a street beside a highway doesn't turn a bridge into a crossroads" {
  beside = "{each("path", "street")}: 500,-20 1800,-20"
  lines: List<Text> = [
    "highway: 0,0 2000,0",
    "road: 500,-300 500,300",
    "road: 1800,0 1800,-300",
    beside,
  ]
  file = each(lines, lines.reversed()).join(" / ")
  var player = Player.on(file)
  expect player.glyph_at(1_800, 0) == "┯"
  for (keys, cell_width) in [("", 30), ("+", 20), ("--", 50)] {
    _ = player.press(keys)
    expect player.screen.app.camera.scale.cell_width() == cell_width
    expect player.down_through(500) == "│━│"
  }

  player = Player.between(file, "500,-300", "0,0")
  if beside.starts_with("path") {
    expect player.measured("w").ends_with("no way to drive")
    expect player.measured("w").ends_with("walk 3,400 m")
  }
}

// Returns what a box's south side is drawn in, and then what its other three sides are.
fn Player.edges(edit self, west: Int, south: Int, east: Int, north: Int) -> (Text, List<Text>) {
  (picture, first, last) = (@picture(), @cell_of(west, north), @cell_of(east, south))
  var bottom = "", others = List<Text>()
  for row in first.row..=last.row {
    for column in first.column..=last.column {
      glyph = picture.at(Cell { column, row }).text
      if row == last.row {
        bottom.add(glyph)
      } else if row == first.row or column == first.column or column == last.column {
        others.push_unique(glyph)
      }
    }
  }

  (bottom, others)
}

fn Player.after_search(file: Str, name: Str, palette: ColorSupport) -> Player {
  var player = Player.on(file)
  player.screen = Screen.new(player.screen.app, palette)
  _ = player.press("/{name}\r0")
  player
}

const inch = "water: 0,0 1000,0 1000,500 0,500 / island Inch: 300,150 700,150 700,350 300,350"

test "with no colors, a searched island's shore is in waves, and a road shows over it" {
  var player = Player.after_search(inch, "inch", :no_color)
  expect player.edges(300, 150, 700, 350) == ("~".repeat(21), ["~"])
  expect not map_area(player.press("")).chars.any(char => char is '─'..='╿')
  player = Player.after_search("{inch} / road: 300,150 700,150", "inch", :no_color)
  expect player.edges(300, 150, 700, 350) == ("╶{"─".repeat(19)}╴", ["~"])
}

test "with colors, a searched island is outlined in lines" {
  (road, ends) = each(("", ("╰", "╯")), (" / road: 300,150 700,150", ("╶", "╴")))
  var player = Player.after_search("{inch}{road}", "inch", each(:ansi256, :ansi16))
  expect player.edges(300, 150, 700, 350)
    == ("{ends.0}{"─".repeat(19)}{ends.1}", ["╭", "─", "╮", "│"])
}

test "with no colors, a searched field has an unbroken outline that's neither road nor water" {
  kind = each("field", "wood", "marsh", "park", "urban", "water")
  var player = Player.after_search("{kind} Glebe: 0,0 1000,0 1000,500 0,500", "glebe", :no_color)
  glyph = if kind == "water" { "~" } else { "#" }
  expect player.edges(0, 0, 1_000, 500) == (glyph.repeat(51), [glyph])
}

test "a junction under a motorway stays hidden until zooming in parts them" {
  roads = "road: 1500,-900 1500,-10 / road: 1500,-10 1500,900 / road: 1500,-10 2500,-700"
  var player = Player.on("motorway: 0,0 4000,0 / {roads}")
  rows = player.press("").lines()
  at = rows.find_where(row => row.contains("╺{"━".repeat(49)}╸")) else panic("it has a turning")
  expect rows[at + 1].contains("│ ╰──╮")
  player.screen.app.center_on(Point { x: 1_500, y: -10 })
  _ = player.press("+".repeat(20))
  expect player.glyph_at(1_500, -10) == "├"
}

test "a service road's junctions stay hidden under its main road until zooming in parts them" {
  streets = "street: 300,0 300,-25 700,-25 700,0 / street: 500,-25 500,-300"
  var player = Player.on("road: 0,0 1000,0 / {streets}")
  expect player.press("").contains("╶{"─".repeat(49)}╴")
  _ = player.press("+")
  for (x, y) in [(300, 0), (700, 0), (500, -25)] { expect player.glyph_at(x, y) == "┬" }
}

test "a turning may be far from its junction, and a path that ends at a bridge joins it" {
  var player = Player.on("highway: 0,0 2000,0 / road: 100,0 100,-25 1700,-25 1700,300")
  expect player.glyph_at(1_700, 0) == "┷" and player.glyph_at(100, 0) == "━"
  player = Player.on("motorway: 0,0 4000,0 / road: 1500,-900 1500,900 / path: 1500,0 1700,-300")
  expect player.glyph_at(1_500, 0) == "┿"
}

test "a long name at the east edge of a tiny map can be read by searching" {
  name = "Royal National Lifeboat Institution Station"
  var player = Player.on("landmark {name}: 80,0 / road: 0,0 80,0")
  expect map_area(player.press("/lifeboat\r0")).contains(name)
}

test "= and _ zoom as + and - do, and f does nothing until something is found" {
  var player = Player.new(atlas_of(sample.utf8() else panic("it's text")))
  opening = player.press("")
  expect opening.contains("┤ 500 m")
  closer = player.press("=")
  expect closer.contains("┤ 300 m") and player.press("_") == opening
  expect player.press("+") == closer and player.press("-") == opening
  expect player.press("f") == opening and player.wait(2s) == opening
}

test "any key ends a flight at once, but one with Ctrl leaves it to go on" {
  atlas = atlas_of(sample.utf8() else panic("it's text"))
  var plain = Player.new(atlas), with_ctrl = Player.new(atlas)
  _ = [plain.press("/Old Pump\r"), with_ctrl.press("/Old Pump\r")]
  midway = plain.wait(200ms)
  landed = plain.press("z")
  expect landed.lines()[0].contains("◆ Old Pump (landmark)") and landed.contains("┤ 80 m")
  expect landed.lines()[0].contains("1640,930") and plain.screen.app.flight is none

  _ = with_ctrl.wait(200ms)
  expect with_ctrl.press("\x0c") == midway and midway != landed
  expect with_ctrl.wait(2s) == landed
}

test "railways that cross are joined, and so are waterways, but a railway bridges a river" {
  railways = "railway: 0,0 1000,0 / railway: 300,-200 300,200"
  var player = Player.on("{railways} / river: 700,-200 700,200 / stream: 600,100 800,100")
  expect player.press("").lines()[0].contains("Untitled map")
  for (x, y, glyph) in [(300, 0, "╬"), (700, 0, "═"), (700, 100, "╂")] {
    expect player.glyph_at(x, y) == glyph
  }
}

test "with no colors, a river and a railway show over a searched wood's outline" {
  lines = "river: 200,-100 200,600 / railway: 800,-100 800,600"
  file = "wood Copse: 0,0 1000,0 1000,500 0,500 / {lines}"
  var player = Player.after_search(file, "Copse", :no_color)
  side = "{"#".repeat(10)}≈{"#".repeat(29)}║{"#".repeat(10)}"
  expect player.edges(0, 0, 1_000, 500).0 == side and player.edges(0, 500, 1_000, 500).0 == side
}

test "a slip road that ends on a crossing road stays a bridge until zooming in parts them" {
  file = "highway: 0,0 2000,0 / road: 100,0 700,-20 / street: 700,300 700,-20 700,-300"
  var player = Player.on(file)
  for cell_width in [30, 20, 12] {
    expect player.screen.app.camera.scale.cell_width() == cell_width
    expect player.around(700, -20).map(row => row.char_list()[1]) == "│━│".char_list()
    _ = player.press("+")
  }

  expect player.screen.app.camera.scale.cell_width() == 8 and player.glyph_at(700, -20) == "┤"
  player = Player.between(file, "0,0", "700,300")
  expect player.measured("w").ends_with("drive 1,020 m")
}
