// Bridges on the screen, which is rules 12 and 13 of NOTES.md.
import ./geometry { Point }
import ./helpers/player { Player }
import ./looks
import ./strokes { Pen }

fn Player.has_color(edit self, x: Int, color: u8) -> Bool {
  cell = @cell_of(x, 0)
  @picture().at(cell).style.color == :numbered(color)
}

test "a road passes under a motorway, at every scale that draws both" {
  (motorway, road) = ("motorway M5: 0,0 4000,0", "road: 1500,-900 1500,900")
  file = each("{motorway} / {road}", "{road} / {motorway}")
  var player = Player.on(file)
  expect player.glyphs_at(1_500, 0, rows: 3) == "│━│"
    and player.has_color(1_500, Pen.motorway.color)

  player = Player.on(file, each(:ansi256, :no_color))
  player.center_on(Point { x: 1_500, y: 0 })
  _ = player.press("+".repeat(20))
  for level in 0..=10 {
    expect player.screen.app.camera.scale.level == level
    expect player.glyphs_at(1_500, 0, rows: 3) == "│━│"
      and player.has_color(1_500, looks.pointer_color)
    _ = player.press("L")
    expect player.glyphs_at(1_500, 0, rows: 3) == "│━│"
      and player.has_color(1_500, Pen.motorway.color)
    _ = player.press("H-")
  }
}

test "a bridge is the same in the screen's first column" {
  var player = Player.on("motorway M5: 0,0 4000,0 / road: 1500,-900 1500,900")
  player.center_on(Point { x: 1_500, y: 0 })
  _ = player.press("+".repeat(each(1, 20)) + "L".repeat(40))
  expect player.picture().window.left == player.cell_of(1_500, 0).column
  expect player.glyphs_at(1_500, 0, rows: 3) == "│━│"
    and player.has_color(1_500, Pen.motorway.color)
}

test "a motorway and a road that both list the point are a crossroads" {
  var player = Player.on("motorway M5: 0,0 1500,0 4000,0 / road: 1500,-900 1500,0 1500,900")
  expect player.glyphs_at(1_500, 0, rows: 3) == "│┿│"
}

test "within a kind, the road that spans further is on top, and then the first in the file" {
  (reach, expected) = each((400, "│─│"), (600, "│││"), (500, "│─│"))
  var player = Player.on("road: 0,0 1000,0 / road: 300,-{reach} 300,{reach}")
  expect player.glyphs_at(300, 0, rows: 3) == expected
}

test "the greater kind of road is on top, however short it is" {
  kinds = [Pen.motorway, :highway, :road, :street, :path]
  upper = each(0..4)
  lower = each(upper + 1..5)
  var player = Player.on("{kinds[lower].name}: 0,0 600,0 / {kinds[upper].name}: 200,-100 200,100")
  expect player.glyphs_at(200, 0, rows: 3) == if upper < 2 { "┃┃┃" } else { "│││" }
  expect player.has_color(200, kinds[upper].color)
  if upper == 3 { expect player.press("").contains("╌╌╌│╌╌╌") }
}

test "a road's earlier part is on top where it crosses itself, and it keeps its corners" {
  points = ["0,0", "1000,0", "1000,300", "400,300", "400,-300"]
  (line, expected) = each((points.join(" "), "│─│"), (points.reversed().join(" "), "│││"))
  var player = Player.on("road: {line}")
  expect player.glyphs_at(400, 0, rows: 3) == expected
  picture = player.picture()
  for (x, y, corner) in [(1_000, 0, "╯"), (1_000, 300, "╮"), (400, 300, "╭")] {
    expect picture.at(player.cell_of(x, y)).text == corner
  }
}

test "a road that crosses at a narrow angle is hidden in every cell that it shares" {
  var player = Player.on("highway: 0,0 2000,0 / road: 0,-200 1400,200")
  rows = player.press("").lines()[11..14].map(row => row.trim())
  expect rows == ["╭──────╯", "╺{"━".repeat(65)}╸", "╭─────╯"]
}

test "a street that stops 3 m short of a road isn't joined to it, and one that's 1 m short is" {
  (y, expected) = each((-3, " ─│"), (-1, " ┬│"))
  var player = Player.on("road: 0,0 1000,0 / street: 300,-300 300,{y}")
  expect player.glyphs_at(300, 0, rows: 3) == expected
}

test "a dead end doesn't put a street's corner on top of a road" {
  file = "road: 0,-10 1000,-10 / street: 510,-20 510,-300 / street: 510,-20 700,-100"
  var player = Player.on("{file} / highway: 505,300 505,-5"), without = Player.on(file)
  for _ in 0..2 {
    below = player.glyphs_at(510, -10, 3, 3).char_list()[6..].map(char => "{char}")
    expect player.glyphs_at(510, -10, columns: 3) == "─╹─" and below[1] == "│"
    expect without.glyphs_at(510, -10, 3, 3).ends_with("───{below.join("")}")
    _ = [player.press("+"), without.press("+")]
  }
}

test "a path or a street beside a highway doesn't turn a bridge into a crossroads" {
  beside = "{each("path", "street")}: 500,-20 1800,-20"
  lines: List<Text> = [
    "highway: 0,0 2000,0",
    "road: 500,-300 500,300",
    "road: 1800,0 1800,-300",
    beside,
  ]
  file = each(lines, lines.reversed()).join(" / ")
  var player = Player.on(file)
  expect player.glyphs_at(1_800, 0) == "┯"
  for (keys, cell_width) in [("", 30), ("+", 20), ("--", 50)] {
    _ = player.press(keys)
    expect player.screen.app.camera.scale.cell_width() == cell_width
    expect player.glyphs_at(500, 0, rows: 3) == "│━│"
  }

  player = Player.between(file, "500,-300", "0,0")
  if beside.starts_with("path") {
    expect player.measured("w").ends_with("no way to drive")
    expect player.measured("w").ends_with("walk 3,400 m")
  }
}

test "a slip road that ends on a crossing road stays a bridge until zooming in parts them" {
  file = "highway: 0,0 2000,0 / road: 100,0 700,-20 / street: 700,300 700,-20 700,-300"
  var player = Player.on(file)
  for cell_width in [30, 20, 12] {
    expect player.screen.app.camera.scale.cell_width() == cell_width
    expect player.glyphs_at(700, -20, rows: 3) == "│━│"
    _ = player.press("+")
  }

  expect player.screen.app.camera.scale.cell_width() == 8 and player.glyphs_at(700, -20) == "┤"
  player = Player.between(file, "0,0", "700,300")
  expect player.measured("w").ends_with("drive 1,020 m")
}

test "a searched road keeps its color under a bridge, and the way is drawn over that" {
  roads = "motorway M5: 0,0 4000,0 / road Low Road: 1500,-300 1500,900"
  var player = Player.on("{roads} / landmark Ford: 1500,-300 / landmark Gate: 1500,900")
  _ = player.press("/low road\r0")
  cell = player.cell_of(1_500, 0)
  expect player.picture().at(cell).text == "━" and player.has_color(1_500, looks.found_color)
  expect player.measured("/ford\rm/gate\rm0w") == "A to B: 1,200 m N, drive 1,200 m"
  expect player.picture().at(cell).text == "▓"
}

test "railways that cross are joined, and so are waterways, but a railway bridges a river" {
  railways = "railway: 0,0 1000,0 / railway: 300,-200 300,200"
  var player = Player.on("{railways} / river: 700,-200 700,200 / stream: 600,100 800,100")
  expect player.press("").lines()[0].contains("Untitled map")
  for (x, y, glyph) in [(300, 0, "╬"), (700, 0, "═"), (700, 100, "╂")] {
    expect player.glyphs_at(x, y) == glyph
  }
}
