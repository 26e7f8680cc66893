// The way from A to B, on the bottom line and on the map.
import ./atlas { Atlas, Feature }
import ./geometry { Point }
import ./helpers/generated { Position, Sketch, crowded_atlas }
import ./helpers/maps { crossing, high_street }
import ./helpers/pictures { Tile }
import ./helpers/plane { is_unbroken }
import ./helpers/player { Player, map_area, screen_after }
import ./looks
import ./scale { Cell }

const way_round = "{crossing} / street: 1000,0 1000,400 500,400"

const linked =
  "highway A1: 0,0 4000,0 / street Link: 4000,0 4000,2000 / highway A2: 4000,2000 0,2000"

test "w steps through driving, walking and off" {
  var player = Player.across_sample()
  before = player.frame().runs()
  expect player.measured("w") == "A to B: 1,901 m E, drive 2,121 m + 690 m off road"
  expect player.measured("w") == "A to B: 1,901 m E, walk 2,866 m"
  expect player.measured("w") == "A to B: 1,901 m E" and player.frame().runs() == before
}

test "with fewer than two marks, w does nothing" {
  expect screen_after(each("wmlm", "mwlm")) == screen_after("mlm")
  expect screen_after(each("mlmwhcwmlm", "mlmwhmwlm")) == screen_after("mlmw")
  expect screen_after("mlmwmk") == screen_after("mlmmk")
}

test "the bottom line says whether there's a way between roads that cross" {
  (file, ending) = each(
    (crossing, "no way to drive"),
    (way_round, "drive 1,900 m"),
    ("road Long Road: 0,0 500,0 1000,0 / road Cross Road: 500,-400 500,0 500,400", "drive 900 m"),
  )
  var player = Player.between(file, "0,0", "500,400")
  expect player.measured("w") == "A to B: 640 m NE, {ending}"
}

test "with nothing to use, there's no way" {
  var player = Player.between("railway: 0,0 90,0", "0,0", "90,0")
  expect player.measured("ww") == "A to B: 90 m E, no way to walk"
}

test "the way follows the marks when they change" {
  var player = Player.between("{high_street} / landmark Other: 250,40", "100,-30", "470,200")
  expect player.measured("w") == "A to B: 436 m NE, drive 550 m + 50 m off road"
  expect player.measured("/start\rm") == "A to here: 0 m"
  expect player.measured("/other\rm") == "A to B: 166 m NE, drive 150 m + 70 m off road"
}

test "the way is the same at every scale, whatever was searched for" {
  var player = Player.between(linked, "0,0", "0,2000")
  _ = player.press(each("0w", "w/link\r", "\x1bw") + "+".repeat(20))
  for _ in 0..20 {
    expect player.measured("-") == "A to B: 2,000 m N, drive 10,000 m"
  }
}

test "on a narrow screen the hint gives way, then the scale, and then the way's length" {
  var player = Player.between(linked, "0,0", "0,2000")
  _ = player.press("w")
  for columns in 17..=80 {
    player.session.resize((columns, 24))
    line = player.press("").lines()[23].trim()
    expect line.contains("? help") == (columns >= 61)
    expect line.contains("┤ 80 m") == (columns >= 52)
    expect line.contains("A to B: 2,000 m N, drive 10,000 m") == (columns >= 33)
    expect columns >= 33 or line == "A to B: 2,000 m N"
  }
}

test "the way runs along a street that the scale drops, with colors and without" {
  var player = Player.between(linked, "0,0", "0,2000", each(:ansi256, :no_color))
  _ = player.press("\x1b0")
  off = player.picture()
  _ = player.press("w")
  on = player.picture()
  scale = player.screen.app.camera.scale
  north = scale.cell_of(Point { x: 4_000, y: 2_000 })
  for row in north.row + 1..0 {
    (east, west) = (Cell { column: north.column, row }, Cell { column: 0, row })
    expect off.at(east).text == " " and on.at(east).text == "▓"
    expect off.at(west).text == "·" and on.at(west).text == " "
  }

  on.expect_whole_names(player.screen.app.atlas.value, player.screen.app.sheet.value)
}

test "with no way, the dots stay" {
  var player = Player.between(crossing, "0,0", "500,400")
  before = map_area(player.press("0"))
  expect before.contains("···") and map_area(player.press("w")) == before
}

test "the crosshair doesn't break the way, and a searched line shows through it" {
  var player = Player.between(high_street, "100,-30", "470,200")
  _ = player.press("w/high\rHHH")
  picture = player.picture()
  center = player.screen.app.camera.scale.cell_of(player.center())
  expect picture.at(center).text == "▓" and picture.at(center).style.reverse
  expect picture.at(Cell { ..center, column: center.column + 1 })
    == Tile { text: "▓", style: looks.colored(looks.way_color, looks.found_color) }
}

test "on a crowded map the way is unbroken at any scale, and covers no label or letter" (
  sketches: [Sketch; 7],
  marks: [(Position, Position); 2],
  found: u8,
) {
  landmarks = ["Start", "Finish"].map(name => {
    (x, y) = marks[if name == "Start" { 0 } else { 1 }]
    Feature.new(:landmark, name, [Point { x: 20 * x, y: 15 * y }])
  })

  atlas = Atlas.new("", crowded_atlas(sketches[0], sketches[1..]).features + landmarks)
  var player = Player.new(atlas, 50, 20)
  _ = player.press("/start\rm/finish\rm/{atlas.features[found % 9].name}\r0")
  for zoom in ["", "--"] {
    _ = player.press(zoom)
    _ = player.expect_true_picture()
    off = player.picture()
    _ = player.press("w")
    if player.screen.app.way.value is none { return }
    on = player.picture()
    app = player.screen.app
    letters = app.marks.lettered(app.camera.scale, app.sheet.labels).map(((_, cell)) => cell)
    cells = (app.trail else panic("it has a trail")).value.cells_in(on.window.widened())
    expect is_unbroken(cells)
    for row in on.window.top..on.window.bottom() {
      for column in on.window.left..on.window.right() {
        cell = Cell { column, row }
        if letters.has(cell) or not app.sheet.labels.between(row, column, column + 1).is_empty() {
          expect on.at(cell) == off.at(cell)
        } else {
          expect (on.at(cell).text == "▓") == cells.has(cell)
          expect cells.has(cell) or on.at(cell) == off.at(cell) or off.at(cell).text == "·"
        }
      }
    }

    _ = player.press("ww")
  }
}
