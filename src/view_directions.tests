// The dialog that lists the way's legs.
import ./geometry { Point }
import ./helpers/maps { crossing, high_street }
import ./helpers/player { Player, screen_after }

// Returns the total and the legs that the directions show, with single spaces.
fn listed(screen: Str) -> List<Text> {
  lines = screen.lines()
  top = lines.find_where(line => line.contains("Directions")) else return []
  left = lines[top].cut_text("Directions").0.char_count() - 2
  var rows = List<Text>()
  for line in lines[top + 1..] {
    chars = line.char_list()[left..]
    if chars[0] != '│' { break }
    words = chars[1..58].map(char => "{char}").join("").words().list()
    if not words.is_empty() and not words[0].starts_with("─") { rows.push(words.join(" ")) }
  }

  rows
}

test "d lists the legs from A, with the total" {
  var player = Player.across_sample()
  expect listed(player.press("wd")) == [
    "drive 2,121 m + 690 m off road",
    "Combe Road 819 m SE",
    "A39 1,302 m E",
    "Off road 690 m N",
  ]
  expect listed(player.press("\x1b")).is_empty()
  expect listed(player.press("wd"))
    == ["walk 2,866 m", "Combe Road 819 m SE", "A39 1,302 m E", "Beacon Way 745 m N"]
}

test "Enter goes to a leg's start at the same scale, and keeps the marks and what was found" {
  var player = Player.across_sample()
  before = player.screen.app
  expect listed(player.press("wwd\x1b[B\x1b[B\r")).is_empty()
  after = player.screen.app
  expect player.center() == Point { x: 2_300, y: 1_040 }
  expect (after.camera.scale, after.marks, after.found)
    == (before.camera.scale, before.marks, before.found)
}

test "a leg off the road starts at A, or at B's spot" {
  (downs, x, y) = each((0, 100, -30), (1, 100, 0), (2, 450, 0), (3, 450, 200))
  var player = Player.between(high_street, "100,-30", "470,200")
  _ = player.press("wd\x1b[B\x1b[A{"\x1b[B".repeat(downs)}\r")
  expect player.center() == Point { x, y }
}

test "Esc only closes the directions, and the map's keys do nothing under them" {
  var player = Player.across_sample()
  before = player.press("w")
  expect player.press("d\x1b[Bmcw+h/q\x1b") == before
}

test "with no way, d does nothing" {
  keys = each("", "m", "mlm", "mlmwc", "mlmwm")
  expect screen_after("{keys}d") == screen_after(keys)

  var player = Player.between(crossing, "0,0", "500,400")
  expect player.press("w") == player.press("d")
}

test "a way of no length has a total and no legs" {
  var player = Player.between("road: 0,0 90,0", "40,0", "40,0")
  before = player.press("w")
  expect listed(player.press("d")) == ["drive 0 m"] and player.press("\r") == before
}

test "a long list scrolls to the chosen leg, on a small screen too" {
  lanes = List.filled_by(40, n => "street Lane {n}: {10 * n},0 {10 * n + 10},0")
  var player = Player.between(lanes.join(" / "), "0,0", "400,0")
  player.session.resize(each((80, 24), (24, 7), (24, 5)))
  _ = player.press("wd")
  for n in 1..40 {
    shown = player.press("\x1b[B")
    expect shown.lines().any(line => line.contains("Lane {n} ") and line.contains(" 10 m E"))
    expect shown.contains("drive 400 m")
  }

  _ = player.press("\r")
  expect player.center() == Point { x: 390, y: 0 }
}
