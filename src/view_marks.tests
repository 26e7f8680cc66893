// The marks, and the straight distance between them.
import ./geometry { Point }
import ./helpers/maps { atlas_of, district }
import ./helpers/player { PanKey, Player, map_area, screen_after }
import ./marks { Marks }

// Returns what can be typed that isn't meant to change the marks, each ending back on the map.
fn other_keys() -> List<Text> {
  var keys: List<Text> = [
    "\r", "\t", "\x7f", "\x1b", "\x1b[A", "\x1b[1;2D", "\x1b[H", "\x1b[3~", "\x1bOP", "\x0c",
    "\x1b[109;5u", "\x1b[99;3u", "\x1b[200~mc\x1b[201~",  // Ctrl-M, Alt-C and a paste
    "?m", "?c", "/mc\x1b", "/combe\r", "/pump\r0", "/pump\r\x1b", "/mill\x1b[B\rhf",
    "d\x1b", "d\r", "wd\x1b", "wd\x1b[B\r",
  ]
  for byte in u8(' ')..=u8('~') {
    if not "mcq/?d".has(byte) { keys.push("{Char(byte)}") }
  }

  keys
}

// Returns the name of the far end and the metres that the bottom line gives, if it gives any.
fn reading(screen: Str) -> (Text, Int)? {
  measure = try screen.lines()[screen.lines().size - 1].cut_text("A to ").1
  (end, rest) = measure.cut_text(": ")
  (end, try (try rest).cut_text(" m").0.replace(",", "").to_int())
}

test "two marks give the distance between two places, at any scale" {
  expect screen_after("/mill lane\rm/mill row\r ").contains("A to here: 5,220 m E")
  expect screen_after("/mill lane\rm/mill row\rm{each("", "+++", "0", "hhj")}")
    .contains("A to B: 5,220 m E")
}

test "a screen of 40 columns gives the distance between the marks" {
  var player = Player.new(atlas_of(district), 40, 14)
  expect player.press("/mill lane\rm/mill row\rm").contains("A to B: 5,220 m E")
}

test "marks are drawn with dots between them" {
  expect screen_after("jmlm l").contains("A·····B     +")
  dots = screen_after("+++++jjmjjm").lines().filter_map(line => line.char_list().get(40))
  expect dots.map(char => "{char}").join("").contains("A·····B")
}

test "a third mark starts again, and c clears them" {
  expect screen_after("mlmlmk").contains("A to here: 720 m N")
  expect screen_after("mlmhc") == screen_after("")
}

test "no other key moves or clears a mark" {
  var player = Player.on(district)
  _ = player.press(each("", "mlk", "mlkmh"))
  marks = player.screen.app.marks
  for keys in other_keys() {
    _ = player.press(keys)
    expect (keys, player.screen.app.marks) == (keys, marks)
  }
}

type Errand = mark | clear | pan(PanKey) | other(u8) | search_and_mark | wait(u8) | resize(u8)

test "the marks and their distance agree with a plain list of where m was pressed" (
  is_vast: Bool,
  errands: [Errand; 16],
) {
  far_corner = "\ncity Far: -50000000,-50000000\npeak: 50000000,50000000"
  var player = Player.new(atlas_of("{district}{if is_vast { far_corner } else { "" }}"), 80, 8)
  var marked = List<Point>()
  keys = other_keys()
  for errand in errands {
    match errand {
      :mark | :search_and_mark => {
        _ = player.press(if errand is :mark { "m" } else { "/mill row\rm" })
        if marked.size == 2 { marked.clear() }
        marked.push(if errand is :mark { player.center() } else { Point { x: 6_100, y: 500 } })
      }
      :clear => {
        _ = player.press("c")
        marked.clear()
      }
      :pan(key) => _ = player.press(key.keys)
      :other(choice) => _ = player.press(keys[choice % keys.size])
      :wait(time) => _ = player.wait(10ms * time)
      :resize(extra) => player.session.resize((80 + extra % 20, 4 + extra % 9))
    }

    shown = reading(player.frame().text())
    from = marked.first() else {
      expect player.screen.app.marks is :unset and shown is none
      continue
    }

    to = marked.get(1) else player.center()
    expect player.screen.app.marks
      == if marked.size == 2 { Marks.two(from, to) } else { :one(from) }
    (end, metres) = shown else panic("the distance isn't shown")
    expect end == if marked.size == 2 { "B" } else { "here" }
    doubled_squared = 4 * ((to.x - from.x).pow(2) + (to.y - from.y).pow(2))
    expect max(2 * metres - 1, 0).pow(2) <= doubled_squared < (2 * metres + 1).pow(2)
  }
}

test "a mark doesn't hide the place that was searched for" {
  expect screen_after("/pump\rm").contains("✦A")
  shown = map_area(screen_after("/pump\rKm"))
  expect shown.contains("Old Pump") and shown.lines()[10].char_list()[40] == 'A'
}

test "a mark doesn't turn the A39 into another road" {
  var player = Player.on("highway A39: 0,0 600,0")
  expect player.press("HmLm").contains("A39")
}

test "two marks under the searched name are both shown" {
  shown = map_area(screen_after("/pump\rKHHmLLLm")).replace("A30", "")
  expect shown.contains("A") and shown.contains("B")
}
