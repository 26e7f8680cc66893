// Rule 3 of NOTES.md: roads that share a junction still meet, however far I zoom out.
import ./geometry { Point }
import ./helpers/player { Player, map_area }

test "a line that ends on another, between its points, meets it in the opening view and after -" {
  (text, junction) = each(
    ("road: 0,0 1000,40 3000,40 4000,0\nroad: 2400,40 2400,1500", "┴"),
    ("road: 2400,1500 2400,45\nroad: 0,0 1000,40 3000,47 4000,0", "┴"),
    ("river: 0,0 1000,40 3000,40 4000,0\nstream: 2400,1500 2400,40", "┷"),
  )
  var player = Player.on(text)
  for keys in ["", "-"] { expect player.press(keys).contains(junction) }
}

test "a side road that ends 1 m short meets the main road, and one that's 2 m short doesn't" {
  (y, expected) = each((1, "╷│││││││┴"), (2, "╷││││││╵─"))
  var player = Player.on("road: 0,0 100,0\nroad: 50,{y} 50,30")
  shown = map_area(player.press(""))
  middle = shown.lines().filter_map(line => line.char_list().get(40)).map(char => "{char}")
  expect middle.join("").trim() == expected
  expect shown.lines().count(line => line.contains("─")) == 1
}

test "a slip road keeps its turning when a slanting highway is in two pieces" {
  pieces =
    each("-100,200 20,-40 / highway: 20,-40 100,-200", "100,-200 20,-40 / highway: -100,200 20,-40")
  rest = "road: 0,0 60,-140 -140,-140 / street: 20,-40 220,-40"
  var cut = Player.on("highway: {pieces} / {rest}")
  var whole = Player.on("highway: -100,200 20,-40 100,-200 / {rest}")
  for keys in ["", "-"] {
    shown = cut.press(keys)
    expect shown.contains("───┺┓") and shown == whole.press(keys)
  }
}

test "a street keeps its turning when a greater road joins where it parts" {
  greater = each("highway: 410,0 100,200", "motorway: 100,200 410,0")
  file = "road: 0,0 1000,0 / street: 200,0 600,-70 600,-300 / {greater}"
  var player = Player.on(file)
  for keys in ["", "-"] {
    _ = player.press(keys)
    expect player.glyphs_at(410, 0) == "┭" and player.glyphs_at(410, 0, rows: 3).ends_with("╰")
  }

  player = Player.between(file, "0,0", "600,-300")
  expect player.measured("w").ends_with("drive 836 m")
}

test "a turning may be far from its junction, and a path that ends at a bridge joins it" {
  var player = Player.on("highway: 0,0 2000,0 / road: 100,0 100,-25 1700,-25 1700,300")
  expect player.glyphs_at(1_700, 0) == "┷" and player.glyphs_at(100, 0) == "━"
  player = Player.on("motorway: 0,0 4000,0 / road: 1500,-900 1500,900 / path: 1500,0 1700,-300")
  expect player.glyphs_at(1_500, 0) == "┿"
}

test "a junction under a motorway stays hidden until zooming in parts them" {
  roads = "road: 1500,-900 1500,-10 / road: 1500,-10 1500,900 / road: 1500,-10 2500,-700"
  var player = Player.on("motorway: 0,0 4000,0 / {roads}")
  rows = player.press("").lines()
  at = rows.find_where(row => row.contains("╺{"━".repeat(49)}╸")) else panic("it has a turning")
  expect rows[at + 1].contains("│ ╰──╮")
  player.center_on(Point { x: 1_500, y: -10 })
  _ = player.press("+".repeat(20))
  expect player.glyphs_at(1_500, -10) == "├"
}

test "a service road's junctions stay hidden under its main road until zooming in parts them" {
  streets = "street: 300,0 300,-25 700,-25 700,0 / street: 500,-25 500,-300"
  var player = Player.on("road: 0,0 1000,0 / {streets}")
  expect player.press("").contains("╶{"─".repeat(49)}╴")
  _ = player.press("+")
  for (x, y) in [(300, 0), (700, 0), (500, -25)] { expect player.glyphs_at(x, y) == "┬" }
}
