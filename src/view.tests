// Opening a map, panning, zooming and the help. The view_*.tests files have the other subjects.
import ./helpers/maps { atlas_of, district, sample_atlas }
import ./helpers/player { Player, map_area, screen_after }
import ./kinds { Kind }

test "the map is drawn" { expect screen_after("").contains("Combe┏●━━━━━━┛") }

test "a map of streets doesn't open blank because it has a pond" {
  streets = "street: 0,0 3000,0 3000,2000\nstreet: 0,0 0,2000 3000,2000"
  var player = Player.on("{streets}\nwater Pond: 100,100 120,100 120,120")
  expect map_area(player.press("")).contains("───")
}

test "arrows and letters pan, by one cell with Shift" {
  expect screen_after("").contains("3500,1500")
  expect screen_after(each("l", "\x1b[C")).contains("4220,1500")
  expect screen_after(each("K", "\x1b[1;2A")).contains("3500,1740")
}

test "+ and - zoom, and 0 goes back to the whole map" {
  expect screen_after("++-").contains("┤ 800 m")
  expect screen_after("+++hj0") == screen_after("")
}

test "= and _ zoom as + and - do, and f does nothing until something is found" {
  var player = Player.new(sample_atlas())
  opening = player.press("")
  expect opening.contains("┤ 500 m")
  closer = player.press("=")
  expect closer.contains("┤ 300 m") and player.press("_") == opening
  expect player.press("+") == closer and player.press("-") == opening
  expect player.press("f") == opening and player.wait(2s) == opening
}

test "the scale bar gives the length of its ten columns, at every scale" {
  var player = Player.on("road: -50000000,-50000000 50000000,50000000")
  _ = player.press("+".repeat(33))
  for level in 0..=32 {
    scale = player.screen.app.camera.scale
    bar = player.frame().text().lines()[23].words().list()
    metres = (bar[1].replace(",", "").to_int() else panic("it's a number"))
      * if bar[2] == "km" { 1_000 } else { 1 }
    expect scale.level == level and bar[0].char_count() == 11 and metres == 10 * scale.cell_width()
    _ = player.press("-")
  }
}

test "the help fits an ordinary screen, and any key closes it" {
  shown = screen_after("?")
  expect shown.contains("clear the marks") and not shown.contains("…")
  expect shown.contains("w          the way: drive, walk or off")
  expect shown.contains("d          directions") and shown.contains("Any key closes this.")
  for kind in Kind.all { expect shown.contains(" {kind.name}") }
  expect screen_after(each("?q", "?\x1b", "?l")) == screen_after("")
}

type Step = key(u8) | resize(u8, u8) | wait(u8)

test "no keys on any screen cause a panic, or lead off the map" (is_vast: Bool, steps: List<Step>) {
  keys = [
    "h", "j", "K", "L", "+++", "----", "0", "/", "/o\r", "\x1b[B", "\r", "\x1b", "f", "m", "c", "?",
    "mlmw", "w", "d",
  ]
  vast = "water Ocean: -50000000,-50000000 50000000,-50000000 50000000,50000000\ncity 東o: -50000000,50000000"
  var player = Player.new(atlas_of(if is_vast { vast } else { district }), 30, 8)
  for step in steps.first_items(20) {
    match step {
      :key(choice) => _ = player.press(keys[choice % keys.size])
      :resize(columns, rows) => player.session.resize((columns % 40, rows % 12))
      :wait(time) => _ = player.wait(5ms * time)
    }

    expect player.screen.app.atlas.bounds.has(player.center())
  }
}
