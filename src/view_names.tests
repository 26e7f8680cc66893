// Names stay whole and in place as the screen is panned, which is rules 1, 2 and 7 of NOTES.md.
import ./county/county
import ./helpers/generated { Sketch, crowded_atlas }
import ./helpers/player { PanKey, Player }

// Expects the key to move the window over the same sheet, as far as it should or to the map's edge.
fn Player.expect_steady_pan(edit self, key: PanKey) {
  before = @screen.app
  from = @expect_true_picture()
  _ = @press(key.keys)
  to = @expect_true_picture()
  after = @screen.app
  expect (after.camera.scale, after.found, after.marks)
    == (before.camera.scale, before.found, before.marks)

  paper = before.camera.scale.cells_of(before.atlas.bounds)
  start = before.camera.scale.cell_of(before.camera.center)
  expect to.left - from.left
    == key.columns.clamp(paper.left - start.column, paper.right() - 1 - start.column)
  expect to.top - from.top == key.rows.clamp(paper.top - start.row, paper.bottom() - 1 - start.row)
}

test "a place that's 3 m from another is named beside it, and stays there as I pan" {
  var player = Player.on("landmark Gate: 0,0\nlandmark Valve: 3,0")
  shown = player.press("")
  expect shown.lines()[11..13] == ["{" ".repeat(39)}Valve", "{" ".repeat(40)}✦ Gate"]
  expect shown.count("✦") == 1
  for key in PanKey.all { player.expect_steady_pan(key) }
}

test "a place on the same spot as a greater one is named at the closest scale, and no other" {
  text = "village Combe: 0,0\nlandmark Old Pump: 0,0\nroad: -70,-30 70,-30"
  var player = Player.on(text)
  closest = player.press("")
  expect closest.contains("○ Combe") and closest.contains("Old Pump") and not closest.contains("✦")
  next = player.press("-")
  expect next.contains("○ Combe") and not next.contains("Old Pump")
}

test "each key pans the county steadily, with no mark, one or two, and after a search" {
  var player = Player.new(county.make_up(1))
  _ = player.press(each("++", "+++m", "++++mlkm", "/road\rmLm"))
  for key in PanKey.all { player.expect_steady_pan(key) }
}

type Action = pan(PanKey) | mark | zoom_in | zoom_out | find(u8)

test "panning a crowded map by keys keeps names whole and in place, whatever came before" (
  first: Sketch,
  rest: List<Sketch>,
  actions: [Action; 8],
  is_odd_size: Bool,
) {
  atlas = crowded_atlas(first, rest)
  var player = if is_odd_size { Player.new(atlas, 31, 13) } else { Player.new(atlas, 30, 12) }
  for action in actions {
    match action {
      :pan(key) => player.expect_steady_pan(key)
      :mark => _ = player.press("m")
      :zoom_in => _ = player.press("+")
      :zoom_out => _ = player.press("-")
      :find(choice) => {
        _ = player.press("/{atlas.features[choice % atlas.features.size].name}\r")
        _ = player.wait(2s)
      }
    }
  }

  _ = player.expect_true_picture()
}
