// Searching, flying, and showing what was found.
import ./county/county
import ./geometry { Point }
import ./helpers/generated { Sketch, crowded_atlas }
import ./helpers/maps { atlas_of, district, sample_atlas }
import ./helpers/player { Player, map_area, screen_after }
import ./kinds { Kind }

test "a search lists its matches, and Esc leaves the map as it was" {
  listed = screen_after("/mill")
  expect listed.contains("Mill Lane")
    and listed.contains("2,452 m W")
    and listed.contains("Mill Row")
  expect not listed.contains("Old Pump")
  expect screen_after("/qh+0\r").contains("Nothing has that name.")
  expect screen_after("/qh+0\x1b") == screen_after("")
}

test "a screen of 30 columns lists matches by name" {
  var player = Player.new(atlas_of(district), 30, 14)
  expect player.press("/mill").contains("Mill Lane")
}

test "at any size with room for them, the selected match, its name and the distance are whole" {
  atlas = atlas_of(List.filled_by(9, n => "landmark Old Pump {n}: {12_345 * n},0").join("\n"))
  for columns in 24..=80 {
    var player = Player.new(atlas, columns, 5 + columns % 9)
    _ = player.press("/pump 0\rm/pump")
    for n in 1..9 { expect player.press("\x1b[B").contains("│ Old Pump {n}") }

    lines = player.press("\r ").lines().map(line => "{line}")
    expect lines[0].contains("Old Pump 8")
    expect lines[lines.size - 1].contains("A to here: 98,760 m E")
    expect lines[lines.size - 1].contains("┤ 80 m") == (columns >= 40)
    expect lines[lines.size - 1].contains("? help") == (columns >= 49)
  }
}

test "typing more selects the best match again" {
  expect screen_after("/m\x1b[Bill\r0").lines()[0].contains("Mill Lane")
}

test "Enter flies to the selected match" {
  var player = Player.on(district)
  _ = player.press("/mill\x1b[B\r")
  _ = player.wait(600ms)
  expect 3_500 < player.center().x < 6_100
  expect player.wait(700ms).contains("Mill Row") and player.center() == Point { x: 6_100, y: 500 }
  expect player.session.next_timeout() is none
}

test "a key during a flight acts on where it was going, and f flies back" {
  var player = Player.on(district)
  _ = player.press("/pump\rL")
  _ = player.wait(2s)
  expect player.center() == Point { x: 3_518, y: 2_500 }
  _ = player.press("0f")
  _ = player.wait(2s)
  expect player.center() == Point { x: 3_510, y: 2_500 }
}

test "any key ends a flight at once, but one with Ctrl leaves it to go on" {
  atlas = sample_atlas()
  var plain = Player.new(atlas), with_ctrl = Player.new(atlas)
  _ = [plain.press("/Old Pump\r"), with_ctrl.press("/Old Pump\r")]
  midway = plain.wait(200ms)
  landed = plain.press("z")
  expect landed.lines()[0].contains("◆ Old Pump (landmark)") and landed.contains("┤ 80 m")
  expect landed.lines()[0].contains("1640,930") and plain.screen.app.flight is none

  _ = with_ctrl.wait(200ms)
  expect with_ctrl.press("\x0c") == midway and midway != landed
  expect with_ctrl.wait(2s) == landed
}

test "the found place stays on the whole map until Esc" {
  expect screen_after("/pump\r0").contains("✦")
  expect screen_after("/pump\r0\x1b") == screen_after("")
}

test "the whole map names a found place that's at its edge" {
  name = each("Old Pump", "West Gate")
  text = "road: 0,0 3900,2001\nlandmark Old Pump: 2000,2001\nlandmark West Gate: 0,1000"
  var player = Player.on(text)
  expect map_area(player.press("/{name}\r0")).contains(name)
}

test "each key that picks a view shows the found name whole, wherever the place is" (
  size: (u8, u8),
  screen: (u8, u8),
) {
  (east, north) = (Int(size.0), Int(size.1))
  for x in [0, east / 2, east] {
    for y in [0, north / 2, north] {
      atlas = atlas_of("road: 0,0 {east},{north}\nlandmark Old Pump: {x},{y}")
      var player = Player.new(atlas, 20 + screen.0 % 30, 7 + screen.1 % 12)
      for keys in ["/pump\r", "0", "f"] {
        _ = player.press(keys)
        expect player.wait(2s).lines()[1..].any(line => line.contains("Old Pump"))
      }
    }
  }
}

test "a long name at the east edge of a tiny map can be read by searching" {
  name = "Royal National Lifeboat Institution Station"
  var player = Player.on("landmark {name}: 80,0 / road: 0,0 80,0")
  expect map_area(player.press("/lifeboat\r0")).contains(name)
}

test "the top line names the found place when it's off the screen" {
  screen = screen_after("/pump\r{"h".repeat(20)}")
  expect screen.lines()[0].contains("Old Pump (landmark, 960 m E)") and not screen.contains("✦")
}

test "whatever is searched for on a crowded map is named on it, at every scale" (
  first: Sketch,
  rest: List<Sketch>,
  choice: u8,
) {
  atlas = crowded_atlas(first, rest)
  name = atlas.features[choice % atlas.features.size].name
  var player = Player.new(atlas, 20, 24)
  _ = player.press("/{name}\r")
  expect map_area(player.wait(2s)).contains(name)
  for key in ["m", "+++++", "-", "-", "--", "-----"] {
    expect map_area(player.press(key)).contains(name)
  }
}

test "the county's most minor places are named on the whole map once they're searched for" {
  atlas = county.make_up(1)
  kinds: [Kind; 4] = [:landmark, :field, :street, :path]
  var player = Player.new(atlas)
  for kind in kinds {
    feature = atlas.features.last_where(each => each.kind == kind) else panic("it has every kind")
    expect map_area(player.press("/{feature.name}\r------------")).contains(feature.name)
  }
}
