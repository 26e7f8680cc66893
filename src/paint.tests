import ./helpers { atlas_of, painted, scale_of }
import ./kinds { Kind }

fn whole_map(text: Str, cell_width: Int) -> List<Text> {
  (atlas, scale) = (atlas_of(text), scale_of(cell_width))
  painted(atlas, Sheet.new(atlas, scale), scale.cells_of(atlas.bounds))
}

test "every kind has a look of its own form" {
  kind = each(Kind.all)
  expect (kind.form, looks.look(kind)) is (:point, :symbol(_))
    | (:line, :line(_))
    | (:area, :area(_))
}

test "zooming out straightens a road and drops a street" {
  text = "highway: 0,-90 100,-90 100,-122 140,-122 140,-90 240,-90\nstreet: 140,-122 140,-160"
  expect whole_map(text, 20) == ["╺━━━━┓ ┏━━━━╸", "     ┗━┩     ", "       ╵     "]
  expect whole_map(text, 50) == ["╺━━━╸", "▀▀▀▀▀"]  // The paper ends halfway down.
}

test "a map of nothing but streets doesn't go blank" {
  expect whole_map("street: 0,0 1000,0", 200) == ["╶────╴"]
}

test "an island is painted over its lake, whichever is given first" {
  (lake, island) = ("water: 0,0 24,0 24,-12 0,-12", "island: 10,-2 16,-2 16,-8 10,-8")
  expect whole_map(each("{lake}\n{island}", "{island}\n{lake}"), 2)
    == ["~    ▀▀▀     ", "   ~     ~   ", "~     ~      ", "             "]
}

test "the paper ends where the map does, so no land shows past a sea at its edge" {
  atlas = atlas_of("water: 0,0 40,0 40,-40 0,-40\npeak: 0,40")
  ground = filled_ground(
    atlas,
    Sheet.new(atlas, scale_of(20)),
    Window.around(Cell { column: 0, row: 0 }, 5, 5),
  )
  expect List.filled_by(4, row => ground.at(Cell { column: 0, row: row - 2 }).0)
    == [:off_map, :land, :water, :off_map]
}

test "a name is cut by the window's edge, and not moved" {
  atlas = atlas_of("town Ashby: 0,0\npeak: 400,0")
  sheet = Sheet.new(atlas, scale_of(20))
  expect painted(atlas, sheet, Window { left: -1, top: 0, columns: 10, rows: 1 }) == [" ● Ashby  "]
  expect painted(atlas, sheet, Window { left: 4, top: 0, columns: 5, rows: 1 }) == ["hby  "]
  expect painted(atlas, sheet, Window { left: -1, top: 0, columns: 5, rows: 1 }) == [" ● As"]
}

test "a searched street is drawn and named at a scale that has no streets" {
  atlas = atlas_of("highway: 0,0 2400,0\nstreet Cut: 1200,0 1200,-1600")
  scale = scale_of(200)
  window = Window { left: 3, top: 0, columns: 7, rows: 4 }
  expect painted(atlas, Sheet.new(atlas, scale), window)
    == ["━━━━━━━", "       ", "       ", "       "]
  expect painted(atlas, Sheet.new(atlas, scale, 1), window)
    == ["━━━┯━━━", "  Cut  ", "   ◆   ", "   │   "]
}

test "a searched area is outlined" {
  atlas = atlas_of("urban Docks: 0,0 160,0 160,-160 0,-160")
  scale = scale_of(20)
  expect painted(atlas, Sheet.new(atlas, scale, 0), scale.cells_of(atlas.bounds))
    == ["╭───────╮", "│ Docks │", "│   ◆   │", "│       │", "╰───────╯"]
}

test "a searched landmark takes the room of a city, at every scale" {
  atlas = atlas_of("city Ashby: 0,0\nlandmark Old Pump: 0,0")
  sheet = Sheet.new(atlas, Scale { level: each(0..=32) }, 1)
  expect painted(atlas, sheet, Window.around(Cell { column: 0, row: 0 }, 8, 2))
    == ["Old Pump", "    ✦   "]
}

test "a city keeps its name when a searched landmark takes its symbol's place" {
  atlas = atlas_of("city Ashby: 0,0\nlandmark Old Pump: 0,0")
  sheet = Sheet.new(atlas, scale_of(500), 1)
  expect painted(atlas, sheet, Window.around(Cell { column: 0, row: 0 }, 8, 3))
    == ["Old Pump", "    ✦   ", "  Ashby "]
}
