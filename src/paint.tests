import ./helpers { atlas_of, painted, scale_of }
import ./kinds { Kind }

fn whole_map(text: Str, cell_width: Int) -> List<Text> {
  (atlas, scale) = (atlas_of(text), scale_of(cell_width))
  painted(atlas, Sheet.new(atlas, scale), scale.cells_of(atlas.bounds))
}

test "every kind has a look of its own form" {
  kind = each(Kind.all)
  expect (kind.form, looks.look(kind)) is (:point, :symbol(_))
    | (:line, :line(_))
    | (:area, :area(_))
}

test "zooming out straightens a road and drops a street" {
  text = "highway: 0,-90 100,-90 100,-122 140,-122 140,-90 240,-90\nstreet: 140,-122 140,-160"
  expect whole_map(text, 20) == ["╺━━━━┓ ┏━━━━╸", "     ┗━┩     ", "       ╵     "]
  expect whole_map(text, 50) == ["╺━━━╸", "▀▀▀▀▀"]  // The paper ends halfway down.
}

test "a map of nothing but streets doesn't go blank" {
  expect whole_map("street: 0,0 1000,0", 200) == ["╶────╴"]
}

test "an island is painted over its lake, whichever is given first" {
  (lake, island) = ("water: 0,0 24,0 24,-12 0,-12", "island: 10,-2 16,-2 16,-8 10,-8")
  expect whole_map(each("{lake}\n{island}", "{island}\n{lake}"), 2)
    == ["~    ▀▀▀     ", "   ~     ~   ", "~     ~      ", "             "]
}

test "the paper ends where the map does, so no land shows past a sea at its edge" {
  atlas = atlas_of("water: 0,0 40,0 40,-40 0,-40\npeak: 0,40")
  ground = filled_ground(
    atlas,
    Sheet.new(atlas, scale_of(20)),
    Window.around(Cell { column: 0, row: 0 }, 5, 5),
  )
  expect List.filled_by(4, row => ground.at(Cell { column: 0, row: row - 2 }).0)
    == [:off_map, :land, :water, :off_map]
}

test "a name is cut by the window's edge, and not moved" {
  atlas = atlas_of("town Ashby: 0,0\npeak: 400,0")
  sheet = Sheet.new(atlas, scale_of(20))
  expect painted(atlas, sheet, Window { left: -1, top: 0, columns: 10, rows: 1 }) == [" ● Ashby  "]
  expect painted(atlas, sheet, Window { left: 4, top: 0, columns: 5, rows: 1 }) == ["hby  "]
  expect painted(atlas, sheet, Window { left: -1, top: 0, columns: 5, rows: 1 }) == [" ● As"]
}
