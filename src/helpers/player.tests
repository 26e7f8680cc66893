// A Player types keys and reads the screen, through a Session that needs no terminal.
import colors { ColorSupport }
import extra/term_ui as ui
import extra/tui { Frame }
import /src/app { App }
import /src/atlas { Atlas }
import /src/bars
import /src/geometry { Point }
import /src/paint
import /src/scale { Cell, Window }
import /src/sheet { Sheet }
import /src/view { Screen }
import ./maps { atlas_of, district, sample_atlas }
import ./pictures { Picture }

pub type Player { pub screen: Screen, pub session: ui.Session, palette: ColorSupport }

pub fn Player.new(
  take atlas: Atlas,
  columns: Size = 80,
  rows: Size = 24,
  palette: ColorSupport = :ansi256,
) -> Player {
  app = App.new(Frozen.of(atlas), columns, max(rows - bars.rows, 0))
  Player { screen: Screen.new(app, palette), session: ui.Session.new((columns, rows)), palette }
}

pub fn Player.on(file: Str, palette: ColorSupport = :ansi256) -> Player {
  Player.new(atlas_of(file), palette: palette)
}

// Puts the marks on two landmarks, Start and Finish.
pub fn Player.between(file: Str, a: Str, b: Str, palette: ColorSupport = :ansi256) -> Player {
  var player = Player.on("{file} / landmark Start: {a} / landmark Finish: {b}", palette)
  _ = player.press("/start\rm/finish\rm")
  player
}

// Puts the marks on Upper Combe and Beacon Hill, as the example in README.md does.
pub fn Player.across_sample() -> Player {
  var player = Player.new(sample_atlas())
  _ = player.press("/upper combe\rm/beacon hill\rm")
  player
}

pub fn Player.frame(edit self) -> Frame {
  @session.render((edit provider) => with ui.View = edit provider { @screen.show() })
}

// Returns the text on the screen after these keys are typed.
pub fn Player.press(edit self, keys: Str) -> Text {
  @session.send_keys(keys, uses_alt: false)
  @frame().text()
}

pub fn Player.wait(edit self, time: Duration) -> Text {
  @session.advance(time)
  @frame().text()
}

// Puts the crosshair on a point, which keys may not be able to.
pub fn Player.center_on(edit self, point: Point) {
  var app = @screen.app
  app.center_on(point)
  @screen = Screen.new(app, @palette)
}

pub fn Player.center(self) -> Point { @screen.app.camera.center }

pub fn Player.cell_of(self, x: Int, y: Int) -> Cell {
  @screen.app.camera.scale.cell_of(Point { x, y })
}

pub fn Player.picture(edit self) -> Picture {
  frame = @frame()
  Picture.read(frame, @screen.app.camera.window(frame.columns, frame.rows - bars.rows), 1)
}

// Returns the characters in a block of cells, row by row, with a point's cell in its middle.
pub fn Player.glyphs_at(edit self, x: Int, y: Int, columns: Size = 1, rows: Size = 1) -> Text {
  (picture, block) = (@picture(), Window.around(@cell_of(x, y), columns, rows))
  List.filled_by(columns * rows, position => picture.at(block.cell_at(position)).text).join("")
}

// Returns what the bottom line says of the marks after these keys.
pub fn Player.measured(edit self, keys: Str) -> Text {
  line = @press(keys).lines().last() else panic("there's a bottom line")
  line.split_text("  ").first_where(part => part.starts_with("A to ")) else ""
}

// Expects the screen to be a window onto a newly made sheet, with whole names, and nothing over it
// but the marks and the crosshair. Returns that window.
pub fn Player.expect_true_picture(edit self) -> Window {
  frame = @frame()
  app = @screen.app
  atlas = app.atlas.value
  sheet = Sheet.new(atlas, app.camera.scale, app.found)
  crosshair = sheet.scale.cell_of(app.camera.center)
  (column, row) = frame.cursor else panic("the cursor is on the crosshair")
  expect (column, row) == (frame.columns / 2, frame.rows / 2)
  window = Window {
    left: crosshair.column - column,
    top: crosshair.row - (row - 1),
    columns: frame.columns,
    rows: frame.rows - 2,
  }

  plain = Picture.new(atlas, sheet, window)
  plain.expect_whole_names(atlas, sheet)
  pointers = paint.Pointers { center: app.camera.center, marks: app.marks }
  Picture.read(frame, window, 1).expect_only_pointers_over(plain, sheet, pointers)
  window
}

pub table PanKey | keys: Str   | columns: Int | rows: Int {
  h              | "h"         | -6           | 0
  j              | "j"         | 0            | 3
  k              | "k"         | 0            | -3
  l              | "l"         | 6            | 0
  shift_h        | "H"         | -1           | 0
  shift_j        | "J"         | 0            | 1
  shift_k        | "K"         | 0            | -1
  shift_l        | "L"         | 1            | 0
  up             | "\x1b[A"    | 0            | -3
  down           | "\x1b[B"    | 0            | 3
  right          | "\x1b[C"    | 6            | 0
  left           | "\x1b[D"    | -6           | 0
  shift_up       | "\x1b[1;2A" | 0            | -1
  shift_down     | "\x1b[1;2B" | 0            | 1
  shift_right    | "\x1b[1;2C" | 1            | 0
  shift_left     | "\x1b[1;2D" | -1           | 0
}

// Returns the text on the screen after these keys are typed on `district`.
pub fn screen_after(keys: Str) -> Text {
  var player = Player.on(district)
  player.press(keys)
}

// Returns the screen without its bars, which name the found place too.
pub fn map_area(screen: Str) -> Text { screen.lines()[1..23].join("\n") }
