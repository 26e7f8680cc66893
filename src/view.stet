// What the screen shows, and what each key does.
import colors { ColorSupport }
import extra/term_ui as ui
import extra/tui { Key, Mods }
import ./app { App }
import ./bars
import ./directions { Directions }
import ./help
import ./looks
import ./paint
import ./search_box { SearchBox }

// How many rows a key pans by. Sideways it's twice as many columns, which is as far on the ground.
const pan_rows = 3

const frame_time = 33ms

// What's open over the map.
type Dialog = closed | help | search(SearchBox) | directions(Directions)

pub type Screen { pub readonly app: App, palette: ColorSupport, dialog: Dialog = :closed }

pub fn Screen.new(take app: App, palette: ColorSupport) -> Screen { Screen { app, palette } }

// This runs again after every key or timer, so change the state only inside a handler.
pub fn Screen.show(edit self) {
  // Dialogs, timers and drawing leave the marks alone.
  claim if Screen.press never called { @app.marks == old @app.marks }

  bars.top(@app)
  ui.with_size((columns, rows) => {
    ui.canvas((edit frame) => {
      window = @app.camera.window(frame.columns, frame.rows)
      pointers = paint.Pointers { center: @app.camera.center, marks: @app.marks, trail: @app.trail }
      paint.map(edit frame, @app.atlas.value, @app.sheet.value, window, pointers, @palette)

      // The crosshair never hides a name, so there only the terminal's cursor shows where it is.
      if @dialog is :closed { frame.cursor = (frame.columns / 2, frame.rows / 2) }
    })

    ui.on_event(event => event is :key(key, mods) and @press(key, mods, columns, rows))
    @show_dialog(columns, rows)
  })

  bars.bottom(@app)
  if @app.flight is not none and ui.every("flight", frame_time) { @app.fly_on(ui.elapsed()) }
}

fn Screen.show_dialog(edit self, columns: Size, rows: Size) {
  if @dialog is :help and help.show(looks.has_colors(@palette)) { @dialog = :closed }
  if edit @dialog is :search(box) {
    match box.show(@app.atlas.value, columns, rows + bars.rows) {
      :still_open => {}
      :canceled => @dialog = :closed
      :chosen(id) => {
        @dialog = :closed
        @app.fly_to(id, columns, rows, ui.elapsed())
      }
    }
  }

  if edit @dialog is :directions(list) {
    match list.show(rows) {
      :still_open => {}
      :closed => @dialog = :closed
      :chosen(start) => {
        @dialog = :closed
        @app.center_on(start)
      }
    }
  }
}

// Returns false if the key does nothing. `columns` and `rows` are the size of the map's area.
fn Screen.press(edit self, key: Key, mods: Mods, columns: Size, rows: Size) -> Bool {
  // Only m and c change the marks. A new one goes at the crosshair, and B leaves A where it is.
  claim match key {
    :char('m') if mods is :plain | :shift => if old @app.marks is :one(a) {
      @app.marks == :two(a, @app.camera.center)
    } else {
      @app.marks == :one(@app.camera.center)
    }
    :char('c') if mods is :plain | :shift => @app.marks is :unset
    else => @app.marks == old @app.marks
  }

  // Only Esc forgets what was found.
  claim key is :escape or @app.found == old @app.found

  // No key that pans moves a label on the map, unless it ends a flight.
  claim if heading(key) is not none and old @app.flight is none {
    identical(@app.sheet, old @app.sheet)
  }

  if mods is not :plain | :shift { return false }

  // A key that's typed during a flight acts on where the flight was going.
  @app.land()
  if heading(key) is some((east, south)) {
    if mods is :shift or key is :char('A'..='Z') {
      @app.pan(east, south)
    } else {
      @app.pan(east * 2 * pan_rows, south * pan_rows)
    }

    return true
  }

  match key {
    :char('+' | '=') => @app.zoom(-1)
    :char('-' | '_') => @app.zoom(1)
    :char('0') => @app.show_whole_map(columns, rows)
    :char('/') => @dialog = :search(SearchBox.new(@app.atlas.value, @app.camera.center))
    :char('f') => if @app.found is some(id) { @app.fly_to(id, columns, rows, ui.elapsed()) }
    :escape => @app.forget_found()
    :char('m') => @app.mark()
    :char('c') => @app.clear_marks()
    :char('w') => @app.change_travel()
    :char('d') => if @app.way.value is some(way) {
      @dialog = :directions(Directions.new(@app.atlas.value, way))
    }
    :char('?') => @dialog = :help
    :char('q') => ui.quit()
    else => return false
  }

  true
}

// Returns which way a key pans, to the east and to the south.
fn heading(key: Key) -> (Int, Int)? {
  match key {
    :left | :char('h' | 'H') => (-1, 0)
    :right | :char('l' | 'L') => (1, 0)
    :up | :char('k' | 'K') => (0, -1)
    :down | :char('j' | 'J') => (0, 1)
    else => none
  }
}
