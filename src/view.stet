// What the screen shows, and what each key does.
import extra/term_ui as ui
import extra/tui { Key, Mods }
import ./app { App }
import ./paint

// The lines above and below the map.
pub const bar_rows = 2

// How many rows a key pans by. Sideways it's twice as many columns, which is as far on the ground.
const pan_rows = 3

// This runs again after every key or timer, so change the state only inside a handler.
pub fn show(edit app: App) {
  center = app.camera.center
  ui.label("{app.atlas.title}  {center.x},{center.y} at {app.camera.scale.cell_width()} m")
  ui.with_size((columns, rows) => {
    ui.canvas((edit frame) => {
      window = app.camera.window(frame.columns, frame.rows)
      paint.map(edit frame, app.atlas.value, app.sheet.value, window)
    })

    ui.on_event(event => event is :key(key, mods) and press(edit app, key, mods, columns, rows))
  })

  ui.label("←↑↓→ pan  +- zoom  q quit")
}

// Returns false if the key does nothing. `columns` and `rows` are the size of the map's area.
fn press(edit app: App, key: Key, mods: Mods, columns: Size, rows: Size) -> Bool {
  if mods is not :plain | :shift { return false }
  if heading(key) is some((east, south)) {
    if mods is :shift or key is :char('A'..='Z') {
      app.pan(east, south)
    } else {
      app.pan(east * 2 * pan_rows, south * pan_rows)
    }

    return true
  }

  match key {
    :char('+' | '=') => app.zoom(-1)
    :char('-' | '_') => app.zoom(1)
    :char('0') => app.show_whole_map(columns, rows)
    :char('q') => ui.quit()
    else => return false
  }

  true
}

// Returns which way a key pans, to the east and to the south.
fn heading(key: Key) -> (Int, Int)? {
  match key {
    :left | :char('h' | 'H') => (-1, 0)
    :right | :char('l' | 'L') => (1, 0)
    :up | :char('k' | 'K') => (0, -1)
    :down | :char('j' | 'J') => (0, 1)
    else => none
  }
}
