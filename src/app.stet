// The program's state, and what the user can do to it. This module knows nothing about keys.
import ./atlas { Atlas }
import ./camera { Camera }

// The event loop copies this for each key, so anything large is Frozen.
pub type App { pub readonly atlas: Frozen<Atlas>, pub readonly camera: Camera }

// Starts with the whole map on a screen of this size.
pub fn App.new(atlas: Frozen<Atlas>, columns: Size, rows: Size) -> App {
  App { atlas, camera: Camera.showing(atlas.bounds, columns, rows) }
}

pub fn App.pan(edit self, columns: Int, rows: Int) {
  @camera = @camera.panned(columns, rows, @atlas.bounds)
}

// Zooms out by `levels`, or in if that's negative.
pub fn App.zoom(edit self, levels: Int) { @camera = @camera.zoomed(levels, @atlas.bounds) }

pub fn App.show_whole_map(edit self, columns: Size, rows: Size) {
  @camera = Camera.showing(@atlas.bounds, columns, rows)
}
