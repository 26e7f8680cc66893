// The program's state, and what the user can do to it. This module knows nothing about keys.
import ./camera { Camera }
import ./geometry { Bounds }

pub type App { pub readonly bounds: Bounds, pub readonly camera: Camera }

// Starts with the whole map on a screen of this size.
pub fn App.new(bounds: Bounds, columns: Size, rows: Size) -> App {
  App { bounds, camera: Camera.showing(bounds, columns, rows) }
}

pub fn App.pan(edit self, columns: Int, rows: Int) {
  @camera = @camera.panned(columns, rows, @bounds)
}

// Zooms out by `levels`, or in if that's negative.
pub fn App.zoom(edit self, levels: Int) { @camera = @camera.zoomed(levels, @bounds) }

pub fn App.show_whole_map(edit self, columns: Size, rows: Size) {
  @camera = Camera.showing(@bounds, columns, rows)
}
