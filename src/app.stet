// The program's state, and what the user can do to it. This module knows nothing about keys.
import ./atlas { Atlas }
import ./camera { Camera }
import ./sheet { Sheet }

// The event loop copies this for each key, so anything large is Frozen.
pub type App {
  pub readonly atlas: Frozen<Atlas>,
  pub readonly camera: Camera,
  pub readonly sheet: Frozen<Sheet>,
}

// Starts with the whole map on a screen of this size.
pub fn App.new(atlas: Frozen<Atlas>, columns: Size, rows: Size) -> App {
  camera = Camera.showing(atlas.bounds, columns, rows)
  App { atlas, camera, sheet: Frozen.of(Sheet.new(atlas.value, camera.scale)) }
}

fn App.move_to(edit self, camera: Camera) {
  if camera.scale != @camera.scale { @sheet = Frozen.of(Sheet.new(@atlas.value, camera.scale)) }
  @camera = camera
}

pub fn App.pan(edit self, columns: Int, rows: Int) {
  @move_to(@camera.panned(columns, rows, @atlas.bounds))
}

// Zooms out by `levels`, or in if that's negative.
pub fn App.zoom(edit self, levels: Int) { @move_to(@camera.zoomed(levels, @atlas.bounds)) }

pub fn App.show_whole_map(edit self, columns: Size, rows: Size) {
  @move_to(Camera.showing(@atlas.bounds, columns, rows))
}
