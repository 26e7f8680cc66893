// Which part of the ground is on the screen, and how closely.
import ./atlas { Feature }
import ./geometry { Bounds, Point }
import ./naming
import ./scale { Cell, Scale, Window, max_level }

pub data Camera { center: Point, scale: Scale }

// Returns the closest camera that shows all of `bounds`.
pub fn Camera.showing(bounds: Bounds, columns: Size, rows: Size) -> Camera {
  closest = Camera { center: bounds.center(), scale: Scale { level: 0 } }
  closest.widened_to_show(bounds, columns, rows)
}

// Zooms out until all of `bounds` is shown, or as far as there is.
pub fn Camera.widened_to_show(self, bounds: Bounds, columns: Size, rows: Size) -> Camera {
  claim result.center == @center

  var camera = self
  while camera.scale.level < max_level and not camera.shows(bounds, columns, rows) {
    camera.scale.level += 1
  }

  camera
}

// Zooms out until the name of what was searched for is shown whole, or stays if it never would be.
pub fn Camera.widened_to_name(self, found: Feature, columns: Size, rows: Size) -> Camera {
  for level in @scale.level..=max_level {
    camera = Camera { center: @center, scale: Scale { level } }
    window = camera.window(columns, rows)
    first = naming.pinned_start(found, camera.scale)
    last = Cell { ..first, column: first.column + found.name_width - 1 }
    if window.has(first) and window.has(last) { return camera }
  }

  self
}

fn Camera.shows(self, bounds: Bounds, columns: Size, rows: Size) -> Bool {
  window = @window(columns, rows)
  window.has(@scale.cell_of(Point { x: bounds.west, y: bounds.north }))
    and window.has(@scale.cell_of(Point { x: bounds.east, y: bounds.south }))
}

pub fn Camera.window(self, columns: Size, rows: Size) -> Window {
  Window.around(@scale.cell_of(@center), columns, rows)
}

// Moves by whole cells, and stops at the edge of the map.
pub fn Camera.panned(self, columns: Int, rows: Int, bounds: Bounds) -> Camera {
  x = @center.x + columns * @scale.cell_width()
  y = @center.y - rows * @scale.cell_height()
  Camera { center: bounds.nearest(x, y), scale: @scale }
}

// Zooms out by `levels`, or in if that's negative. It stops once the whole map is a small patch.
pub fn Camera.zoomed(self, levels: Int, bounds: Bounds) -> Camera {
  widest = max(Camera.showing(bounds, 24, 8).scale.level, @scale.level)
  Camera { center: @center, scale: Scale { level: (@scale.level + levels).clamp(0, widest) } }
}
