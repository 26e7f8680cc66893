// Shared by the tests that look at a painted map.
import extra/tui { Frame }
import ./atlas { Atlas, Feature }
import ./geometry { Point }
import ./kinds { Kind }
import ./map_file
import ./paint
import ./scale { Scale, Window }
import ./sheet { Sheet }

pub fn atlas_of(text: Str) -> Atlas {
  map_file.parse(text) catch e { panic("{e}") }
}

pub fn scale_of(cell_width: Int) -> Scale {
  for level in 0..=32 {
    if Scale { level }.cell_width() == cell_width { return Scale { level } }
  }

  panic("there's no such scale")
}

// Returns the rows of a window onto a sheet, each at its full width.
pub fn painted(atlas: Atlas, sheet: Sheet, window: Window) -> List<Text> {
  var frame = Frame.new((window.columns, window.rows))
  paint.map(edit frame, atlas, sheet, window)
  frame.runs().map(runs => runs.map(run => run.text[..]).join("").pad_end(window.columns))
}

// A generated map has so few positions that its names are crowded, and its lines share junctions.
pub type Position = Int where -4 <= it <= 4

pub data Sketch { kind: Kind, corners: [(Position, Position); 5] }

// Each feature has a name that's no part of another's.
pub fn crowded_atlas(first: Sketch, rest: [Sketch]) -> Atlas {
  var features = List<Feature>()
  for number, sketch in [first] + rest.first_items(40) {
    corners = sketch.corners.map(((x, y)) => Point { x: 23 * x + y, y: 17 * y })
    points = if sketch.kind.form is :point { copy corners[..1] } else { corners }
    features.push(Feature.new(sketch.kind, "<{"n".repeat(number % 5)}{number}>", points))
  }

  Atlas.new("Crowded", features)
}
