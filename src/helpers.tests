// Shared by the tests that look at a painted map.
import extra/tui { Frame }
import ./atlas { Atlas }
import ./map_file
import ./paint
import ./scale { Scale, Window }
import ./sheet { Sheet }

pub fn atlas_of(text: Str) -> Atlas {
  map_file.parse(text) catch e { panic("{e}") }
}

pub fn scale_of(cell_width: Int) -> Scale {
  for level in 0..=32 {
    if Scale { level }.cell_width() == cell_width { return Scale { level } }
  }

  panic("there's no such scale")
}

// Returns the rows of a window onto a sheet, each at its full width.
pub fn painted(atlas: Atlas, sheet: Sheet, window: Window) -> List<Text> {
  var frame = Frame.new((window.columns, window.rows))
  paint.map(edit frame, atlas, sheet, window)
  frame.runs().map(runs => runs.map(run => run.text[..]).join("").pad_end(window.columns))
}
