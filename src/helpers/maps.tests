// Maps, scales and points that a test writes out.
import /src/atlas { Atlas }
import /src/map_file
import /src/scale { Scale }

pub fn atlas_of(text: Str) -> Atlas {
  map_file.parse(text) catch e { panic("{e}") }
}

pub fn scale_of(cell_width: Int) -> Scale {
  for level in 0..=32 {
    if Scale { level }.cell_width() == cell_width { return Scale { level } }
  }

  panic("there's no such scale")
}
