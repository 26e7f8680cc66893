// Maps, scales and points that a test writes out.
import /src/atlas { Atlas }
import /src/geometry { Point }
import /src/map_file
import /src/scale { Scale }

// A line break or a slash between spaces parts the lines of the file.
pub fn atlas_of(file: Str) -> Atlas {
  map_file.parse(file.replace(" / ", "\n")) catch e { panic("{e}") }
}

pub fn scale_of(cell_width: Int) -> Scale {
  for level in 0..=32 {
    if Scale { level }.cell_width() == cell_width { return Scale { level } }
  }

  panic("there's no such scale")
}

pub fn points_of(pairs: [(Int, Int)]) -> List<Point> { pairs.map(((x, y)) => Point { x, y }) }
