// Maps, scales and points that a test writes out.
import /src/atlas { Atlas }
import /src/geometry { Point }
import /src/map_file
import /src/scale { Scale }

// A line break or a slash between spaces parts the lines of the file.
pub fn atlas_of(file: Str) -> Atlas {
  map_file.parse(file.replace(" / ", "\n")) catch e { panic("{e}") }
}

const sample: [u8] = embed "../../maps/combe.map"

pub fn sample_atlas() -> Atlas { atlas_of(sample.utf8() else panic("it's text")) }

pub fn scale_of(cell_width: Int) -> Scale {
  for level in 0..=32 {
    if Scale { level }.cell_width() == cell_width { return Scale { level } }
  }

  panic("there's no such scale")
}

pub fn points_of(pairs: [(Int, Int)]) -> List<Point> { pairs.map(((x, y)) => Point { x, y }) }

pub const district = """
  title: Combe Parish
  town Combe: 3500,2500
  highway A30: 0,0 3500,2500 7000,3000
  street Mill Lane: 1000,2000 1200,2000
  street Mill Row: 6000,500 6200,500
  landmark Old Pump: 3510,2500
  """

// Two roads that cross with no junction.
pub const crossing = "road Long Road: 0,0 1000,0 / road Cross Road: 500,-400 500,400"

// A street in two pieces, with a lane off one.
pub const high_street = "street High Street: 0,0 300,0 / street High Street: 600,0 300,0 / street Well Lane: 450,500 450,0"
