// Makes maps from a test's generated inputs.
import /src/atlas { Atlas, Feature }
import /src/geometry { Point }
import /src/kinds { Kind }

// Characters for names, with their widths written out so that no test takes them from the program.
pub table Letter  | text: Str      | columns: Size {
  plain           | "n"            | 1
  wide            | "東"           | 2
  accented        | "e\u{301}"     | 1
  with_vowel_sign | "कि"           | 2
  flag            | "🇳🇴"           | 2
  joined          | "👩\u{200d}🌾" | 2
}

// A generated map has so few positions that its names are crowded, and its lines share junctions.
pub type Position = Int where -4 <= it <= 4

// These levels go from the closest out to where such a map is all in a cell or two.
pub type CloseLevel = Int where 0 <= it <= 12

pub data Sketch { kind: Kind, corners: [(Position, Position); 5], letter: Letter }

// Each feature has a name that's no part of another's.
pub fn crowded_atlas(first: Sketch, rest: [Sketch]) -> Atlas {
  var features = List<Feature>()
  for number, sketch in [first] + rest.first_items(40) {
    corners = sketch.corners.map(((x, y)) => Point { x: 23 * x + y, y: 17 * y })
    points = if sketch.kind.form is :point { copy corners[..1] } else { corners }
    name = "<{sketch.letter.text.repeat((number + 1) % 5)}{number}>"
    features.push(Feature.new(sketch.kind, name, points))
  }

  Atlas.new("Crowded", features)
}

// Every feature is made a line, with no name to cover it.
pub fn crowded_lines(first: Sketch, rest: [Sketch]) -> Atlas {
  kinds = Kind.all.filter(kind => kind.form is :line)
  Atlas.new("", ([first] + rest.first_items(12)).map(sketch => {
    points = sketch.corners.map(((x, y)) => Point { x: 23 * x + y, y: 17 * y })
    Feature.new(kinds[sketch.kind.rank() % kinds.size], "", points)
  }))
}

// A line on so small a patch of ground that it often ends on another, or just off it.
pub data Scribble { kind: u8, corners: [(Position, Position); 3], is_long: Bool }

pub fn tangled_atlas(first: Scribble, rest: [Scribble]) -> Atlas {
  kinds = Kind.all.filter(kind => kind.form is :line)
  Atlas.new("Tangled", ([first] + rest.first_items(16)).map(scribble => {
    points = scribble.corners.map(((x, y)) => {
      if scribble.is_long { Point { x: 5 * x + y, y: 3 * y } } else { Point { x, y } }
    })

    Feature.new(kinds[scribble.kind % kinds.size], "", points)
  }))
}

// The lines often share points, and end on each other or just off.
pub fn criss_crossed_atlas(lines: [(u8, [(Position, Position); 3])]) -> Atlas {
  kinds = Kind.all.filter(kind => kind.form is :line)
  Atlas.new("", lines.map(((kind, corners)) => {
    points = corners.map(((x, y)) => Point { x: 12 * x + Int(kind / 8 % 3), y: 12 * y })
    Feature.new(kinds[kind % kinds.size], "", points)
  }))
}

const road_kinds: [Kind; 5] = [:motorway, :highway, :road, :street, :path]

// Each line starts on a point of an earlier one, or between two, so there are many forks.
pub data Branch { kind: u8, parent: u8, share: u8, corners: [(Position, Position); 2] }

pub fn branching_atlas(branches: [Branch]) -> Atlas {
  var lines = List<Feature>()
  for Branch { kind, parent, share, corners } in branches {
    var start = Point { x: -90, y: 0 }
    if not lines.is_empty() {
      points = lines[parent % lines.size].points
      start = points[share % 2].toward(points[share % 2 + 1], share / 2 % 5, 4)
    }

    points = [start] + corners.map(((x, y)) => Point { x: 24 * x, y: 9 * y })
    lines.push(
      Feature.new(
        road_kinds[kind % 5],
        "",
        if kind / 5 % 2 == 0 { points } else { points.reversed() },
      )
    )
  }

  Atlas.new("", lines)
}

// A stub is a road that ends just off a branch's corner, so that many ends are in a few cells.
pub fn heaped_atlas(branches: [Branch], stubs: [(u8, Position, Position, Position)]) -> Atlas {
  dead_ends = stubs.map(((kind, x, y, lean)) => {
    end = Point { x: 24 * x + 3, y: 9 * y + 3 }
    Feature.new(road_kinds[kind % 5], "", [end, Point { x: end.x + 30 * lean, y: 170 }])
  })

  Atlas.new("", branching_atlas(branches).features + dead_ends)
}
