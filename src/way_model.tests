// A slow model of the way, which shares no code with the program. It works in floats, and keeps
// each line's places apart from every other's, with nothing between them but junctions.
import ./atlas { Feature }
import ./geometry { Point }
import ./helpers/generated { Position, Scribble, tangled_atlas }
import ./helpers/maps { atlas_of }
import ./helpers/plane { is_within }
import ./network { Travel }
import ./way { Way }

// A place on a line, this many metres from its start.
data Place { line: Size, along: F64 }

data Junction { one: Place, other: Place, gap: F64 }

const tiny = 0.000_001

fn apart(a: Point, b: Point) -> F64 { F64((a.x - b.x).pow(2) + (a.y - b.y).pow(2)).sqrt() }

fn place_of(lines: [[Point]], line: Size, at: Size) -> Place {
  Place { line, along: List.filled_by(at, n => apart(lines[line][n], lines[line][n + 1])).sum() }
}

// Returns the place that's nearest to a point on the segment that starts at `at`, and how far off.
fn foot(lines: [[Point]], line: Size, at: Size, point: Point) -> (Place, F64) {
  (from, to) = (lines[line][at], lines[line][at + 1])
  (run, rise) = (F64(to.x - from.x), F64(to.y - from.y))
  (x, y) = (F64(point.x - from.x), F64(point.y - from.y))
  share = ((x * run + y * rise) / max(run * run + rise * rise, 1.0)).clamp(0.0, 1.0)
  along = place_of(lines, line, at).along + share * apart(from, to)
  (Place { line, along }, ((x - share * run).powi(2) + (y - share * rise).powi(2)).sqrt())
}

// The line lists the end, and stays within a metre of it from there to the segment after `at`.
fn is_same_part(line: [Point], at: Size, end: Point) -> Bool {
  for listed, point in line {
    between = if listed <= at { line[listed..at + 1] } else { line[at + 1..listed] }
    if point == end and between.all(other => apart(other, end) <= 1.0) { return true }
  }

  false
}

fn junctions_of(lines: [[Point]]) -> List<Junction> {
  var found = List<Junction>()
  for line, points in lines {
    for at, point in points {
      one = place_of(lines, line, at)
      for other_line, others in lines {
        for other_at, other_point in others {
          if other_point == point {
            found.push(Junction { one, other: place_of(lines, other_line, other_at), gap: 0.0 })
          }

          if 0 < at < points.size - 1 or other_at == others.size - 1 { continue }
          (other, gap) = foot(lines, other_line, other_at, point)
          if gap < 1.0 + tiny and not is_same_part(others, other_at, point) {
            found.push(Junction { one, other, gap })
          }
        }
      }
    }
  }

  found
}

fn nearest(lines: [[Point]], mark: Point) -> List<(Place, F64)> {
  var feet = List<(Place, F64)>()
  for line, points in lines {
    for at in 0..points.size - 1 { feet.push(foot(lines, line, at, mark)) }
  }

  least = feet.min_by(((_, off)) => off) else return []
  feet.filter(((_, off)) => off < least.1 + tiny)
}

// Returns how far it is to a place along its own line, after getting to one of the others.
fn along_to(place: Place, reached: [(Place, F64)]) -> F64 {
  var least = F64.infinity()
  for (from, so_far) in reached {
    if from.line == place.line {
      least = min(least, so_far + (place.along - from.along).abs())
    }
  }

  least
}

fn shortest_length(lines: [[Point]], a: Point, b: Point) -> F64? {
  junctions = junctions_of(lines)
  var reached = nearest(lines, a).map(((place, _)) => (place, 0.0))
  loop {
    before = reached.size
    for junction in junctions {
      for (from, to) in [(junction.one, junction.other), (junction.other, junction.one)] {
        length = along_to(from, reached) + junction.gap
        if length < along_to(to, reached) - tiny / 100.0 { reached.push((to, length)) }
      }
    }

    if reached.size == before { break }
  }

  least = try nearest(lines, b).map(((place, _)) => along_to(place, reached)).min_by(n => n)
  if least == F64.infinity() { none } else { least }
}

fn is_usable(feature: Feature, travel: Travel) -> Bool {
  feature.kind is :highway | :road | :street
    or feature.kind == if travel is :drive { :motorway } else { :path }
}

// Each stretch goes on from the last, is as long as it says, and is on a line that may be used.
fn expect_unbroken(way: Way, features: [Feature]) {
  for at, stretch in way.stretches {
    (from, to) = (stretch.from, stretch.to)
    expect at == 0 or from == way.stretches[at - 1].to
    straight = F64((to.x_mm - from.x_mm).pow(2) + (to.y_mm - from.y_mm).pow(2)).sqrt()
    expect (straight - F64(stretch.length) / 1_000_000.0).abs() < 3.0

    feature = features[stretch.link.line]
    segment = feature.points[stretch.link.at - 1..stretch.link.at + 1]
    expect is_usable(feature, way.travel)
    expect is_within(from.point, segment, 4) and is_within(to.point, segment, 4)
    expect not stretch.link.is_gap or stretch.length <= 1_000_000_000
  }
}

fn expect_same_as_model(features: [Feature], travel: Travel, a: Point, b: Point) {
  lines = features.filter(feature => is_usable(feature, travel)).map(feature => feature.points)
  slices = lines.map(line => line[..])
  found = Way.find(features, travel, a, b)
  expected = shortest_length(slices, a, b)
  expect (found is none) == (expected is none)
  (some(way), some(length)) = (found, expected) else return
  exact = F64(way.stretches.sum(stretch => stretch.length)) / 1_000_000_000.0
  expect (exact - length).abs() < tiny and F64(way.metres) == length.round()
  expect F64(way.a.metres) == nearest(slices, a)[0].1.round()
  expect F64(way.b.metres) == nearest(slices, b)[0].1.round()
  expect_unbroken(way, features)
}

test "the way agrees with the model where lines are tangled" (
  lines: [Scribble; 9],
  marks: [(Position, Position); 2],
  travel: Travel,
) {
  features = tangled_atlas(lines[0], lines[1..]).features
  ends = marks.map(((x, y)) => Point { x: 3 * x, y: 2 * y })
  expect_same_as_model(features, travel, ends[0], ends[1])
}

test "the way agrees with the model on a few roads that wind back to themselves" (
  roads: [[(Position, Position); 6]; 3],
  spread: (Bool, Bool),
  marks: [(Position, Position); 2],
) {
  (across, up) = (if spread.0 { 7 } else { 1 }, if spread.1 { 7 } else { 1 })
  features = roads.map(corners => {
    Feature.new(:road, "", corners.map(((x, y)) => Point { x: across * x, y: up * y }))
  })

  ends = marks.map(((x, y)) => Point { x: across * x + y, y: up * y })
  for count in 1..=3 {
    expect_same_as_model(features[..count], :walk, ends[0], ends[1])
  }
}

test "a gap is crossed to a point that's listed twice in a row" {
  features = atlas_of("road: 0,0 2,2 2,2\nroad: 2,1 0,2 0,0").features
  expect_same_as_model(features, :walk, Point { x: 2, y: 2 }, Point { x: 2, y: 1 })
}
