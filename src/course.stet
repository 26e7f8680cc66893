// Measures lines and areas, and finds places on them where a name can go.
import ./geometry { Bounds, Point }

// A line, with how far along it each point is.
pub type Course { points: [Point], distances: List<Int> }

pub fn Course.new(points: [Point]) -> Course {
  require not points.is_empty()

  var distances: List<Int> = [0]
  for end in 1..points.size {
    distances.push(distances[end - 1] + points[end - 1].distance(points[end]))
  }

  Course { points, distances }
}

pub fn Course.length(self) -> Int { @distances[@distances.size - 1] }

pub fn Course.point_at(self, distance: Int) -> Point {
  require 0 <= distance <= @length()

  end = @distances.partition_point(each => each < distance)
  if end == 0 { return @points[0] }
  start = @distances[end - 1]
  @points[end - 1].toward(@points[end], distance - start, @distances[end] - start)
}

pub fn Course.middle(self) -> Point { @point_at(@length() / 2) }

// Returns a point well inside an outline, even a crescent whose center is outside it. That's the
// middle of the widest stretch across it, of a few that are tried.
pub fn inside(outline: [Point], bounds: Bounds) -> Point {
  var best = outline[0], best_score = 0
  for (eighths, weight) in [(4, 4), (3, 3), (5, 3), (2, 2), (6, 2), (1, 1), (7, 1)] {
    y = bounds.south + (bounds.north - bounds.south) * eighths / 8
    crossings = crossings_at(outline, y)
    for pair in 0..crossings.size / 2 {
      (west, east) = (crossings[2 * pair].x, crossings[2 * pair + 1].x)
      score = (east - west) * weight
      if score > best_score {
        (best, best_score) = (Point { x: (west + east) / 2, y }, score)
      }
    }
  }

  best
}

// Returns the square metres that an outline goes around, which are negative if it goes clockwise.
pub fn signed_size(outline: [Point]) -> F64 {
  var doubled: i128 = 0
  for at, from in outline {
    to = outline[(at + 1) % outline.size]
    doubled += (from.x + to.x) * (to.y - from.y)
  }

  F64(doubled) / 2.0
}

// Returns the square metres that an outline fills. That's an estimate if it crosses itself.
pub fn filled_size(outline: [Point]) -> F64 {
  signed = signed_size(outline)

  // That takes away a loop that winds the other way, and counts twice what's circled twice. So each
  // band adds the difference between what's filled there and what was counted.
  var size = signed.abs()
  winding = if signed < 0.0 { -1 } else { 1 }
  edges = band_edges(outline)
  for band in 1..edges.size {
    (south, north) = (edges[band - 1], edges[band])
    var missed = 0
    for at, crossing in crossings_at(outline, (south + north).floor_div(2)) {
      side = if at % 2 == 0 { -1 } else { 1 }
      missed += crossing.x * (side - winding * crossing.heading)
    }

    size += F64(missed) * F64(north - south)
  }

  max(size, 0.0)
}

const bands = 32

// Returns where to cut an outline into bands, from south to north. That's at even steps, and at up
// to as many of its corners, since its width can jump there.
fn band_edges(outline: [Point]) -> List<Int> {
  corners = outline.map(point => Int(point.y)).sorted()
  (south, north) = (corners[0], corners[corners.size - 1])
  var edges = List<Int>()
  for step in 0..=bands {
    edges.push(south + (north - south) * step / bands)
    edges.push(corners[(corners.size - 1) * step / bands])
  }

  edges.sort()
  edges.dedup()
  edges
}

// `heading` is 1 if the outline goes north there, and -1 if it goes south.
data Crossing { x: Int, heading: Int }

// Returns them from west to east. All are rounded the same way, so that none passes another.
fn crossings_at(outline: [Point], y: Int) -> List<Crossing> {
  var crossings = List<Crossing>()
  for at, from in outline {
    to = outline[(at + 1) % outline.size]
    if (from.y <= y) != (to.y <= y) {
      x = from.x + ((to.x - from.x) * (y - from.y)).floor_div(to.y - from.y)
      crossings.push(Crossing { x, heading: (to.y - from.y).sign() })
    }
  }

  crossings.sort_by(crossing => crossing.x)
  crossings
}
