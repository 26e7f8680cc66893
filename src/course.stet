// Finds places on a line or in an area, where a name can go.
import ./geometry { Bounds, Point }

// A line, with how far along it each point is.
pub type Course { points: [Point], distances: List<Int> }

pub fn Course.new(points: [Point]) -> Course {
  require not points.is_empty()

  var distances: List<Int> = [0]
  for end in 1..points.size {
    distances.push(distances[end - 1] + points[end - 1].distance(points[end]))
  }

  Course { points, distances }
}

pub fn Course.length(self) -> Int { @distances[@distances.size - 1] }

pub fn Course.point_at(self, distance: Int) -> Point {
  require 0 <= distance <= @length()

  end = @distances.partition_point(each => each < distance)
  if end == 0 { return @points[0] }
  start = @distances[end - 1]
  @points[end - 1].toward(@points[end], distance - start, @distances[end] - start)
}

pub fn Course.middle(self) -> Point { @point_at(@length() / 2) }

// Returns a point well inside an outline, even a crescent whose center is outside it. That's the
// middle of the widest stretch across it, of a few that are tried.
pub fn inside(outline: [Point], bounds: Bounds) -> Point {
  var best = outline[0], best_score = 0
  for (eighths, weight) in [(4, 4), (3, 3), (5, 3), (2, 2), (6, 2), (1, 1), (7, 1)] {
    y = bounds.south + (bounds.north - bounds.south) * eighths / 8
    crossings = crossings_at(outline, y)
    for pair in 0..crossings.size / 2 {
      (west, east) = (crossings[2 * pair], crossings[2 * pair + 1])
      score = (east - west) * weight
      if score > best_score {
        (best, best_score) = (Point { x: (west + east) / 2, y }, score)
      }
    }
  }

  best
}

fn crossings_at(outline: [Point], y: Int) -> List<Int> {
  var crossings = List<Int>()
  for at, from in outline {
    to = outline[(at + 1) % outline.size]
    if (from.y <= y) != (to.y <= y) {
      crossings.push(from.x + (to.x - from.x) * (y - from.y) / (to.y - from.y))
    }
  }

  crossings.sorted()
}
