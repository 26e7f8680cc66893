// Finds the points that are near a segment, without trying them all. This is a k-d tree, since a
// grid would be slow for a segment that's thousands of kilometres long.
import ./geometry { Bounds, Point }
import ./segment { Segment }

pub type PointTree = few(List<Point>) | halves(Bounds, PointTree, PointTree)

// The point is in the tree, and within all the bounds on the way to it.
pub spec fn PointTree.has(self, point: Point) -> Bool {
  match self {
    :few(points) => points.has(point)
    :halves(bounds, first, second) => bounds.has(point) and (first.has(point) or second.has(point))
  }
}

const max_few = 8

// Each level halves the longer side of the bounds, so there are under 60.
pub fn PointTree.new(take points: List<Point>) -> PointTree {
  claim every point in old points { result.has(point) }

  if points.size <= max_few { return :few(points) }
  bounds = Bounds.of_points(points)
  if bounds.longer_side() == 0 { return :few(points) }
  first = PointTree.new(points.filter(point => is_in_first_half(point, bounds)))
  second = PointTree.new(points.filter(point => not is_in_first_half(point, bounds)))
  :halves(bounds, first, second)
}

fn is_in_first_half(point: Point, bounds: Bounds) -> Bool {
  if bounds.east - bounds.west == bounds.longer_side() {
    2 * point.x < bounds.west + bounds.east
  } else {
    2 * point.y < bounds.south + bounds.north
  }
}

// Returns the points that are at most a metre from the segment.
pub fn PointTree.near(self, segment: Segment) -> List<Point> {
  claim every point: Point {
    if @has(point) and segment.is_near(point) { result.has(point) }
  }

  var found = List<Point>()
  @add_near(edit found, segment)
  found
}

fn PointTree.add_near(self, edit found: List<Point>, segment: Segment) {
  claim every point: Point {
    if (old found).has(point) or (@has(point) and segment.is_near(point)) { found.has(point) }
  }

  match self {
    :few(points) => for point in points {
      if segment.is_near(point) { found.push(point) }
    }
    :halves(bounds, first, second) => if segment.may_be_near(bounds) {
      first.add_near(edit found, segment)
      second.add_near(edit found, segment)
    }
  }
}
