// The straight part of a line between two of its points, and what's within a metre of it. The
// arithmetic is exact.
import ./geometry { Bounds, Point }

pub data Segment { from: Point, to: Point }

// Returns how far a point is ahead of `from`, times the segment's length.
pub fn Segment.along(self, point: Point) -> Int {
  (point.x - @from.x) * (@to.x - @from.x) + (point.y - @from.y) * (@to.y - @from.y)
}

// Returns how far a point is to the right of the segment, times its length.
fn Segment.aside(self, point: Point) -> Int {
  (point.x - @from.x) * (@to.y - @from.y) - (point.y - @from.y) * (@to.x - @from.x)
}

pub fn Segment.has(self, point: Point) -> Bool {
  @aside(point) == 0 and Bounds.of_points([@from, @to]).has(point)
}

// Returns whether a point is at most a metre away.
pub fn Segment.is_near(self, point: Point) -> Bool {
  squared_length = @from.squared_distance(@to)
  aside = i128(@aside(point))
  point.squared_distance(@from) <= 1
    or point.squared_distance(@to) <= 1
    or (0 < @along(point) < squared_length and aside * aside <= squared_length)
}

// Returns false only if no point in the bounds is near.
pub fn Segment.may_be_near(self, bounds: Bounds) -> Bool {
  Bounds { west, south, east, north } = bounds
  if max(@from.x, @to.x) + 1 < west or east < min(@from.x, @to.x) - 1 { return false }
  if max(@from.y, @to.y) + 1 < south or north < min(@from.y, @to.y) - 1 { return false }

  // A long, slanting segment misses most of the ground that it spans.
  (run, rise) = (@to.x - @from.x, @to.y - @from.y)
  leftmost = Point { x: if rise > 0 { west } else { east }, y: if run > 0 { north } else { south } }
  rightmost = Point {
    x: if rise > 0 { east } else { west },
    y: if run > 0 { south } else { north },
  }

  margin = run.abs() + rise.abs()  // This is at least its length.
  @aside(leftmost) <= margin and @aside(rightmost) >= -margin
}
