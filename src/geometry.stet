// Positions on the ground, in whole metres on a flat grid.

// This is further than the way around the Earth, and small enough that distances can be squared.
pub const max_coordinate = 50_000_000

pub type Coordinate = Int where -max_coordinate <= it <= max_coordinate

// x grows to the east, and y to the north.
pub data Point { x: Coordinate, y: Coordinate }

pub fn Point.squared_distance(self, other: Point) -> Int {
  (other.x - @x) * (other.x - @x) + (other.y - @y) * (other.y - @y)
}

spec fn square(n: Int) -> Int { n * n }

// Returns the straight-line distance.
pub fn Point.distance(self, other: Point) -> Int {
  // It's less than half a metre from the exact answer. Both sides are doubled and squared.
  claim result >= 0
  claim square(2 * (other.x - @x)) + square(2 * (other.y - @y)) < square(2 * result + 1)
  claim if result > 0 {
    square(2 * (other.x - @x)) + square(2 * (other.y - @y)) >= square(2 * result - 1)
  }

  ((4 * @squared_distance(other)).isqrt() + 1) / 2
}

// Returns the point that's `part / whole` of the way to `other`.
pub fn Point.toward(self, other: Point, part: Int, whole: Int) -> Point {
  require 0 <= part <= whole and whole > 0

  Point { x: @x + (other.x - @x) * part / whole, y: @y + (other.y - @y) * part / whole }
}

pub data Bounds { west: Coordinate, south: Coordinate, east: Coordinate, north: Coordinate }
  where west <= east and south <= north

pub fn Bounds.center(self) -> Point { Point { x: (@west + @east) / 2, y: (@south + @north) / 2 } }

pub fn Bounds.has(self, point: Point) -> Bool {
  @west <= point.x <= @east and @south <= point.y <= @north
}

// Returns the point within the bounds that's nearest to x, y.
pub fn Bounds.nearest(self, x: Int, y: Int) -> Point {
  claim @has(result)

  Point { x: x.clamp(@west, @east), y: y.clamp(@south, @north) }
}

// Returns the smallest bounds that hold all the points.
pub fn Bounds.of_points(points: [Point]) -> Bounds {
  require not points.is_empty()
  claim every point in points { result.has(point) }

  var bounds = Bounds.of_point(points[0])
  for point in points { bounds = bounds.joined(Bounds.of_point(point)) }
  bounds
}

fn Bounds.of_point(point: Point) -> Bounds {
  Bounds { west: point.x, south: point.y, east: point.x, north: point.y }
}

pub fn Bounds.joined(self, other: Bounds) -> Bounds {
  Bounds {
    west: min(@west, other.west),
    south: min(@south, other.south),
    east: max(@east, other.east),
    north: max(@north, other.north),
  }
}

pub fn Bounds.longer_side(self) -> Int { max(@east - @west, @north - @south) }

pub fn Bounds.corners(self) -> [Point; 4] {
  [
    Point { x: @west, y: @south },
    Point { x: @east, y: @south },
    Point { x: @east, y: @north },
    Point { x: @west, y: @north },
  ]
}
