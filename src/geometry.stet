// Positions on the ground, in whole metres on a flat grid.

// This is further than the way around the Earth, and small enough that distances can be squared.
pub const max_coordinate = 50_000_000

pub type Coordinate = Int where -max_coordinate <= it <= max_coordinate

// x grows to the east, and y to the north.
pub data Point { x: Coordinate, y: Coordinate }

pub data Bounds { west: Coordinate, south: Coordinate, east: Coordinate, north: Coordinate }
  where west <= east and south <= north

pub fn Bounds.center(self) -> Point { Point { x: (@west + @east) / 2, y: (@south + @north) / 2 } }

pub fn Bounds.has(self, point: Point) -> Bool {
  @west <= point.x <= @east and @south <= point.y <= @north
}

// Returns the point within the bounds that's nearest to x, y.
pub fn Bounds.nearest(self, x: Int, y: Int) -> Point {
  claim @has(result)

  Point { x: x.clamp(@west, @east), y: y.clamp(@south, @north) }
}
