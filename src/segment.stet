// The straight part of a line between two of its points, and what's within a metre of it. The
// arithmetic is exact.
import ./geometry { Bounds, Point }

pub data Segment { from: Point, to: Point }

// Returns how far a point is ahead of `from`, times the segment's length.
pub fn Segment.along(self, point: Point) -> Int {
  (point.x - @from.x) * (@to.x - @from.x) + (point.y - @from.y) * (@to.y - @from.y)
}

// Returns how far a point is to the right of the segment, times its length.
pub fn Segment.aside(self, point: Point) -> Int {
  (point.x - @from.x) * (@to.y - @from.y) - (point.y - @from.y) * (@to.x - @from.x)
}

pub fn Segment.has(self, point: Point) -> Bool {
  @aside(point) == 0 and Bounds.of_points([@from, @to]).has(point)
}

// Returns whether a point is at most a metre away.
pub fn Segment.is_near(self, point: Point) -> Bool {
  squared_length = @from.squared_distance(@to)
  aside = i128(@aside(point))
  point.squared_distance(@from) <= 1
    or point.squared_distance(@to) <= 1
    or (0 < @along(point) < squared_length and aside * aside <= squared_length)
}

pub fn Segment.may_be_near(self, bounds: Bounds) -> Bool {
  claim every point: Point {
    if bounds.has(point) and @is_near(point) { result }
  } by {
    near_is_in_reach(self, point)
  }

  Bounds { west, south, east, north } = bounds
  if max(@from.x, @to.x) + 1 < west or east < min(@from.x, @to.x) - 1 { return false }
  if max(@from.y, @to.y) + 1 < south or north < min(@from.y, @to.y) - 1 { return false }

  // A long, slanting segment misses most of the ground that it spans.
  (run, rise) = (@to.x - @from.x, @to.y - @from.y)
  leftmost = Point { x: if rise > 0 { west } else { east }, y: if run > 0 { north } else { south } }
  rightmost = Point {
    x: if rise > 0 { east } else { west },
    y: if run > 0 { south } else { north },
  }

  prove every point: Point {
    if bounds.has(point) { @aside(leftmost) <= @aside(point) <= @aside(rightmost) }
  }

  margin = run.abs() + rise.abs()  // This is at least its length.
  @aside(leftmost) <= margin and @aside(rightmost) >= -margin
}

// A point that's near passes each of the quick tests in `may_be_near`.
proof fn near_is_in_reach(segment: Segment, point: Point) {
  spec from = segment.from
  spec to = segment.to
  claim if segment.is_near(point) {
    min(from.x, to.x) - 1 <= point.x <= max(from.x, to.x) + 1
      and min(from.y, to.y) - 1 <= point.y <= max(from.y, to.y) + 1
      and segment.aside(point).abs() <= (to.x - from.x).abs() + (to.y - from.y).abs()
  }

  (run, rise, x, y) = (to.x - from.x, to.y - from.y, point.x - from.x, point.y - from.y)
  if point.squared_distance(from) <= 1 {
    by_an_end(x, y, run, rise)
  } else if point.squared_distance(to) <= 1 {
    by_an_end(x - run, y - rise, run, rise)
  } else if segment.is_near(point) {
    alongside(x, y, run, rise)
    alongside(y, x, rise, run)
  }
}

// In these two, the segment goes from 0,0 to run,rise, and the point is x,y.
proof fn by_an_end(x: Int, y: Int, run: Int, rise: Int) {
  require x * x + y * y <= 1
  claim x.abs() <= 1 and y.abs() <= 1 and (x * rise - y * run).abs() <= run.abs() + rise.abs()
}

proof fn alongside(x: Int, y: Int, run: Int, rise: Int) {
  spec along = x * run + y * rise
  spec aside = x * rise - y * run
  spec squared = run * run + rise * rise

  require 0 < along < squared and aside * aside <= squared

  claim aside.abs() <= run.abs() + rise.abs()
  claim min(0, run) - 1 <= x <= max(0, run) + 1

  prove (run.abs() + rise.abs()) * (run.abs() + rise.abs()) >= squared
  root_is_smaller(aside, run.abs() + rise.abs())

  // x is a share of the run, and at most a metre more.
  prove x * squared == along * run + aside * rise
  prove -squared <= aside * rise <= squared
  prove min(0, run) * squared <= along * run <= max(0, run) * squared
}

proof fn root_is_smaller(a: Int, b: Int) {
  require b >= 0 and a * a <= b * b
  claim a.abs() <= b
}
