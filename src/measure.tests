import ./geometry { max_coordinate }
import ./helpers/generated { Position }
import ./helpers/plane { is_within }

fn from_origin(x: Int, y: Int) -> Segment {
  Segment { from: Point { x: 0, y: 0 }, to: Point { x, y } }
}

test "a segment's length rounds to the distance between its ends" (from: Point, to: Point) {
  expect metres(length(Segment { from, to })) == from.distance(to)
}

test "a length that's a few nanometres under a half rounds down" {
  expect metres(length(from_origin(49_000_000, 7_000))) == 49_000_000
  expect metres(length(from_origin(49_000_000, 7_001))) == 49_000_001
}

test "the nearest spot may be between a segment's ends, or at either" {
  (x, y, spot, along, off) =
    each((0, 50, (24, 32), 40, 30), (-6, -8, (0, 0), 0, 10), (60, 90, (60, 80), 100, 10))
  (segment, point) = (from_origin(60, 80), Point { x, y })
  expect Spot.nearest(segment, point) == Spot.at(Point { x: spot.0, y: spot.1 })
  expect length_to(segment, point) == along * metre
  expect Distance.new(segment, point).length() == off * metre
}

test "a spot between whole metres has the nearest point" {
  expect Spot.nearest(from_origin(-10, 20), Point { x: 0, y: 2 })
    == Spot { point: Point { x: -1, y: 2 }, x_mm: -800, y_mm: 1_600 }
}

test "a segment may have no length" {
  (segment, point) = (from_origin(0, 0), Point { x: 3, y: 4 })
  expect length_to(segment, point) == 0 and Spot.nearest(segment, point) == Spot.at(segment.from)
  expect Distance.new(segment, point).length() == 5 * metre
}

test "the distance to any segment is right to the nearest metre" (
  from: Point,
  to: Point,
  point: Point,
) {
  rounded = metres(Distance.new(Segment { from, to }, point).length())
  expect is_within(point, [from, to], 4 * rounded + 2)
  expect rounded == 0 or not is_within(point, [from, to], 4 * rounded - 2)
}

test "distances are in the order of their lengths" (a: [Position; 2], b: [Position; 2]) {
  point = Point { x: 1, y: 2 }
  one = Distance.new(from_origin(a[0], a[1]), point)
  other = Distance.new(from_origin(b[0], b[1]), point)
  expect one.is_less(other) == (one.length() < other.length())
}

test "a tie is exact, and so is a miss by a hair" {
  (far, point) = (max_coordinate, Point { x: 1, y: 0 })
  short = Distance.new(from_origin(3, 3), point)
  long = Distance.new(from_origin(far, -far), point)
  expect not short.is_less(long) and not long.is_less(short)
  expect Distance.new(from_origin(far, far - 1), point).is_less(short)
}
