import ./geometry { max_coordinate }
import ./helpers/generated { Position }
import ./helpers/plane { is_within }

fn expect_same_as_trying_all(points: [Point], from: Point, to: Point) {
  found = PointTree.new(copy points).near(Segment { from, to })
  expected = points.filter(point => is_within(point, [from, to], 4))
  expect found.size == expected.size and Set.of(found) == Set.of(expected)
}

// Returns every point on the grid that's up to 7 m east or west, and north or south.
fn patch(center: Point) -> List<Point> {
  far = max_coordinate
  grid = Bounds { west: -far, south: -far, east: far, north: far }
  List.filled_by(225, n => grid.nearest(center.x - 7 + n % 15, center.y - 7 + n / 15))
}

test "it finds just the points within a metre of a short segment" (ends: [Position; 4]) {
  (from, to) = (Point { x: ends[0], y: ends[1] }, Point { x: 2 * ends[2], y: 2 * ends[3] })
  expect_same_as_trying_all(patch(Point { x: 0, y: 0 }), from, to)
}

test "it finds just the points within a metre of any segment" (from: Point, to: Point, share: u8) {
  expect_same_as_trying_all(patch(from) + patch(to) + patch(from.toward(to, share, 255)), from, to)
}

test "a metre is exact on a segment across the whole grid" {
  far = max_coordinate
  (from, to) = (Point { x: -far, y: -far / 4 * 3 }, Point { x: far, y: far / 4 * 3 })
  tree = PointTree.new([Point { x: 1, y: 2 }, Point { x: far, y: -far }])
  expect tree.near(Segment { from, to }) == [Point { x: 1, y: 2 }]
  expect tree.near(Segment { from, to: Point { ..to, y: to.y - 1 } }).is_empty()
}

test "there may be no points, or the same one many times" {
  point = Point { x: -3, y: 5 }
  expect_same_as_trying_all(List.filled(each(0, 100), point), point, point)
}
