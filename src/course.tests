import ./helpers/maps { points_of }

test "a point is found by how far along the line it is" {
  points = points_of([(0, 0), (0, 0), (30, 40), (30, 40), (30, -10)])
  course = Course.new(points)
  expect course.length() == 100
  expect [0, 25, 50, 60, 100].map(distance => course.point_at(distance))
    == points_of([(0, 0), (15, 20), (30, 40), (30, 30), (30, -10)])
}

test "the inside of a horseshoe isn't its center" {
  outline = points_of([(0, 0), (90, 0), (90, 80), (80, 80), (80, 5), (20, 5), (20, 80), (0, 80)])
  expect inside(outline, Bounds.of_points(outline)) == Point { x: 10, y: 40 }
}

test "any outline has a point for its name, even a flat one" (first: Point, rest: List<Point>) {
  outline = rest + [first]
  bounds = Bounds.of_points(outline)
  expect bounds.has(inside(outline, bounds))
}
