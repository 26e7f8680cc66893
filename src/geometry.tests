test "a distance is rounded to the nearest metre" {
  origin = Point { x: 0, y: 0 }
  expect origin.distance(origin) == 0 and origin.distance(Point { x: -300, y: 400 }) == 500
  expect origin.distance(Point { x: 1, y: 1 }) == 1 and origin.distance(Point { x: 2, y: 2 }) == 3

  far = max_coordinate
  expect Point { x: -far, y: -far }.distance(Point { x: far, y: far }) == 141_421_356
}
