// Lines that are drawn from so few points often share some.
type Small = Int where 0 <= it <= 6

fn points_of(pairs: [(Int, Int)]) -> List<Point> { pairs.map(((x, y)) => Point { x, y }) }

test "small bends go, and large ones stay" {
  line = points_of([(0, 0), (50, 4), (100, 0), (103, 50), (100, 100)])
  expect network([line], 5.0) == [points_of([(0, 0), (100, 0), (100, 100)])]
  expect network([line], 2.0) == [line]
  expect network([line], 500.0) == [points_of([(0, 0), (100, 100)])]
}

test "a small bend stays if another road joins there" {
  through = points_of([(0, 0), (25, 1), (50, 4), (75, 1), (100, 0)])
  side = points_of([(50, 4), (51, 40), (50, 80)])
  expect network([through, side], 9.0)
    == [points_of([(0, 0), (50, 4), (100, 0)]), points_of([(50, 4), (50, 80)])]
}

test "a road that doubles back keeps its far end" {
  line = points_of([(0, 0), (500, 0), (10, 0)])
  expect network([line], 20.0) == [line]
}

test "a road that ends in a loop stays joined to itself" {
  line = points_of([(0, 0), (50, 1), (100, 0), (100, 60), (50, 1)])
  expect network([line], 9.0) == [line]
}

test "a simplified line keeps its ends and its order, and stays near every point" (
  drawn: List<List<(Small, Small)>>,
  tolerance: Small,
) {
  lines = drawn.map(pairs => pairs.map(((x, y)) => Point { x: 2 * x, y: 2 * y }))
  for at, simple in network(lines.map(line => line[..]), F64(tolerance)) {
    line = lines[at]
    expect simple.first() == line.first() and simple.last() == line.last()

    var matched = 0
    for point in line {
      if simple.get(matched) == point { matched += 1 }
      is_near = simple.has(point) or range_of(1, simple.size).any(end => {
        distance_to_segment(point, simple[end - 1], simple[end]) <= F64(tolerance)
      })

      expect is_near
    }

    expect matched == simple.size
  }
}

fn range_of(from: Size, to: Size) -> List<Size> {
  List.filled_by(max(to - from, 0), at => from + at)
}

test "a long zigzag is simplified quickly" {
  zigzag = List.filled_by(20_000, at => Point { x: 10 * at, y: at % 2 * (30_000 - at) })
  expect network([zigzag], 1.0) == [zigzag]
}
