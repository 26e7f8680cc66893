import ./helpers/maps { points_of }
import ./helpers/plane { is_within }

// Lines that are drawn from so few points often share some.
type Small = Int where 0 <= it <= 6

test "small bends go, and large ones stay" {
  line = points_of([(0, 0), (50, 4), (100, 0), (103, 50), (100, 100)])
  expect together([line], 5.0) == [points_of([(0, 0), (100, 0), (100, 100)])]
  expect together([line], 2.0) == [line]
  expect together([line], 500.0) == [points_of([(0, 0), (100, 100)])]
}

test "a small bend stays if another road joins there" {
  through = points_of([(0, 0), (25, 1), (50, 4), (75, 1), (100, 0)])
  side = points_of([(50, 4), (51, 40), (50, 80)])
  expect together([through, side], 9.0)
    == [points_of([(0, 0), (50, 4), (100, 0)]), points_of([(50, 4), (50, 80)])]
}

test "a road that doubles back keeps its far end" {
  line = points_of([(0, 0), (500, 0), (10, 0)])
  expect together([line], 20.0) == [line]
}

test "a road that ends in a loop stays joined to itself" {
  line = points_of([(0, 0), (50, 1), (100, 0), (100, 60), (50, 1)])
  expect together([line], 9.0) == [line]
}

test "a simplified line keeps its ends and its order, and stays near every point" (
  drawn: List<List<(Small, Small)>>,
  tolerance: Small,
) {
  lines = drawn.map(pairs => pairs.map(((x, y)) => Point { x: 2 * x, y: 2 * y }))
  for at, simple in together(lines.map(line => line[..]), F64(tolerance)) {
    line = lines[at]
    expect simple.first() == line.first() and simple.last() == line.last()

    var matched = 0
    for point in line {
      if simple.get(matched) == point { matched += 1 }
      expect is_within(point, simple, 4 * tolerance)
    }

    expect matched == simple.size
  }
}

test "an outline loses its small bends too" {
  shore = points_of([(0, 0), (50, 4), (100, 0), (97, 50), (100, 100), (0, 100)])
  expect ring(shore, 5.0) == points_of([(0, 0), (100, 0), (100, 100), (0, 100)])
  expect ring(shore, 2.0) == shore
}

test "a line that's cut in half to save time still stays near every point" {
  wobbly = List.filled_by(400, at => Point { x: 10 * at, y: at / 2 % 2 * (900 - 2 * at) + at % 2 })
  simple = together([wobbly], 12.0)[0]
  expect simple.size < wobbly.size and wobbly.all(point => is_within(point, simple, 48))
}

test "a long zigzag is simplified quickly" {
  zigzag = List.filled_by(20_000, at => Point { x: 10 * at, y: at % 2 * (30_000 - at) })
  expect together([zigzag], 1.0) == [zigzag]
}
