import ./helpers/generated { Scribble, tangled_atlas }
import ./helpers/plane { is_within }

fn routes_of(lines: [List<(Int, Int)>]) -> List<List<(Int, Int)>> {
  points = lines.map(pairs => pairs.map(((x, y)) => Point { x, y }))
  joined(points.map(line => line[..])).map(route => route.map(at => (Int(at.x), Int(at.y))))
}

test "a line gains the ends that are on it, in order and once each" {
  sides: List<List<(Int, Int)>> = [[(20, 0), (20, 9)], [(70, 9), (70, 0)], [(20, 0), (20, -9)]]
  expect routes_of(sides + [[(90, 0), (0, 0)]]) == sides + [[(90, 0), (70, 0), (20, 0), (0, 0)]]
}

test "an end steps onto each straight line that's a metre off" {
  expect routes_of([[(0, 1), (90, 1)], [(0, -1), (90, -1)], [(50, 0), (50, 30)]]) == [
    [(0, 1), (50, 1), (90, 1)],
    [(0, -1), (50, -1), (90, -1)],
    [(50, 0), (50, 1), (50, 0), (50, -1), (50, 0), (50, 30)],
  ]
}

test "a slanting line bends to an end that can't step onto it" {
  expect routes_of([[(0, 0), (100, 7)], [(50, 30), (50, 4)]])
    == [[(0, 0), (50, 4), (100, 7)], [(50, 30), (50, 4)]]
}

test "lines that only cross, or end over a metre off, are left alone" {
  other: List<(Int, Int)> = each([(50, -9), (50, 9)], [(50, 2), (50, 9)], [(91, 1), (99, 9)])
  expect routes_of([[(0, 0), (90, 0)], other]) == [[(0, 0), (90, 0)], other]
}

test "a line that ends on another part of itself, or a metre off, has that point twice" {
  expect routes_of([[(0, 0), (90, 0), (40, 40), (40, 0)]])
    == [[(0, 0), (40, 0), (90, 0), (40, 40), (40, 0)]]
  expect routes_of([[(40, 1), (40, 40), (90, 0), (0, 0)]])
    == [[(40, 1), (40, 0), (40, 1), (40, 40), (90, 0), (40, 0), (0, 0)]]
}

test "a line isn't joined to itself where it only sets out, closes, crosses or ends 2 m off" {
  line: List<(Int, Int)> = each(
    [(0, 0), (1, 0), (1, 0), (0, 1), (50, 50), (90, 1), (90, 0)],
    [(0, 0), (90, 0), (40, 40), (0, 0)],
    [(0, 0), (90, 0), (40, 40), (40, -9)],
    [(0, 0), (90, 0), (40, 40), (40, 2)],
  )
  expect routes_of([line]) == [line]
}

test "lines are joined at the edge of the grid" {
  far = geometry.max_coordinate
  expect routes_of([[(far - 1, -far), (far - 1, far)], [(far, 0), (0, 0)]])[0]
    == [(far - 1, -far), (far - 1, 0), (far - 1, far)]
}

fn ends_near(line: [Point], other: [Point]) -> List<Point> {
  [line[0], line[line.size - 1]].filter(end => is_within(end, other, 4))
}

// Returns the first point if the line goes over a metre from it, and then comes back within one.
fn start_near_itself(line: [Point]) -> List<Point> {
  away = line.find_where(point => not is_within(point, line[..1], 4)) else return []
  line[..1].filter(start => is_within(start, line[away..], 4))
}

fn in_eighths(points: [Point]) -> List<Point> {
  points.map(point => Point { x: 8 * point.x, y: 8 * point.y })
}

// Returns whether every eighth of every segment is within a metre of the other line.
fn stays_by(line: [Point], other: [Point]) -> Bool {
  (large, other_large) = (in_eighths(line), in_eighths(other))
  List
    .filled_by(9 * (line.size - 1), n => large[n / 9].toward(large[n / 9 + 1], n % 9, 8))
    .all(point => is_within(point, other_large, 32))
}

test "a line moves by at most a metre, and only gains a point where it has a junction" (
  first: Scribble,
  rest: List<Scribble>,
) {
  atlas = tangled_atlas(first, rest)
  lines = atlas.features.map(feature => feature.points[..])
  for at, route in joined(lines) {
    line = lines[at]
    expect stays_by(route, line) and stays_by(line, route)

    others = lines[..at] + lines[at + 1..]
    ends = others.flat_map(other => ends_near(line, other) + ends_near(other, line))
      + start_near_itself(line)
      + start_near_itself(line.reversed())
    for point in route {
      expect line.has(point) or ends.any(end => is_within(point, [end], 4))
    }
  }
}

test "the order of the lines changes no junction" (first: Scribble, rest: List<Scribble>) {
  atlas = tangled_atlas(first, rest)
  lines = atlas.features.map(feature => feature.points[..])
  expect joined(lines).map(route => Set.of(route))
    == joined(lines.reversed()).reversed().map(route => Set.of(route))
}
