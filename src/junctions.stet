// Joins each line to those that it ends on, or within a metre of, by giving both the same point.
// Simplifying then keeps that like any other point that two lines share. A line that ends on
// another part of itself gets the point twice, which is kept too.
import ./geometry { Bounds, Point }
import ./point_tree { PointTree }
import ./segment { Segment }
import ./simplify

// For an end that's a metre off other lines, the points on them that it steps to.
type Steps = Map<Point, List<Point>>

// The route has all of the line's points, and the same ends.
pub spec fn follows(route: [Point], line: [Point]) -> Bool {
  simplify.has_ends_of(route, line) and every point in line { route.has(point) }
}

spec fn is_end(point: Point, line: [Point]) -> Bool {
  point == line.first() or point == line.last()
}

spec fn passes_near(line: [Point], point: Point) -> Bool {
  any at in 1..line.size { Segment { from: line[at - 1], to: line[at] }.is_near(point) }
}

// `end` is the line's first or last point, and is at most a metre from the other line.
pub spec fn ends_on(line: [Point], other: [Point], end: Point) -> Bool {
  is_end(end, line) and passes_near(other, end)
}

// In whole metres, this is the same as being at most a metre apart.
spec fn is_beside(a: Point, b: Point) -> Bool { (a.x - b.x).abs() + (a.y - b.y).abs() <= 1 }

// Both have the same point, at most a metre from `end`.
pub spec fn meet_at(line: [Point], other: [Point], end: Point) -> Bool {
  any point in other { line.has(point) and is_beside(point, end) }
}

// The point is that end, or one that it steps to.
spec fn reaches(steps: Steps, end: Point, point: Point) -> Bool {
  point == end or (is_beside(point, end) and steps.get(end) is some(points) and points.has(point))
}

spec fn gets_to(steps: Steps, end: Point, route: [Point]) -> Bool {
  any point in route { reaches(steps, end, point) }
}

// Each of the ends that's near the line reaches a point of its route.
spec fn is_reached(route: [Point], line: [Point], ends: PointTree, steps: Steps) -> Bool {
  every end: Point {
    if ends.has(end) and passes_near(line, end) { gets_to(steps, end, route) }
  }
}

spec fn keeps_steps(before: Steps, after: Steps) -> Bool {
  every end: Point {
    every point: Point {
      not reaches(before, end, point) or reaches(after, end, point)
    }
  }
}

// Returns each line with a point added for each of its junctions. An empty one stays empty.
pub fn joined(lines: [[Point]]) -> List<List<Point>> {
  claim result.size == lines.size and every at, line in lines { follows(result[at], line) }
  claim every a in 0..lines.size {
    every b in 0..lines.size {
      every end: Point {
        if ends_on(lines[a], lines[b], end) { meet_at(result[a], result[b], end) }
      }
    }
  }

  ends = PointTree.new(all_ends(lines).keys())
  var routes = List<List<Point>>(), steps: Steps = Map()
  for done, line in lines {
    invariant routes.size == done and every at, route in routes { follows(route, lines[at]) }
    invariant every at, route in routes { is_reached(route, lines[at], ends, steps) }

    routes.push(with_junctions(line, ends, edit steps))
  }

  routes.map(route => with_steps(route, steps))
}

pub fn all_ends(lines: [[Point]]) -> Set<Point> {
  claim every line in lines {
    every end: Point { not is_end(end, line) or result.has(end) }
  }

  var ends = Set<Point>()
  for line in lines {
    if not line.is_empty() { ends.extend([line[0], line[line.size - 1]]) }
  }

  ends
}

// Returns the line with the points at which others end on it, and notes the steps that those take.
fn with_junctions(line: [Point], ends: PointTree, edit steps: Steps) -> List<Point> {
  claim follows(result, line) and keeps_steps(old steps, steps)
  claim is_reached(result, line, ends, steps)

  var route = copy line.first_items(1)
  for at in 1..line.size {
    invariant every end: Point {
      every passed in 1..at {
        if ends.has(end) and Segment { from: line[passed - 1], to: line[passed] }.is_near(end) {
          is_end(end, line) or gets_to(steps, end, route)
        }
      }
    }

    segment = Segment { from: line[at - 1], to: line[at] }
    joining = ends.near(segment).filter(end => {
      (end != line.first() and end != line.last()) or is_another_part(line, at, end)
    })

    add_segment(edit route, segment, joining, edit steps)
  }

  route
}

// Returns whether an end that's near the segment before `line[at]` needs a junction with it. It
// doesn't if the line lists that point, and gets from there to the segment within a metre of it.
pub fn is_another_part(line: [Point], at: Size, end: Point) -> Bool {
  // The segment before is the same. This keeps a long run of one point from taking quadratic time.
  if at > 1 and line[at - 2] == line[at] and line[at - 1] == line[at] { return false }

  behind = line[..at].last_where(point => point.squared_distance(end) != 1)
  ahead = line[at..].first_where(point => point.squared_distance(end) != 1)
  behind != end and ahead != end
}

// Takes the route on along a segment, by way of the points at which these ends meet it.
fn add_segment(edit route: List<Point>, segment: Segment, ends: [Point], edit steps: Steps) {
  proved require route.last() == segment.from
  claim route.first() == (old route).first() and route.last() == segment.to
  claim every point in old route { route.has(point) }
  claim keeps_steps(old steps, steps)
  claim every end: Point {
    if ends.has(end) or gets_to(old steps, end, old route) { gets_to(steps, end, route) }
  }

  var inside = List<Point>()
  for end in ends {
    junction = meeting_point(end, segment)
    if junction != end { steps.get_or_insert(end, []).push_unique(junction) }
    if junction != segment.from and junction != segment.to { inside.push(junction) }
  }

  inside.sort_by(point => (segment.along(point), point.x, point.y))
  inside.dedup()
  route.append(inside)
  route.push(segment.to)
}

// An end steps onto the segment if a metre takes it exactly there, so that a straight road stays
// straight. Otherwise the segment bends to the end.
pub fn meeting_point(end: Point, segment: Segment) -> Point {
  claim is_beside(result, end)

  bounds = Bounds.of_points([end, segment.from, segment.to])
  for (east, north) in [(0, 0), (1, 0), (-1, 0), (0, 1), (0, -1)] {
    point = bounds.nearest(end.x + east, end.y + north)
    if segment.has(point) { return point }
  }

  end
}

// Each step goes there and back. So the line keeps its ends, and a step is simplified away at a
// scale that doesn't draw the other line.
fn with_steps(route: [Point], steps: Steps) -> List<Point> {
  claim follows(result, route)
  claim every end: Point {
    every point: Point {
      if is_end(end, route) and reaches(steps, end, point) { result.has(point) }
    }
  }

  if route.is_empty() { return [] }
  (first, last) = (route[0], route[route.size - 1])
  var whole = List<Point>()
  if steps.get(first) is some(points) { whole = points.flat_map(point => [first, point]) }
  whole.extend(route)
  if steps.get(last) is some(points) { whole += points.flat_map(point => [point, last]) }
  whole
}
