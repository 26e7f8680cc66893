// Joins each line to those that it ends on, or within a metre of, by giving both the same point.
// Simplifying then keeps that like any other point that two lines share.
import ./geometry { Bounds, Point }
import ./point_tree { PointTree }
import ./segment { Segment }

// For an end that's a metre off other lines, the points on them that it steps to.
type Steps = Map<Point, List<Point>>

// Returns each line with a point added for each of its junctions. An empty one stays empty.
pub fn joined(lines: [[Point]]) -> List<List<Point>> {
  ends = PointTree.new(all_ends(lines).keys())
  var routes = List<List<Point>>(), steps: Steps = Map()
  for line in lines { routes.push(with_junctions(line, ends, edit steps)) }
  for edit route in routes { add_steps(edit route, steps) }
  routes
}

fn all_ends(lines: [[Point]]) -> Set<Point> {
  var ends = Set<Point>()
  for line in lines {
    if not line.is_empty() { ends.extend([line[0], line[line.size - 1]]) }
  }

  ends
}

// Returns the line with the points at which others end on it, and notes the steps that those take.
fn with_junctions(line: [Point], ends: PointTree, edit steps: Steps) -> List<Point> {
  var route = copy line.first_items(1)
  for at in 1..line.size {
    segment = Segment { from: line[at - 1], to: line[at] }
    var between = List<Point>()
    for end in ends.near(segment) {
      if end == line.first() or end == line.last() { continue }
      junction = meeting_point(end, segment)
      if junction != end { steps.get_or_insert(end, []).push_unique(junction) }
      if junction != segment.from and junction != segment.to { between.push(junction) }
    }

    between.sort_by(point => (segment.along(point), point.x, point.y))
    between.dedup()
    route.append(between)
    route.push(segment.to)
  }

  route
}

// An end steps onto the segment if a metre takes it exactly there, so that a straight road stays
// straight. Otherwise the segment bends to the end.
fn meeting_point(end: Point, segment: Segment) -> Point {
  bounds = Bounds.of_points([end, segment.from, segment.to])
  for (east, north) in [(0, 0), (1, 0), (-1, 0), (0, 1), (0, -1)] {
    point = bounds.nearest(end.x + east, end.y + north)
    if segment.has(point) { return point }
  }

  end
}

// Each step goes there and back. So the line keeps its ends, and a step is simplified away at a
// scale that doesn't draw the other line.
fn add_steps(edit route: List<Point>, steps: Steps) {
  if route.is_empty() { return }
  (first, last) = (route[0], route[route.size - 1])
  if steps.get(first) is some(points) { route = points.flat_map(point => [first, point]) + route }
  if steps.get(last) is some(points) { route += points.flat_map(point => [point, last]) }
}
