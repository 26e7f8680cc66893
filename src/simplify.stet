// Takes out the bends that are too small to see, without pulling roads apart.
import ./geometry { Point }

// Simplifies lines that may share junctions. Every point that's dropped is within `tolerance`
// metres of the simplified line.
pub fn together(lines: [[Point]], tolerance: F64) -> List<List<Point>> {
  claim result.size == lines.size

  // Two lines that share a point both keep it.
  claim every a in 0..lines.size {
    every b in 0..lines.size {
      every point in lines[a] {
        if a != b and lines[b].has(point) { result[a].has(point) }
      }
    }
  }

  // No line gains a point, so none gains a junction.
  claim every a in 0..lines.size {
    every point in result[a] { lines[a].has(point) }
  }

  claim every at, line in lines { has_ends_of(result[at], line) }

  junctions = repeated_points(lines)
  lines.map(line => keeping(line, junctions, tolerance))
}

pub spec fn has_ends_of(simplified: [Point], line: [Point]) -> Bool {
  simplified.first() == line.first() and simplified.last() == line.last()
}

// Simplifies the outline of an area.
pub fn ring(points: [Point], tolerance: F64) -> List<Point> { keeping(points, Set(), tolerance) }

// A line that comes back to one of its own points has a junction there too.
pub fn repeated_points(lines: [[Point]]) -> Set<Point> {
  claim every a in 0..lines.size {
    every b in 0..a {
      every point in lines[a] {
        if lines[b].has(point) { result.has(point) }
      }
    }
  }

  var seen = Set<Point>(), repeated = Set<Point>()
  for done, line in lines {
    invariant every a in 0..done {
      every point in lines[a] { seen.has(point) }
    }

    spec seen_before = seen
    spec repeated_before = repeated
    for at, point in line {
      invariant seen.has_all(seen_before) and repeated.has_all(repeated_before)
      invariant every passed in line[..at] {
        seen.has(passed) and (not seen_before.has(passed) or repeated.has(passed))
      }

      if seen.has(point) { repeated.add(point) } else { seen.add(point) }
    }
  }

  repeated
}

// Keeps the junctions and both ends, and simplifies each stretch between them by itself.
fn keeping(line: [Point], junctions: Set<Point>, tolerance: F64) -> List<Point> {
  claim every point in line {
    if junctions.has(point) { result.has(point) }
  }

  claim every point in result { line.has(point) }
  claim has_ends_of(result, line)

  var kept = List<Point>(), start = 0
  for at, point in line {
    invariant if at == 0 {
      kept.is_empty() and start == 0
    } else {
      kept.first() == line[0] and kept.last() == line[start]
    }

    if at == 0 or at == line.size - 1 or junctions.has(point) {
      for bend in bends(line, start, at, tolerance) { kept.push(line[bend]) }
      kept.push(point)
      start = at
    }
  }

  kept
}

// Returns the positions, in order, of the points to keep strictly between `start` and `end`.
fn bends(line: [Point], start: Size, end: Size, tolerance: F64) -> List<Size> {
  claim if start == end { result.is_empty() }

  var found = List<Size>()
  add_bends(edit found, line, start, end, tolerance, 0)
  found
}

// Below this depth a stretch is cut in half, and not at its furthest point. Otherwise a long zigzag
// would lose one point at each level, and take quadratic time.
const max_free_depth = 24

// This is the Douglas-Peucker algorithm.
fn add_bends(
  edit found: List<Size>,
  line: [Point],
  start: Size,
  end: Size,
  tolerance: F64,
  depth: Int,
) {
  claim if start == end { found == old found }

  var furthest = start, furthest_distance = tolerance
  for at in start + 1..end {
    distance = distance_to_segment(line[at], line[start], line[end])
    if distance > furthest_distance { (furthest, furthest_distance) = (at, distance) }
  }

  if furthest == start { return }
  cut = if depth < max_free_depth { furthest } else { (start + end) / 2 }
  add_bends(edit found, line, start, cut, tolerance, depth + 1)
  found.push(cut)
  add_bends(edit found, line, cut, end, tolerance, depth + 1)
}

fn distance_to_segment(point: Point, from: Point, to: Point) -> F64 {
  (run, rise) = (F64(to.x - from.x), F64(to.y - from.y))
  (x, y) = (F64(point.x - from.x), F64(point.y - from.y))
  along = if from == to { 0.0 } else { (x * run + y * rise) / (run * run + rise * rise) }
  share = along.clamp(0.0, 1.0)
  ((x - share * run).powi(2) + (y - share * rise).powi(2)).sqrt()
}
