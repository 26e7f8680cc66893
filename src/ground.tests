type MetreOffset = Int where -20 <= it <= 20

const closest = Scale { level: 0 }

fn filled(window: Window, scale: Scale, corners: [(Int, Int)]) -> Ground {
  var ground = Ground.new(window, scale)
  ground.fill(corners.map(((x, y)) => Point { x, y }), :water)
  ground
}

// Casts a ray to the west from x, y, which are in half metres, and counts the edges that it meets.
fn is_inside(corners: [(Int, Int)], x: Int, y: Int) -> Bool {
  var is_odd = false
  for at, a in corners {
    b = corners[(at + 1) % corners.size]
    (low, high) = if a.1 < b.1 { (a, b) } else { (b, a) }
    is_level = 2 * low.1 < y <= 2 * high.1
    is_west = (high.0 - low.0) * (y - 2 * low.1) <= (x - 2 * low.0) * (high.1 - low.1)
    if is_level and is_west { is_odd = not is_odd }
  }

  is_odd
}

test "half of a cell can be filled" {
  window = Window { left: 0, top: 0, columns: 3, rows: 1 }
  ground = filled(window, closest, [(0, 0), (4, 0), (4, -2), (2, -2), (2, -4), (0, -4)])
  expect List.filled_by(3, column => ground.at(Cell { column, row: 0 }))
    == [(:water, :water), (:water, :off_map), (:off_map, :off_map)]
}

test "an area as large as the grid is filled at every scale" {
  far = 50_000_000
  window = Window { left: -2, top: -2, columns: 4, rows: 4 }
  ground = filled(window, Scale { level: each(0..=32) }, [(-far, -far), (far, -far), (0, far)])
  expect ground.at(Cell { column: 0, row: 0 }) == (:water, :water)
}

test "just the halves whose middles are inside are filled" (
  drawn: List<(MetreOffset, MetreOffset)>,
  left: MetreOffset,
) {
  corners = drawn.map(((x, y)) => (Int(x), Int(y)))
  window = Window { left: left / 4, top: -2, columns: 6, rows: 4 }
  ground = filled(window, Scale { level: 1 }, corners)
  for row in window.top..window.bottom() {
    for column in window.left..window.right() {
      (upper, lower) = ground.at(Cell { column, row })
      expect (upper is :water) == is_inside(corners, 6 * column + 3, -12 * row - 3)
      expect (lower is :water) == is_inside(corners, 6 * column + 3, -12 * row - 9)
    }
  }
}
