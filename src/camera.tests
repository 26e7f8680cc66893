const district = Bounds { west: 0, south: 0, east: 7_000, north: 3_000 }

test "the whole map is shown at the closest scale that fits" {
  expect Camera.showing(district, 80, 22).scale.cell_width() == 120
  expect Camera.showing(district, 200, 22).scale.cell_width() == 80
  expect Camera.showing(district, 200, 50).scale.cell_width() == 50
}

test "any map fits an ordinary screen" (bounds: Bounds) {
  expect Camera.showing(bounds, 80, 22).shows(bounds, 80, 22)
}

test "panning moves the window by whole cells, and stops at the map's edge" {
  camera = Camera.showing(district, 80, 22)
  before = camera.window(80, 22)
  after = camera.panned(3, -2, district).window(80, 22)
  expect (after.left, after.top) == (before.left + 3, before.top - 2)
  expect camera.panned(-500, 500, district).center == Point { x: 0, y: 0 }
}

test "zooming keeps the center, and stops at both ends" {
  camera = Camera.showing(district, 80, 22)
  expect camera.zoomed(-1, district) == Camera { ..camera, scale: Scale { level: 8 } }
  expect camera.zoomed(-99, district).scale.cell_width() == 2
  expect camera.zoomed(99, district).scale.cell_width() == 500
}
