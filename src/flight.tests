import ./geometry { Point }

const start = Camera { center: Point { x: 0, y: 0 }, scale: Scale { level: 1 } }

test "a flight climbs until both ends are in sight, and comes down on the place" {
  pump = Feature.new(:landmark, "Pump", [Point { x: 8_000, y: 0 }])
  flight = Flight.new(start, pump, 80, 22, 5s)
  expect flight.camera_at(5s) == start
  expect flight.camera_at(5_600ms)
    == Camera { center: Point { x: 4_000, y: 0 }, scale: Scale { level: 9 } }
  expect flight.camera_at(6_199ms) == flight.to and flight.camera_at(6_200ms) is none
  expect flight.to == Camera { center: pump.anchor, scale: Scale { level: 3 } }
}

test "a flight to a long road ends with all of it in sight" {
  road = Feature.new(:road, "Way", [Point { x: 0, y: 0 }, Point { x: 0, y: 4_000 }])
  expect Flight.new(start, road, 80, 22, 0s).to.scale.cell_width() == 120
}

test "a flight stays between its ends" (from: Camera, to: Point, columns: u8, elapsed: u16) {
  flight = Flight.new(from, Feature.new(:peak, "Tor", [to]), columns, 22, 0s)
  camera = flight.camera_at(1ms * (elapsed % 1_300)) else flight.to
  expect Bounds.of_points([from.center, to]).has(camera.center)
}
