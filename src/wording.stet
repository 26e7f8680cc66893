// How distances and directions are written.
import math { tau }
import ./geometry { Point }

const compass = ["N", "NE", "E", "SE", "S", "SW", "W", "NW"]

// Returns how far it is from one point to another and in which direction, as in "1,250 m NE".
pub fn straight_distance(from: Point, to: Point) -> Text {
  // The number is the distance itself, not rounded any further.
  claim result.bytes.starts_with(decimal_with_commas(from.distance(to)) + " m".bytes)

  if from == to { return "0 m" }
  "{from.distance(to).with_commas()} m {compass_point(to.x - from.x, to.y - from.y)}"
}

pub fn compass_point(east: Int, north: Int) -> Str {
  turns = F64(east).atan2(F64(north)) / tau
  eighths = (8.0 * turns).round().to_int() else panic("an angle is finite")
  compass[eighths.floor_mod(8)]
}

test "a straight distance has its metres and the nearest compass point" {
  origin = Point { x: 0, y: 0 }
  expect straight_distance(origin, Point { x: 3_000, y: 4_000 }) == "5,000 m NE"
  expect straight_distance(origin, Point { x: -1, y: -90 }) == "90 m S"
    and straight_distance(origin, Point { x: 1, y: -90 }) == "90 m S"
  expect straight_distance(origin, Point { x: -90, y: 30 }) == "95 m W"
    and straight_distance(origin, origin) == "0 m"
}
