// Measures along segments and out to them, finely enough that a sum of very many lengths is still
// right to the nearest metre. It's all in whole numbers, so ties are exact.
import ./geometry { Point }
import ./segment { Segment }

// In nanometres.
pub type Length = i128 where it >= 0

const metre = 1_000_000_000

pub spec fn rounded(length: Int) -> Int { (length + metre / 2) / metre }

// Rounds to the nearest.
pub fn metres(length: Length) -> Int {
  claim result * metre - metre / 2 <= length < result * metre + metre / 2
  claim result == rounded(length)

  Int((length + metre / 2) / metre)
}

// Rounds down.
fn square_root(square: i128) -> Length {
  require square >= 0
  claim result * result <= square < (result + 1) * (result + 1)

  var root: i128 = F64(square).sqrt().to_int() else panic("no length is that great")
  while root * root > square { root -= 1 }
  while (root + 1) * (root + 1) <= square { root += 1 }
  root
}

pub fn length(segment: Segment) -> Length {
  square_root(i128(segment.from.squared_distance(segment.to)) * metre * metre)
}

// Returns what share of the way along a segment it's nearest to a point, as a part and a whole.
fn share(segment: Segment, point: Point) -> (Int, Int) {
  whole = max(segment.from.squared_distance(segment.to), 1)
  (segment.along(point).clamp(0, whole), whole)
}

// Returns how far along a segment it's nearest to a point.
pub fn length_to(segment: Segment, point: Point) -> Length {
  (part, whole) = share(segment, point)
  length(segment) * part / whole
}

// A position that may be between whole metres. `point` stands for it on the map.
pub data Spot { point: Point, x_mm: Int, y_mm: Int }

pub fn Spot.at(point: Point) -> Spot {
  Spot { point, x_mm: 1_000 * point.x, y_mm: 1_000 * point.y }
}

// Returns the spot on a segment that's nearest to a point.
pub fn Spot.nearest(segment: Segment, point: Point) -> Spot {
  (part, whole) = share(segment, point)
  (from, to) = (Spot.at(segment.from), Spot.at(segment.to))
  x_mm = from.x_mm + Int(i128(to.x_mm - from.x_mm) * part / whole)
  y_mm = from.y_mm + Int(i128(to.y_mm - from.y_mm) * part / whole)
  rounded = Point { x: (x_mm + 500).floor_div(1_000), y: (y_mm + 500).floor_div(1_000) }
  Spot { point: rounded, x_mm, y_mm }
}

// How far a point is from a segment. Its square is exactly `whole + rest / divisor`.
pub type Distance { whole: Int, rest: Int = 0, divisor: Int = 1 } where 0 <= rest < divisor

pub fn Distance.new(segment: Segment, point: Point) -> Distance {
  (part, divisor) = share(segment, point)
  if part == 0 {
    return Distance { whole: point.squared_distance(segment.from) }
  }

  if part == divisor {
    return Distance { whole: point.squared_distance(segment.to) }
  }

  aside = i128(segment.aside(point))
  Distance { whole: Int(aside * aside / divisor), rest: Int(aside * aside % divisor), divisor }
}

pub fn Distance.is_less(self, other: Distance) -> Bool {
  if @whole != other.whole { return @whole < other.whole }
  i128(@rest) * other.divisor < i128(other.rest) * @divisor
}

pub fn Distance.length(self) -> Length {
  square_root(i128(@whole) * metre * metre + i128(@rest) * metre * metre / @divisor)
}
