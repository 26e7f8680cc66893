// A county that's being made up, and the shapes that it's sketched with.
import math { tau }
import random { Rng }
import /src/atlas { Feature }
import /src/geometry { Bounds, Point }
import /src/kinds { Kind }
import ./names

pub const bounds = Bounds { west: 0, south: 0, east: 35_000, north: 19_000 }

pub type Draft {
  pub rng: Rng,
  pub readonly features: List<Feature> = [],
  // The land is north of this, which has a point every `coast_step` metres from west to east.
  pub readonly coast: List<Point>,
  used_names: Set<Text> = Set(),
}

const coast_step = 50

pub fn Draft.new(seed: Int) -> Draft {
  var rng = random.new(seed)
  waves = Waves.new(edit rng)
  coast = List.filled_by(bounds.east / coast_step + 1, step => {
    x = step * coast_step
    Point { x, y: 3_200 + metres(1_500.0 * waves.at(F64(x) / F64(bounds.east))) }
  })

  Draft { rng, coast }
}

pub fn Draft.add(edit self, kind: Kind, name: Str, take points: List<Point>) {
  @features.push(Feature.new(kind, name, points))
}

// Returns a name that no other place has. There are over ten times as many as a county needs.
pub fn Draft.new_name(edit self) -> Text {
  var name = names.place_name(edit @rng)
  while @used_names.has(name) { name = names.place_name(edit @rng) }
  @used_names.add(name)
  name
}

pub fn Draft.shore(self, x: Int) -> Point { @coast[x / coast_step] }

// Returns a random spot that's at least `margin` from the map's edges, and as far north of the sea.
pub fn Draft.spot(edit self, margin: Int) -> Point {
  x = @rng.between(margin, bounds.east - margin)
  Point { x, y: @rng.between(@shore(x).y + margin, bounds.north - margin) }
}

// Tries random spots until one suits, and returns none if the county seems to be full.
pub fn Draft.spot_where(edit self, margin: Int, suits: fn(Draft, Point) -> Bool) -> Point? {
  for _ in 0..200 {
    spot = @spot(margin)
    if suits(self, spot) { return spot }
  }

  none
}

// Returns the nearest point of any feature of these kinds.
pub fn Draft.nearest(self, kinds: [Kind], to: Point) -> Point? {
  @features
    .filter_map(feature => {
      if kinds.has(feature.kind) {
        feature.points.min_by(point => point.squared_distance(to))
      } else {
        none
      }
    })
    .min_by(point => point.squared_distance(to))
}

pub fn Draft.is_clear_of(self, kinds: [Kind], spot: Point, distance: Int) -> Bool {
  @features.all(feature => {
    not kinds.has(feature.kind)
      or feature.points.all(point => point.squared_distance(spot) >= distance * distance)
  })
}

// Returns a line that stays on land, and strays to the side by about `sway` times its length. Its
// ends are exactly `from` and `to`, so that it can share a junction there.
pub fn Draft.winding(edit self, from: Point, to: Point, sway: F64) -> List<Point> {
  waves = Waves.new(edit @rng)
  (run, rise) = (F64(to.x - from.x), F64(to.y - from.y))
  steps = from.squared_distance(to).isqrt() / 80 + 1
  var line: List<Point> = [from]
  for step in 1..steps {
    along = F64(step) / F64(steps)
    aside = sway * waves.at(along) * (along * tau / 2.0).sin()
    point = moved(from, along * run - aside * rise, along * rise + aside * run)
    lowest = min(@shore(point.x).y + 100, max(from.y, to.y))
    line.push(Point { x: point.x, y: max(point.y, lowest) })
  }

  line + [to]
}

// Returns a ragged outline, which is between 0.3 and 1.7 times `radius` from `center`.
pub fn Draft.blob(edit self, center: Point, radius: Int) -> List<Point> {
  waves = Waves.new(edit @rng)
  List.filled_by(160, step => {
    turn = F64(step) / 160.0
    reach = F64(radius) * (1.0 + 0.35 * waves.at(turn))
    moved(center, reach * (turn * tau).cos(), reach * (turn * tau).sin())
  })
}

// Stops at the county's edge.
pub fn moved(point: Point, east: F64, north: F64) -> Point {
  bounds.nearest(point.x + metres(east), point.y + metres(north))
}

fn metres(length: F64) -> Int { length.round().to_int() else panic("a length is finite") }

// A smooth random curve between -2 and 2, with detail at every size. It repeats after 1.
type Waves { phases: List<F64> }

const frequencies = [1.0, 2.0, 3.0, 5.0, 8.0, 13.0, 23.0, 41.0]

fn Waves.new(edit rng: Rng) -> Waves { Waves { phases: frequencies.map(_ => rng.float()) } }

fn Waves.at(self, position: F64) -> F64 {
  var sum = 0.0
  for at, frequency in frequencies {
    sum += ((position * frequency + @phases[at]) * tau).sin() * 0.8 / frequency
  }

  sum
}
