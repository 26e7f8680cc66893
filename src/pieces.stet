// A file may give one road in pieces. This finds the ends that belong together, from the file's own
// points, so that they're the same at every scale.
import math { tau }
import ./atlas { Feature, FeatureId }
import ./geometry { Point, max_coordinate }
import ./kinds { Kind }

pub data End { road: FeatureId, is_last: Bool }

// Where one piece goes on as another. No end is in two.
pub type Joint = (End, End)

// An angle, in 65,536ths of a turn, so that it wraps as a u16 does.
pub type Bearing = u16

const half_turn: Bearing = 32_768
const eighth_turn: Bearing = 8_192

// An end that has no joint yet, with the bearing of its road from there.
data Loose { end: End, kind: Kind, spot: Int, bearing: Bearing }

// A spot numbers a point. The one a metre to the east is this much more, and to the north 1 more.
const column_size = 2 * max_coordinate + 2

fn Loose.new(end: End, road: Feature) -> Loose {
  points = road.points
  from = if end.is_last { points[points.size - 1] } else { points[0] }
  to = if end.is_last {
    points.last_where(point => point != from)
  } else {
    points.first_where(point => point != from)
  }

  spot = from.x * column_size + from.y
  Loose { end, kind: road.kind, spot, bearing: bearing(from, to else from) }
}

pub fn bearing(from: Point, to: Point) -> Bearing {
  turns = F64(to.y - from.y).atan2(F64(to.x - from.x)) / tau
  u16.wrap((65_536.0 * turns).round().to_int() else panic("an angle is finite"))
}

// Returns whether two roads that leave a point are within 45 degrees of a straight line.
pub fn is_straight_on(one: Bearing, other: Bearing) -> Bool {
  one -% other -% half_turn +% eighth_turn <= 2 * eighth_turn
}

// A road of another kind that turns off at the end is a side road, and no piece of this one.
fn Loose.may_go_on_as(self, other: Loose) -> Bool {
  @kind == other.kind or is_straight_on(@bearing, other.bearing)
}

// Of the roads that end at one point, those of one kind pair up first. Ends that are left over may
// then pair up across a gap of a metre.
pub fn joints(features: [Feature]) -> List<Joint> {
  var ends = List<Loose>(), left = List<Loose>(), found = List<Joint>()
  ends.reserve(2 * features.size)
  for road, feature in features {
    if not feature.kind.is_road() { continue }
    for is_last in [false, true] { ends.push(Loose.new(End { road, is_last }, feature)) }
  }

  // The atlas has its features in order of kind, and this sort is stable.
  ends.sort_by_int(end => end.spot)
  for together in ends.chunks_by(end => end.spot) {
    if together.size == 1 {
      left.push(together[0])
      continue
    }

    mixed = together.chunks_by(end => end.kind).flat_map(alike => pair_up(alike, edit found))
    left.append(pair_up(mixed, edit found))
  }

  found + across_gaps(left)
}

// Pairs each two that are the straightest way on from each other, and returns the rest.
fn pair_up(ends: [Loose], edit found: List<Joint>) -> List<Loose> {
  around = ends.sorted_by(end => end.bearing)
  var left = List<Loose>()
  for at, one in around {
    other = straightest(around, at)
    if other == at or straightest(around, other) != at or not one.may_go_on_as(around[other]) {
      left.push(one)
    } else if at < other {
      found.push((one.end, around[other].end))
    }
  }

  left
}

// `around` is in order of bearing. This returns `at` itself only if there's no other.
fn straightest(around: [Loose], at: Size) -> Size {
  ahead = around[at].bearing +% half_turn
  next = around.partition_point(end => end.bearing < ahead)
  (before, after) = ((next - 1).floor_mod(around.size), next % around.size)
  is_nearer = ahead -% around[before].bearing < around[after].bearing -% ahead
  if after == at or (before != at and is_nearer) { before } else { after }
}

// `ends` are in order of their spots.
fn across_gaps(ends: [Loose]) -> List<Joint> {
  var found = List<Joint>(), is_paired = List.filled(ends.size, false)
  for gap in [1, column_size] {
    var other = 0
    for at, one in ends {
      while other < ends.size and ends[other].spot < one.spot + gap { other += 1 }
      if ends.get(other)?.spot != one.spot + gap or is_paired[at] or is_paired[other] { continue }
      if not one.may_go_on_as(ends[other]) { continue }
      found.push((one.end, ends[other].end))
      (is_paired[at], is_paired[other]) = (true, true)
    }
  }

  found
}
