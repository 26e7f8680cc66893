// Cuts the way into legs, for the directions.
import ./atlas { Feature }
import ./measure { Length, Spot }
import ./way { Stretch, Way }
import ./wording

pub data Leg { name: Text, metres: Int, from: Spot, to: Spot }

// Returns its length and its compass point, as in "819 m SE".
pub fn Leg.extent(self) -> Text {
  "{@metres.with_commas()} m {wording.compass_point(@to.x_mm - @from.x_mm, @to.y_mm - @from.y_mm)}"
}

const off_road = "Off road"

spec fn metres_of(legs: [Leg]) -> Int { legs.sum(leg => leg.metres) }

// Returns the legs from A to B.
pub fn of(way: Way, features: [Feature]) -> List<Leg> {
  claim metres_of(result) == way.a.metres + way.metres + way.b.metres
  claim every leg in result { leg.metres > 0 }

  (start, end) = (way.stretches[0].from, way.stretches[way.stretches.size - 1].to)
  first = Leg { name: off_road, metres: way.a.metres, from: Spot.at(way.a.mark), to: start }
  last = Leg { name: off_road, metres: way.b.metres, from: end, to: Spot.at(way.b.mark) }
  var legs = on_road(way.stretches, features)
  if first.metres > 0 { legs.insert(0, first) }
  if last.metres > 0 { legs.push(last) }
  legs
}

fn on_road(stretches: [Stretch], features: [Feature]) -> List<Leg> {
  claim metres_of(result) == measure.rounded(way.length_of(stretches))
  claim every leg in result { leg.metres > 0 }

  // A leg of 0 m is left out, so those on each side of it may now be one.
  var legs = List<Leg>()
  for leg in runs(stretches, features) {
    if leg.metres > 0 { add(edit legs, leg) }
  }

  legs
}

// It's the running total that's rounded, so that the legs add up to the way's length.
fn runs(stretches: [Stretch], features: [Feature]) -> List<Leg> {
  claim metres_of(result) == measure.rounded(way.length_of(stretches))
  claim every leg in result { leg.metres >= 0 }

  var legs = List<Leg>(), total: Length = 0
  var line = (stretches.first_where(stretch => is_along_line(stretch)) else stretches[0]).link.line
  for done, stretch in stretches {
    invariant total == way.length_of(stretches[..done])
      and metres_of(legs) == measure.rounded(total)

    if is_along_line(stretch) { line = stretch.link.line }
    metres = measure.metres(total + stretch.length) - measure.metres(total)
    add(edit legs, Leg {
      name: name_of(features[line]),
      metres,
      from: stretch.from,
      to: stretch.to,
    })

    total += stretch.length
  }

  legs
}

// Crossing a gap, or only touching a line, starts no leg.
fn is_along_line(stretch: Stretch) -> Bool { not stretch.link.is_gap and stretch.length > 0 }

fn name_of(line: Feature) -> Str {
  if line.name.is_empty() { line.kind.name } else { line.name }
}

// Lengthens the last leg if it has the same name.
fn add(edit legs: List<Leg>, leg: Leg) {
  claim metres_of(legs) == metres_of(old legs) + leg.metres

  if legs.last() is some(last) and last.name == leg.name {
    legs[legs.size - 1] = Leg { ..leg, metres: last.metres + leg.metres, from: last.from }
  } else {
    legs.push(leg)
  }
}
