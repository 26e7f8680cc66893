// Cuts the way into legs, for the directions.
import ./atlas { Feature }
import ./measure { Length, Spot }
import ./way { Stretch, Way }
import ./wording

pub data Leg { name: Text, metres: Int, from: Spot, to: Spot }

// Returns its length and its compass point, as in "819 m SE".
pub fn Leg.extent(self) -> Text {
  "{@metres.with_commas()} m {wording.compass_point(@to.x_mm - @from.x_mm, @to.y_mm - @from.y_mm)}"
}

const off_road = "Off road"

// Returns the legs from A to B.
pub fn of(way: Way, features: [Feature]) -> List<Leg> {
  (start, end) = (way.stretches[0].from, way.stretches[way.stretches.size - 1].to)
  first = Leg { name: off_road, metres: way.a.metres, from: Spot.at(way.a.mark), to: start }
  last = Leg { name: off_road, metres: way.b.metres, from: end, to: Spot.at(way.b.mark) }
  var legs: List<Leg> = [first]
  legs.append(on_road(way.stretches, features))
  legs.push(last)
  legs.filter(leg => leg.metres > 0)
}

fn on_road(stretches: [Stretch], features: [Feature]) -> List<Leg> {
  // A leg of 0 m is left out, so those on each side of it may now be one.
  var legs = List<Leg>()
  for leg in runs(stretches, features) {
    if leg.metres > 0 { add(edit legs, leg) }
  }

  legs
}

// It's the running total that's rounded, so that the legs add up to the way's length.
fn runs(stretches: [Stretch], features: [Feature]) -> List<Leg> {
  var legs = List<Leg>(), total: Length = 0
  var line = (stretches.first_where(stretch => is_along_line(stretch)) else stretches[0]).link.line
  for stretch in stretches {
    if is_along_line(stretch) { line = stretch.link.line }
    metres = measure.metres(total + stretch.length) - measure.metres(total)
    add(edit legs, Leg {
      name: name_of(features[line]),
      metres,
      from: stretch.from,
      to: stretch.to,
    })

    total += stretch.length
  }

  legs
}

// Crossing a gap, or only touching a line, starts no leg.
fn is_along_line(stretch: Stretch) -> Bool { not stretch.link.is_gap and stretch.length > 0 }

fn name_of(line: Feature) -> Str {
  if line.name.is_empty() { line.kind.name } else { line.name }
}

// Lengthens the last leg if it has the same name.
fn add(edit legs: List<Leg>, leg: Leg) {
  if legs.last() is some(last) and last.name == leg.name {
    legs[legs.size - 1] = Leg { ..leg, metres: last.metres + leg.metres, from: last.from }
  } else {
    legs.push(leg)
  }
}
