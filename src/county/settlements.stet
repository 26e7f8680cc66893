// The made-up county's towns and villages, and the roads between them. Each lesser road ends at a
// point of an earlier one, so they're all connected.
import /src/geometry { Point }
import /src/kinds { Kind }
import ./draft { Draft, bounds, moved }
import ./names

// `blocks` is how many blocks of streets there are from the center to the edge.
pub data Settlement { kind: Kind, name: Text, center: Point, blocks: Int }

const block = 180

const through_roads: [Kind; 2] = [:highway, :road]
const places: [Kind; 4] = [:city, :town, :village, :hamlet]

// Returns the city first, and then the towns.
pub fn add_towns(edit county: Draft) -> List<Settlement> {
  center = Point { x: county.rng.between(14_000, 21_000), y: county.rng.between(8_500, 10_500) }
  var towns: List<Settlement> = [settle(edit county, :city, center, 9)]
  for number in 0..6 {
    spot = county.spot_where(1_800, (so_far, spot) => so_far.is_clear_of(places, spot, 6_500))
      else continue
    towns.push(settle(edit county, :town, spot, 4 + number % 3))
  }

  towns
}

// Two towns have a highway unless a third is nearer to both of them. That always connects them all.
pub fn add_highways(edit county: Draft, towns: [Settlement]) {
  var number = 30
  for at, from in towns {
    for to in towns[at + 1..] {
      apart = from.center.squared_distance(to.center)
      has_town_between = towns.any(other => {
        max(other.center.squared_distance(from.center), other.center.squared_distance(to.center))
          < apart
      })

      if has_town_between { continue }
      number += county.rng.between(1, 9)
      county.add(:highway, "A{number}", county.winding(from.center, to.center, 0.07))
    }
  }
}

// The motorway passes north of the city, and has one exit.
pub fn add_motorway(edit county: Draft, city: Settlement) {
  exit = moved(city.center, 800.0, 5_500.0)
  from = Point { x: bounds.west, y: county.rng.between(14_000, 18_500) }
  to = Point { x: bounds.east, y: county.rng.between(14_000, 18_500) }
  course = county.winding(from, exit, 0.03) + county.winding(exit, to, 0.03)[1..]
  county.add(:motorway, "M{county.rng.between(2, 9)}", course)

  turning = county.nearest([:highway], exit) else city.center
  county.add(:highway, "{city.name} Spur", county.winding(exit, turning, 0.05))
}

// The railway calls at the city, and at the nearest town on each side of it.
pub fn add_railway(edit county: Draft, towns: [Settlement]) {
  city = towns[0].center
  by_distance = towns.sorted_by(town => town.center.squared_distance(city))
  var stops: List<Settlement> = [towns[0]]
  if by_distance.first_where(town => town.center.x < city.x - 5_000) is some(town) {
    stops.insert(0, town)
  }

  if by_distance.first_where(town => town.center.x > city.x + 5_000) is some(town) {
    stops.push(town)
  }

  var track: List<Point> = [Point { x: bounds.west, y: stops[0].center.y + 500 }]
  for stop in stops {
    station = moved(stop.center, 70.0, -370.0)
    county.add(:station, "{stop.name} Station", [station])
    track.extend(county.winding(track[track.size - 1], station, 0.03)[1..])
  }

  last = track[track.size - 1]
  track.extend(county.winding(last, Point { x: bounds.east, y: last.y + 500 }, 0.03)[1..])
  county.add(:railway, "{towns[0].name} Line", track)
}

// Adds up to `count` villages or hamlets, each at least `spacing` from other places.
pub fn add_small_places(edit county: Draft, kind: Kind, count: Int, spacing: Int) {
  for _ in 0..count {
    spot = county.spot_where(800, (so_far, spot) => {
      so_far.is_clear_of(places, spot, spacing) and so_far.is_clear_of([:urban], spot, 900)
    }) else continue

    turning = county.nearest(through_roads, spot) else panic("the city has a spur")
    neighbor = county.nearest([:village, :town], spot)
    place = settle(edit county, kind, spot, if kind is :village { 2 } else { 0 })
    county.add(:road, "{place.name} Road", county.winding(turning, spot, 0.1))

    // A second road makes a loop, unless it would run beside the first.
    if kind is :village and neighbor is some(other) and is_obtuse(turning, spot, other) {
      county.add(:road, "{place.name} Way", county.winding(spot, other, 0.1))
    }
  }
}

fn is_obtuse(from: Point, corner: Point, to: Point) -> Bool {
  from.squared_distance(to) > from.squared_distance(corner) + corner.squared_distance(to)
}

// A footpath climbs to each peak from the nearest road.
pub fn add_paths(edit county: Draft) {
  for peak in county.features.filter(feature => feature.kind is :peak) {
    start = county.nearest(through_roads, peak.points[0]) else panic("the city has a spur")
    county.add(:path, "{peak.name} Path", county.winding(start, peak.points[0], 0.2))
  }
}

fn settle(edit county: Draft, kind: Kind, center: Point, blocks: Int) -> Settlement {
  place = Settlement { kind, name: county.new_name(), center, blocks }
  county.add(kind, place.name, [center])
  if blocks > 0 {
    county.add(:urban, "", county.blob(center, blocks * block + 100))
    add_streets(edit county, place)
    add_landmarks(edit county, place)
  } else {
    add_farm(edit county, place)
  }

  place
}

// Returns a corner of a settlement's grid of streets, which bends more toward its edge.
fn Settlement.corner(self, east: Int, north: Int) -> Point {
  bend = F64(@center.x % 7 - 3) * 0.9
  moved(
    @center,
    F64(east * block) + bend * F64(north * north),
    F64(north * block) + bend * F64(east * north),
  )
}

// Every street crosses one of the two that run through the center.
fn add_streets(edit county: Draft, place: Settlement) {
  for offset in 1 - place.blocks..place.blocks {
    reach = (place.blocks * place.blocks - offset * offset).isqrt()
    for runs_east in [true, false] {
      shortest = if offset == 0 { reach } else { reach / 2 }
      back = county.rng.between(shortest, reach)
      ahead = county.rng.between(max(shortest, 1), reach)
      corners = List.filled_by(back + ahead + 1, step => {
        if runs_east {
          place.corner(step - back, offset)
        } else {
          place.corner(offset, step - back)
        }
      })

      county.add(:street, names.street_name(edit county.rng), corners)
    }
  }
}

fn add_landmarks(edit county: Draft, place: Settlement) {
  reach = place.blocks * 2 / 3
  for what in names.landmarks.first_items(place.blocks) {
    corner = place.corner(county.rng.between(-reach, reach), county.rng.between(-reach, reach))
    county.add(:landmark, "{place.name} {what}", [moved(corner, 40.0, 75.0)])
  }

  for _ in 0..place.blocks / 4 {
    (east, north) = (county.rng.between(1, reach), county.rng.between(-reach, reach))
    outline = [(0, 0), (2, 0), (2, 1), (0, 1)].map(((x, y)) => place.corner(x - east, north + y))
    county.add(:park, "{names.short_name(edit county.rng)} Park", outline)
  }
}

fn add_farm(edit county: Draft, place: Settlement) {
  (east, north) = (F64(county.rng.between(300, 600)), F64(county.rng.between(200, 400)))
  outline = [(60.0, 50.0), (east, 30.0), (east + 40.0, north), (90.0, north + 50.0)]
  county.add(:field, "{place.name} Farm", outline.map(((x, y)) => moved(place.center, x, y)))
}
