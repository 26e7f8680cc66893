// The made-up county's water, woods and hills.
import /src/geometry { Point }
import /src/kinds { Kind }
import ./draft { Draft, bounds }
import ./names

pub fn add_sea(edit county: Draft) {
  corners = [Point { x: bounds.east, y: bounds.south }, Point { x: bounds.west, y: bounds.south }]
  county.add(:water, "{county.new_name()} Bay", county.coast + corners)

  cove = county.coast[60..county.coast.size - 60].max_by(point => point.y) else panic("it's long")
  outline = county.blob(Point { x: cove.x, y: cove.y / 2 }, cove.y / 6)
  county.add(:island, "{names.short_name(edit county.rng)} Island", outline)
}

// Two rivers run from the north to the sea, and streams feed them.
pub fn add_rivers(edit county: Draft) {
  for middle in [10_000, 25_000] {
    source = Point { x: middle + county.rng.between(-4_000, 4_000), y: bounds.north }
    mouth = county.shore(middle + county.rng.between(-4_000, 4_000))
    course = county.winding(source, Point { x: mouth.x, y: mouth.y - 100 }, 0.11)
    county.add(:river, "River {names.short_name(edit county.rng)}", course)

    marsh = county.blob(Point { x: mouth.x, y: mouth.y + 900 }, 700)
    county.add(:marsh, "{county.new_name()} Marsh", marsh)
  }

  for _ in 0..14 {
    waterways: [Kind; 2] = [:river, :stream]
    spring = county.spot_where(1_000, (so_far, spot) => so_far.is_clear_of(waterways, spot, 2_000))
      else continue
    outlet = county.nearest([:river, :stream, :water], spring) else panic("there's a river")
    name = "{county.new_name()} {names.pick(edit county.rng, "Beck Brook Burn")}"
    county.add(:stream, name, county.winding(spring, outlet, 0.15))
  }
}

pub fn add_woods(edit county: Draft) {
  for number in 0..24 {
    radius = if number < 4 {
      county.rng.between(1_400, 2_200)
    } else {
      county.rng.between(300, 900)
    }

    center = county.spot_where(radius * 3 / 2, (so_far, spot) => {
      so_far.is_clear_of([:water, :urban, :wood], spot, radius * 5 / 4)
    }) else continue

    ending = names.pick(edit county.rng, if number < 4 { "Forest Chase" } else { "Wood Copse" })
    county.add(:wood, "{county.new_name()} {ending}", county.blob(center, radius))
  }
}

pub fn add_lakes(edit county: Draft) {
  for radius in [900, 600, 400, 300, 200, 150] {
    center = county.spot_where(2 * radius, (so_far, spot) => {
      so_far.is_clear_of(Kind.all, spot, radius * 7 / 4)
    }) else continue

    ending = names.pick(edit county.rng, "Water Pool Lake")
    county.add(:water, "{county.new_name()} {ending}", county.blob(center, radius))
  }
}

pub fn add_peaks(edit county: Draft) {
  for _ in 0..9 {
    top = county.spot_where(1_500, (so_far, spot) => {
      so_far.is_clear_of([:peak, :water, :river, :urban], spot, 1_600)
    }) else continue

    ending = names.pick(edit county.rng, "Hill Beacon Tor Down")
    county.add(:peak, "{names.short_name(edit county.rng)} {ending}", [top])
  }
}
