// The camera's flight to a feature. It climbs until both ends are in sight, crosses, and descends.
import ./atlas { Feature }
import ./camera { Camera }
import ./geometry { Bounds }
import ./kinds { Kind }
import ./scale { Level, Scale }

const flight_ms = 1_200

pub type Flight { from: Camera, pub readonly to: Camera, top: Level, started: Duration }

// The flight ends with the feature's anchor in the center, and all of it on a screen of this size.
pub fn Flight.new(
  from: Camera,
  feature: Feature,
  columns: Size,
  rows: Size,
  now: Duration,
) -> Flight {
  claim result.to.center == feature.anchor

  closest = Camera { center: feature.anchor, scale: Scale { level: closest_level(feature.kind) } }
  to = closest.widened_to_show(feature.bounds, columns, rows)
  both = Camera.showing(Bounds.of_points([from.center, to.center]), columns, rows)
  top = max(both.scale.level, max(from.scale.level, to.scale.level))
  Flight { from, to, top, started: now }
}

// A flight ends no closer than this, so that there's something around the feature to see.
table closest_level(kind: Kind) -> Level {
  :city               => 7
  :town or :peak      => 6
  :village or :hamlet => 5
  else                => 3
}

// Returns where the camera is, or none once the flight is over.
pub fn Flight.camera_at(self, now: Duration) -> Camera? {
  elapsed = (now - @started).ms()
  if elapsed >= flight_ms { return none }

  // It climbs for the first half and descends for the second, and crosses in the middle half.
  half = flight_ms / 2
  low = if elapsed < half { @from.scale.level } else { @to.scale.level }
  level = @top - ((@top - low) * (elapsed - half).abs() + half / 2) / half
  crossed = (elapsed - half / 2).clamp(0, half)
  eased = crossed * crossed * (3 * half - 2 * crossed)
  Camera {
    center: @from.center.toward(@to.center, eased, half * half * half),
    scale: Scale { level },
  }
}
