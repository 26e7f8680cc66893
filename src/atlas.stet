// A whole map, which doesn't change once it's loaded.
import ./geometry { Bounds, Point }
import ./kinds { Kind }

pub type Feature {
  pub readonly kind: Kind,
  pub readonly name: Text,  // This is empty if it has none.
  pub readonly points: List<Point>,
  pub readonly bounds: Bounds,
}

pub fn Feature.new(kind: Kind, name: Str, take points: List<Point>) -> Feature {
  require points.size >= kind.form.min_points

  Feature { kind, name, bounds: Bounds.of_points(points), points }
}

// A feature's position in `Atlas.features`.
pub type FeatureId = Size

pub type Atlas {
  pub readonly title: Text,
  // The most important come first: by kind, then the longer, and then as they were given.
  pub readonly features: List<Feature>,
  pub readonly bounds: Bounds,
}

pub fn Atlas.new(title: Str, take features: List<Feature>) -> Atlas {
  require not features.is_empty()

  var bounds = features[0].bounds
  for feature in features { bounds = bounds.joined(feature.bounds) }
  features.sort_by(feature => (feature.kind.rank(), -feature.bounds.longer_side()))
  Atlas { title, features, bounds }
}
