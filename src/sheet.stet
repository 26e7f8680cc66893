// The whole map at one scale: which features are shown, in what shape, and where their names go.
// It's made without knowing where the screen is, so panning can't change it.
import ./atlas { Atlas, Feature, FeatureId }
import ./geometry { Point }
import ./labels { Labels }
import ./naming
import ./scale { Scale }
import ./simplify

// A line or an area, simplified for a scale.
pub data Shape { id: FeatureId, points: List<Point> }

pub type Sheet {
  pub readonly scale: Scale,
  // The largest come first, so that an island is painted over its lake.
  pub readonly areas: List<Shape>,
  pub readonly lines: List<Shape>,
  pub readonly labels: Labels,
}

// Bends that are smaller than this many cell widths are dropped.
const tolerance_in_cells = 0.75

pub fn Sheet.new(atlas: Atlas, scale: Scale) -> Sheet {
  tolerance = tolerance_in_cells * F64(scale.cell_width())
  var line_ids = List<FeatureId>(), areas = List<Shape>()
  for id, feature in atlas.features {
    if not atlas.draws(feature, scale) { continue }
    match feature.kind.form {
      :point => {}
      :line => line_ids.push(id)
      :area => areas.push(Shape { id, points: simplify.ring(feature.points, tolerance) })
    }
  }

  areas.sort_by(area => -atlas.features[area.id].bounds.area())
  lines = simplified_lines(atlas.features, line_ids, tolerance)
  Sheet { scale, areas, lines, labels: naming.lay_out(atlas, scale, lines) }
}

fn simplified_lines(features: [Feature], ids: [FeatureId], tolerance: F64) -> List<Shape> {
  simplified = simplify.network(ids.map(id => features[id].points[..]), tolerance)
  List.filled_by(ids.size, at => Shape { id: ids[at], points: simplified[at] })
}
