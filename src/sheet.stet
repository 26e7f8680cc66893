// The whole map at one scale: which features are shown, in what shape, and where their names go.
// It's made without knowing where the screen is, so panning can't change it.
import ./atlas { Atlas, Feature, FeatureId }
import ./course
import ./geometry { Point }
import ./junctions
import ./kinds { Form }
import ./labels { Labels }
import ./naming
import ./roads/roads { Roads }
import ./scale { Scale }
import ./simplify

// A line or an area, simplified for a scale.
pub data Shape { id: FeatureId, points: List<Point> }

pub type Sheet {
  pub readonly scale: Scale,
  // What was searched for, which is drawn and named however minor it is.
  pub readonly found: FeatureId?,
  // The largest come first, so that an island is painted over its lake.
  pub readonly areas: List<Shape>,
  pub readonly lines: List<Shape>,
  pub readonly roads: Roads,
  pub readonly labels: Labels,
}

// Bends that are smaller than this many cell widths are dropped.
const tolerance_in_cells = 0.75

pub fn Sheet.new(atlas: Atlas, scale: Scale, found: FeatureId? = none) -> Sheet {
  claim result.scale == scale and result.found == found

  // What was searched for has its symbol and its name, and its shape if it's a line or an area.
  claim if found is some(id) {
    naming.is_pinned(result.labels, id, atlas.features[id], scale)
  }

  claim if found is some(id) and atlas.features[id].kind.form is :line {
    any line in result.lines { line.id == id }
  }

  claim if found is some(id) and atlas.features[id].kind.form is :area {
    any area in result.areas { area.id == id }
  }

  // It has the lines and areas that are drawn at this scale, and no others.
  claim every id in 0..atlas.features.size {
    (any line in result.lines { line.id == id }) == is_shown(atlas, id, :line, scale, found)
  }

  claim every id in 0..atlas.features.size {
    (any area in result.areas { area.id == id }) == is_shown(atlas, id, :area, scale, found)
  }

  claim keeps_junctions(atlas.features, result.lines)
  claim joins_ends(atlas.features, result.lines)
  claim keeps_ends(atlas.features, result.lines)
  claim naming.all_fit(result.labels, atlas.features, scale)

  tolerance = tolerance_in_cells * F64(scale.cell_width())
  var line_ids = List<FeatureId>(), areas = List<Shape>()
  for id, feature in atlas.features {
    invariant every other: FeatureId {
      line_ids.has(other) == (other < id and is_shown(atlas, other, :line, scale, found))
    }

    invariant every area in areas {
      area.id < id and is_shown(atlas, area.id, :area, scale, found)
    }

    invariant every passed in 0..id {
      if is_shown(atlas, passed, :area, scale, found) {
        any area in areas { area.id == passed }
      }
    }

    if found != id and not atlas.draws(feature, scale) { continue }
    match feature.kind.form {
      :point => {}
      :line => line_ids.push(id)
      :area => areas.push(Shape { id, points: simplified_outline(feature, tolerance) })
    }
  }

  areas.sort_by(area => -atlas.features[area.id].size)
  lines = simplified_lines(atlas, line_ids, tolerance)
  roads = Roads.new(atlas, scale, lines)
  Sheet { scale, found, areas, lines, roads, labels: naming.lay_out(atlas, scale, lines, found) }
}

spec fn is_shown(atlas: Atlas, id: FeatureId, form: Form, scale: Scale, found: FeatureId?) -> Bool {
  feature = atlas.features[id]
  feature.kind.form == form and (found == id or atlas.draws(feature, scale))
}

spec fn keeps_ends(features: [Feature], lines: [Shape]) -> Bool {
  every line in lines { simplify.has_ends_of(line.points, features[line.id].points) }
}

// If two of the lines share a point in the atlas, both still pass through it.
spec fn keeps_junctions(features: [Feature], lines: [Shape]) -> Bool {
  every a in lines {
    every b in lines {
      every point in features[a.id].points {
        if a.id != b.id and features[b.id].points.has(point) { a.points.has(point) }
      }
    }
  }
}

// If one of the lines ends within a metre of another in the atlas, they meet there.
spec fn joins_ends(features: [Feature], lines: [Shape]) -> Bool {
  every a in lines {
    every b in lines {
      every end: Point {
        if a.id != b.id and junctions.ends_on(features[a.id].points, features[b.id].points, end) {
          junctions.meet_at(a.points, b.points, end)
        }
      }
    }
  }
}

fn simplified_lines(atlas: Atlas, ids: [FeatureId], tolerance: F64) -> List<Shape> {
  proved require every id in ids {
    id < atlas.features.size and atlas.features[id].kind.form is :line
  }

  claim result.size == ids.size and every at, line in result { line.id == ids[at] }
  claim keeps_junctions(atlas.features, result) and keeps_ends(atlas.features, result)
  claim joins_ends(atlas.features, result)

  simplified = simplify.together(ids.map(id => atlas.routes[id][..]), tolerance)
  List.filled_by(ids.size, at => Shape { id: ids[at], points: simplified[at] })
}

// An area keeps at least this share of its size.
const min_kept = 0.75

// A narrow area keeps smaller bends, since its whole width may be less than the tolerance. Going by
// the signed size also turns down an outline that's been twisted over itself.
fn simplified_outline(area: Feature, tolerance: F64) -> List<Point> {
  var allowed = min(tolerance, F64(area.bounds.longer_side()))
  while allowed >= 1.0 {
    outline = simplify.ring(area.points, allowed)
    if course.signed_size(outline).abs() >= min_kept * area.size { return outline }
    allowed /= 2.0
  }

  area.points
}
