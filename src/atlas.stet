// A whole map, which doesn't change once it's loaded.
import unicode
import extra/tui
import ./course { Course }
import ./geometry { Bounds, Point }
import ./junctions
import ./kinds { Kind }
import ./pieces { Joint }
import ./scale { Scale }
import ./search
import ./simplify

pub type Feature {
  pub readonly kind: Kind,
  pub readonly name: Text,        // This is empty if it has none.
  pub readonly name_width: Size,  // in columns
  pub readonly search_key: Text,
  pub readonly points: List<Point>,
  pub readonly bounds: Bounds,
  pub readonly size: F64,  // in square metres, and 0 unless it's an area
  // The one point that stands for it: halfway along a line, or well inside an area.
  pub readonly anchor: Point,
}
  claim @name_width == painted_width(@name)

// Text on the map is painted a character at a time, so it's measured that way too.
pub fn characters(text: Str) -> List<Str> { unicode.graphemes(text).list() }

fn painted_width(text: Str) -> Size {
  characters(text).sum(character => tui.display_width(character))
}

pub fn Feature.new(kind: Kind, name: Str, take points: List<Point>) -> Feature {
  require points.size >= kind.form.min_points
  claim result.kind == kind and result.name == name and result.points == old points

  bounds = Bounds.of_points(points)
  anchor = match kind.form {
    :point => points[0]
    :line => Course.new(points).middle()
    :area => course.inside(points, bounds)
  }

  size = if kind.form is :area { course.filled_size(points) } else { 0.0 }
  name_width = painted_width(name)
  Feature { kind, name, name_width, search_key: search.key(name), points, bounds, size, anchor }
}

// Returns its points if it's a line, and otherwise none.
fn Feature.line(self) -> [Point] {
  if @kind.form is :line { @points[..] } else { @points[..0] }
}

// A feature's position in `Atlas.features`.
pub type FeatureId = Size

pub type Atlas {
  pub readonly title: Text,
  // The most important come first: by kind, then by span, and then as they were given.
  pub readonly features: List<Feature>,
  // For each feature that's a line, its points with its junctions added. The rest have none.
  pub readonly routes: List<List<Point>>,
  // The points of a road's route at which it meets water or a railway, and no road.
  pub readonly landings: Set<(FeatureId, Point)>,
  // Where a road that's given in pieces goes on from one to the next.
  pub readonly joints: List<Joint>,
  pub readonly bounds: Bounds,
  // The widest cell at which any of its places or lines would be drawn. Areas don't count, since
  // one that's drawn may be too small to see.
  drawn_to: Int,
}
  claim @routes.size == @features.size
  claim every id, feature in @features { junctions.follows(@routes[id], feature.line()) }
  claim every a, one in @features {
    every b, other in @features {
      every end: Point {
        if junctions.ends_on(one.line(), other.line(), end) {
          junctions.meet_at(@routes[a], @routes[b], end)
        }
      }
    }
  }

pub fn Atlas.new(title: Str, take features: List<Feature>) -> Atlas {
  require not features.is_empty()
  claim is_permutation(result.features, old features)

  var bounds = features[0].bounds, drawn_to = 0
  for feature in features {
    bounds = bounds.joined(feature.bounds)
    if feature.kind.form is not :area { drawn_to = max(drawn_to, feature.kind.drawn_to) }
  }

  features.sort_by(feature => (feature.kind.rank(), -feature.bounds.longer_side()))
  routes = junctions.joined(features.map(feature => feature.line()))
  landings = find_landings(features, routes)
  joints = pieces.joints(features)
  Atlas { title, features, routes, landings, joints, bounds, drawn_to }
}

// Two roads' routes share a point if a river ends where they cross, though that's no turning. So
// the roads that meet other lines are joined again without those.
fn find_landings(features: [Feature], routes: [List<Point>]) -> Set<(FeatureId, Point)> {
  var on_others = Set<Point>(), ids = List<FeatureId>()
  for id, feature in features {
    if not feature.kind.is_road() { on_others.extend(routes[id]) }
  }

  for id, feature in features {
    if feature.kind.is_road() and routes[id].any(point => on_others.has(point)) { ids.push(id) }
  }

  rejoined = junctions.joined(ids.map(id => features[id].line()))
  shared = simplify.repeated_points(rejoined.map(route => route[..]))
  var landings = Set<(FeatureId, Point)>()
  for at, id in ids {
    turnings = Set.of(rejoined[at].filter(point => shared.has(point)))
    for point in routes[id] {
      if on_others.has(point) and not turnings.has(point) { landings.add((id, point)) }
    }
  }

  landings
}

// Returns the cell width to compare with a kind's `drawn_to` and `named_to`. It stops growing
// before the last kinds drop away, so that a map of nothing but streets never goes blank.
pub fn Atlas.detail(self, scale: Scale) -> Int { min(scale.cell_width(), @drawn_to) }

pub fn Atlas.draws(self, feature: Feature, scale: Scale) -> Bool {
  @detail(scale) <= feature.kind.drawn_to
}
