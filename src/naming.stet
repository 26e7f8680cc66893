// Decides where each name goes. The most important feature chooses first, and a name that finds no
// room is left out.
import ./atlas { Atlas, Feature, FeatureId }
import ./course { Course }
import ./geometry { Point }
import ./labels { Label, Labels }
import ./scale { Cell, Scale }
import ./sheet { Shape }

// Lays out the names for the whole map at one scale. `lines` are the lines that are drawn, and
// `found` is the feature that was searched for.
pub fn lay_out(atlas: Atlas, scale: Scale, lines: [Shape], found: FeatureId?) -> Labels {
  claim if found is some(id) { is_pinned(result, id, atlas.features[id], scale) }
  claim all_fit(result, atlas.features, scale)

  var labels = Labels.new()
  if found is some(id) { pin(edit labels, id, atlas.features[id], scale) }

  site = Site.new(atlas, scale, lines, found)
  shapes = Map.of(lines, line => (line.id, line.points[..]))
  for id, feature in atlas.features {
    is_found = found == id
    is_named = feature.name_width > 0 and (is_found or atlas.detail(scale) <= feature.kind.named_to)
    match feature.kind.form {
      :point => if not is_found and atlas.draws(feature, scale) {
        site.name_place(edit labels, id, feature)
      }
      :area => if not is_found and is_named { site.name_area(edit labels, id, feature) }
      :line => if is_named and shapes.get(id) is some(points) {
        site.name_line(edit labels, id, feature, points)
      }
    }
  }

  labels
}

// A name's label is exactly as wide as the name, and a symbol's is the one cell where its feature
// is.
pub spec fn fits(label: Label, feature: Feature, scale: Scale) -> Bool {
  Cell { column, row } = scale.cell_of(feature.anchor)
  match label.part {
    :name => label.end - label.start == feature.name_width
    :symbol => label.row == row and label.start == column and label.end == column + 1
  }
}

pub spec fn all_fit(labels: Labels, features: [Feature], scale: Scale) -> Bool {
  every label: Label {
    not labels.has(label) or (label.id < features.size and fits(label, features[label.id], scale))
  }
}

// No label has gone, and each new one is this feature's and fits it.
spec fn only_adds(
  before: Labels,
  after: Labels,
  id: FeatureId,
  feature: Feature,
  scale: Scale,
) -> Bool {
  after.has_all(before) and every label: Label {
    not after.has(label) or before.has(label) or (label.id == id and fits(label, feature, scale))
  }
}

// The feature has a symbol in its anchor's cell, and room for its whole name centered above that.
pub spec fn is_pinned(labels: Labels, id: FeatureId, feature: Feature, scale: Scale) -> Bool {
  Cell { column, row } = scale.cell_of(feature.anchor)
  start = column - feature.name_width / 2
  labels.has(Label { id, part: :symbol, row, start: column, end: column + 1 })
    and (feature.name_width == 0 or labels.has(Label {
      id,
      part: :name,
      row: row - 1,
      start,
      end: start + feature.name_width,
    }))
}

// This goes first, so there's always room.
fn pin(edit labels: Labels, id: FeatureId, feature: Feature, scale: Scale) {
  Cell { column, row } = scale.cell_of(feature.anchor)
  _ = labels.add(Label { id, part: :symbol, row, start: column, end: column + 1 })
  if feature.name_width > 0 {
    Cell { column: start, row: above } = pinned_start(feature, scale)
    _ = labels.add(Label { id, part: :name, row: above, start, end: start + feature.name_width })
  }
}

// Returns where the searched name starts. A centered name fits the narrowest screen that it could.
pub fn pinned_start(feature: Feature, scale: Scale) -> Cell {
  Cell { column, row } = scale.cell_of(feature.anchor)
  Cell { column: column - feature.name_width / 2, row: row - 1 }
}

// What's known about the sheet before any name is on it.
type Site {
  scale: Scale,
  found: FeatureId?,
  // For each row, the sorted columns that a name should rather not cover. Lines are sampled along
  // their length and again at their bends and junctions, and a place is listed several times.
  busy_columns: Map<Int, List<Int>>,
  // The map's first column, and the first past it.
  left: Int,
  right: Int,
  // A line's name is repeated about this many metres apart.
  spacing: Int,
}

const place_weight = 8
const overhang_cost = 6
const spacing_in_cells = 64

// On a map with more road than these would cover, names and samples are further apart. So the time
// and memory that a sheet takes don't depend on how long its lines are.
const max_repeats = 200_000
const max_samples = 500_000

fn Site.new(atlas: Atlas, scale: Scale, lines: [Shape], found: FeatureId?) -> Site {
  courses = lines.map(line => Course.new(line.points))
  total_length = courses.sum(course => course.length())
  step = max(scale.cell_width(), total_length / max_samples)
  var busy_columns = Map<Int, List<Int>>()
  for at, course in courses {
    for point in lines[at].points { add_busy(edit busy_columns, scale.cell_of(point), 1) }
    for distance in 0..course.length() by step {
      add_busy(edit busy_columns, scale.cell_of(course.point_at(distance)), 1)
    }
  }

  for feature in atlas.features {
    if feature.kind.form is :point and atlas.draws(feature, scale) {
      add_busy(edit busy_columns, scale.cell_of(feature.anchor), place_weight)
    }
  }

  for _, edit columns in busy_columns { columns.sort() }
  paper = scale.cells_of(atlas.bounds)
  spacing = max(spacing_in_cells * scale.cell_width(), total_length / max_repeats)
  Site { scale, found, busy_columns, left: paper.left, right: paper.right(), spacing }
}

fn add_busy(edit busy_columns: Map<Int, List<Int>>, cell: Cell, weight: Size) {
  busy_columns.get_or_insert(cell.row, []).grow_by(weight, cell.column)
}

// A place with a name gets both its symbol and its name, or neither. But if what was searched for
// is in the way of its symbol, it can have just its name, so that finding a shop doesn't lose its
// town. At the closest scale it can whatever is in the way, since zooming in won't make room.
fn Site.name_place(self, edit labels: Labels, id: FeatureId, place: Feature) {
  claim only_adds(old labels, labels, id, place, @scale)

  Cell { column, row } = @scale.cell_of(place.anchor)
  in_the_way = labels.between(row, column - 1, column + 2)
  is_closest = @scale.level == 0
  if not is_closest and in_the_way.any(label => @found != label.id) { return }
  has_symbol = in_the_way.is_empty()
  width = place.name_width
  if width > 0 {
    starts = [
      Cell { column: column + 2, row },
      Cell { column: column - 1 - width, row },
      Cell { column: column - width / 2, row: row - 1 },
      Cell { column: column - width / 2, row: row + 1 },
      Cell { column: column + 1, row: row - 1 },
      Cell { column: column + 1, row: row + 1 },
      Cell { column: column - width, row: row - 1 },
      Cell { column: column - width, row: row + 1 },
    ]
    is_named = @add_name(edit labels, id, place, starts)
      or (is_closest and @squeeze_in_name(edit labels, id, place))
    if not is_named { return }
  }

  if not has_symbol { return }
  was_added = labels.add(Label { id, part: :symbol, row, start: column, end: column + 1 })
  if not was_added { panic("a name leaves room for its own symbol") }
}

// Tries every start next to the place's spot, and lets the name be just one blank from a symbol.
fn Site.squeeze_in_name(self, edit labels: Labels, id: FeatureId, place: Feature) -> Bool {
  claim only_adds(old labels, labels, id, place, @scale)

  Cell { column, row } = @scale.cell_of(place.anchor)
  width = place.name_width
  var starts: List<Cell> = [
    Cell { column: column + 2, row },
    Cell { column: column - 1 - width, row },
  ]
  for start in column - width..=column + 1 {
    starts.extend([Cell { column: start, row: row - 1 }, Cell { column: start, row: row + 1 }])
  }

  starts.retain(start => {
    end = start.column + width
    labels.has_room(start.row, start.column, end)
      and labels.between(start.row, start.column - 2, end + 2).all(label => label.part is :symbol)
  })

  @add_best(edit labels, id, place, starts)
}

// An area is named once it's at least half as wide as its name.
fn Site.name_area(self, edit labels: Labels, id: FeatureId, area: Feature) {
  claim only_adds(old labels, labels, id, area, @scale)

  cells = @scale.cells_of(area.bounds)
  if 2 * cells.columns < area.name_width { return }
  Cell { column, row } = @scale.cell_of(area.anchor)
  starts = [row, row - 1, row + 1]
    .filter(each => cells.top <= each < cells.bottom())
    .map(each => Cell { column: column - area.name_width / 2, row: each })
  _ = @add_name(edit labels, id, area, starts)
}

// How far from the middle of a stretch of line its name may slide, in twelfths of the stretch.
const slides = [0, -1, 1, -2, 2, -3, 3, -4, 4]

// A line is named once it's as long as its name, and then once in each stretch of it.
fn Site.name_line(self, edit labels: Labels, id: FeatureId, feature: Feature, points: [Point]) {
  claim only_adds(old labels, labels, id, feature, @scale)

  course = Course.new(points)
  if course.length() < feature.name_width * @scale.cell_width() { return }
  count = max(course.length() / @spacing, 1)
  stretch = course.length() / count
  for number in 0..count {
    if @found == id and number == count / 2 { continue }  // Its pin names this stretch.
    starts = slides.map(slide => {
      middle = @scale.cell_of(course.point_at(number * stretch + stretch * (6 + slide) / 12))
      Cell { column: middle.column - feature.name_width / 2, row: middle.row }
    })

    _ = @add_name(edit labels, id, feature, starts)
  }
}

// Adds a name at the best start that has two blank columns on each side, so that neighbors don't
// read as one name.
fn Site.add_name(
  self,
  edit labels: Labels,
  id: FeatureId,
  feature: Feature,
  starts: [Cell],
) -> Bool {
  claim only_adds(old labels, labels, id, feature, @scale)

  width = feature.name_width
  roomy =
    starts.filter(start => labels.has_room(start.row, start.column - 1, start.column + width + 1))
  @add_best(edit labels, id, feature, roomy)
}

// Adds a name at whichever start hides least, or the first of those that tie.
fn Site.add_best(
  self,
  edit labels: Labels,
  id: FeatureId,
  feature: Feature,
  starts: [Cell],
) -> Bool {
  claim only_adds(old labels, labels, id, feature, @scale)

  width = feature.name_width
  best = starts.min_by(start => @cost(start, width)) else return false
  labels.add(Label { id, part: :name, row: best.row, start: best.column, end: best.column + width })
}

fn Site.cost(self, start: Cell, width: Size) -> Int {
  end = start.column + width
  overhang = if start.column < @left or end > @right { overhang_cost } else { 0 }
  busy = @busy_columns.get(start.row) else return overhang
  hidden = busy.partition_point(column => column < end)
    - busy.partition_point(column => column < start.column)
  overhang + hidden
}
