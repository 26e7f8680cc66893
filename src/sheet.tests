import ./county/county
import ./helpers/generated { Sketch, crowded_atlas }
import ./helpers/plane { is_within }
import ./kinds { Kind }

// Returns the shape of a map's only feature.
fn only_shape(kind: Kind, points: [Point], scale: Scale) -> List<Point> {
  sheet = Sheet.new(Atlas.new("", [Feature.new(kind, "", points)]), scale)
  (sheet.lines + sheet.areas)[0].points
}

test "a line or an outline loses a bend of under three quarters of a cell, and keeps a larger one" {
  kind = each(Kind.all.filter(kind => kind.form is not :point))
  for level in 0..=32 {
    scale = Scale { level }
    side = 8 * scale.cell_width()
    corners = [(0, 0), (side, 0), (side, side), (0, side)].map(((x, y)) => Point { x, y })
    just_under = (3 * scale.cell_width() - 1) / 4
    just_over = 3 * scale.cell_width() / 4 + 1
    small = corners[..1] + [Point { x: side / 2, y: just_under }] + corners[1..]
    large = corners[..1] + [Point { x: side / 2, y: just_over }] + corners[1..]
    expect only_shape(kind, small, scale) == corners
    expect only_shape(kind, large, scale) == large
  }
}

// Every point of the map is within three quarters of a cell of its feature's shape.
fn expect_close_shapes(atlas: Atlas, sheet: Sheet) {
  for shape in sheet.lines + sheet.areas {
    points = atlas.features[shape.id].points
    expect shape.points.all(point => points.has(point) or atlas.routes[shape.id].has(point))
    expect points.all(point => is_within(point, shape.points, 3 * sheet.scale.cell_width()))
  }
}

test "no shape strays on a crowded map" (first: Sketch, rest: List<Sketch>, level: u8) {
  atlas = crowded_atlas(first, rest)
  expect_close_shapes(atlas, Sheet.new(atlas, Scale { level: level % 12 }))
}

test "a loop that ends on itself, or a metre off, stays closed at every scale" {
  gap = each(0, 1)
  points = [(0, 0), (500, 40), (1_500, 40), (2_000, 0), (900, 900), (900, 40 + gap)].map(
    ((x, y)) => Point { x, y }
  )
  line = each(points, points.reversed())
  for level in 0..=32 {
    shape = only_shape(:road, line, Scale { level })
    expect shape.count(point => point == Point { x: 900, y: 40 }) == 2
  }
}

// Returns twice the size of an outline that doesn't cross itself.
fn doubled_size(outline: [Point]) -> Int {
  var sum = 0
  for at, from in outline {
    to = outline[(at + 1) % outline.size]
    sum += from.x * to.y - to.x * from.y
  }

  sum.abs()
}

test "an area keeps three quarters of its size at every scale, however narrow it is" (
  widths: [(u8, u8); 6],
  step: u8,
  start: u8,
) {
  north = List.filled_by(6, at => Point { x: at * (Int(step) + 1), y: widths[at].0 })
  south = List.filled_by(6, at => Point { x: at * (Int(step) + 1), y: -Int(widths[at].1) })
  shore = north + south.reversed()
  outline = shore[start % 12..] + shore[..start % 12]
  for level in 0..=16 {
    expect 4 * doubled_size(only_shape(:water, outline, Scale { level }))
      >= 3 * doubled_size(outline)
  }
}

test "the county's sea and its main river lose points as I zoom out, and don't stray" {
  atlas = county.make_up(1)
  kind: Kind = each(:water, :river)
  id = atlas.features.find_where(feature => feature.kind == kind) else panic("it has every kind")
  var before = atlas.features[id].points.size
  for level in [7, 10, 13, 16] {
    sheet = Sheet.new(atlas, Scale { level })
    shape =
      (sheet.lines + sheet.areas).first_where(shape => shape.id == id) else panic("it's drawn")
    expect shape.points.size < before
    expect_close_shapes(atlas, sheet)
    before = shape.points.size
  }
}

test "roads drop away from the most minor up, and none comes back further out" {
  kinds: [Kind; 5] = [:city, :motorway, :highway, :road, :street]
  points = [Point { x: 0, y: 0 }, Point { x: 9_000, y: 0 }]
  atlas =
    Atlas.new("", kinds.map(kind => Feature.new(kind, "", copy points[..kind.form.min_points])))
  var stages = List.filled_by(33, level => {
    Sheet.new(atlas, Scale { level }).lines.map(line => atlas.features[line.id].kind)
  })

  stages.dedup()
  expect stages == [5, 4, 3, 2, 1].map(end => copy kinds[1..end])
}
