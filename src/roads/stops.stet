// A sheet's roads, as the cells that they have points in, and the hops between those.
import graph { UnionFind }
import /src/atlas { Atlas, FeatureId }
import /src/geometry { Point }
import /src/looks
import /src/pieces { Bearing, End }
import /src/scale { Cell, Scale, Window }
import /src/sheet { Shape }
import /src/strokes { Arm, Pen, Staircase }
import ./vertices { Vertex, Vertices }

// One or more of a road's points in a row, which are all in one cell.
internal data Stop { road: FeatureId, pen: Pen, cell: Cell }

internal type StopId = index of Stops.all

// Goes along a road, in either direction, from one stop to the next.
internal data Hop { from: StopId, to: StopId }

internal fn Hop.after(from: StopId) -> Hop { Hop { from, to: StopId(Int(from) + 1) } }

internal fn Hop.reversed(self) -> Hop { Hop { from: @to, to: @from } }

internal type Stops {
  // Each road's are together and in order. Upper roads come first, as they do in the atlas.
  internal readonly all: List<Stop> = [],
  first_points: SideTable<StopId, Point> = SideTable.new(),
  // For each feature that's a road on this sheet, its first stop and its last.
  internal readonly ends: List<(StopId, StopId)?>,
}

// Returns the stops of the lines that are roads, and the points at which those may meet.
internal fn Stops.with_vertices(atlas: Atlas, scale: Scale, lines: [Shape]) -> (Stops, Vertices) {
  var stops = Stops { ends: List.filled(atlas.features.size, none) }, vertices = List<Vertex>()
  stops.all.reserve(2 * lines.size)
  stops.first_points.items.reserve(2 * lines.size)
  vertices.reserve(2 * lines.size)
  for Shape { id, points } in lines {
    kind = atlas.features[id].kind
    if not kind.is_road() { continue }
    (pen, first) = (looks.pen(kind), StopId(stops.all.size))
    for point in points {
      stops.go_on_to(Stop { road: id, pen, cell: scale.cell_of(point) }, point)
      if not atlas.landings.has((id, point)) { vertices.push(Vertex { stop: stops.last(), point }) }
    }

    stops.ends[id] = (first, stops.last())
  }

  (stops, Vertices.new(vertices))
}

fn Stops.go_on_to(edit self, stop: Stop, point: Point) {
  if @all.last() == stop { return }
  @all.push(stop)
  @first_points.push(point)
}

fn Stops.last(self) -> StopId { StopId(@all.size - 1) }

// Returns none if the sheet doesn't draw that road.
internal fn Stops.at_end(self, end: End) -> StopId? {
  (first, last) = try @ends[end.road]
  if end.is_last { last } else { first }
}

// Returns the road's next stop, or none at its last.
internal fn Stops.next(self, stop: StopId) -> read Stop? {
  next = try @all.get(Int(stop) + 1)
  if next.road == stop.road { next } else { none }
}

// Goes through every hop in both directions, from the top down.
internal fn Stops.each_hop(self, visit: fn(Hop)) {
  for from: StopId, _ in @all {
    if @next(from) is none { continue }
    visit(Hop.after(from))
    visit(Hop.after(from).reversed())
  }
}

internal fn Stops.span(self, hop: Hop) -> Window { Window.spanning(hop.from.cell, hop.to.cell) }

internal fn Stops.staircase(self, hop: Hop) -> Staircase {
  Staircase.new(hop.from.cell, hop.to.cell)
}

// Returns the arm by which a hop leaves one of its cells.
internal fn Stops.arm(self, hop: Hop, cell: Cell) -> Arm {
  strokes.arm_leaving(cell, hop.from.cell, hop.to.cell)
}

internal fn Stops.bearing(self, hop: Hop) -> Bearing {
  pieces.bearing(@first_points[hop.from], @first_points[hop.to])
}

// Numbers the sets that the stops are joined in, in order of their first stops. Returns each stop's
// number, and each set's first stop.
internal fn Stops.number_sets<I: Index>(
  self,
  take joined: UnionFind,
) -> (SideTable<StopId, I>, List<StopId>) {
  var numbers = SideTable<StopId, I>.with_size(@all.size, I(0)), firsts = List<StopId>()
  firsts.reserve(@all.size)
  for stop: StopId, _ in @all {
    first = StopId(joined.find(Int(stop)))
    numbers[stop] = if first == stop { I(firsts.size) } else { numbers[first] }
    if first == stop { firsts.push(stop) }
  }

  (numbers, firsts)
}
