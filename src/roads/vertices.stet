// Finds the points of junctions, and which stops have each.
import /src/geometry { Point }
import ./stops { StopId, Stops }

// One of a road's points, at the stop that it's in.
internal data Vertex { stop: StopId, point: Point }

// A point goes by the first vertex that has it.
internal type PointId = index of Vertices.all

internal type Vertices {
  all: List<Vertex>,      // road by road, and in order along each
  points: List<PointId>,  // one for each vertex
}

internal fn Vertices.new(take all: List<Vertex>) -> Vertices {
  var seen = Map<Point, PointId>()
  seen.reserve(all.size)
  points = List.filled_by(all.size, at => seen.get_or_insert(all[at].point, PointId(at)))
  Vertices { all, points }
}

// Goes through each point that a stop shares with an earlier one, and gives both stops.
internal fn Vertices.each_junction(self, visit: fn(PointId, StopId, StopId)) {
  for at, vertex in @all {
    first = @all[@points[at]].stop
    if first != vertex.stop { visit(@points[at], first, vertex.stop) }
  }
}

// Goes through each vertex whose point is a junction.
internal fn Vertices.each_at_junction(self, visit: fn(PointId, StopId)) {
  var is_junction = SideTable<PointId, Bool>.filled(@all, false)
  @each_junction((point, _, _) => is_junction[point] = true)
  for at, vertex in @all {
    if is_junction[@points[at]] { visit(@points[at], vertex.stop) }
  }
}

// A road that ends a metre from its junction steps there and back, which may be into the next
// cell. So this goes through both points of each step of 1 m, and gives the stop at its other end.
internal fn Vertices.each_step(self, stops: Stops, visit: fn(PointId, StopId)) {
  for at in 1..@all.size {
    (from, to) = (@all[at - 1], @all[at])
    if from.point.squared_distance(to.point) != 1 { continue }
    if stops.all[from.stop].road != stops.all[to.stop].road { continue }
    visit(@points[at - 1], to.stop)
    visit(@points[at], from.stop)
  }
}
