// The stops where a road goes on from one piece to the next are one strand. Any other stop is a
// strand by itself. So a road that's followed by its strands is the same however it was cut.
import graph { UnionFind }
import /src/pieces { Joint }
import ./groups { Groups }
import ./stops { Hop, StopId, Stops }
import ./vertices { PointId, Vertices }

// It has the two hops that leave it, or fewer at a road's end.
data Strand { hops: [Hop?; 2] = [none; 2] }

type StrandId = index of Strands.all

internal type Strands {
  all: List<Strand>,
  by_stop: SideTable<StopId, StrandId>,
  // The points of each one's junctions, in order.
  points: Groups<StrandId, PointId>,
}

internal fn Strands.new(stops: Stops, vertices: Vertices, joints: [Joint]) -> Strands {
  var joined = UnionFind.new()
  for (one, other) in joints {
    (some(a), some(b)) = (stops.at_end(one), stops.at_end(other)) else continue
    _ = joined.union(Int(a), Int(b))
  }

  (by_stop, firsts) = stops.number_sets<StrandId>(joined)
  var all = List.filled(firsts.size, Strand {})
  stops.each_hop(hop => {
    edit strand = all[Int(by_stop[hop.from])]
    strand.hops = [hop, strand.hops[0]]
  })

  var points = Groups.new(all.size, junction_points(stops, vertices, by_stop))
  points.sort_each()
  Strands { all, by_stop, points }
}

// A junction that a road steps to counts for the stops at both ends of that step.
fn junction_points(
  stops: Stops,
  vertices: Vertices,
  by_stop: SideTable<StopId, StrandId>,
) -> List<(StrandId, PointId)> {
  var found = List<(StrandId, PointId)>()
  vertices.each_at_junction((point, stop) => found.push((by_stop[stop], point)))
  vertices.each_step(stops, (point, stop) => found.push((by_stop[stop], point)))
  found
}

// Returns the next hop in the same direction, which may be on the road's next piece.
internal fn Strands.onward(self, hop: Hop) -> Hop? {
  leaving = @all[@by_stop[hop.to]].hops
  if leaving[0] == hop.reversed() { leaving[1] } else { leaving[0] }
}

// Returns whether two stops are one strand, or their strands share a point. Two roads may be in one
// knot by way of a third, and only have a junction of their own if this holds.
internal fn Strands.meet(self, one: StopId, other: StopId) -> Bool {
  if @by_stop[one] == @by_stop[other] { return true }
  (a, b) = (@points.at(@by_stop[one]), @points.at(@by_stop[other]))
  (few, many) = if a.size < b.size { (a, b) } else { (b, a) }
  few.any(point => many.get(many.partition_point(each => each < point)) == point)
}
