// The stops that junctions join within a cell are one knot. A stop with none is a knot by itself.
import graph { UnionFind }
import /src/strokes { Stroke }
import ./groups { Groups }
import ./stops { Hop, StopId, Stops }
import ./vertices { Vertices }

// `top` is its first stop, which is its upper road's. Its stroke has an arm for every hop.
data Knot { top: StopId, stroke: Stroke }

internal type KnotId = index of Knots.all

internal type Knots {
  all: List<Knot>,
  by_stop: SideTable<StopId, KnotId>,
  hops: Groups<KnotId, Hop>,
}

internal fn Knots.new(stops: Stops, vertices: Vertices) -> Knots {
  var joined = UnionFind.new()
  vertices.each_junction((_, one, other) => _ = joined.union(Int(one), Int(other)))
  (by_stop, tops) = stops.number_sets<KnotId>(joined)

  var all = tops.map(top => Knot { top, stroke: Stroke { pen: stops.all[top].pen } })
  var leaving = List<(KnotId, Hop)>()
  leaving.reserve(2 * stops.all.size)
  stops.each_hop(hop => {
    (knot, from) = (by_stop[hop.from], stops.all[hop.from])
    all[Int(knot)].stroke.add_arm(stops.arm(hop, from.cell), from.pen.weight)
    leaving.push((knot, hop))
  })

  Knots { hops: Groups.new(all.size, leaving), all, by_stop }
}

internal fn Knots.of(self, stop: StopId) -> KnotId { @by_stop[stop] }

// Returns a knot's stroke for its top stop, and none for its others.
internal fn Knots.stroke_at_top(self, stop: StopId) -> Stroke? {
  knot = @all[@by_stop[stop]]
  if knot.top == stop { knot.stroke } else { none }
}

// Returns all the hops that leave a stop's knot, from the top down.
internal fn Knots.hops_from(self, stop: StopId) -> [Hop] { @hops.at(@by_stop[stop]) }

// Returns how many stops each knot has.
internal fn Knots.sizes(self) -> SideTable<KnotId, u32> {
  var sizes = SideTable<KnotId, u32>.filled(@all, 0)
  for knot in @by_stop.items { sizes[knot] += 1 }
  sizes
}
