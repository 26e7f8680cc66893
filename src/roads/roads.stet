// How a sheet's roads pass through its cells, which is what tells a bridge from a turning.
part bridges, forks

import graph { Graph, UnionFind }
import /src/atlas { Atlas, FeatureId }
import /src/geometry { Point }
import /src/looks
import /src/pieces { Bearing, End, Joint }
import /src/scale { Cell, Scale, Window }
import /src/sheet { Shape }
import /src/strokes { Arm, Pen, Staircase, Stroke, Strokes }

// One or more of a road's points in a row, which are all in one cell.
data Stop { road: FeatureId, pen: Pen, cell: Cell }

// A position in `Roads.stops`. A large map zooms faster for its being this small.
type StopId = u32

// The stops that junctions join within a cell are one knot. A stop with none is a knot by itself.
// Each has the number of its first stop.
type Knot = StopId

// The stops where a road goes on from one piece to the next are one strand. Any other stop is a
// strand by itself. Each has the number of its first stop.
type Strand = StopId

// Goes along a road, in either direction, from one stop to the next.
data Hop { from: StopId, to: StopId }

fn Hop.new(from: Size, to: Size) -> Hop { Hop { from: u32(from), to: u32(to) } }

fn Hop.reversed(self) -> Hop { Hop.new(@to, @from) }

// A `Graph` lists hops by these numbers.
fn Hop.number(self) -> Size {
  2 * Int(@from) + if @to > @from { 1 } else { 0 }
}

fn Hop.numbered(number: Size) -> Hop { Hop.new(number / 2, number / 2 + 2 * (number % 2) - 1) }

pub type Roads {
  // Each road's are together and in order. Upper roads come first, as they do in the atlas.
  stops: List<Stop>,
  points: List<Point>,    // the first of each stop
  knots: List<Knot>,      // one for each stop
  strokes: List<Stroke>,  // one for each knot
  // For each stop, whether its road is one straight line with no junction.
  is_lone: List<Bool>,
  knot_hops: Graph,       // for each knot, all the hops that leave it
  strands: List<Strand>,  // one for each stop
  // For each strand, the two hops that leave it, or fewer at a road's end.
  strand_hops: List<[Hop?; 2]>,
  // For each strand, the numbers of its junctions' points, in order. Two roads may be in one knot
  // by way of a third, and only have a junction of their own if they share a point.
  strand_points: Graph,
}

// Points are numbered as they're first seen.
data Seen { number: u32, first_stop: StopId }

pub fn Roads.new(atlas: Atlas, scale: Scale, lines: [Shape]) -> Roads {
  var stops = List<Stop>(), points = List<Point>(), joined = UnionFind.new()
  var seen = Map<Point, Seen>(), visits = List<(Int, Int)>()
  var end_stops: List<(StopId, StopId)?> = List.filled(atlas.features.size, none)
  stops.reserve(2 * lines.size)
  points.reserve(2 * lines.size)
  seen.reserve(2 * lines.size)
  for line in lines {
    :line(pen) = looks.look(atlas.features[line.id].kind) else panic("a line's kind has a pen")
    if pen.layer is not :roads { continue }
    first = stops.size
    var previous: (Point, Int, Int)? = none
    for point in line.points {
      stop = Stop { road: line.id, pen, cell: scale.cell_of(point) }
      if stops.last() != stop {
        stops.push(stop)
        points.push(point)
      }

      if atlas.landings.has((line.id, point)) { continue }
      at = stops.size - 1
      Seen { number, first_stop } =
        seen.get_or_insert(point, Seen { number: u32(seen.size), first_stop: u32(at) })
      if first_stop != at {
        _ = joined.union(at, first_stop)
        visits.extend([(number, first_stop), (number, at)])
      }

      // A road that ends a metre from its junction steps there and back, which may be into the next
      // cell. The junction counts for both stops.
      if previous is some((before, before_number, before_at))
          and before.squared_distance(point) == 1 {
        visits.extend([(before_number, at), (number, before_at)])
      }

      previous = (point, number, at)
    }

    end_stops[line.id] = (u32(first), u32(stops.size - 1))
  }

  knots = List.filled_by(stops.size, at => u32(joined.find(at)))
  strands = find_strands(stops.size, atlas.joints, end_stops)
  for edit visit in visits { visit.1 = strands[visit.1] }
  Roads {
    strokes: knot_strokes(stops, knots),
    is_lone: find_lone(knots, end_stops),
    knot_hops: knot_hops(stops, knots),
    strand_hops: strand_hops(stops, strands),
    strand_points: graph_of(max(seen.size, stops.size), visits).reversed(),
    stops,
    points,
    knots,
    strands,
  }
}

// Goes through every hop in both directions, from the top down.
fn each_hop(stops: [Stop], visit: fn(Hop)) {
  for to in 1..stops.size {
    if stops[to - 1].road != stops[to].road { continue }
    visit(Hop.new(to - 1, to))
    visit(Hop.new(to, to - 1))
  }
}

fn knot_strokes(stops: [Stop], knots: [Knot]) -> List<Stroke> {
  var drawn = stops.map(stop => Stroke { pen: stop.pen })
  each_hop(stops, hop => {
    Stop { pen, cell, .. } = stops[hop.from]
    drawn[knots[hop.from]].add_arm(strokes.arm_leaving(cell, cell, stops[hop.to].cell), pen.weight)
  })

  drawn
}

fn knot_hops(stops: [Stop], knots: [Knot]) -> Graph {
  var edges = List<(Int, Int)>()
  edges.reserve(2 * stops.size)
  each_hop(stops, hop => edges.push((knots[hop.from], hop.number())))
  graph_of(2 * stops.size, edges)
}

fn strand_hops(stops: [Stop], strands: [Strand]) -> List<[Hop?; 2]> {
  var hops: List<[Hop?; 2]> = List.filled(stops.size, [none; 2])
  each_hop(stops, hop => {
    edit leaving = hops[strands[hop.from]]
    leaving = [hop, leaving[0]]
  })

  hops
}

fn find_lone(knots: [Knot], end_stops: [(StopId, StopId)?]) -> List<Bool> {
  var sizes = List.filled(knots.size, u32(0)), is_lone = List.filled(knots.size, false)
  for knot in knots { sizes[knot] += 1 }
  for ends in end_stops {
    if ends is some((first, last))
        and last <= first + 1
        and sizes[first] == 1
        and sizes[last] == 1 {
      (is_lone[first], is_lone[last]) = (true, true)
    }
  }

  is_lone
}

// `end_stops` has the first and last stop of each road that's drawn.
fn find_strands(count: Size, joints: [Joint], end_stops: [(StopId, StopId)?]) -> List<Strand> {
  var joined = UnionFind.new()
  for (one, other) in joints {
    (some(a), some(b)) = (stop_at(one, end_stops), stop_at(other, end_stops)) else continue
    _ = joined.union(a, b)
  }

  List.filled_by(count, at => u32(joined.find(at)))
}

fn stop_at(end: End, end_stops: [(StopId, StopId)?]) -> StopId? {
  (first, last) = try end_stops[end.road]
  if end.is_last { last } else { first }
}

fn graph_of(size: Size, edges: [(Int, Int)]) -> Graph {
  Graph.from_edges(size, edges) else panic("a map has far fewer than 2^30 points")
}

fn Roads.span(self, hop: Hop) -> Window {
  Window.spanning(@stops[hop.from].cell, @stops[hop.to].cell)
}

fn Roads.road(self, hop: Hop) -> FeatureId { @stops[hop.to].road }

// Returns the arm by which a hop leaves one of its cells.
fn Roads.arm(self, hop: Hop, cell: Cell) -> Arm {
  strokes.arm_leaving(cell, @stops[hop.from].cell, @stops[hop.to].cell)
}
