// How a sheet's roads pass through its cells, which is what tells a bridge from a turning.
part bridges, forks

import /src/atlas { Atlas, FeatureId }
import /src/pieces
import /src/scale { Cell, Scale, Window }
import /src/sheet { Shape }
import /src/strokes { Staircase, Stroke, Strokes }
import ./knots { Knots }
import ./stops { Hop, StopId, Stops }
import ./strands { Strands }

pub type Roads {
  stops: Stops,
  knots: Knots,
  strands: Strands,
  // Whether each stop's road is one straight line with no junction. It's only kept for speed.
  is_lone: SideTable<StopId, Bool>,
}

pub fn Roads.new(atlas: Atlas, scale: Scale, lines: [Shape]) -> Roads {
  (stops, vertices) = Stops.with_vertices(atlas, scale, lines)
  knots = Knots.new(stops, vertices)
  strands = Strands.new(stops, vertices, atlas.joints)
  Roads { is_lone: find_lone(stops, knots), stops, knots, strands }
}

fn find_lone(stops: Stops, knots: Knots) -> SideTable<StopId, Bool> {
  sizes = knots.sizes()
  var is_lone = SideTable<StopId, Bool>.filled(stops.all, false)
  for ends in stops.ends {
    (first, last) = ends else continue
    is_straight = Int(last) <= Int(first) + 1
    if is_straight and sizes[knots.of(first)] == 1 and sizes[knots.of(last)] == 1 {
      (is_lone[first], is_lone[last]) = (true, true)
    }
  }

  is_lone
}

// A road in one cell. Either it stops there, as the top of a knot and along with the rest of that,
// or it goes through, on the hop after its stop.
data Passage { stop: StopId, is_through: Bool, is_lone: Bool, stroke: Stroke }

// Goes through the others that could be drawn joined to this one. A lone road never is, and leaving
// those out saves following each of them, on a map with thousands of bridges.
fn Passage.each_joinable(self, others: [Passage], visit: fn(Passage)) {
  if @is_lone { return }
  for other in others {
    if not other.is_lone { visit(other) }
  }
}

// Returns each cell's passages, from the top down.
fn Roads.passages_in(self, window: Window) -> List<List<Passage>> {
  var passages = List.filled(window.columns * window.rows, List<Passage>())
  for id: StopId, stop in @stops.all {
    if window.position(stop.cell) is some(position) and @knots.stroke_at_top(id) is some(stroke) {
      // Roads that never leave their cell can't show under another, or lead to a junction.
      if passages[position].is_empty() or stroke.arm_count() > 0 {
        passages[position].push(@passage(id, stroke, is_through: false))
      }
    }

    end = @stops.next(id)?.cell else continue
    if window.has_to_one_side(stop.cell, end) { continue }
    has_cells_between = (end.column - stop.cell.column).abs() + (end.row - stop.cell.row).abs() > 1
    if not has_cells_between { continue }
    Staircase.new(stop.cell, end).each_stroke_in(window, stop.pen, (cell, stroke) => {
      if cell == stop.cell or cell == end { return }
      position = window.position(cell) else panic("it's in the window")
      passages[position].push(@passage(id, stroke, is_through: true))
    })
  }

  passages
}

fn Roads.passage(self, stop: StopId, stroke: Stroke, is_through: Bool) -> Passage {
  Passage { stop, is_through, is_lone: @is_lone[stop], stroke }
}

// Tries each hop by which a passage leaves its cell, even one that's under another.
fn Roads.any_hop(self, passage: Passage, is_sought: fn(Hop) -> Bool) -> Bool {
  if not passage.is_through {
    return @knots.hops_from(passage.stop).any(hop => is_sought(hop))
  }

  hop = Hop.after(passage.stop)
  is_sought(hop) or is_sought(hop.reversed())
}

fn Roads.upper_road(self, passage: Passage) -> FeatureId { passage.stop.road }

fn Roads.share_road(self, lower: Passage, upper: Passage) -> Bool {
  if lower.is_through { return @has_road(upper, lower.stop.road) }
  @any_hop(lower, hop => @has_road(upper, hop.to.road))
}

fn Roads.has_road(self, passage: Passage, road: FeatureId) -> Bool {
  if passage.is_through { return passage.stop.road == road }
  hops = @knots.hops_from(passage.stop)
  hops.get(hops.partition_point(hop => hop.to.road < road)) is some(first) and first.to.road == road
}

// Returns whether a passage is a junction by itself, since it has three arms or two roads.
fn Roads.is_plain_junction(self, passage: Passage) -> Bool {
  if passage.is_through { return false }
  hops = @knots.hops_from(passage.stop)
  passage.stroke.arm_count() > 2 or hops.any(hop => hop.to.road != hops[0].to.road)
}
