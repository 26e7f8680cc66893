// How a sheet's roads pass through its cells, which is what tells a bridge from a turning. A cell
// shows its upper road, and only those others that are joined to that one there.
import graph { Graph, UnionFind }
import ./atlas { Atlas, FeatureId }
import ./geometry { Point }
import ./looks
import ./pieces { Bearing, End, Joint }
import ./scale { Cell, Scale, Window }
import ./sheet { Shape }
import ./strokes { Arm, Pen, Staircase, Stroke, Strokes }

// One or more of a road's points in a row, which are all in one cell.
data Stop { road: FeatureId, pen: Pen, cell: Cell }

// A position in `Roads.stops`. A large map zooms faster for its being this small.
type StopId = u32

// The stops that junctions join within a cell are one knot. A stop with none is a knot by itself.
// Each has the number of its first stop.
type Knot = StopId

// The stops where a road goes on from one piece to the next are one strand. Any other stop is a
// strand by itself. Each has the number of its first stop.
type Strand = StopId

// Goes along a road, in either direction, from one stop to the next.
data Hop { from: StopId, to: StopId }

fn Hop.new(from: Size, to: Size) -> Hop { Hop { from: u32(from), to: u32(to) } }

fn Hop.reversed(self) -> Hop { Hop.new(@to, @from) }

// A `Graph` lists hops by these numbers.
fn Hop.number(self) -> Size {
  2 * Int(@from) + if @to > @from { 1 } else { 0 }
}

fn Hop.numbered(number: Size) -> Hop { Hop.new(number / 2, number / 2 + 2 * (number % 2) - 1) }

// Roads either stop in a cell, as the knot `at`, or one goes through it from that stop to the next.
data Passage { at: StopId, is_through: Bool, is_lone: Bool, stroke: Stroke }

// Passages that are drawn joined in a cell, with the top one first.
data Drawing { passages: List<Passage>, stroke: Stroke }

// The pairs of a lower and an upper hop that have been followed, and led to no junction. None is
// worth following again, and two rings of road would go round for ever.
type Tried = Set<(Hop, Hop)>

pub type Roads {
  // Each road's are together and in order. Upper roads come first, as they do in the atlas.
  stops: List<Stop>,
  points: List<Point>,    // the first of each stop
  knots: List<Knot>,      // one for each stop
  strokes: List<Stroke>,  // one for each knot
  // For each stop, whether its road is one straight line with no junction.
  is_lone: List<Bool>,
  knot_hops: Graph,       // for each knot, all the hops that leave it
  strands: List<Strand>,  // one for each stop
  // For each strand, the two hops that leave it, or fewer at a road's end.
  strand_hops: List<[Hop?; 2]>,
  // For each strand, the numbers of its junctions' points, in order. Two roads may be in one knot
  // by way of a third, and only have a junction of their own if they share a point.
  strand_points: Graph,
}

// Points are numbered as they're first seen.
data Seen { number: u32, first_stop: StopId }

pub fn Roads.new(atlas: Atlas, scale: Scale, lines: [Shape]) -> Roads {
  var stops = List<Stop>(), points = List<Point>(), joined = UnionFind.new()
  var seen = Map<Point, Seen>(), visits = List<(Int, Int)>()
  var end_stops: List<(StopId, StopId)?> = List.filled(atlas.features.size, none)
  stops.reserve(2 * lines.size)
  points.reserve(2 * lines.size)
  seen.reserve(2 * lines.size)
  for line in lines {
    :line(pen) = looks.look(atlas.features[line.id].kind) else panic("a line's kind has a pen")
    if pen.layer is not :roads { continue }
    first = stops.size
    var previous: (Point, Int, Int)? = none
    for point in line.points {
      stop = Stop { road: line.id, pen, cell: scale.cell_of(point) }
      if stops.last() != stop {
        stops.push(stop)
        points.push(point)
      }

      if atlas.landings.has((line.id, point)) { continue }
      at = stops.size - 1
      Seen { number, first_stop } =
        seen.get_or_insert(point, Seen { number: u32(seen.size), first_stop: u32(at) })
      if first_stop != at {
        _ = joined.union(at, first_stop)
        visits.extend([(number, first_stop), (number, at)])
      }

      // A road that ends a metre from its junction steps there and back, which may be into the next
      // cell. The junction counts for both stops.
      if previous is some((before, before_number, before_at))
          and before.squared_distance(point) == 1 {
        visits.extend([(before_number, at), (number, before_at)])
      }

      previous = (point, number, at)
    }

    end_stops[line.id] = (u32(first), u32(stops.size - 1))
  }

  knots = List.filled_by(stops.size, at => u32(joined.find(at)))
  strands = find_strands(stops.size, atlas.joints, end_stops)
  for edit visit in visits { visit.1 = strands[visit.1] }
  Roads {
    strokes: knot_strokes(stops, knots),
    is_lone: find_lone(knots, end_stops),
    knot_hops: knot_hops(stops, knots),
    strand_hops: strand_hops(stops, strands),
    strand_points: graph_of(max(seen.size, stops.size), visits).reversed(),
    stops,
    points,
    knots,
    strands,
  }
}

// Goes through every hop in both directions, from the top down.
fn each_hop(stops: [Stop], visit: fn(Hop)) {
  for to in 1..stops.size {
    if stops[to - 1].road != stops[to].road { continue }
    visit(Hop.new(to - 1, to))
    visit(Hop.new(to, to - 1))
  }
}

fn knot_strokes(stops: [Stop], knots: [Knot]) -> List<Stroke> {
  var drawn = stops.map(stop => Stroke { pen: stop.pen })
  each_hop(stops, hop => {
    Stop { pen, cell, .. } = stops[hop.from]
    drawn[knots[hop.from]].add_arm(strokes.arm_leaving(cell, cell, stops[hop.to].cell), pen.weight)
  })

  drawn
}

fn knot_hops(stops: [Stop], knots: [Knot]) -> Graph {
  var edges = List<(Int, Int)>()
  edges.reserve(2 * stops.size)
  each_hop(stops, hop => edges.push((knots[hop.from], hop.number())))
  graph_of(2 * stops.size, edges)
}

fn strand_hops(stops: [Stop], strands: [Strand]) -> List<[Hop?; 2]> {
  var hops: List<[Hop?; 2]> = List.filled(stops.size, [none; 2])
  each_hop(stops, hop => {
    edit leaving = hops[strands[hop.from]]
    leaving = [hop, leaving[0]]
  })

  hops
}

fn find_lone(knots: [Knot], end_stops: [(StopId, StopId)?]) -> List<Bool> {
  var sizes = List.filled(knots.size, u32(0)), is_lone = List.filled(knots.size, false)
  for knot in knots { sizes[knot] += 1 }
  for ends in end_stops {
    if ends is some((first, last))
        and last <= first + 1
        and sizes[first] == 1
        and sizes[last] == 1 {
      (is_lone[first], is_lone[last]) = (true, true)
    }
  }

  is_lone
}

// `end_stops` has the first and last stop of each road that's drawn.
fn find_strands(count: Size, joints: [Joint], end_stops: [(StopId, StopId)?]) -> List<Strand> {
  var joined = UnionFind.new()
  for (one, other) in joints {
    (some(a), some(b)) = (stop_at(one, end_stops), stop_at(other, end_stops)) else continue
    _ = joined.union(a, b)
  }

  List.filled_by(count, at => u32(joined.find(at)))
}

fn stop_at(end: End, end_stops: [(StopId, StopId)?]) -> StopId? {
  (first, last) = try end_stops[end.road]
  if end.is_last { last } else { first }
}

fn graph_of(size: Size, edges: [(Int, Int)]) -> Graph {
  Graph.from_edges(size, edges) else panic("a map has far fewer than 2^30 points")
}

pub fn Roads.draw(self, edit drawn: Strokes) {
  var tried: Tried = Set()
  for position, passages in @passages_in(drawn.window) {
    if passages.is_empty() { continue }
    cell = drawn.window.cell_at(position)
    drawn.add(cell, @stroke_in(cell, passages, edit tried))
  }
}

// Returns each cell's passages, from the top down.
fn Roads.passages_in(self, window: Window) -> List<List<Passage>> {
  var passages = List.filled(window.columns * window.rows, List<Passage>())
  for at, stop in @stops {
    is_lone = @is_lone[at]
    if window.position(stop.cell) is some(position) and @knots[at] == at {
      passages[position].push(Passage {
        at: u32(at),
        is_through: false,
        is_lone,
        stroke: @strokes[at],
      })
    }

    next = @stops.get(at + 1) else break
    if next.road != stop.road or not window.overlaps(Window.spanning(stop.cell, next.cell)) {
      continue
    }

    Staircase.new(stop.cell, next.cell).each_stroke_in(window, stop.pen, (cell, stroke) => {
      if cell == stop.cell or cell == next.cell { return }
      position = window.position(cell) else panic("it's in the window")
      passages[position].push(Passage { at: u32(at), is_through: true, is_lone, stroke })
    })
  }

  passages
}

// A road that only ends in a cell is no bridge for a junction to be under, and would leave that
// junction's roads apart. So it gives way, unless it would then seem to be one of them, or
// the junction is under a road that does go through.
fn Roads.stroke_in(self, cell: Cell, passages: [Passage], edit tried: Tried) -> Stroke {
  top = @drawing(cell, passages[0], passages[1..], edit tried).stroke
  if top.arm_count() > 1 { return top }
  var dead_ends = top
  for at in 1..passages.size {
    own = passages[at].stroke
    if own.arm_count() <= 1 and dead_ends.joined(own) == dead_ends { continue }
    next = @drawing(cell, passages[at], passages[at + 1..], edit tried)
    stroke = next.stroke
    if stroke.arm_count() > 1 {
      return if @is_junction(next) and not stroke.shares_arm(dead_ends) { stroke } else { top }
    }

    dead_ends = dead_ends.joined(stroke)
  }

  top
}

// A junction with a road that's shown is drawn, even if it's with a later part of that road.
fn Roads.drawing(self, cell: Cell, top: Passage, lower: [Passage], edit tried: Tried) -> Drawing {
  if top.is_lone { return Drawing { passages: [top], stroke: top.stroke } }
  var whole = @with_forks(cell, top, lower, edit tried), done = 0
  while whole.stroke.arm_count() < 4 and whole.passages.get(done) is some(upper) {
    done += 1
    var parts = lower.filter(passage => not passage.is_lone and @share_road(passage, upper))
    if parts.is_empty() { continue }
    others = lower.filter(passage => @stops[passage.at].road != @stops[upper.at].road)

    // Where a road is heaped on itself, its plain junctions soon leave no arm to add.
    parts.sort_by(part => not @is_plain_junction(part))
    for part in parts {
      if whole.stroke.arm_count() == 4 { return whole }
      later = @with_forks(cell, part, others, edit tried)
      stroke = whole.stroke.joined(later.stroke)
      if stroke != whole.stroke and @is_junction(later) {
        whole = Drawing { passages: whole.passages + later.passages, stroke }
      }
    }
  }

  whole
}

// Draws a passage with the others that part from it in this cell, or from those in turn.
fn Roads.with_forks(
  self,
  cell: Cell,
  top: Passage,
  others: [Passage],
  edit tried: Tried,
) -> Drawing {
  var passages: List<Passage> = [top], stroke = top.stroke, done = 0
  while passages.get(done) is some(upper) {
    done += 1
    for lower in others {
      if lower.is_lone { continue }
      joined = stroke.joined(lower.stroke)
      if joined != stroke and @parts_from(cell, lower, upper, edit tried) {
        passages.push(lower)
        stroke = joined
      }
    }
  }

  Drawing { passages, stroke }
}

// Roads that leave a junction at a narrow angle go through the same cells for a while, so the
// turning can only be shown where they part. Until then, what joins the lower one passes under.
fn Roads.parts_from(self, cell: Cell, lower: Passage, upper: Passage, edit tried: Tried) -> Bool {
  @any_hop(lower, back => {
    @may_part(cell, back, lower, upper)
      and @any_hop(upper, other => @run_to_junction(back, other, edit tried))
  })
}

// A road doesn't part from the upper one in a cell where it goes on under it. Nor does it where it
// ends on roads that leave by more than one other side, since those may be crossing under a bridge.
fn Roads.may_part(self, cell: Cell, back: Hop, lower: Passage, upper: Passage) -> Bool {
  if lower.is_through { return true }
  if @onward(back.reversed()) is some(next) and @stops[next.from].cell == cell {
    arm = @arm(next, cell)
    return arm == @arm(back, cell) or not upper.stroke.has_arm(arm)
  }

  lower.stroke.arm_count() <= 2
}

// Tries each hop by which a passage leaves its cell, even one that's under another.
fn Roads.any_hop(self, passage: Passage, is_sought: fn(Hop) -> Bool) -> Bool {
  if not passage.is_through {
    return @knot_hops.successors(passage.at).any(number => is_sought(Hop.numbered(number)))
  }

  hop = Hop.new(passage.at, passage.at + 1)
  is_sought(hop) or is_sought(hop.reversed())
}

fn Roads.share_road(self, lower: Passage, upper: Passage) -> Bool {
  if lower.is_through { return @has_road(upper, @stops[lower.at].road) }
  @any_hop(lower, hop => @has_road(upper, @road(hop)))
}

fn Roads.has_road(self, passage: Passage, road: FeatureId) -> Bool {
  if passage.is_through { return @stops[passage.at].road == road }
  hops = @knot_hops.successors(passage.at)
  first = hops.partition_point(number => @road(Hop.numbered(number)) < road)
  hops.get(first) is some(number) and @road(Hop.numbered(number)) == road
}

// The place where a fork parts counts as a junction.
fn Roads.is_junction(self, drawing: Drawing) -> Bool {
  drawing.passages.size > 1 or @is_plain_junction(drawing.passages[0])
}

fn Roads.is_plain_junction(self, passage: Passage) -> Bool {
  if passage.is_through { return false }
  uppermost = @knot_hops.successors(passage.at).first() else return false
  passage.stroke.arm_count() > 2
    or @any_hop(passage, hop => @road(hop) != @road(Hop.numbered(uppermost)))
}

// Follows two hops that share a cell, and returns whether they reach a junction before they part.
// That may be any distance outside the window.
fn Roads.run_to_junction(self, lower: Hop, upper: Hop, edit tried: Tried) -> Bool {
  var pair = (lower, upper), followed = List<(Hop, Hop)>()
  while not @share_junction(pair.0, pair.1) {
    pair = @moved_on(pair.0, pair.1) else return false
    if not tried.add(pair) { return false }
    followed.push(pair)
  }

  for each in followed { _ = tried.swap_remove(each) }
  true
}

// Moves on past the hop that ends first, or past both if they end together. Returns none if the
// roads part before that, or one goes no further.
fn Roads.moved_on(self, lower: Hop, upper: Hop) -> (Hop, Hop)? {
  var next = lower
  if @ends_along(lower, upper) {
    next = try @onward(lower)
    if @stops[lower.to].cell != @stops[upper.to].cell { return (next, upper) }
  } else if not @ends_along(upper, lower) {
    return none
  }

  (next, try (@onward(upper) else @taking_over(upper, next)))
}

// Where the upper road ends on another that goes straight on over the lower one, this returns it.
fn Roads.taking_over(self, upper: Hop, lower: Hop) -> Hop? {
  (cell, knot) = (@stops[upper.to].cell, @knots[upper.to])
  if @stops[lower.to].cell == cell or @knots[lower.from] == knot { return none }
  hops = @knot_hops.successors(knot)
  next =
    Hop.numbered(try hops.first_where(each => @arm(Hop.numbered(each), cell) == @arm(lower, cell)))
  if not @meet(upper.to, next.from) { return none }
  if pieces.is_straight_on(@bearing(upper.reversed()), @bearing(next)) { next } else { none }
}

fn Roads.bearing(self, hop: Hop) -> Bearing { pieces.bearing(@points[hop.from], @points[hop.to]) }

fn Roads.share_junction(self, one: Hop, other: Hop) -> Bool {
  [one.from, one.to].any(a => [other.from, other.to].any(b => @meet(a, b)))
}

// Returns whether two stops are one strand, or their strands share a point.
fn Roads.meet(self, one: StopId, other: StopId) -> Bool {
  if not @stops[one].cell.touches(@stops[other].cell) { return false }
  if @strands[one] == @strands[other] { return true }
  (a, b) = (@strand_points.successors(@strands[one]), @strand_points.successors(@strands[other]))
  (few, many) = if a.size < b.size { (a, b) } else { (b, a) }
  few.any(point => many.get(many.partition_point(each => each < point)) == point)
}

fn Roads.ends_along(self, hop: Hop, other: Hop) -> Bool {
  end = @stops[hop.to].cell
  if not @span(other).has(end) { return false }
  (top, bottom) = Staircase.new(@stops[other.from].cell, @stops[other.to].cell).rows_in(end.column)
  top <= end.row <= bottom
}

// Returns the next hop in the same direction, which may be on the road's next piece.
fn Roads.onward(self, hop: Hop) -> Hop? {
  leaving = @strand_hops[@strands[hop.to]]
  if leaving[0] == hop.reversed() { leaving[1] } else { leaving[0] }
}

fn Roads.span(self, hop: Hop) -> Window {
  Window.spanning(@stops[hop.from].cell, @stops[hop.to].cell)
}

fn Roads.road(self, hop: Hop) -> FeatureId { @stops[hop.to].road }

// Returns the arm by which a hop leaves one of its cells.
fn Roads.arm(self, hop: Hop, cell: Cell) -> Arm {
  strokes.arm_leaving(cell, @stops[hop.from].cell, @stops[hop.to].cell)
}
