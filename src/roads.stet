// How a sheet's roads pass through its cells, which is what tells a bridge from a turning. A cell
// shows its upper road, and only those others that are joined to that one there.
import graph { Graph, UnionFind }
import ./atlas { Atlas, FeatureId }
import ./geometry { Point }
import ./looks
import ./pieces { End, Joint }
import ./scale { Cell, Scale, Window }
import ./sheet { Shape }
import ./strokes { Arm, Pen, Staircase, Stroke, Strokes }

// One or more of a road's points in a row, which are all in one cell.
data Stop { road: FeatureId, pen: Pen, cell: Cell }

// A position in `Roads.stops`. A large map zooms faster for its being this small.
type StopId = u32

// The stops that junctions join within a cell are one knot. A stop with none is a knot by itself.
// Each has the number of its first stop.
type Knot = StopId

// The stops where a road goes on from one piece to the next are one strand. Any other stop is a
// strand by itself. Each has the number of its first stop.
type Strand = StopId

// Goes along a road, in either direction, from one stop to the next.
data Hop { from: StopId, to: StopId }

fn Hop.new(from: Size, to: Size) -> Hop { Hop { from: u32(from), to: u32(to) } }

fn Hop.reversed(self) -> Hop { Hop.new(@to, @from) }

// A `Graph` lists hops by these numbers.
fn Hop.number(self) -> Size {
  2 * Int(@from) + if @to > @from { 1 } else { 0 }
}

fn Hop.numbered(number: Size) -> Hop { Hop.new(number / 2, number / 2 + 2 * (number % 2) - 1) }

// A road either stops in a cell, or goes through it between two stops.
type Passage = stops(Knot) | through(Hop)

// For each arm, the uppermost of a passage's roads that leaves the cell by it.
type Exits = [Hop?; 4]

// What's drawn for a passage and those that are joined to it, and whether that's a junction or
// the place where a fork parts.
data Drawing { stroke: Stroke, is_junction: Bool }

// The pairs of a lower and an upper hop that have been followed, and led to no junction. None is
// worth following again, and two rings of road would go round for ever.
type Tried = Set<(Hop, Hop)>

pub type Roads {
  // Each road's are together and in order. Upper roads come first, as they do in the atlas.
  stops: List<Stop>,
  knots: List<Knot>,      // one for each stop
  exits: List<Exits>,     // one for each knot
  knot_hops: Graph,       // for each knot, all the hops that leave it
  strands: List<Strand>,  // one for each stop
  strand_hops: Graph,     // for each strand, the two hops that leave it, or fewer at a road's end
  // A road that ends a metre from its junction steps there and back, which may be into the next
  // cell. This has the knot there for each stop with such a step, and for the rest their own.
  stepped_to: List<Knot>,
}

pub fn Roads.new(atlas: Atlas, scale: Scale, lines: [Shape]) -> Roads {
  var stops = List<Stop>(), first_at = Map<Point, Size>(), joined = UnionFind.new()
  var end_stops: List<(StopId, StopId)?> = List.filled(atlas.features.size, none)
  stops.reserve(2 * lines.size)
  first_at.reserve(2 * lines.size)
  for line in lines {
    :line(pen) = looks.look(atlas.features[line.id].kind) else panic("a line's kind has a pen")
    if pen.layer is not :roads { continue }
    first = stops.size
    for point in line.points {
      stop = Stop { road: line.id, pen, cell: scale.cell_of(point) }
      if stops.last() != stop { stops.push(stop) }
      if atlas.landings.has((line.id, point)) { continue }
      _ = joined.union(stops.size - 1, first_at.get_or_insert(point, stops.size - 1))
    }

    end_stops[line.id] = (u32(first), u32(stops.size - 1))
  }

  knots = List.filled_by(stops.size, at => u32(joined.find(at)))
  strands = find_strands(stops.size, atlas.joints, end_stops)
  (knot_hops, strand_hops) = (hops_leaving(stops, knots), hops_leaving(stops, strands))
  exits: List<Exits> = List.filled(knots.size, [none; 4])
  var roads = Roads { stops, knots, exits, knot_hops, strands, strand_hops, stepped_to: knots }
  for to in 1..roads.stops.size {
    if roads.stops[to - 1].road != roads.stops[to].road { continue }
    hop = Hop.new(to - 1, to)
    for exit in [hop, hop.reversed()] { roads.add_exit(exit) }
  }

  roads
}

// `end_stops` has the first and last stop of each road that's drawn.
fn find_strands(count: Size, joints: [Joint], end_stops: [(StopId, StopId)?]) -> List<Strand> {
  var joined = UnionFind.new()
  for (one, other) in joints {
    (some(a), some(b)) = (stop_at(one, end_stops), stop_at(other, end_stops)) else continue
    _ = joined.union(a, b)
  }

  List.filled_by(count, at => u32(joined.find(at)))
}

fn stop_at(end: End, end_stops: [(StopId, StopId)?]) -> StopId? {
  (first, last) = try end_stops[end.road]
  if end.is_last { last } else { first }
}

// Lists the hops that leave each group of stops, uppermost first. `groups` has each stop's group.
fn hops_leaving(stops: [Stop], groups: [StopId]) -> Graph {
  var edges = List<(Int, Int)>()
  edges.reserve(2 * stops.size)
  for to in 1..stops.size {
    if stops[to - 1].road != stops[to].road { continue }
    for hop in [Hop.new(to - 1, to), Hop.new(to, to - 1)] {
      edges.push((groups[hop.from], hop.number()))
    }
  }

  Graph.from_edges(2 * stops.size, edges) else panic("a map has under 2^29 stops")
}

fn Roads.add_exit(edit self, hop: Hop) {
  arm = @arm(hop, @stops[hop.from].cell)
  edit exit = @exits[@knots[hop.from]][arm]
  if exit is none { exit = hop }

  is_short = @span(hop).columns * @span(hop).rows == 2
  if is_short and @next(hop) is some(next) and @knots[next.to] == @knots[hop.from] {
    for at in [hop.from, next.to] { @stepped_to[at] = @knots[hop.to] }
  }
}

pub fn Roads.draw(self, edit drawn: Strokes) {
  var tried: Tried = Set()
  for position, passages in @passages_in(drawn.window) {
    if passages.is_empty() { continue }
    cell = drawn.window.cell_at(position)
    drawn.add(cell, @stroke_in(cell, passages, edit tried))
  }
}

// Returns each cell's passages, from the top down.
fn Roads.passages_in(self, window: Window) -> List<List<Passage>> {
  var passages = List.filled(window.columns * window.rows, List<Passage>())
  for at, stop in @stops {
    if window.position(stop.cell) is some(position) and @knots[at] == at {
      passages[position].push(:stops(u32(at)))
    }

    next = @stops.get(at + 1) else break
    if next.road != stop.road or not window.overlaps(Window.spanning(stop.cell, next.cell)) {
      continue
    }

    Staircase.new(stop.cell, next.cell).each_cell_in(window, cell => {
      if cell == stop.cell or cell == next.cell { return }
      position = window.position(cell) else panic("it's in the window")
      passages[position].push(:through(Hop.new(at, at + 1)))
    })
  }

  passages
}

// A road that only ends in a cell is no bridge for a junction to be under, and would leave that
// junction's roads apart. So it gives way, unless it would then seem to be one of them, or
// the junction is under a road that does go through.
fn Roads.stroke_in(self, cell: Cell, passages: [Passage], edit tried: Tried) -> Stroke {
  top = @drawing(cell, passages[0], passages[1..], edit tried).stroke
  if top.arm_count() > 1 { return top }
  var dead_ends = top
  for at in 1..passages.size {
    own = @stroke(passages[at], cell)
    if own.arm_count() <= 1 and dead_ends.joined(own) == dead_ends { continue }
    Drawing { stroke, is_junction } = @drawing(cell, passages[at], passages[at + 1..], edit tried)
    if stroke.arm_count() > 1 {
      return if is_junction and not stroke.shares_arm(dead_ends) { stroke } else { top }
    }

    dead_ends = dead_ends.joined(stroke)
  }

  top
}

// A junction with the upper road is drawn, even if it's with a later part of that road.
fn Roads.drawing(self, cell: Cell, upper: Passage, lower: [Passage], edit tried: Tried) -> Drawing {
  var whole = @with_forks(cell, upper, lower, edit tried)
  parts = lower.filter(passage => @any_hop(passage, hop => @has_road(upper, @road(hop))))
  if parts.is_empty() { return whole }

  others = lower.filter(passage => @upper_road(passage) != @upper_road(upper))
  for part in parts {
    later = @with_forks(cell, part, others, edit tried)
    if later.is_junction {
      whole = Drawing { ..later, stroke: whole.stroke.joined(later.stroke) }
    }
  }

  whole
}

// Draws a passage with the others that part from it in this cell, or from those in turn.
fn Roads.with_forks(
  self,
  cell: Cell,
  top: Passage,
  others: [Passage],
  edit tried: Tried,
) -> Drawing {
  var stroke = @stroke(top, cell), is_junction = @is_junction(top)
  var upper = top, waiting = List<Passage>()
  loop {
    for lower in others {
      joined = stroke.joined(@stroke(lower, cell))
      if joined == stroke or not @parts_from(cell, lower, upper, edit tried) { continue }
      (stroke, is_junction) = (joined, true)
      waiting.push(lower)
    }

    upper = waiting.pop() else return Drawing { stroke, is_junction }
  }
}

// Roads that leave a junction at a narrow angle go through the same cells for a while, so the
// turning can only be shown where they part. Until then, what joins the lower one passes under.
fn Roads.parts_from(self, cell: Cell, lower: Passage, upper: Passage, edit tried: Tried) -> Bool {
  @any_hop(lower, back => {
    if @onward(back.reversed()) is some(next) and @stops[next.from].cell == cell {
      arm = @arm(next, cell)
      if arm != @arm(back, cell) and @exits_of(upper, cell)[arm] is not none { return false }
    }

    @any_hop(upper, other => @run_to_junction(back, other, edit tried))
  })
}

// Tries each hop by which a passage leaves its cell, even one that's under another.
fn Roads.any_hop(self, passage: Passage, is_sought: fn(Hop) -> Bool) -> Bool {
  match passage {
    :stops(knot) => @knot_hops.successors(knot).any(number => is_sought(Hop.numbered(number)))
    :through(hop) => is_sought(hop) or is_sought(hop.reversed())
  }
}

fn Roads.upper_road(self, passage: Passage) -> FeatureId {
  match passage {
    :stops(knot) => @stops[knot].road
    :through(hop) => @road(hop)
  }
}

fn Roads.has_road(self, passage: Passage, road: FeatureId) -> Bool {
  :stops(knot) = passage else return @upper_road(passage) == road
  hops = @knot_hops.successors(knot)
  first = hops.partition_point(number => @road(Hop.numbered(number)) < road)
  hops.get(first) is some(number) and @road(Hop.numbered(number)) == road
}

fn Roads.is_junction(self, passage: Passage) -> Bool {
  :stops(knot) = passage else return false
  uppermost = @knot_hops.successors(knot).first() else return false
  @exits[knot].count(exit => exit is not none) > 2
    or @any_hop(passage, hop => @road(hop) != @road(Hop.numbered(uppermost)))
}

fn Roads.stroke(self, passage: Passage, cell: Cell) -> Stroke {
  pen = match passage {
    :stops(knot) => @stops[knot].pen
    :through(hop) => @stops[hop.from].pen
  }

  var stroke = Stroke { pen }
  for arm, exit in @exits_of(passage, cell) {
    if exit is some(hop) { stroke.add_arm(Arm.all[arm], @stops[hop.from].pen.weight) }
  }

  stroke
}

fn Roads.exits_of(self, passage: Passage, cell: Cell) -> Exits {
  match passage {
    :stops(knot) => @exits[knot]
    :through(hop) => {
      var exits: Exits = [none; 4]
      for exit in [hop, hop.reversed()] { exits[@arm(exit, cell)] = exit }
      exits
    }
  }
}

// Follows two hops that share a cell, and returns whether they reach a junction before they part.
// That may be any distance outside the window.
fn Roads.run_to_junction(self, lower: Hop, upper: Hop, edit tried: Tried) -> Bool {
  var pair = (lower, upper), reached = List<(Hop, Hop)>(), followed = 0
  while not @share_junction(pair.0, pair.1) {
    for moved in @moves(pair.0, pair.1) {
      if moved is some(next) and tried.add(next) { reached.push(next) }
    }

    pair = reached.get(followed) else return false
    followed += 1
  }

  for next in reached { _ = tried.swap_remove(next) }
  true
}

// Returns the pairs that come next, if either hop ends before they part.
fn Roads.moves(self, lower: Hop, upper: Hop) -> [(Hop, Hop)?; 2] {
  var moves: [(Hop, Hop)?; 2] = [none; 2]
  if @ends_along(lower, upper) { moves[0] = @onward(lower).map(next => (next, upper)) }
  if @ends_along(upper, lower) {
    moves[1] = (@onward(upper) else @taking_over(upper, lower)).map(next => (lower, next))
  }

  moves
}

// Where the upper road ends, this returns another from that knot that goes on over the lower one.
fn Roads.taking_over(self, upper: Hop, lower: Hop) -> Hop? {
  cell = @stops[upper.to].cell
  if @stops[lower.to].cell == cell { return none }
  @exits[@knots[upper.to]][@arm(lower, cell)]
}

fn Roads.share_junction(self, one: Hop, other: Hop) -> Bool {
  [one.from, one.to].any(a => [other.from, other.to].any(b => {
    @knots[a] == @knots[b] or @stepped_to[a] == @knots[b] or @knots[a] == @stepped_to[b]
  }))
}

fn Roads.ends_along(self, hop: Hop, other: Hop) -> Bool {
  end = @stops[hop.to].cell
  if not @span(other).has(end) { return false }
  (top, bottom) = Staircase.new(@stops[other.from].cell, @stops[other.to].cell).rows_in(end.column)
  top <= end.row <= bottom
}

// Returns the next hop in the same direction, which may be on the road's next piece.
fn Roads.onward(self, hop: Hop) -> Hop? {
  leaving = @strand_hops.successors(@strands[hop.to])
  Hop.numbered(try leaving.first_where(number => number != hop.reversed().number()))
}

// Returns the road's own next hop in the same direction, or none at its end.
fn Roads.next(self, hop: Hop) -> Hop? {
  to: Int = 2 * hop.to - hop.from
  if @stops.get(to)?.road == @road(hop) { Hop.new(hop.to, to) } else { none }
}

fn Roads.span(self, hop: Hop) -> Window {
  Window.spanning(@stops[hop.from].cell, @stops[hop.to].cell)
}

fn Roads.road(self, hop: Hop) -> FeatureId { @stops[hop.to].road }

// Returns the position in `Exits` of the arm by which a hop leaves one of its cells.
fn Roads.arm(self, hop: Hop, cell: Cell) -> Size {
  Int(strokes.arm_leaving(cell, @stops[hop.from].cell, @stops[hop.to].cell))
}
