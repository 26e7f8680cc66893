// Follows two roads that share a cell, to see whether they've come from a junction together.
part of roads

// The pairs of a lower and an upper hop that have been followed, and led to no junction. None is
// worth following again, and two rings of road would go round for ever.
type Tried = Set<(Hop, Hop)>

// Roads that leave a junction at a narrow angle go through the same cells for a while, so the
// turning can only be shown where they part. Until then, what joins the lower one passes under.
fn Roads.parts_from(self, cell: Cell, lower: Passage, upper: Passage, edit tried: Tried) -> Bool {
  @any_hop(lower, back => {
    @may_part(cell, back, lower, upper)
      and @any_hop(upper, other => @run_to_junction(back, other, edit tried))
  })
}

// A road doesn't part from the upper one in a cell where it goes on under it. Nor does it where it
// ends on roads that leave by more than one other side, since those may be crossing under a bridge.
fn Roads.may_part(self, cell: Cell, back: Hop, lower: Passage, upper: Passage) -> Bool {
  if lower.is_through { return true }
  if @onward(back.reversed()) is some(next) and @stops[next.from].cell == cell {
    arm = @arm(next, cell)
    return arm == @arm(back, cell) or not upper.stroke.has_arm(arm)
  }

  lower.stroke.arm_count() <= 2
}

// Follows two hops that share a cell, and returns whether they reach a junction before they part.
// That may be any distance outside the window.
fn Roads.run_to_junction(self, lower: Hop, upper: Hop, edit tried: Tried) -> Bool {
  var pair = (lower, upper), followed = List<(Hop, Hop)>()
  while not @share_junction(pair.0, pair.1) {
    pair = @moved_on(pair.0, pair.1) else return false
    if not tried.add(pair) { return false }
    followed.push(pair)
  }

  for each in followed { _ = tried.swap_remove(each) }
  true
}

// Moves on past the hop that ends first, or past both if they end together. Returns none if the
// roads part before that, or one goes no further.
fn Roads.moved_on(self, lower: Hop, upper: Hop) -> (Hop, Hop)? {
  var next = lower
  if @ends_along(lower, upper) {
    next = try @onward(lower)
    if @stops[lower.to].cell != @stops[upper.to].cell { return (next, upper) }
  } else if not @ends_along(upper, lower) {
    return none
  }

  (next, try (@onward(upper) else @taking_over(upper, next)))
}

// Where the upper road ends on another that goes straight on over the lower one, this returns it.
fn Roads.taking_over(self, upper: Hop, lower: Hop) -> Hop? {
  (cell, knot) = (@stops[upper.to].cell, @knots[upper.to])
  if @stops[lower.to].cell == cell or @knots[lower.from] == knot { return none }
  hops = @knot_hops.successors(knot)
  next =
    Hop.numbered(try hops.first_where(each => @arm(Hop.numbered(each), cell) == @arm(lower, cell)))
  if not @meet(upper.to, next.from) { return none }
  if pieces.is_straight_on(@bearing(upper.reversed()), @bearing(next)) { next } else { none }
}

fn Roads.bearing(self, hop: Hop) -> Bearing { pieces.bearing(@points[hop.from], @points[hop.to]) }

fn Roads.share_junction(self, one: Hop, other: Hop) -> Bool {
  [one.from, one.to].any(a => [other.from, other.to].any(b => @meet(a, b)))
}

// Returns whether two stops are one strand, or their strands share a point.
fn Roads.meet(self, one: StopId, other: StopId) -> Bool {
  if not @stops[one].cell.touches(@stops[other].cell) { return false }
  if @strands[one] == @strands[other] { return true }
  (a, b) = (@strand_points.successors(@strands[one]), @strand_points.successors(@strands[other]))
  (few, many) = if a.size < b.size { (a, b) } else { (b, a) }
  few.any(point => many.get(many.partition_point(each => each < point)) == point)
}

fn Roads.ends_along(self, hop: Hop, other: Hop) -> Bool {
  end = @stops[hop.to].cell
  if not @span(other).has(end) { return false }
  (top, bottom) = Staircase.new(@stops[other.from].cell, @stops[other.to].cell).rows_in(end.column)
  top <= end.row <= bottom
}

// Returns the next hop in the same direction, which may be on the road's next piece.
fn Roads.onward(self, hop: Hop) -> Hop? {
  leaving = @strand_hops[@strands[hop.to]]
  if leaving[0] == hop.reversed() { leaving[1] } else { leaving[0] }
}
