// Follows two roads that share a cell, to see whether they've come from a junction together.
part of roads

type Forks {
  roads: read Roads,
  // The pairs of a lower and an upper hop that have been followed, and led to no junction. None is
  // worth following again, and two rings of road would go round for ever.
  tried: Set<(Hop, Hop)> = Set(),
}

// Returns whether two passages are a fork that parts in this cell. Roads that leave a junction at a
// narrow angle go through the same cells for a while, so the turning can only be shown where they
// part. Until then, what joins the lower one passes under.
fn Forks.parts_from(edit self, cell: Cell, lower: Passage, upper: Passage) -> Bool {
  roads = @roads
  roads.any_hop(lower, back => {
    roads.may_part(cell, back, lower, upper)
      and roads.any_hop(upper, other => @run_to_junction(back, other))
  })
}

// A road doesn't part from the upper one in a cell where it goes on under it. Nor does it where it
// ends on roads that leave by more than one other side, since those may be crossing under a bridge.
fn Roads.may_part(self, cell: Cell, back: Hop, lower: Passage, upper: Passage) -> Bool {
  if lower.is_through { return true }
  if @strands.onward(back.reversed()) is some(next) and next.from.cell == cell {
    arm = @stops.arm(next, cell)
    return arm == @stops.arm(back, cell) or not upper.stroke.has_arm(arm)
  }

  lower.stroke.arm_count() <= 2
}

// Follows two hops that share a cell, and returns whether they reach a junction before they part.
// That may be any distance outside the window.
fn Forks.run_to_junction(edit self, lower: Hop, upper: Hop) -> Bool {
  var pair = (lower, upper), followed = List<(Hop, Hop)>()
  while not @roads.share_junction(pair.0, pair.1) {
    pair = @roads.moved_on(pair.0, pair.1) else return false
    if not @tried.add(pair) { return false }
    followed.push(pair)
  }

  for each in followed { _ = @tried.swap_remove(each) }
  true
}

// Moves on past the hop that ends first, or past both if they end together. Returns none if the
// roads part before that, or one goes no further.
fn Roads.moved_on(self, lower: Hop, upper: Hop) -> (Hop, Hop)? {
  var next = lower
  if @ends_along(lower, upper) {
    next = try @strands.onward(lower)
    if lower.to.cell != upper.to.cell { return (next, upper) }
  } else if not @ends_along(upper, lower) {
    return none
  }

  (next, try (@strands.onward(upper) else @taking_over(upper, next)))
}

// Where the upper road ends on another that goes straight on over the lower one, this returns it.
fn Roads.taking_over(self, upper: Hop, lower: Hop) -> Hop? {
  cell = upper.to.cell
  if lower.to.cell == cell or @knots.of(lower.from) == @knots.of(upper.to) { return none }
  leaving = @knots.hops_from(upper.to)
  next = try leaving.first_where(hop => @stops.arm(hop, cell) == @stops.arm(lower, cell))
  if not @meet(upper.to, next.from) { return none }
  is_straight = pieces.is_straight_on(@stops.bearing(upper.reversed()), @stops.bearing(next))
  if is_straight { next } else { none }
}

fn Roads.share_junction(self, one: Hop, other: Hop) -> Bool {
  [one.from, one.to].any(a => [other.from, other.to].any(b => @meet(a, b)))
}

fn Roads.meet(self, one: StopId, other: StopId) -> Bool {
  one.cell.touches(other.cell) and @strands.meet(one, other)
}

fn Roads.ends_along(self, hop: Hop, other: Hop) -> Bool {
  end = hop.to.cell
  if not @stops.span(other).has(end) { return false }
  (top, bottom) = @stops.staircase(other).rows_in(end.column)
  top <= end.row <= bottom
}
