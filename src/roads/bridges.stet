// What a cell shows: its upper road, and only those others that are joined to that one there.
part of roads

// Roads either stop in a cell, as the knot `at`, or one goes through it from that stop to the next.
data Passage { at: StopId, is_through: Bool, is_lone: Bool, stroke: Stroke }

// Passages that are drawn joined in a cell, with the top one first.
data Drawing { passages: List<Passage>, stroke: Stroke }

pub fn Roads.draw(self, edit drawn: Strokes) {
  var tried: Tried = Set()
  for position, passages in @passages_in(drawn.window) {
    if passages.is_empty() { continue }
    cell = drawn.window.cell_at(position)
    drawn.add(cell, @stroke_in(cell, passages, edit tried))
  }
}

// Returns each cell's passages, from the top down.
fn Roads.passages_in(self, window: Window) -> List<List<Passage>> {
  var passages = List.filled(window.columns * window.rows, List<Passage>())
  for at, stop in @stops {
    is_lone = @is_lone[at]
    if window.position(stop.cell) is some(position) and @knots[at] == at {
      passages[position].push(Passage {
        at: u32(at),
        is_through: false,
        is_lone,
        stroke: @strokes[at],
      })
    }

    next = @stops.get(at + 1) else break
    if next.road != stop.road or not window.overlaps(Window.spanning(stop.cell, next.cell)) {
      continue
    }

    Staircase.new(stop.cell, next.cell).each_stroke_in(window, stop.pen, (cell, stroke) => {
      if cell == stop.cell or cell == next.cell { return }
      position = window.position(cell) else panic("it's in the window")
      passages[position].push(Passage { at: u32(at), is_through: true, is_lone, stroke })
    })
  }

  passages
}

// A road that only ends in a cell is no bridge for a junction to be under, and would leave that
// junction's roads apart. So it gives way, unless it would then seem to be one of them, or
// the junction is under a road that does go through.
fn Roads.stroke_in(self, cell: Cell, passages: [Passage], edit tried: Tried) -> Stroke {
  top = @drawing(cell, passages[0], passages[1..], edit tried).stroke
  if top.arm_count() > 1 { return top }
  var dead_ends = top
  for at in 1..passages.size {
    own = passages[at].stroke
    if own.arm_count() <= 1 and dead_ends.joined(own) == dead_ends { continue }
    next = @drawing(cell, passages[at], passages[at + 1..], edit tried)
    stroke = next.stroke
    if stroke.arm_count() > 1 {
      return if @is_junction(next) and not stroke.shares_arm(dead_ends) { stroke } else { top }
    }

    dead_ends = dead_ends.joined(stroke)
  }

  top
}

// A junction with a road that's shown is drawn, even if it's with a later part of that road.
fn Roads.drawing(self, cell: Cell, top: Passage, lower: [Passage], edit tried: Tried) -> Drawing {
  if top.is_lone { return Drawing { passages: [top], stroke: top.stroke } }
  var whole = @with_forks(cell, top, lower, edit tried), done = 0
  while whole.stroke.arm_count() < 4 and whole.passages.get(done) is some(upper) {
    done += 1
    var parts = lower.filter(passage => not passage.is_lone and @share_road(passage, upper))
    if parts.is_empty() { continue }
    others = lower.filter(passage => @stops[passage.at].road != @stops[upper.at].road)

    // Where a road is heaped on itself, its plain junctions soon leave no arm to add.
    parts.sort_by(part => not @is_plain_junction(part))
    for part in parts {
      if whole.stroke.arm_count() == 4 { return whole }
      later = @with_forks(cell, part, others, edit tried)
      stroke = whole.stroke.joined(later.stroke)

      // The first junction counts even if it adds no arm, since a dead end gives way to it.
      if @is_junction(later) and (stroke != whole.stroke or whole.passages.size == 1) {
        whole = Drawing { passages: whole.passages + later.passages, stroke }
      }
    }
  }

  whole
}

// Draws a passage with the others that part from it in this cell, or from those in turn.
fn Roads.with_forks(
  self,
  cell: Cell,
  top: Passage,
  others: [Passage],
  edit tried: Tried,
) -> Drawing {
  var passages: List<Passage> = [top], stroke = top.stroke, done = 0
  while passages.get(done) is some(upper) {
    done += 1
    for lower in others {
      if lower.is_lone { continue }
      joined = stroke.joined(lower.stroke)
      if joined != stroke and @parts_from(cell, lower, upper, edit tried) {
        passages.push(lower)
        stroke = joined
      }
    }
  }

  Drawing { passages, stroke }
}

// Tries each hop by which a passage leaves its cell, even one that's under another.
fn Roads.any_hop(self, passage: Passage, is_sought: fn(Hop) -> Bool) -> Bool {
  if not passage.is_through {
    return @knot_hops.successors(passage.at).any(number => is_sought(Hop.numbered(number)))
  }

  hop = Hop.new(passage.at, passage.at + 1)
  is_sought(hop) or is_sought(hop.reversed())
}

fn Roads.share_road(self, lower: Passage, upper: Passage) -> Bool {
  if lower.is_through { return @has_road(upper, @stops[lower.at].road) }
  @any_hop(lower, hop => @has_road(upper, @road(hop)))
}

fn Roads.has_road(self, passage: Passage, road: FeatureId) -> Bool {
  if passage.is_through { return @stops[passage.at].road == road }
  hops = @knot_hops.successors(passage.at)
  first = hops.partition_point(number => @road(Hop.numbered(number)) < road)
  hops.get(first) is some(number) and @road(Hop.numbered(number)) == road
}

// The place where a fork parts counts as a junction.
fn Roads.is_junction(self, drawing: Drawing) -> Bool {
  drawing.passages.size > 1 or @is_plain_junction(drawing.passages[0])
}

fn Roads.is_plain_junction(self, passage: Passage) -> Bool {
  if passage.is_through { return false }
  uppermost = @knot_hops.successors(passage.at).first() else return false
  passage.stroke.arm_count() > 2
    or @any_hop(passage, hop => @road(hop) != @road(Hop.numbered(uppermost)))
}
