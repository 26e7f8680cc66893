// What a cell shows: its upper road, and only those others that are joined to that one there.
part of roads

// Passages that are drawn joined in a cell, with the top one first.
data Drawing { passages: List<Passage>, stroke: Stroke }

pub fn Roads.draw(self, edit drawn: Strokes) {
  var tried: Tried = Set()
  for position, passages in @passages_in(drawn.window) {
    if passages.is_empty() { continue }
    cell = drawn.window.cell_at(position)
    drawn.add(cell, @stroke_in(cell, passages, edit tried))
  }
}

// A road that only ends in a cell is no bridge for a junction to be under, and would leave that
// junction's roads apart. So it gives way, unless it would then seem to be one of them, or
// the junction is under a road that does go through.
fn Roads.stroke_in(self, cell: Cell, passages: [Passage], edit tried: Tried) -> Stroke {
  top = @drawing(cell, passages[0], passages[1..], edit tried).stroke
  if top.arm_count() > 1 { return top }
  var dead_ends = top
  for at in 1..passages.size {
    own = passages[at].stroke
    if own.arm_count() <= 1 and dead_ends.joined(own) == dead_ends { continue }
    next = @drawing(cell, passages[at], passages[at + 1..], edit tried)
    stroke = next.stroke
    if stroke.arm_count() > 1 {
      return if @is_junction(next) and not stroke.shares_arm(dead_ends) { stroke } else { top }
    }

    dead_ends = dead_ends.joined(stroke)
  }

  top
}

// A junction with a road that's shown is drawn, even if it's with a later part of that road.
fn Roads.drawing(self, cell: Cell, top: Passage, lower: [Passage], edit tried: Tried) -> Drawing {
  if top.is_lone { return Drawing { passages: [top], stroke: top.stroke } }
  var whole = @with_forks(cell, top, lower, edit tried), done = 0
  while whole.stroke.arm_count() < 4 and whole.passages.get(done) is some(upper) {
    done += 1
    var parts = lower.filter(passage => not passage.is_lone and @share_road(passage, upper))
    if parts.is_empty() { continue }
    others = lower.filter(passage => passage.stop.road != upper.stop.road)

    // Where a road is heaped on itself, its plain junctions soon leave no arm to add.
    parts.sort_by(part => not @is_plain_junction(part))
    for part in parts {
      if whole.stroke.arm_count() == 4 { return whole }
      later = @with_forks(cell, part, others, edit tried)
      stroke = whole.stroke.joined(later.stroke)

      // The first junction counts even if it adds no arm, since a dead end gives way to it.
      if @is_junction(later) and (stroke != whole.stroke or whole.passages.size == 1) {
        whole = Drawing { passages: whole.passages + later.passages, stroke }
      }
    }
  }

  whole
}

// Draws a passage with the others that part from it in this cell, or from those in turn.
fn Roads.with_forks(
  self,
  cell: Cell,
  top: Passage,
  others: [Passage],
  edit tried: Tried,
) -> Drawing {
  var passages: List<Passage> = [top], stroke = top.stroke, done = 0
  while passages.get(done) is some(upper) {
    done += 1
    for lower in others {
      if lower.is_lone { continue }
      joined = stroke.joined(lower.stroke)
      if joined != stroke and @parts_from(cell, lower, upper, edit tried) {
        passages.push(lower)
        stroke = joined
      }
    }
  }

  Drawing { passages, stroke }
}

// The place where a fork parts counts as a junction.
fn Roads.is_junction(self, drawing: Drawing) -> Bool {
  drawing.passages.size > 1 or @is_plain_junction(drawing.passages[0])
}
