// What a cell shows: its upper road, and only those others that are joined to that one there.
//
// Each rule has one function:
// - `Roads.passages_in` puts the upper road first, with all that have a junction with it there.
// - `with_forks` joins the roads that part from it in the cell.
// - `add_later_junctions` adds the junctions of a later part of a road, under its earlier part.
// - `junction_under` lets a dead end give way to other roads' junction.
part of roads

// Passages that are drawn joined in a cell, with the top one first.
data Drawing { passages: List<Passage>, stroke: Stroke }

// Works out the cells of one window.
type Painter { roads: read Roads, forks: Forks }

pub fn Roads.draw(self, edit drawn: Strokes) {
  var painter = Painter { roads: self, forks: Forks { roads: self } }
  for position, passages in @passages_in(drawn.window) {
    if passages.is_empty() { continue }
    cell = drawn.window.cell_at(position)
    drawn.add(cell, painter.stroke_in(cell, passages))
  }
}

// Returns what a cell shows of its passages. That's the top one's drawing, unless it's a dead end
// that gives way.
fn Painter.stroke_in(edit self, cell: Cell, passages: [Passage]) -> Stroke {
  top = @drawing(cell, passages[0], passages[1..]).stroke
  if is_dead_end(top) { @junction_under(cell, top, passages[1..]) else top } else { top }
}

fn is_dead_end(stroke: Stroke) -> Bool { stroke.arm_count() <= 1 }

// Returns the junction that a dead end gives way to, since a road that only ends in a cell is no
// bridge, and would leave the junction's roads apart. There's none if the next road that goes
// through the cell has no junction there, or if a dead end over it would seem to be one of its
// arms.
fn Painter.junction_under(edit self, cell: Cell, dead_end: Stroke, lower: [Passage]) -> Stroke? {
  var dead_ends = dead_end
  for at, passage in lower {
    if is_dead_end(passage.stroke) and dead_ends.covers(passage.stroke) { continue }
    next = @drawing(cell, passage, lower[at + 1..])
    if not is_dead_end(next.stroke) {
      gives_way = @is_junction(next) and not next.stroke.shares_arm(dead_ends)
      return if gives_way { next.stroke } else { none }
    }

    dead_ends = dead_ends.joined(next.stroke)
  }

  none
}

// Returns a passage with all the lower ones that are drawn joined to it.
fn Painter.drawing(edit self, cell: Cell, top: Passage, lower: [Passage]) -> Drawing {
  var whole = @with_forks(cell, top, lower)
  @add_later_junctions(cell, edit whole, lower)
  whole
}

// Returns a passage with the others that part from it in this cell, or from those in turn.
fn Painter.with_forks(edit self, cell: Cell, top: Passage, others: [Passage]) -> Drawing {
  var passages: List<Passage> = [top], stroke = top.stroke, done = 0
  while passages.get(done) is some(upper) {
    done += 1
    upper.each_joinable(others, lower => {
      if stroke.covers(lower.stroke) or not @forks.parts_from(cell, lower, upper) { return }
      passages.push(lower)
      stroke = stroke.joined(lower.stroke)
    })
  }

  Drawing { passages, stroke }
}

// A junction with a road that's shown is drawn, even if it's with a later part of that road. The
// roads that this adds are then shown too.
fn Painter.add_later_junctions(edit self, cell: Cell, edit whole: Drawing, lower: [Passage]) {
  var done = 0
  while not whole.is_full() and whole.passages.get(done) is some(shown) {
    done += 1
    parts = @later_parts(shown, lower)
    if parts.is_empty() { continue }
    others = lower.filter(passage => @roads.upper_road(passage) != @roads.upper_road(shown))
    for part in parts {
      later = @with_forks(cell, part, others)
      if @is_junction(later) { whole.add(later) }
      if whole.is_full() { return }
    }
  }
}

// Returns the lower passages that have one of this one's roads. Plain junctions come first, since
// they soon fill a cell where a road is heaped on itself.
fn Painter.later_parts(self, shown: Passage, lower: [Passage]) -> List<Passage> {
  var parts = List<Passage>()
  shown.each_joinable(lower, passage => if @roads.share_road(passage, shown) {
    parts.push(passage)
  })

  parts.sort_by(part => not @roads.is_plain_junction(part))
  parts
}

// The place where a fork parts counts as a junction.
fn Painter.is_junction(self, drawing: Drawing) -> Bool {
  drawing.is_joined() or @roads.is_plain_junction(drawing.passages[0])
}

fn Drawing.is_joined(self) -> Bool { @passages.size > 1 }

// A drawing that leaves by every side has no room for more.
fn Drawing.is_full(self) -> Bool { @stroke.arm_count() == 4 }

// Joins another drawing to this one. Once this is joined, it leaves out any that adds nothing to
// its stroke, and so the later parts of that one's roads too.
fn Drawing.add(edit self, other: Drawing) {
  if @is_joined() and @stroke.covers(other.stroke) { return }
  @passages.extend(other.passages)
  @stroke = @stroke.joined(other.stroke)
}
