// The labels on a sheet. This is the only module that can add one, and it never lets two overlap.
import ./atlas { FeatureId }

pub type Part = symbol | name

// A feature's symbol or name, which takes the columns from `start` up to `end` in one row.
pub data Label { id: FeatureId, part: Part, row: Int, start: Int, end: Int } where start < end

// Two labels are apart if they're in different rows, or have a blank column between them.
pub spec fn are_apart(a: Label, b: Label) -> Bool {
  a.row != b.row or a.end < b.start or b.end < a.start
}

// One row's labels, from west to east.
type Row { labels: List<Label> = [] }
  claim every later in 0..@labels.size {
    every earlier in 0..later { @labels[earlier].end < @labels[later].start }
  }

// Returns the position of the first label that doesn't end before `column`.
fn Row.first_reaching(self, column: Int) -> Size {
  claim result <= @labels.size
  claim every at, label in @labels { (label.end < column) == (at < result) }

  @labels.partition_point(label => label.end < column)
}

fn Row.has_room(self, start: Int, end: Int) -> Bool {
  claim result == every label in @labels { label.end < start or end < label.start }

  at = @first_reaching(start)
  at == @labels.size or end < @labels[at].start
}

fn Row.insert(edit self, label: Label) {
  proved require every other in @labels { other.end < label.start or label.end < other.start }
  claim every other: Label {
    @labels.has(other) == (other == label or (old @labels).has(other))
  }

  @labels.insert(@first_reaching(label.start), label)
}

pub type Labels { rows: Map<Int, Row> = Map() }
  claim every number, row in @rows {
    every label in row.labels { label.row == number }
  }

pub fn Labels.new() -> Labels {
  claim every label: Label { not result.has(label) }

  Labels {}
}

pub spec fn Labels.has(self, label: Label) -> Bool {
  @rows.get(label.row) is some(row) and row.labels.has(label)
}

pub spec fn Labels.has_all(self, other: Labels) -> Bool {
  every label: Label { not other.has(label) or @has(label) }
}

pub spec fn Labels.covers(self, row: Int, column: Int) -> Bool {
  any label: Label {
    @has(label) and label.row == row and label.start <= column < label.end
  }
}

pub proof fn labels_never_overlap(labels: Labels, a: Label, b: Label) {
  require labels.has(a), labels.has(b), a != b
  claim are_apart(a, b)
}

// Returns whether these columns, and one more on each side, are free.
pub fn Labels.has_room(self, row: Int, start: Int, end: Int) -> Bool {
  @rows.get(row)?.has_room(start, end) else true
}

// Adds the label if it's apart from all the others, and returns whether it was.
pub fn Labels.add(edit self, label: Label) -> Bool {
  claim result == every other: Label { not (old self).has(other) or are_apart(label, other) }
  claim every other: Label {
    @has(other) == ((old self).has(other) or (result and other == label))
  }

  if not @has_room(label.row, label.start, label.end) { return false }
  @rows.get_or_insert(label.row, Row {}).insert(label)
  true
}

// Returns the labels in a row that take any of the columns from `start` up to `end`.
pub fn Labels.between(self, row: Int, start: Int, end: Int) -> [Label] {
  claim every label: Label {
    result.has(label)
      == (@has(label) and label.row == row and start < label.end and label.start < end)
  }

  found = @rows.get(row) else return []
  from_start = found.labels[found.first_reaching(start + 1)..]
  from_start[..from_start.partition_point(label => label.start < end)]
}
