// The labels on a sheet. This is the only module that can add one, and it never lets two overlap.
import sorted { SortedMap }
import ./atlas { FeatureId }

pub type Part = symbol | name

// A feature's symbol or name, which takes the columns from `start` up to `end` in one row.
pub data Label { id: FeatureId, part: Part, row: Int, start: Int, end: Int } where start < end

// Two labels are apart if they're in different rows, or have a blank column between them.
pub spec fn are_apart(a: Label, b: Label) -> Bool {
  a.row != b.row or a.end < b.start or b.end < a.start
}

// One row's labels, by where they end. They come in any order, and a row may have very many.
type Row { labels: SortedMap<Int, Label> = SortedMap.new() }
  claim @labels.is_valid()
  claim every entry in @labels.entries() { entry.key == entry.value.end }
  claim every a in @labels.entries() {
    every b in @labels.entries() { a.key >= b.key or a.value.end < b.value.start }
  }

spec fn Row.has(self, label: Label) -> Bool {
  any entry in @labels.entries() { entry.value == label }
}

// Returns the labels that take any of the columns from `start` up to `end`, from west to east.
fn Row.between(self, start: Int, end: Int) -> List<Label> {
  claim every label: Label {
    result.has(label) == (@has(label) and start < label.end and label.start < end)
  }

  var found = List<Label>(), column = start + 1
  while @first_reaching(column) is some(next) and next.start < end {
    invariant column > start
    invariant every label: Label {
      found.has(label) == (@has(label) and start < label.end < column and label.start < end)
    }

    found.push(next)
    column = next.end + 1
  }

  found
}

// Returns the first label that doesn't end before `column`.
fn Row.first_reaching(self, column: Int) -> Label? {
  claim if result is some(first) { @has(first) and first.end >= column }
  claim every label: Label {
    if @has(label) and label.end >= column {
      result is some(first) and (first == label or first.end < label.start)
    }
  }

  var reaching = @labels.iter().at_least(column)
  reaching.next()?.value
}

fn Row.has_room(self, start: Int, end: Int) -> Bool {
  claim result == every label: Label { not @has(label) or label.end < start or end < label.start }

  first = @first_reaching(start) else return true
  end < first.start
}

fn Row.insert(edit self, label: Label) {
  proved require every other: Label {
    not @has(other) or other.end < label.start or label.end < other.start
  }

  claim every other: Label { @has(other) == (other == label or (old self).has(other)) }

  _ = @labels.put(label.end, label)
}

pub type Labels { rows: Map<Int, Row> = Map() }
  claim every number, row in @rows {
    every label: Label { not row.has(label) or label.row == number }
  }

pub fn Labels.new() -> Labels {
  claim every label: Label { not result.has(label) }

  Labels {}
}

pub spec fn Labels.has(self, label: Label) -> Bool {
  @rows.get(label.row) is some(row) and row.has(label)
}

pub spec fn Labels.has_all(self, other: Labels) -> Bool {
  every label: Label { not other.has(label) or @has(label) }
}

pub spec fn Labels.covers(self, row: Int, column: Int) -> Bool {
  any label: Label {
    @has(label) and label.row == row and label.start <= column < label.end
  }
}

pub proof fn labels_never_overlap(labels: Labels, a: Label, b: Label) {
  require labels.has(a), labels.has(b), a != b
  claim are_apart(a, b)
}

// Returns whether these columns, and one more on each side, are free.
pub fn Labels.has_room(self, row: Int, start: Int, end: Int) -> Bool {
  @rows.get(row)?.has_room(start, end) else true
}

// Adds the label if it's apart from all the others, and returns whether it was.
pub fn Labels.add(edit self, label: Label) -> Bool {
  claim result == every other: Label { not (old self).has(other) or are_apart(label, other) }
  claim every other: Label {
    @has(other) == ((old self).has(other) or (result and other == label))
  }

  if not @has_room(label.row, label.start, label.end) { return false }
  @rows.get_or_insert(label.row, Row {}).insert(label)
  true
}

// Returns the labels in a row that take any of the columns from `start` up to `end`.
pub fn Labels.between(self, row: Int, start: Int, end: Int) -> List<Label> {
  claim every label: Label {
    result.has(label)
      == (@has(label) and label.row == row and start < label.end and label.start < end)
  }

  found = @rows.get(row) else return []
  found.between(start, end)
}
