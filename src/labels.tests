type Columns = Int where 0 <= it <= 12

fn label_at(row: Int, start: Int, end: Int) -> Label {
  Label { id: 0, part: :name, row, start, end }
}

test "a label needs a blank column on each side" {
  var labels = Labels.new()
  expect labels.add(label_at(0, 10, 15))
  expect not labels.add(label_at(0, 15, 20)) and not labels.add(label_at(0, 5, 10))
  expect not labels.add(label_at(0, 11, 12)) and not labels.add(label_at(0, 0, 30))
  expect labels.add(label_at(0, 16, 20)) and labels.add(label_at(0, 5, 9))
  expect labels.add(label_at(1, 10, 15))
}

test "a label that's partly in the columns is found" {
  var labels = Labels.new()
  for start in [20, 0, 10] { expect labels.add(label_at(3, start, start + 5)) }
  expect labels.between(3, 4, 11).map(label => label.start) == [0, 10]
  expect labels.between(3, 5, 10).is_empty() and labels.between(4, 0, 30).is_empty()
}

test "no cell is taken twice" (wanted: List<(Bool, Columns, Columns)>) {
  var labels = Labels.new(), taken = Set<(Int, Int)>()
  for (is_low, column, extra) in wanted {
    label = label_at(if is_low { 1 } else { 0 }, 2 * column, 2 * column + extra / 3 + 1)
    if not labels.add(label) { continue }
    for at in label.start..label.end {
      expect not taken.has((label.row, at))
      taken.add((label.row, at))
    }
  }
}
