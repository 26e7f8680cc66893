// The two marks that a distance is measured between. They're points on the ground and not cells, so
// the distance doesn't depend on the scale.
import ./geometry { Point }
import ./labels { Labels }
import ./scale { Cell, Scale }

pub type Marks = unset | one(Point) | two(Point, Point)

// A third mark starts again.
pub fn Marks.with_mark(self, point: Point) -> Marks {
  if self is :one(first) { :two(first, point) } else { :one(point) }
}

// Returns the ends of what's being measured. Until there's a second mark, that ends at `center`.
pub fn Marks.ends(self, center: Point) -> (Point, Point)? {
  match self {
    :unset => none
    :one(first) => (first, center)
    :two(first, second) => (first, second)
  }
}

// Returns each mark's letter, and the cell that it has among a sheet's labels.
pub fn Marks.lettered(self, scale: Scale, labels: Labels) -> List<(Char, Cell)> {
  // No letter hides a label, or the other letter.
  claim every letter in result { not labels.covers(letter.1.row, letter.1.column) }
  claim if self is :two(_, _) { result.size == 2 and result[0].1 != result[1].1 }

  match self {
    :unset => []
    :one(first) => [('A', free_cell(scale.cell_of(first), labels, none))]
    :two(first, second) => {
      a = free_cell(scale.cell_of(first), labels, none)
      [('A', a), ('B', free_cell(scale.cell_of(second), labels, a))]
    }
  }
}

// Where a letter would rather be, in columns to the east and rows to the south of its mark.
const sidesteps = [(0, 0), (1, 0), (-1, 0), (0, 1), (0, -1), (1, 1), (-1, 1), (1, -1), (-1, -1)]

// A letter that touched a name would read as part of it, so that's the last resort.
fn free_cell(own: Cell, labels: Labels, taken: Cell?) -> Cell {
  claim not labels.covers(result.row, result.column) and taken != result

  for (east, south) in sidesteps {
    near = Cell { column: own.column + east, row: own.row + south }
    touches_name =
      labels.between(near.row, near.column - 1, near.column + 2).any(label => label.part is :name)
    if is_free(near, labels, taken) and not touches_name { return near }
  }

  var cell = own
  while not is_free(cell, labels, taken) { cell.column += 1 }
  cell
}

fn is_free(cell: Cell, labels: Labels, taken: Cell?) -> Bool {
  taken != cell and labels.between(cell.row, cell.column, cell.column + 1).is_empty()
}
