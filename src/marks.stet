// The two marks that a distance is measured between. They're points on the ground and not cells, so
// the distance doesn't depend on the scale.
import ./geometry { Point }

pub type Marks = unset | one(Point) | two(Point, Point)

// A third mark starts again.
pub fn Marks.with_mark(self, point: Point) -> Marks {
  if self is :one(first) { :two(first, point) } else { :one(point) }
}

// Returns the ends of what's being measured. Until there's a second mark, that ends at `center`.
pub fn Marks.ends(self, center: Point) -> (Point, Point)? {
  match self {
    :unset => none
    :one(first) => (first, center)
    :two(first, second) => (first, second)
  }
}

// Returns each mark with its letter.
pub fn Marks.lettered(self) -> List<(Char, Point)> {
  match self {
    :unset => []
    :one(first) => [('A', first)]
    :two(first, second) => [('A', first), ('B', second)]
  }
}
