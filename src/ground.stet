// Fills areas. Each cell has an upper and a lower half, which are square, so a shore can pass
// through the middle of a character.
import ./geometry { Point }
import ./scale { Cell, Scale, Window }

// Textures tell the covers apart on a terminal with no colors.
pub table Cover | color: u8 | texture: Char | texture_color: u8 {
  off_map       | 254       | ' '           | 254
  land          | 230       | ' '           | 230
  water         | 153       | '~'           | 67
  wood          | 151       | '♣'           | 71
  marsh         | 195       | '≡'           | 73
  park          | 157       | ','           | 71
  urban         | 224       | '.'           | 224
  field         | 229       | '"'           | 143
}

// What covers the cells in a window. What a cell gets doesn't depend on where the window is.
pub type Ground { window: Window, scale: Scale, halves: List<Cover> }

pub fn Ground.new(window: Window, scale: Scale) -> Ground {
  Ground { window, scale, halves: List.filled(2 * window.columns * window.rows, Cover.off_map) }
}

// Returns the covers of a cell's upper and lower halves.
pub fn Ground.at(self, cell: Cell) -> (Cover, Cover) {
  require @window.has(cell)

  upper = @position(cell.column, 2 * cell.row)
  (@halves[upper], @halves[upper + @window.columns])
}

fn Ground.position(self, column: Int, half_row: Int) -> Size {
  (half_row - 2 * @window.top) * @window.columns + column - @window.left
}

// Covers each half cell whose middle is inside the outline, by the even-odd rule.
pub fn Ground.fill(edit self, outline: [Point], cover: Cover) {
  crossings = @crossings(outline)
  for pair in 0..crossings.size / 2 {
    (half_row, start) = crossings[2 * pair]
    (_, end) = crossings[2 * pair + 1]
    for column in max(start, @window.left)..min(end, @window.right()) {
      @halves[@position(column, half_row)] = cover
    }
  }
}

// Returns, in order, each half row in the window that an edge crosses the middle of, with the first
// column whose middle isn't west of the crossing. Every half row has an even number of them.
fn Ground.crossings(self, outline: [Point]) -> List<(Int, Int)> {
  side = @scale.cell_width()
  var crossings = List<(Int, Int)>()
  for at, point in outline {
    next = outline[(at + 1) % outline.size]
    (upper, lower) = if point.y >= next.y { (point, next) } else { (next, point) }
    first = max(first_middle(-upper.y, 1, side), 2 * @window.top)
    end = min(first_middle(-lower.y, 1, side), 2 * @window.bottom())
    for half_row in first..end {
      // These are in half metres, so that the middle of a row is a whole number.
      drop = 2 * upper.y + (2 * half_row + 1) * side
      height = 2 * (upper.y - lower.y)
      x_times_height = upper.x * height + (lower.x - upper.x) * drop
      crossings.push((half_row, first_middle(x_times_height, height, side)))
    }
  }

  crossings.sort()
  crossings
}

// Returns the first square whose middle is at or past `numerator / denominator` metres.
fn first_middle(numerator: Int, denominator: Int, side: Int) -> Int {
  (2 * numerator - side * denominator).ceil_div(2 * side * denominator)
}
