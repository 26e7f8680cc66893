import ./atlas { Feature }
import ./helpers/generated { Position, Scribble, tangled_atlas }
import ./helpers/maps { atlas_of, scale_of }
import ./helpers/pictures { Picture }
import ./helpers/plane { is_unbroken }
import ./network { Travel }

fn trail_cells(atlas: Atlas, sheet: Sheet, way: Way) -> Set<Cell> {
  Trail.new(atlas, sheet, way).cells_in(sheet.scale.cells_of(atlas.bounds).widened())
}

// Returns the cells that the sheet's lines are painted in.
fn painted_lines(atlas: Atlas, sheet: Sheet) -> Set<Cell> {
  window = sheet.scale.cells_of(atlas.bounds).widened()
  picture = Picture.new(atlas, sheet, window)
  cells = List.filled_by(window.columns * window.rows, n => {
    Cell { column: window.left + n % window.columns, row: window.top + n / window.columns }
  })

  Set.of(cells.filter(cell => picture.at(cell).text is not " " | "▀"))
}

fn drive(atlas: Atlas, a: (Int, Int), b: (Int, Int)) -> Way {
  Way.find(atlas.features, :drive, Point { x: a.0, y: a.1 }, Point { x: b.0, y: b.1 })
    else panic("there's a way")
}

fn is_by(cell: Cell, other: Cell) -> Bool {
  (cell.column - other.column).abs() <= 2 and (cell.row - other.row).abs() <= 2
}

// Expects the cells to be joined by their sides, to pass every turn of the way, and not to stray.
fn expect_unbroken(cells: Set<Cell>, way: Way, scale: Scale) {
  expect is_unbroken(cells)

  var on_way = Set<Cell>()
  for stretch in way.stretches {
    (from, to) = (stretch.from.point, stretch.to.point)
    for end in [from, to] { expect cells.any(cell => is_by(cell, scale.cell_of(end))) }
    steps = from.distance(to) / scale.cell_width() + 1
    for step in 0..=steps { on_way.add(scale.cell_of(from.toward(to, step, steps))) }
  }

  expect cells.all(cell => on_way.any(other => is_by(cell, other)))
}

test "along the whole of a line, it takes just that line's cells" {
  atlas = atlas_of("road: 0,0 200,35 390,-20 600,300 640,900 100,700")
  way = drive(atlas, (0, 0), (100, 700))
  for level in 3..=16 {
    sheet = Sheet.new(atlas, Scale { level })
    expect trail_cells(atlas, sheet, way) == painted_lines(atlas, sheet)
  }
}

test "it starts and stops partway along a road that's been straightened" {
  atlas = atlas_of("road: 0,-10 300,20 700,20 1000,-10")
  cells = trail_cells(atlas, Sheet.new(atlas, scale_of(50)), drive(atlas, (800, 10), (300, 20)))
  expect cells == Set.of(List.filled_by(11, n => Cell { column: 6 + n, row: 0 }))
}

test "it goes on from a straightened road along a street that's been dropped" {
  atlas = atlas_of("road: 0,-10 300,20 700,20 1000,-10\nstreet: 500,20 500,300")
  cells = trail_cells(atlas, Sheet.new(atlas, scale_of(50)), drive(atlas, (400, 20), (500, 300)))
  expected = [(8, 0), (9, 0), (10, 0), (10, -1), (10, -2), (10, -3)]
  expect cells == Set.of(expected.map(((column, row)) => Cell { column, row }))
}

test "a way of no length takes one cell" {
  atlas = atlas_of("road: 0,0 100,0")
  cells = trail_cells(atlas, Sheet.new(atlas, scale_of(5)), drive(atlas, (50, 9), (50, -9)))
  expect cells.keys() == [Cell { column: 10, row: 0 }]
}

test "it's unbroken on a tangled map, whichever lines are dropped" (
  lines: [Scribble; 9],
  marks: [(Position, Position); 2],
  travel: Travel,
  level: u8,
) {
  atlas = tangled_atlas(lines[0], lines[1..])
  ends = marks.map(((x, y)) => Point { x: 5 * x, y: 3 * y })
  way = Way.find(atlas.features, travel, ends[0], ends[1]) else return
  sheet = Sheet.new(atlas, Scale { level: level % 10 })
  expect_unbroken(trail_cells(atlas, sheet, way), way, sheet.scale)
}

test "it keeps to the roads as they're drawn, and is the same through any window" (
  roads: [[(Position, Position); 5]; 3],
  marks: [(Position, Position); 2],
  is_large: Bool,
  level: u8,
) {
  (across, up) = if is_large { (11, 17) } else { (1, 1) }
  atlas = Atlas.new("", roads.map(corners => {
    Feature.new(:road, "", corners.map(((x, y)) => Point { x: across * x, y: up * y }))
  }))

  ends = marks.map(((x, y)) => Point { x: across * x + y, y: up * y })
  way = Way.find(atlas.features, :drive, ends[0], ends[1]) else return
  sheet = Sheet.new(atlas, Scale { level: level % 7 })
  cells = trail_cells(atlas, sheet, way)
  expect painted_lines(atlas, sheet).has_all(cells)
  expect_unbroken(cells, way, sheet.scale)

  window = Window { left: -3, top: -2, columns: 7, rows: 5 }
  expect Trail.new(atlas, sheet, way).cells_in(window) == cells.filter(cell => window.has(cell))
}
