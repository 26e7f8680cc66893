import ./helpers/generated { Position, Sketch, crowded_atlas }
import ./helpers/maps { atlas_of, scale_of }
import ./helpers/plane { is_within }
import ./kinds { Kind }
import ./sheet { Sheet }

// Returns each label as its name or *, its first column and its row, from the top left.
fn labels_of(text: Str, cell_width: Int) -> List<(Text, Int, Int)> {
  atlas = atlas_of(text)
  sheet = Sheet.new(atlas, scale_of(cell_width))
  var found = List<(Text, Int, Int)>()
  for row in -20..20 {
    for label in sheet.labels.between(row, -1_000, 1_000) {
      found.push(
        (if label.part is :name { atlas.features[label.id].name } else { "*" }, label.start, row)
      )
    }
  }

  found
}

// This keeps the map's edges away from the names.
const paper = "island: -2000,-2000 2000,-2000 2000,2000\n"

test "a name goes to the right of its place, unless it would hide another" {
  expect labels_of("{paper}town Ashby: 0,0", 20) == [("*", 0, 0), ("Ashby", 2, 0)]
  expect labels_of("{paper}town Ashby: 0,0\nhamlet Elm: 80,0", 20)
    == [("Ashby", -6, 0), ("*", 0, 0), ("*", 4, 0), ("Elm", 6, 0)]
}

test "a name keeps off a road if it can" {
  expect labels_of("{paper}town Ashby: 0,0\nroad: -900,0 900,0", 20)
    == [("Ashby", -2, -1), ("*", 0, 0)]
}

test "a name stays on the paper if it can" {
  expect labels_of("{paper}town Ashby: 2000,0", 20) == [("Ashby", 94, 0), ("*", 100, 0)]
}

test "the more important place gets the room, whichever is given first" {
  (town, village) = ("town Ashby: 0,0", "village Elm: 10,0")
  text = each("{paper}{town}\n{village}", "{paper}{village}\n{town}")
  expect labels_of(text, 20) == [("*", 0, 0), ("Ashby", 2, 0)]
  expect labels_of(text, 2).map(label => label.0) == ["Ashby", "*", "*", "Elm"]
}

test "a minor place drops away even if there's room" {
  text = "{paper}city Far: 0,50000\nhamlet Elm: 0,0"
  expect labels_of(text, 120).size == 2
  expect labels_of(text, 200).is_empty()
}

test "a long road's name is repeated, and a short one has none" {
  expect labels_of("{paper}road Way: 0,0 390,0", 2)
    == [("Way", 31, 0), ("Way", 96, 0), ("Way", 161, 0)]
  expect labels_of("{paper}road Long Way: 0,0 100,0", 20).is_empty()
}

test "a road's name slides off a junction" {
  roads = "{paper}road Way: 0,0 600,0 1200,0\nroad: 600,0 600,400"
  expect labels_of(roads, 20) == [("Way", 24, 0)]
}

test "an area is named in its middle, once it's large enough" {
  wood = "{paper}wood Black Wood: 0,0 400,0 400,-400 0,-400"
  expect labels_of(wood, 20) == [("Black Wood", 5, 5)]
  expect labels_of(wood, 200).is_empty()
}

test "a line is named once it's as long as its name, and an area once it's half as wide" {
  expect labels_of("{paper}road Long Way: 0,0 160,0", 20).size == 1
  expect labels_of("{paper}road Long Way: 0,0 159,0", 20).is_empty()
  expect labels_of("{paper}wood Long Way: 0,0 60,0 60,-400", 20).size == 1
  expect labels_of("{paper}wood Long Way: 0,0 59,0 59,-400", 20).is_empty()
}

test "with room to spare, each kind is named up to its own scale and no further" {
  kind = each(Kind.all)
  for level in 0..=32 {
    scale = Scale { level }
    side = 9 * scale.cell_width()
    corners = [Point { x: 0, y: 0 }, Point { x: side, y: 0 }, Point { x: side, y: side }]
    far_city = Feature.new(:city, "", [Point { x: -side, y: -side }])
    atlas = Atlas.new("", [far_city, Feature.new(kind, "N", copy corners[..kind.form.min_points])])
    is_named = labels_on(Sheet.new(atlas, scale)).any(label => label.part is :name)
    expect is_named == (scale.cell_width() <= kind.named_to)
  }
}

test "a place whose name finds no room has no symbol either" {
  // These symbols leave the hamlet's own cell free, and no three rows around it have room.
  ring = [-40, 0, 40].map(y => "town: -60,{y}\ntown: 60,{y}\n").join("")
  expect labels_of("{paper}{ring}hamlet: 0,0", 20).has(("*", 0, 0))
  expect labels_of("{paper}{ring}hamlet Elmstead: 0,0", 20) == labels_of("{paper}{ring}", 20)
}

// Returns all the labels of a sheet whose map is near the middle of the grid.
fn labels_on(sheet: Sheet) -> List<Label> {
  var all = List<Label>()
  for row in -30..30 { all.extend(sheet.labels.between(row, -1_000, 1_000)) }
  all
}

test "on a crowded map, each name is by its own feature, and gives way only to a greater one" (
  first: Sketch,
  rest: List<Sketch>,
  level: u8,
  choice: u8,
) {
  atlas = crowded_atlas(first, rest)
  scale = Scale { level: level % 8 }
  found: FeatureId? = if choice < atlas.features.size { choice } else { none }
  sheet = Sheet.new(atlas, scale, found)
  all = labels_on(sheet)
  for label in all {
    spot = scale.cell_of(atlas.features[label.id].anchor)
    is_by_anchor =
      (label.row - spot.row).abs() <= 1 and label.start - 2 <= spot.column <= label.end + 1
    if sheet.lines.first_where(line => line.id == label.id) is some(line) {
      // The line passes through the name's middle cell, whose corners are under two widths from
      // here.
      width = scale.cell_width()
      middle = Point {
        x: (label.start + label.end).floor_div(2) * width,
        y: -(2 * label.row + 1) * width,
      }

      expect is_within(middle, line.points, 8 * width) or (found == label.id and is_by_anchor)
    } else {
      expect is_by_anchor
    }
  }

  for id, place in atlas.features {
    if place.kind.form is not :point or not atlas.draws(place, scale) { continue }
    if all.any(label => label.id == id and label.part is :name) { continue }

    // Something more important is on its symbol, or in the first place that its name would go.
    Cell { column, row } = scale.cell_of(place.anchor)
    expect sheet.labels.between(row, column - 1, column + place.name_width + 4)
      .any(label => label.id < id or found == label.id)
  }
}

test "of places on one spot, the four most important are named" {
  pile = ["landmark Pump", "peak Tor", "station Halt", "town Ashby", "hamlet Elm", "village Combe"]
  expect labels_of(paper + pile.map(place => "{place}: 0,0\n").join(""), 2)
    == [("Combe", -2, -1), ("Elm", -4, 0), ("*", 0, 0), ("Ashby", 2, 0), ("Tor", -1, 1)]
}

// A place or a line among others that are all within a few cells, at the closest scale.
data Piled { kind: Kind, x: Position, y: Position, letters: u8 }

fn piled_atlas(pile: [Piled]) -> Atlas {
  Atlas.new("", pile.map(each => {
    spot = Point { x: 3 * each.x, y: 2 * each.y }
    name = "n".repeat(each.letters % 9)
    if each.kind is :river | :street {
      Feature.new(each.kind, name, [spot, Point { ..spot, x: spot.x + 20 }])
    } else {
      Feature.new(if each.kind.form is :point { each.kind } else { :landmark }, name, [spot])
    }
  }))
}

test "zoomed right in, a place has no name only if greater ones took all the room next to it" (
  pile: [Piled; 16],
  choice: u8,
) {
  atlas = piled_atlas(pile)
  found: FeatureId? = if choice < 16 { choice } else { none }
  all = labels_on(Sheet.new(atlas, scale_of(2), found))
  for id, place in atlas.features {
    if place.kind.form is not :point or place.name.is_empty() { continue }
    spot = scale_of(2).cell_of(place.anchor)
    if all.first_where(label => label.id == id and label.part is :name) is some(name) {
      expect (name.row - spot.row).abs() <= 1 and name.start - 2 <= spot.column <= name.end + 1
      continue
    }

    greater = all.filter(label => label.id < id or found == label.id)
    for row in spot.row - 1..=spot.row + 1 {
      for start in -30..30 {
        end = start + place.name.size
        columns_between = max(start - spot.column - 1, spot.column - end)
        if (if row == spot.row { columns_between != 1 } else { columns_between > 0 }) { continue }
        expect greater.any(label => {
          blanks = max(start - label.end, label.start - end)
          label.row == row and blanks < if label.part is :name { 2 } else { 1 }
        })
      }
    }
  }
}

test "further out, a place that's named has its symbol too" (pile: [Piled; 16], level: u8) {
  atlas = piled_atlas(pile)
  all = labels_on(Sheet.new(atlas, Scale { level: 1 + level % 5 }))
  for label in all.filter(label => atlas.features[label.id].kind.form is :point) {
    expect all.any(other => other.id == label.id and other.part is :symbol)
  }
}

test "a wide character takes two columns, and an accent none" {
  expect labels_of("{paper}town 東京e\u{301}: 2000,0", 20)[0].1 == 100 - 1 - 5
}
