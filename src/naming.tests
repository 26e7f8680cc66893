import ./helpers { atlas_of, scale_of }
import ./sheet { Sheet }

// Returns each label as its name or *, its first column and its row, from the top left.
fn labels_of(text: Str, cell_width: Int) -> List<(Text, Int, Int)> {
  atlas = atlas_of(text)
  sheet = Sheet.new(atlas, scale_of(cell_width))
  var found = List<(Text, Int, Int)>()
  for row in -20..20 {
    for label in sheet.labels.between(row, -1_000, 1_000) {
      found.push(
        (if label.part is :name { atlas.features[label.id].name } else { "*" }, label.start, row)
      )
    }
  }

  found
}

// This keeps the map's edges away from the names.
const paper = "island: -2000,-2000 2000,-2000 2000,2000\n"

test "a name goes to the right of its place, unless it would hide another" {
  expect labels_of("{paper}town Ashby: 0,0", 20) == [("*", 0, 0), ("Ashby", 2, 0)]
  expect labels_of("{paper}town Ashby: 0,0\nhamlet Elm: 80,0", 20)
    == [("Ashby", -6, 0), ("*", 0, 0), ("*", 4, 0), ("Elm", 6, 0)]
}

test "a name keeps off a road if it can" {
  expect labels_of("{paper}town Ashby: 0,0\nroad: -900,0 900,0", 20)
    == [("Ashby", -2, -1), ("*", 0, 0)]
}

test "a name stays on the paper if it can" {
  expect labels_of("{paper}town Ashby: 2000,0", 20) == [("Ashby", 94, 0), ("*", 100, 0)]
}

test "the more important place gets the room, whichever is given first" {
  (town, village) = ("town Ashby: 0,0", "village Elm: 10,0")
  text = each("{paper}{town}\n{village}", "{paper}{village}\n{town}")
  expect labels_of(text, 20) == [("*", 0, 0), ("Ashby", 2, 0)]
  expect labels_of(text, 2).map(label => label.0) == ["Ashby", "*", "*", "Elm"]
}

test "a minor place drops away even if there's room" {
  expect labels_of("{paper}hamlet Elm: 0,0", 120).size == 2
  expect labels_of("{paper}hamlet Elm: 0,0", 200).is_empty()
}

test "a long road's name is repeated, and a short one has none" {
  expect labels_of("{paper}road Way: 0,0 390,0", 2)
    == [("Way", 31, 0), ("Way", 96, 0), ("Way", 161, 0)]
  expect labels_of("{paper}road Long Way: 0,0 100,0", 20).is_empty()
}

test "a road's name slides off a junction" {
  roads = "{paper}road Way: 0,0 600,0 1200,0\nroad: 600,0 600,400"
  expect labels_of(roads, 20) == [("Way", 24, 0)]
}

test "an area is named in its middle, once it's large enough" {
  wood = "{paper}wood Black Wood: 0,0 400,0 400,-400 0,-400"
  expect labels_of(wood, 20) == [("Black Wood", 5, 5)]
  expect labels_of(wood, 200).is_empty()
}

test "a wide character takes two columns, and an accent none" {
  expect labels_of("{paper}town 東京e\u{301}: 2000,0", 20)[0].1 == 100 - 1 - 5
}
