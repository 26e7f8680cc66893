const sample: [u8] = embed "../maps/combe.map"

test "points, lines and areas are read, and put in order of importance" {
  atlas = parse("""
    # A comment
    title: Combe: the parish

    street Mill Lane: 0,0  400,250
    street  Long Lane : 0,0 -900,+300
    wood: 100,400 300,420 250,600
    village\tCombe: St Mary: 400,250
    """)
  expect atlas.title == "Combe: the parish"
  expect atlas.features.map(feature => (feature.kind.name, feature.name[..], feature.points.size))
    == [
      ("village", "Combe: St Mary", 1),
      ("wood", "", 3),
      ("street", "Long Lane", 2),
      ("street", "Mill Lane", 2),
    ]
  expect (atlas.bounds.west, atlas.bounds.south) == (-900, 0)
  expect (atlas.bounds.east, atlas.bounds.north) == (400, 600)
}

test "a file from Windows is read" {
  atlas = parse("\u{feff}town Ås: 1,2\r\npeak: 3,4\r\n")
  expect atlas.features[0].name == "Ås" and atlas.features.size == 2
}

test "a mistake is refused with its line" {
  expect parse("peak: 1,1\n\ntown Ashby 1,2") fails :on_line(3, :no_colon)
  expect parse(": 1,2") fails :on_line(1, :no_colon)
  expect parse("castle Keep: 1,2") fails :on_line(1, :unknown_kind("castle"))
  expect parse("town A: 1,2 3,4") fails :on_line(1, :wrong_point_count(:town))
  expect parse("town A:") fails :on_line(1, :wrong_point_count(:town))
  expect parse("road A: 1,2") fails :on_line(1, :wrong_point_count(:road))
  expect parse("wood A: 1,2 3,4") fails :on_line(1, :wrong_point_count(:wood))
  expect parse("title: A\ntitle: B") fails :on_line(2, :second_title)
  expect parse([0xff]) fails :on_line(1, :not_utf8)
  expect parse(each("", "# Nothing\ntitle: A\n")) fails :no_features
}

test "a point is two whole numbers in range" {
  pair = each("1", "1,", "1.5,2", "1,2,3", "50000001,0", "0,-50000001", "99999999999999999999,0")
  expect parse("peak: {pair}") fails :on_line(1, :bad_point(_))
}

test "a name that could garble the screen is refused" {
  name = each("A\x1b[2JB", "A\tB", "A\rB", "\u{202e}AB", "\u{301}")
  expect parse("peak {name}: 1,2") fails :on_line(1, :unprintable_name)
}

test "every feature that's written is read" (rows: List<(Kind, Point, Point, Point)>) {
  if rows.is_empty() { return }
  var text = "", expected = List<Feature>()
  for number, (kind, a, b, c) in rows {
    points = copy [a, b, c][..kind.form.min_points]
    text.add("{kind.name} N{number}: {points.map(point => "{point.x},{point.y}").join(" ")}\n")
    expected.push(Feature.new(kind, "N{number}", points))
  }

  features = parse(text).features
  expect features.size == expected.size and expected.all(feature => features.has(feature))
}

test "no file makes the reader panic" (kind: Kind, name: Text, rest: List<u8>) {
  _ = parse(concat(["{kind.name} {name}: 1,2 ", rest])) catch _ { return }
}

test "the sample map is read" { expect parse(sample).title == "Combe Parish" }
