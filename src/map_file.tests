const sample: [u8] = embed "../maps/combe.map"

test "points, lines and areas are read, and put in order of importance" {
  atlas = parse("""
    # A comment
    title: Combe: the parish

    street Mill Lane: 0,0  400,250
    street  Long Lane : 0,0 -900,+300
    wood: 100,400 300,420 250,600
    village\tCombe: St Mary: 400,250
    """)
  expect atlas.title == "Combe: the parish"
  expect atlas.features.map(feature => (feature.kind.name, feature.name[..], feature.points.size))
    == [
      ("village", "Combe: St Mary", 1),
      ("wood", "", 3),
      ("street", "Long Lane", 2),
      ("street", "Mill Lane", 2),
    ]
  expect (atlas.bounds.west, atlas.bounds.south) == (-900, 0)
  expect (atlas.bounds.east, atlas.bounds.north) == (400, 600)
}

test "a file from Windows is read" {
  atlas = parse("\u{feff}town Ås: 1,2\r\npeak: 3,4\r\n")
  expect atlas.features[0].name == "Ås" and atlas.features.size == 2
}

test "a mistake is refused with its line" {
  expect parse("peak: 1,1\n\ntown Ashby 1,2") fails :on_line(3, :no_colon)
  expect parse(": 1,2") fails :on_line(1, :no_colon)
  expect parse("castle Keep: 1,2") fails :on_line(1, :unknown_kind("castle"))
  expect parse("town A: 1,2 3,4") fails :on_line(1, :wrong_point_count(:town))
  expect parse("town A:") fails :on_line(1, :wrong_point_count(:town))
  expect parse("road A: 1,2") fails :on_line(1, :wrong_point_count(:road))
  expect parse("wood A: 1,2 3,4") fails :on_line(1, :wrong_point_count(:wood))
  expect parse("title: A\ntitle: B") fails :on_line(2, :second_title)
  expect parse([0xff]) fails :on_line(1, :not_utf8)
  expect parse(each("", "# Nothing\ntitle: A\n")) fails :no_features
}

fn refusal(contents: [u8]) -> Text {
  _ = parse(contents) catch e { return "{e}" }
  panic("it wasn't refused")
}

test refusal {
  [0xff]               => "line 1: it isn't UTF-8"
  "\npeak"             => "line 2: expected a kind, a name, a colon and points, as in: town Ashby: 120,340"
  "castle: 1,2"        => "line 1: there's no kind called castle"
  "peak \u{200b}: 1,2" => "line 1: the name is invisible, or has a control character"
  "peak: 12"           => `line 1: "12" isn't x,y in whole metres, each within 50000000 of 0`
  "wood: 1,2"          => "line 1: each wood needs at least three points"
  "title: A\ntitle: B" => "line 2: the map already has a title"
  "#\rpeak: 1,2"       => "line 1: a comment has a line break that isn't a line feed"
  "peak A: 1,2 B: 3,4" => "line 1: the name has a colon and a point in it, as if two lines had run together"
  ""                   => "the file has no points, lines or areas"
}

test "a point is two whole numbers in range" {
  pair = each("1", "1,", "1.5,2", "1,2,3", "50000001,0", "0,-50000001", "99999999999999999999,0")
  expect parse("peak: {pair}") fails :on_line(1, :bad_point(_))
}

test "a name that could garble the screen is refused" {
  name = each("A\x1b[2JB", "A\tB", "A\rB", "\u{202e}AB", "\u{301}")
  expect parse("peak {name}: 1,2") fails :on_line(1, :unprintable_name)
}

test "every feature that's written is read" (rows: List<(Kind, Point, Point, Point)>) {
  if rows.is_empty() { return }
  var text = "", expected = List<Feature>()
  for number, (kind, a, b, c) in rows {
    points = copy [a, b, c][..kind.form.min_points]
    text.add("{kind.name} N{number}: {points.map(point => "{point.x},{point.y}").join(" ")}\n")
    expected.push(Feature.new(kind, "N{number}", points))
  }

  features = parse(text).features
  expect features.size == expected.size and expected.all(feature => features.has(feature))
}

fn written(points: [Point]) -> Text { points.map(point => "{point.x},{point.y}").join(" ") }

test "a long feature is read to its last point, and a mistake there is refused" {
  kind: Kind = each(:river, :wood)
  points = List.filled_by(each(49, 50, 51, 257, 70_000), at => Point { x: at, y: at * at % 997 })
  line = "{kind.name} Long: {written(points)}"
  expect parse(line).features.map(feature => feature.points) == [points]
  expect parse("{line} 1;2") fails :on_line(1, :bad_point("1;2"))
}

test "a long file is read to its last line, and a mistake there is refused" {
  points = List.filled_by(70_000, x => Point { x, y: 0 })
  text = points.map(point => "peak: {written([point])}\n").join("")
  expect parse(text).features.map(feature => feature.anchor) == points
  expect parse("{text}peak: 1") fails :on_line(70_001, :bad_point("1"))
}

test "a long name is read whole" {
  name = "Llan 東: ".repeat(1_000) + "end"
  expect parse("village {name}: 1,2").features[0].name == name
}

test "a feature or a point that's given twice is kept twice" {
  points = [0, 0, 5, 0].map(x => Point { x, y: 1 })
  line = "{each("road", "wood")} Twin: {written(points)}\n"
  expect parse(line.repeat(2)).features.map(feature => feature.points) == [points, points]
}

type Line = feature(Kind, List<Point>) | comment | blank | mistake(u8)

const mistakes: List<Text> = [
  "peak 1,1",
  "tower: 1,1",
  "peak: 1,1 2,2",
  "road: 1,1",
  "road: 1,1 2,2 # a note",
  "road: 1,1 x 2,2 3,3",
  "1,1 2,2",
  "; peak: 1,1",
]

test "a file is read whole, or refused at its first wrong line" (
  lines: List<Line>,
  is_windows: Bool,
  has_mistakes: Bool,
) {
  var texts = List<Text>(), expected = List<(Kind, Text, List<Point>)>(), first_wrong: Int? = none
  for at, line in lines {
    match line {
      :feature(kind, more) => {
        padded = more + List.filled(kind.form.min_points, Point { x: at, y: 0 })
        points = if kind.form is :point { copy padded[..1] } else { padded }
        texts.push(" {kind.name} #{at}: {written(points)}")
        expected.push((kind, "#{at}", points))
      }
      :mistake(choice) if has_mistakes => {
        texts.push(mistakes[choice % mistakes.size])
        first_wrong = first_wrong else (at + 1)
      }
      :comment | :mistake(_) => texts.push("# peak: 1,1")
      :blank => texts.push(" \t")
    }
  }

  text = texts.join(if is_windows { "\r\n" } else { "\n" })
  if first_wrong is some(wrong) {
    expect parse(text) fails :on_line(number, _) and number == wrong
  } else if expected.is_empty() {
    expect parse(text) fails :no_features
  } else {
    found = parse(text).features.map(feature => (feature.kind, feature.name, feature.points))
    expect found.size == expected.size and expected.all(feature => found.has(feature))
  }
}

test "a comment can't hide a feature behind a carriage return" {
  expect parse("peak: 1,1\n# Towns\rtown Ashby: 1,2\n") fails :on_line(2, :break_in_comment)
}

test "two features on one line aren't read as one" {
  line = each("town Ashby: 0,0town Elm: 100,0", "town Oak: 50,50 # was: 0,40")
  expect parse(line) fails :on_line(1, _)
}

// A feature's line, in any of the ways that it can be written.
data Written { kind: Kind, points: [Point; 3], name: u8, has_space: Bool }

fn Written.line(self) -> Text {
  name = ["", " A39", " Gate 1", " Combe: St Mary"][@name % 4]
  space = if @has_space { " " } else { "" }
  "{@kind.name}{name}:{space}{written(@points[..@kind.form.min_points])}"
}

// An editor may start a new line at any of these.
const other_line_ends: List<Text> = ["\r", "\x0b", "\x0c", "\u{85}", "\u{2028}", "\u{2029}"]

test "a feature that doesn't start its line is refused, whatever comes before it" (
  first: Written,
  second: Written,
) {
  expect parse("{first.line()}\n{second.line()}").features.size == 2
  for start in [first.line(), "title: Combe", "title:"] {
    // In a title, nothing can tell Gate 1:2,500 from a scale.
    Point { x, y } = second.points[0]
    is_like_scale = second.line().contains(" 1:{x},") and 1 <= x <= 999 and 100 <= y <= 999
    if is_like_scale and start.starts_with("title:") { continue }
    for joint in other_line_ends + ["", " ", "\t", "; ", " # "] {
      expect parse("peak: 1,1\n{start}{joint}{second.line()}") fails :on_line(2, _)
    }
  }

  for joint in other_line_ends {
    expect parse("peak: 1,1\n# Towns{joint}{second.line()}") fails :on_line(2, _)
  }
}

test "a title may give a scale, and a name may have colons, commas and numbers" {
  title = each("Combe 1:25,000", "Combe (1:1,250)", "Sheets 4,5: Combe")
  name = each("Inn: 12, High Street", "Plots 1,2", "Gate: 3")
  atlas = parse("title: {title}\nlandmark {name}: 1,2")
  expect (atlas.title, atlas.features[0].name) == (title, name)
}

test "no file makes the reader panic" (kind: Kind, name: Text, rest: List<u8>) {
  _ = parse(concat(["{kind.name} {name}: 1,2 ", rest])) catch _ { return }
}

test "the sample map is read" { expect parse(sample).title == "Combe Parish" }
