// Reads a map file, which has a feature on each line:
//
//     # A comment
//     title: Little Combe
//     village Combe: 400,250
//     street Mill Lane: 0,0 400,250 900,300
//     wood: 100,400 300,420 250,600
import unicode
import extra/tui
import ./atlas { Atlas, Feature }
import ./geometry { Coordinate, Point, max_coordinate }
import ./kinds { Kind }

pub type Problem =
  | not_utf8
  | no_colon
  | unknown_kind(Text)
  | unprintable_name
  | bad_point(Text)
  | wrong_point_count(Kind)
  | second_title
  | break_in_comment
  | points_in_name

pub type Error = on_line(Int, Problem) | no_features

pub Error is Shown {
  fn text(self) -> LogLine {
    match self {
      :on_line(number, problem) => "line {number}: {describe(problem)}"
      :no_features => "the file has no points, lines or areas"
    }
  }
}

fn describe(problem: Problem) -> LogLine {
  match problem {
    :not_utf8 => "it isn't UTF-8"
    :no_colon => "expected a kind, a name, a colon and points, as in: town Ashby: 120,340"
    :unknown_kind(word) => "there's no kind called {word}"
    :unprintable_name => "the name is invisible, or has a control character"
    :bad_point(word) => "{word} isn't x,y in whole metres, each within {max_coordinate} of 0"
    :wrong_point_count(kind) => "each {kind} needs {kind.form.needs}"
    :second_title => "the map already has a title"
    :break_in_comment => "a comment has a line break that isn't a line feed"
    :points_in_name => "the name has a colon and a point in it, as if two lines had run together"
  }
}

const byte_order_mark = "\u{feff}"

spec fn lines_of(contents: [u8]) -> [[u8]] {
  (contents.strip_prefix(byte_order_mark) else contents).parts('\n')
}

// Every line but a blank one, a comment or the title is meant to be a feature.
spec fn is_feature(line: [u8]) -> Bool {
  not (line.is_empty() or line.starts_with("#") or line.starts_with("title:"))
}

// The feature has a point for each word after the line's last colon, in the same order.
spec fn has_points_of(feature: Feature, line: [u8]) -> Bool {
  (_, some(listed)) = line.cut_last(':') else return false
  words = listed.word_list()
  feature.points.size == words.size and every at, word in words { spells(word, feature.points[at]) }
}

spec fn spells(word: [u8], point: Point) -> Bool {
  (x, some(y)) = word.cut(',') else return false
  parsed_int(x) == point.x and parsed_int(y) == point.y
}

pub fn parse(contents: [u8]) -> Atlas {
  // Unless the file is refused, no feature is left out or added, and none loses a point.
  spec lines = lines_of(contents)
  claim if succeeds {
    result.features.size == lines.count(line => is_feature(line.trim()))
  }

  claim if succeeds {
    every line in lines {
      if is_feature(line.trim()) {
        any feature in result.features { has_points_of(feature, line.trim()) }
      }
    }
  }

  var title: Text? = none, features = List<Feature>(), number = 0
  for bytes in (contents.strip_prefix(byte_order_mark) else contents).split('\n') {
    invariant 0 <= number <= lines.size and _rest.remaining() == lines[number..]
    invariant features.size == lines[..number].count(line => is_feature(line.trim()))
    invariant every line in lines[..number] {
      if is_feature(line.trim()) {
        any feature in features { has_points_of(feature, line.trim()) }
      }
    }

    number += 1
    line = bytes.trim().utf8() else fail Error.on_line(number, :not_utf8)
    if line.is_empty() { continue }
    {
      if line.starts_with("#") {
        // An editor may show what follows as a line of its own, which would be silently left out.
        if line.chars.any(is_line_break) { fail Problem.break_in_comment }
      } else if line.strip_prefix("title:") is some(rest) {
        if title is not none { fail Problem.second_title }
        title = parse_title(rest)
      } else {
        features.push(parse_feature(line))
      }
    } catch problem {
      fail Error.on_line(number, problem)
    }
  }

  if features.is_empty() { fail Error.no_features }
  Atlas.new(title else "Untitled map", features)
}

fn is_line_break(char: Char) -> Bool { char is '\n'..='\r' | '\u{85}' | '\u{2028}' | '\u{2029}' }

fn parse_title(text: Str) -> Text {
  if lists_points(text.words().filter(word => not is_ratio(word)).join(" ")) {
    fail Problem.points_in_name
  }

  parse_name(text)
}

const around_ratio = ascii_set("()[],.;")

// A title may give the map's scale, as in 1:25,000.
fn is_ratio(word: Str) -> Bool {
  number = word.trim_chars(around_ratio).strip_prefix("1:") else return false
  number.replace(",", "").to_int() is some(value) and value > 0 and value.with_commas() == number
}

// Returns whether a colon is followed by x,y, as it is where a feature's points begin.
fn lists_points(text: Str) -> Bool {
  text.split(':').list()[1..].any(after => {
    (x, some(y)) = after.trim().cut(',') else return false
    x.to_int() is not none and y.trim_prefix("-").trim_prefix("+").get(0) is some('0'..='9')
  })
}

fn parse_feature(line: Str) -> Feature {
  claim if succeeds { has_points_of(result, line) }

  // A name may have colons, since the points have none.
  (heading, some(words)) = line.cut_last(':') else fail Problem.no_colon
  word = heading.words().first() else fail Problem.no_colon
  kind = Kind.from_name(word) else fail Problem.unknown_kind(word)
  name = parse_name(heading.trim_prefix(word))
  if lists_points(name) { fail Problem.points_in_name }

  var points = List<Point>()
  spec pairs = words.bytes.word_list()
  for pair in words.words() {
    invariant points.size <= pairs.size and _rest.remaining() == pairs[points.size..]
    invariant every at, point in points { spells(pairs[at], point) }

    points.push(parse_point(pair) else fail Problem.bad_point(pair))
  }

  if points.size < kind.form.min_points or (kind.form is :point and points.size > 1) {
    fail Problem.wrong_point_count(kind)
  }

  Feature.new(kind, name, points)
}

fn parse_name(text: Str) -> Text {
  name = unicode.trim(text)
  has_control = name.chars.any(char => char == '\t' or char.is_unsafe_to_print())
  if has_control or (not name.is_empty() and tui.display_width(name) == 0) {
    fail Problem.unprintable_name
  }

  name
}

fn parse_point(pair: Str) -> Point? {
  claim if result is some(point) { spells(pair, point) }
  claim every point: Point {
    if spells(pair, point) { result == point }
  }

  (x, y) = pair.cut(',')
  Point { x: try Coordinate.of(try x.to_int()), y: try Coordinate.of(try (try y).to_int()) }
}
