// Reads a map file, which has a feature on each line:
//
//     # A comment
//     title: Little Combe
//     village Combe: 400,250
//     street Mill Lane: 0,0 400,250 900,300
//     wood: 100,400 300,420 250,600
import unicode
import extra/tui
import ./atlas { Atlas, Feature }
import ./geometry { Coordinate, Point, max_coordinate }
import ./kinds { Kind }

pub type Problem =
  | not_utf8
  | no_colon
  | unknown_kind(Text)
  | unprintable_name
  | bad_point(Text)
  | wrong_point_count(Kind)
  | second_title
  | return_in_comment

pub type Error = on_line(Int, Problem) | no_features

pub Error is Shown {
  fn text(self) -> LogLine {
    match self {
      :on_line(number, problem) => "line {number}: {describe(problem)}"
      :no_features => "the file has no points, lines or areas"
    }
  }
}

fn describe(problem: Problem) -> LogLine {
  match problem {
    :not_utf8 => "it isn't UTF-8"
    :no_colon => "expected a kind, a name, a colon and points, as in: town Ashby: 120,340"
    :unknown_kind(word) => "there's no kind called {word}"
    :unprintable_name => "the name is invisible, or has a control character"
    :bad_point(word) => "{word} isn't x,y in whole metres, each within {max_coordinate} of 0"
    :wrong_point_count(kind) => "each {kind} needs {kind.form.needs}"
    :second_title => "the map already has a title"
    :return_in_comment => "a comment has a carriage return with no line feed after it"
  }
}

const byte_order_mark = "\u{feff}"

pub fn parse(contents: [u8]) -> Atlas {
  var title: Text? = none, features = List<Feature>(), number = 0
  for bytes in (contents.strip_prefix(byte_order_mark) else contents).split('\n') {
    number += 1
    line = bytes.trim().utf8() else fail Error.on_line(number, :not_utf8)
    if line.is_empty() { continue }
    {
      if line.starts_with("#") {
        // An editor may show what follows as a line of its own, which would be silently left out.
        if line.has('\r') { fail Problem.return_in_comment }
      } else if line.strip_prefix("title:") is some(rest) {
        if title is not none { fail Problem.second_title }
        title = parse_name(rest)
      } else {
        features.push(parse_feature(line))
      }
    } catch problem {
      fail Error.on_line(number, problem)
    }
  }

  if features.is_empty() { fail Error.no_features }
  Atlas.new(title else "Untitled map", features)
}

fn parse_feature(line: Str) -> Feature {
  // A name may have colons, since the points have none.
  (heading, some(words)) = line.cut_last(':') else fail Problem.no_colon
  word = heading.words().first() else fail Problem.no_colon
  kind = Kind.from_name(word) else fail Problem.unknown_kind(word)
  name = parse_name(heading.trim_prefix(word))

  var points = List<Point>()
  for pair in words.words() {
    points.push(parse_point(pair) else fail Problem.bad_point(pair))
  }

  if points.size < kind.form.min_points or (kind.form is :point and points.size > 1) {
    fail Problem.wrong_point_count(kind)
  }

  Feature.new(kind, name, points)
}

fn parse_name(text: Str) -> Text {
  name = unicode.trim(text)
  has_control = name.chars.any(char => char == '\t' or char.is_unsafe_to_print())
  if has_control or (not name.is_empty() and tui.display_width(name) == 0) {
    fail Problem.unprintable_name
  }

  name
}

fn parse_point(pair: Str) -> Point? {
  (x, y) = pair.cut(',')
  Point { x: try Coordinate.of(try x.to_int()), y: try Coordinate.of(try (try y).to_int()) }
}
