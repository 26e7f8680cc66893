// The map with 256 colors, 16 or none, which includes rule 8 of NOTES.md.
import colors { ColorSupport }
import extra/tui { Frame }
import ./helpers/generated { Position }
import ./helpers/maps { atlas_of }
import ./helpers/player { Player, map_area }
import ./kinds { Kind }
import ./scale { Cell }

// Returns the runs that a terminal with this palette shows, since it's sent only colors that it
// has.
fn as_received(frame: Frame, palette: ColorSupport) -> List<tui.Run> {
  var pane = tui.Pane.new(frame.columns, frame.rows, 0)
  _ = pane.push(frame.runs().map(runs => tui.format_runs(runs, palette)).join("\r\n"))
  pane.frame(0).runs().flat_map(runs => runs)
}

// Returns what two features of one kind are drawn in with no colors, from close up until they're
// in one cell, under the crosshair, and when one is searched for.
fn plain_glyphs(kind: Kind, corners: [(Position, Position)]) -> Set<Char> {
  points = corners.map(((x, y)) => "{20 + 3 * x},{20 + 3 * y}")
  text = "{kind.name} N: {points[..3].join(" ")}\n{kind.name}: {points[3..].join(" ")}"
  var player = Player.new(atlas_of("{text}\nisland: -600,0 640,0 640,40"), 20, 12, :no_color)
  var glyphs = Set<Char>()
  for keys in ["", "++++++++", "/n\r++++", "L", "0"] {
    shown = player.press(keys).lines()[1..11].join("")
    glyphs.extend(shown.char_list().filter(char => char is not ' ' | '+' | 'N' | '◆'))
  }

  glyphs
}

// Returns what a box's south side is drawn in, and then what its other three sides are.
fn Player.edges(edit self, west: Int, south: Int, east: Int, north: Int) -> (Text, List<Text>) {
  (picture, first, last) = (@picture(), @cell_of(west, north), @cell_of(east, south))
  var bottom = "", others = List<Text>()
  for row in first.row..=last.row {
    for column in first.column..=last.column {
      glyph = picture.at(Cell { column, row }).text
      if row == last.row {
        bottom.add(glyph)
      } else if row == first.row or column == first.column or column == last.column {
        others.push_unique(glyph)
      }
    }
  }

  (bottom, others)
}

fn Player.after_search(file: Str, name: Str, palette: ColorSupport) -> Player {
  var player = Player.on(file, palette)
  _ = player.press("/{name}\r0")
  player
}

const inch = "water: 0,0 1000,0 1000,500 0,500 / island Inch: 300,150 700,150 700,350 300,350"

test "with few colors, an area is shown by its texture alone" {
  lake = "water: 0,0 900,0 0,700"
  var player = Player.on(lake)
  expect player.press("").contains("▀")
  player = Player.on(lake, each(:no_color, :ansi16))
  expect player.press("").contains("~ ~ ~ ~") and not player.press("").contains("▀")
}

test "with 16 colors, a highway isn't the color of the land" {
  var player = Player.on("highway: 0,0 900,0\npeak: 0,300\npeak: 0,-300", :ansi16)
  highway = as_received(player.frame(), :ansi16).first_where(run => run.text.contains("━━━"))
    else panic("it's drawn")
  expect highway.style.color != highway.style.background
}

test "nothing is drawn in the color of the ground behind it, with 16 colors or 256" {
  palette: ColorSupport = each(:ansi16, :ansi256)
  var unseen = List<(Kind, Char)>()
  for ground in Kind.all.filter(kind => kind.form is :area) {
    for kind in Kind.all {
      points = ["10,10", "70,10", "70,30"][..kind.form.min_points].join(" ")
      atlas = atlas_of("{ground.name}: 0,0 150,0 150,80 0,80\n{kind.name} N: {points}")
      var player = Player.new(atlas, palette: palette)
      for keys in ["mlml", "/n\r0"] {
        _ = player.press(keys)
        for run in as_received(player.frame(), palette) {
          if run.style.color != run.style.background { continue }

          // A town's dots are only meant to show with no colors, since its fill is like no other.
          for char in run.text.chars {
            if char is not ' ' | '.' { unseen.push_unique((ground, char)) }
          }
        }
      }
    }
  }

  expect unseen == []
}

test "the way can be seen on any ground, with 16 colors or 256" {
  (palette, ground) =
    (each(ColorSupport.ansi16, :ansi256), each(Kind.all.filter(kind => kind.form is :area)))
  var player =
    Player.between("{ground.name}: 0,0 150,0 150,80 0,80 / road: 9,9 99,9", "9,9", "99,9")
  _ = player.press("w0")
  run = as_received(player.frame(), palette).first_where(run => run.text.contains("▓▓▓"))
    else panic("it's drawn")
  expect run.style.color != run.style.background
}

test "with no colors, water of any shape has no character of a road, a path or a railway" (
  corners: [(Position, Position); 6],
) {
  (river, stream) = (plain_glyphs(:river, corners), plain_glyphs(:stream, corners))
  expect not river.is_empty() and not stream.is_empty() and not river.has_any(stream)
  water = river.union(stream).union(plain_glyphs(:water, corners))
  for kind in Kind.all.filter(kind => kind.form is :line and kind is not :river | :stream) {
    expect (kind, water.intersection(plain_glyphs(kind, corners)).keys()) == (kind, [])
  }
}

test "with no colors, a stream joins a river, and a road bridges it" {
  text = "river: 0,0 16,0\nstream: 4,0 4,8\nroad: 12,-8 12,8"
  var player = Player.new(atlas_of(text), 9, 7, :no_color)
  expect player.press("").lines()[1..6] == ["  ~   ╷", "  ~   │", "≈≈≈≈≈≈│≈≈", "      │", "      ╵"]
}

test "with no colors, a searched island's shore is in waves, and a road shows over it" {
  var player = Player.after_search(inch, "inch", :no_color)
  expect player.edges(300, 150, 700, 350) == ("~".repeat(21), ["~"])
  expect not map_area(player.press("")).chars.any(char => char is '─'..='╿')
  player = Player.after_search("{inch} / road: 300,150 700,150", "inch", :no_color)
  expect player.edges(300, 150, 700, 350) == ("╶{"─".repeat(19)}╴", ["~"])
}

test "with colors, a searched island is outlined in lines" {
  (road, ends) = each(("", ("╰", "╯")), (" / road: 300,150 700,150", ("╶", "╴")))
  var player = Player.after_search("{inch}{road}", "inch", each(:ansi256, :ansi16))
  expect player.edges(300, 150, 700, 350)
    == ("{ends.0}{"─".repeat(19)}{ends.1}", ["╭", "─", "╮", "│"])
}

test "with no colors, a searched field has an unbroken outline that's neither road nor water" {
  kind = each("field", "wood", "marsh", "park", "urban", "water")
  var player = Player.after_search("{kind} Glebe: 0,0 1000,0 1000,500 0,500", "glebe", :no_color)
  glyph = if kind == "water" { "~" } else { "#" }
  expect player.edges(0, 0, 1_000, 500) == (glyph.repeat(51), [glyph])
}

test "with no colors, a river and a railway show over a searched wood's outline" {
  lines = "river: 200,-100 200,600 / railway: 800,-100 800,600"
  file = "wood Copse: 0,0 1000,0 1000,500 0,500 / {lines}"
  var player = Player.after_search(file, "Copse", :no_color)
  side = "{"#".repeat(10)}≈{"#".repeat(29)}║{"#".repeat(10)}"
  expect player.edges(0, 0, 1_000, 500).0 == side and player.edges(0, 500, 1_000, 500).0 == side
}
