// A Session runs the view with no terminal.
import ./map_file

// Returns the text on the screen after these keys are typed.
fn screen_after(keys: Str) -> Text {
  atlas = Frozen.of(map_file.parse("road: 0,0 7000,3000"))
  var app = App.new(atlas, 80, 22), session = ui.Session.new((80, 24))
  session.send_keys(keys)
  frame = session.render((edit provider) => with ui.View = edit provider { show(edit app) })
  frame.text()
}

test "arrows and letters pan, by one cell with Shift" {
  expect screen_after("").contains("3500,1500")
  expect screen_after(each("l", "\x1b[C")).contains("4220,1500")
  expect screen_after(each("K", "\x1b[1;2A")).contains("3500,1740")
}

test "+ and - zoom, and 0 goes back to the whole map" {
  expect screen_after("++-").contains("at 80 m")
  expect screen_after("+++hj0") == screen_after("")
}

test "the map is drawn" { expect screen_after("").contains("╭───╯") }
