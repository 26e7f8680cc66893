// These tests run the real main on a fake terminal. Time is simulated, so waiting takes no time.
import sockets { FakeSignals }
import system { FakeDisk, FakeEnv, FakeLog, FakeStdin, FakeStdout }
import unix { FakeTerminal }
import extra/tui

fn disk_with_map() -> FakeDisk {
  var disk = FakeDisk.new()
  disk.files["combe.map"] = copy "title: Combe Parish\nroad: 0,0 7000,3000\n".bytes
  disk
}

with Env = FakeEnv { vars: Map(), arguments: ["combe.map"] },
  Fs, Disk = disk_with_map(),
  Log = FakeLog.new(),
  Signals = FakeSignals.new(),
  Stdin = FakeStdin { input: [], stays_open: true },
  Stdout, Console = FakeStdout.new(),
  Terminal = FakeTerminal.new()

test "q quits, and the terminal is put back" {
  // If the q were lost, the program would rightly keep running.
  run_as_written()
  Stdin.after(1s, "+")
  Stdin.after(2s, "q")
  expect main() == 0 and Terminal.mode is :normal
  expect Stdout.out.contains("Parish")
}

test "Ctrl-C isn't a success" {
  run_as_written()
  Stdin.after(1s, "\x03")
  expect main() == 130
}

test "the terminal is put back after SIGTERM" {
  run_as_written()  // If the signal were lost, the program would rightly keep running.
  Signals.after(1s, :term)
  _ = main()
  expect Terminal.mode is :normal and Signals.exit_signal == :term
}

test "it says so if there's no terminal" {
  Terminal.attached = false
  expect main() == 1 and Log.lines.any(line => line.contains("can't use the terminal"))
}

test "a mistake in the file is reported with its line, and nothing is drawn" {
  Fs.files["combe.map"] = copy "peak: 1,1\nroad Mill Lane: 1,1\n".bytes
  expect main() == 1 and Stdout.out.is_empty()
  expect Log.lines == ["streetmap: can't load the map: line 2: each road needs at least two points"]
}

test "a large file is read to its end" {
  Fs.files["combe.map"] = concat(["# {"-".repeat(97)}\n".repeat(30_000), "peak: 1,1 2,2"])
  expect main() == 1
  expect Log.lines
    == ["streetmap: can't load the map: line 30001: each peak needs exactly one point"]
}

test "a missing file is reported" {
  Env.arguments = ["other.map"]
  expect main() == 1 and Log.lines.any(line => line.contains("no such file"))
}

test "with no file, it makes up a county" {
  run_as_written()
  Env.arguments = ["--seed", "5"]
  Stdin.after(1s, "q")
  expect main() == 0 and Stdout.out.contains(county.make_up(5).title.cut(' ').0)
}

test "with no seed either, the county is that of seed 1" {
  run_as_written()
  Env.arguments = []
  Stdin.after(1s, "q")
  expect main() == 0 and Stdout.out.contains(county.make_up(1).title.cut(' ').0)
}

test "a file and a seed can't both be given" {
  Env.arguments = ["combe.map", "--seed", "5"]
  expect main() == 2
}

test "a seed that isn't a number is refused, and nothing is drawn" {
  Env.arguments = ["--seed", "x"]
  expect main() == 2 and Stdout.out.is_empty()
  expect Log.lines == ["streetmap: --seed has to be an integer (see --help)"]
}

const four_lines = """
  river: 0,600 2000,600
  highway: 0,400 2000,400
  stream: 0,200 2000,200
  road: 0,0 2000,0
  """

// Returns the last screen that's shown of `four_lines`. `variables` is written as in a shell.
fn screen_with(variables: Str, keys: Str) -> Text {
  run_as_written()
  for variable in variables.words() {
    (name, value) = variable.cut('=')
    Env.vars[name] = value else ""
  }

  Fs.files["combe.map"] = copy four_lines.bytes
  Stdin.after(1s, keys)
  Stdin.after(2s, "\x03")
  _ = main()
  var pane = tui.Pane.new(80, 24, 0)
  _ = pane.push(Stdout.out.cut_bytes("\x1b[?1049l").0)  // That code puts the old screen back.
  pane.frame(0).text()
}

// Returns the character that each of the four lines is drawn in.
fn glyphs_with(variables: Str) -> List<Char> {
  rows = screen_with(variables, "0").lines()[1..23].map(row => row.char_list())
  rows.filter_map(row => row.get(20)).filter(glyph => glyph is not ' ' | '▀')
}

const colorless = ["xterm-256color NO_COLOR=1", "vt100", "vt220-w", "xterm-mono", "linux-m", "dumb"]

test "with no colors, no two of a river, a highway, a stream and a road look alike" {
  expect glyphs_with("TERM={each(colorless)}") == "≈━~─".char_list()
}

test "the legend shows a river and a stream as the map does" {
  name = each("xterm-256color NO_COLOR=1", "vt100", "xterm")
  (river, stream) = if name == "xterm" { ("━━━", "───") } else { ("≈≈≈", "~~~") }
  shown = screen_with("TERM={name}", "?")
  expect shown.contains("{river} river") and shown.contains("{stream} stream")
}

test "with colors, a river and a stream are lines" {
  name = each("xterm-256color", "xterm", "linux", "vte", "vt100-color")
  expect glyphs_with("TERM={name}") == "━━──".char_list()
}
