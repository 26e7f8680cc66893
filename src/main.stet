// streetmap [FILE | --seed N]
//
// Shows a map on the terminal until the user quits.
import cli
import colors { ColorSupport }
import io
import screen_io { ScreenIo }
import terminal
import extra/term_ui as ui
import ./app { App }
import ./atlas { Atlas }
import ./bars
import ./county/county
import ./map_file
import ./view

// Shows the street map in FILE, or a made-up county.
data Options {
  file: cli.File?,
  seed: Int?,  // which county to make up
} where file is none or seed is none, "give a FILE or --seed, not both"

Options is cli.Cli { file as "FILE" }

// Only a key changes the marks, and `press` says which.
claim never uses App.mark except [view.Screen.press]
claim never uses App.clear_marks except [view.Screen.press]

// How long the program has to finish after a signal such as SIGTERM.
const time_to_stop = 5s

// The library counts on 16 colors from a terminal that has none, such as a VT100.
fn palette() -> ColorSupport {
  if Env.get("TERM") is some(name) and is_monochrome(name) { return :no_color }
  terminal.palette(:output)
}

// Goes by terminfo's names, which are a model and then its options, as in vt220-w or xterm-mono.
fn is_monochrome(name: Str) -> Bool {
  parts = name.split('-').list()
  if parts.any(part => part.ends_with("color")) { return false }
  is_dec = parts[0].strip_prefix("vt")?.get(0) is some('0'..='9')
  is_dec or parts.any(part => part is "dumb" | "m" | "mono")
}

// Takes over the terminal, runs the view until it ends, and then puts the terminal back.
fn run_on_screen(atlas: Frozen<Atlas>) -> ui.Ending {
  (ending, received) = terminal.full_screen(time_to_stop, screen => with ScreenIo = screen.io() {
    (columns, rows) = screen.size()
    app = App.new(atlas, columns, max(rows - bars.rows, 0))
    var state = view.Screen.new(app, palette())
    options = ui.Options { uses_mouse: false, uses_alt: false }
    ui.run(edit state, options, (edit draft, edit provider) => with ui.View = edit provider {
      draft.show()
    })
  })

  // If a signal stopped the program, it exits by that signal once main has returned.
  if received is some(signal) { Signals.exit_with_signal(signal) }
  ending
}

fn load(options: Options) -> Atlas {
  file = options.file else return county.make_up(options.seed else 1)
  map_file.parse(io.read(file.path()))
}

fn main() -> u8 {
  options = cli.read<Options>("streetmap") catch e { return cli.report(e) }
  atlas = load(options) catch e { return io.report(1, "streetmap: can't load the map: {e}") }

  ending = run_on_screen(Frozen.of(atlas)) catch e {
    return io.report(1, "streetmap: can't use the terminal: {e}")
  }

  match ending {
    :quit => 0
    :interrupted => 130  // as a shell reports Ctrl-C
  }
}
