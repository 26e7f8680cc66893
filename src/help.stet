// The dialog that lists the keys and explains the symbols.
import extra/term_ui as ui
import extra/tui { Run, Style }
import ./ground { Cover }
import ./kinds { Kind }
import ./looks
import ./strokes { Stroke }

const keys = """
  ←↑↓→ hjkl  pan, by one cell with Shift
  + -        zoom in and out
  0          show the whole map
  /          search, and fly there
  f          fly back to what was found
  Esc        forget what was found
  m          put a mark in the center
  c          clear the marks
  w          the way: drive, walk or off
  d          directions for the way
  q          quit
  """

const legend_rows = 11

// Returns true when a key closes it.
pub fn show(has_colors: Bool) -> Bool {
  var is_closed = false
  ui.dialog("help", "Keys and symbols", width: :fit, () => {
    ui.row(gap: 2, () => {
      ui.column(() => {
        for line in keys.lines() { ui.label(line) }
        ui.label("")
        ui.label("Any key closes this.", style: Style { dim: true })
      })

      for kinds in Kind.all.sorted_by(kind => Int(kind.form)).chunks(legend_rows) {
        ui.column(
          () => for kind in kinds {
            ui.styled_text([sample(kind, has_colors), Run { text: " {kind.name}" }], wraps: false)
          }
        )
      }
    })

    ui.on_event(event => {
      if event is :key(_, :plain | :shift) { is_closed = true }
      is_closed
    })
  })

  is_closed
}

// Returns three columns of a kind as it looks on the map.
fn sample(kind: Kind, has_colors: Bool) -> Run {
  paper = Cover.land.color
  match looks.look(kind) {
    :symbol(symbol) => Run {
      text: " {symbol} ",
      style: Style { ..looks.lettering(kind), background: :numbered(paper) },
    }
    :line(pen) => {
      glyph = Stroke { pen, left: pen.weight, right: pen.weight }.glyph(has_colors)
      Run { text: "{glyph}".repeat(3), style: looks.colored(pen.color, paper) }
    }
    :area(cover) => Run {
      text: " {cover.texture} ",
      style: looks.colored(cover.texture_color, cover.color),
    }
  }
}
