// The dialog that lists the way's legs, in which one can be chosen.
import extra/term_ui as ui
import extra/tui { Style }
import ./atlas { Atlas }
import ./geometry { Point }
import ./legs { Leg }
import ./way { Way }

pub type Directions { total: Text, legs: Frozen<List<Leg>>, selected: Size = 0 }

// A leg that's chosen gives its start.
pub type Outcome = still_open | closed | chosen(Point)

const box_width = 60

// What the box takes besides its legs: its border, the total and the line under that.
const frame_rows = 4

pub fn Directions.new(atlas: Atlas, way: Way) -> Directions {
  Directions { total: way.summary(), legs: Frozen.of(legs.of(way, atlas.features)) }
}

// `rows` is the height of the map's area.
pub fn Directions.show(edit self, rows: Size) -> Outcome {
  var outcome: Outcome = :still_open
  ui.dialog("directions", "Directions", width: :fixed(box_width), () => {
    ui.label(@total, style: Style { bold: true })
    ui.separator()
    all = @legs.value
    height = max(min(all.size, rows - frame_rows), 1)
    @selected = ui.list("legs", all.size, @selected, height: :fixed(height), at => {
      ui.row(gap: 1, () => {
        ui.label(all[at].name, width: :fill)
        ui.label(all[at].extent())
      })
    })

    if ui.is_pressed(:enter) {
      outcome = if all.get(@selected) is some(leg) { :chosen(leg.from.point) } else { :closed }
    }

    if ui.is_pressed(:escape) { outcome = :closed }
  })

  outcome
}
