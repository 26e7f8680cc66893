// The dialog in which a name is typed, and one of its matches is chosen.
import extra/term_ui as ui
import extra/tui { Style }
import ./atlas { Atlas, FeatureId }
import ./geometry { Point }
import ./search
import ./wording

pub type SearchBox {
  near: Point,
  query: Text = "",
  matches: Frozen<List<FeatureId>>,
  selected: Size = 0,
}

pub type Outcome = still_open | canceled | chosen(FeatureId)

const visible_matches = 8
const box_width = 60
const kind_width = 8
const distance_width = 16

// What the box takes besides its matches: its border, its padding, the scroll bar and the input.
const frame_columns = 5
const frame_rows = 4

// Matches are ranked and measured from `near`.
pub fn SearchBox.new(atlas: Atlas, near: Point) -> SearchBox {
  SearchBox { near, matches: Frozen.of(search.find(atlas, "", near)) }
}

// `columns` and `rows` are the size of the screen.
pub fn SearchBox.show(edit self, atlas: Atlas, columns: Size, rows: Size) -> Outcome {
  var outcome: Outcome = :still_open
  ui.dialog("search", "Search", width: :fixed(box_width), () => {
    var typed = @query
    is_entered = ui.text_input("query", edit typed, placeholder: "A name, or part of one")
    if typed != @query {
      (@matches, @selected) = (Frozen.of(search.find(atlas, typed, @near)), 0)
      @query = typed
    }

    ui.separator()
    height = (rows - frame_rows).clamp(1, visible_matches)
    @selected = @match_list(atlas, min(columns, box_width) - frame_columns, height)
    if is_entered and @matches.value.get(@selected) is some(id) { outcome = :chosen(id) }
    if ui.is_pressed(:escape) { outcome = :canceled }
  })

  outcome
}

// Returns the position of the selected match. A kind and then a distance give way to a long name.
fn SearchBox.match_list(self, atlas: Atlas, width: Int, height: Size) -> Size {
  matches = @matches.value
  if matches.is_empty() {
    ui.column(height: :fixed(height), () => ui.label("Nothing has that name."))
    return 0
  }

  ui.list("matches", matches.size, @selected, takes_focus: false, height: :fixed(height), at => {
    feature = atlas.features[matches[at]]
    ui.row(gap: 1, () => {
      ui.label(feature.name, width: :fill)
      spare = width - feature.name_width
      if spare >= kind_width + distance_width + 2 {
        ui.label(feature.kind.name, style: Style { dim: true }, width: :fixed(kind_width))
      }

      if spare >= distance_width + 1 {
        ui.label(
          wording.straight_distance(@near, feature.anchor),
          align: :right,
          width: :fixed(distance_width),
        )
      }
    })
  })
}
