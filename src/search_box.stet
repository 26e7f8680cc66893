// The dialog in which a name is typed, and one of its matches is chosen.
import extra/term_ui as ui
import extra/tui { Style }
import ./atlas { Atlas, FeatureId }
import ./geometry { Point }
import ./search
import ./wording

pub type SearchBox {
  near: Point,
  query: Text = "",
  matches: Frozen<List<FeatureId>>,
  selected: Size = 0,
}

pub type Outcome = still_open | canceled | chosen(FeatureId)

const visible_matches = 8

// Matches are ranked and measured from `near`.
pub fn SearchBox.new(atlas: Atlas, near: Point) -> SearchBox {
  SearchBox { near, matches: Frozen.of(search.find(atlas, "", near)) }
}

pub fn SearchBox.show(edit self, atlas: Atlas) -> Outcome {
  var outcome: Outcome = :still_open
  ui.dialog("search", "Search", width: :fixed(60), () => {
    var typed = @query
    is_entered = ui.text_input("query", edit typed, placeholder: "A name, or part of one")
    if typed != @query {
      (@matches, @selected) = (Frozen.of(search.find(atlas, typed, @near)), 0)
      @query = typed
    }

    ui.separator()
    @selected = @match_list(atlas)
    if is_entered and @matches.value.get(@selected) is some(id) { outcome = :chosen(id) }
    if ui.is_pressed(:escape) { outcome = :canceled }
  })

  outcome
}

// Returns the position of the selected match.
fn SearchBox.match_list(self, atlas: Atlas) -> Size {
  matches = @matches.value
  if matches.is_empty() {
    ui.column(height: :fixed(visible_matches), () => ui.label("Nothing has that name."))
    return 0
  }

  ui.list(
    "matches",
    matches.size,
    @selected,
    takes_focus: false,
    height: :fixed(visible_matches),
    at => {
      feature = atlas.features[matches[at]]
      ui.row(gap: 1, () => {
        ui.label(feature.name, width: :fill)
        ui.label(feature.kind.name, style: Style { dim: true }, width: :fixed(8))
        ui.label(wording.way(@near, feature.anchor), align: :right, width: :fixed(16))
      })
    },
  )
}
