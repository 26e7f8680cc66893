// The lines above and below the map.
import extra/term_ui as ui
import extra/tui { Style }
import ./app { App }
import ./looks
import ./scale { Scale }
import ./wording

// How many rows they take together.
pub const rows = 2

const bar_style = Style { color: :numbered(255), background: :numbered(237) }

// Names what was searched for, even if it's off the screen, or else the map.
pub fn top(app: App) {
  center = app.camera.center
  ui.row(gap: 2, style: bar_style, () => {
    if app.found is some(id) {
      feature = app.atlas.features[id]
      way = if feature.anchor == center { "" } else { ", {wording.way(center, feature.anchor)}" }
      text = " {looks.found_symbol} {feature.name} ({feature.kind.name}{way})"
      ui.label(text, style: Style { bold: true }, width: :fill)
    } else {
      ui.label(" {app.atlas.title}", style: Style { bold: true }, width: :fill)
    }

    ui.label("{center.x},{center.y} ")
  })
}

pub fn bottom(app: App) {
  // The distance is from A to B, or to the crosshair until there's a B.
  claim before wording.way(from, to) {
    app.marks == :two(from, to) or (app.marks == :one(from) and to == app.camera.center)
  }

  ui.row(gap: 2, style: bar_style, () => {
    ui.label(" {scale_bar(app.camera.scale)}")
    if app.marks.ends(app.camera.center) is some((from, to)) {
      end = if app.marks is :one(_) { "here" } else { "B" }
      ui.label("A to {end}: {wording.way(from, to)}", style: Style { bold: true }, width: :fill)
    } else {
      ui.label("←↑↓→ pan  +- zoom  / search  m mark  q quit", align: :right, width: :fill)
    }

    ui.label("? help ")
  })
}

// The bar's ticks are ten columns apart.
fn scale_bar(scale: Scale) -> Text {
  metres = 10 * scale.cell_width()
  length = if metres % 1_000 == 0 {
    "{(metres / 1_000).with_commas()} km"
  } else {
    "{metres.with_commas()} m"
  }

  "├{"─".repeat(9)}┤ {length}"
}
