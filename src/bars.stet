// The lines above and below the map.
import extra/term_ui as ui
import extra/tui { Style }
import ./app { App }
import ./looks
import ./scale { Scale }
import ./wording

// How many rows they take together.
pub const rows = 2

const bar_style = Style { color: :numbered(255), background: :numbered(237) }

const gap = 2

// `children` is given the bar's width.
fn bar(children: fn(Size)) {
  ui.with_size(height: :fixed(1), (columns, _) => {
    ui.row(gap: gap, style: bar_style, () => children(columns))
  })
}

fn fit_together(texts: [Str], columns: Size) -> Bool {
  texts.sum(text => tui.display_width(text) + gap) - gap <= columns
}

// Names what was searched for, even if it's off the screen, or else the map. On a narrow screen the
// position gives way to that name.
pub fn top(app: App) {
  center = app.camera.center
  position = "{center.x},{center.y} "
  bar(columns => {
    if app.found is some(id) {
      feature = app.atlas.features[id]
      name = " {looks.found_symbol} {feature.name} "
      distance = if feature.anchor == center {
        ""
      } else {
        ", {wording.straight_distance(center, feature.anchor)}"
      }

      ui.label("{name}({feature.kind.name}{distance})", style: Style { bold: true }, width: :fill)
      if not fit_together([name, position], columns) { return }
    } else {
      ui.label(" {app.atlas.title}", style: Style { bold: true }, width: :fill)
    }

    ui.label(position)
  })
}

const help_hint = "? help "

// On a narrow screen, the hint, then the scale and then the way's length give way to the distance.
pub fn bottom(app: App) {
  // The distance is from A to B, or to the crosshair until there's a B.
  claim before wording.straight_distance(from, to) {
    app.marks == :two(from, to) or (app.marks == :one(from) and to == app.camera.center)
  }

  scale = " {scale_bar(app.camera.scale)}"
  bar(columns => {
    if app.marks.ends(app.camera.center) is some((from, to)) {
      end = if app.marks is :one(_) { "here" } else { "B" }
      distance = "A to {end}: {wording.straight_distance(from, to)}"
      whole = distance + way_length(app)
      if fit_together([scale, whole], columns) { ui.label(scale) }
      shown = if fit_together([whole], columns) { whole } else { distance }
      ui.label(shown, style: Style { bold: true }, width: :fill)
      if not fit_together([scale, whole, help_hint], columns) { return }
    } else {
      ui.label(scale)
      ui.label("←↑↓→ pan  +- zoom  / search  m mark  q quit", align: :right, width: :fill)
    }

    ui.label(help_hint)
  })
}

// Returns what follows the straight distance.
fn way_length(app: App) -> Text {
  (:two(_, _), some(travel)) = (app.marks, app.travel) else return ""
  if app.way.value is some(way) { ", {way.summary()}" } else { ", no way to {travel.name}" }
}

// The bar's ticks are ten columns apart.
fn scale_bar(scale: Scale) -> Text {
  metres = 10 * scale.cell_width()
  length = if metres % 1_000 == 0 {
    "{(metres / 1_000).with_commas()} km"
  } else {
    "{metres.with_commas()} m"
  }

  "├{"─".repeat(9)}┤ {length}"
}
