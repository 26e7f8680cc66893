// How each kind of feature is drawn. Colors are from the terminal's palette of 256. On a terminal
// with 16, every fill becomes a bright color, so what's drawn over one has to become a dark one.
import colors { ColorSupport }
import extra/tui { Style }
import ./ground { Cover }
import ./kinds { Kind }
import ./strokes { Pen }

pub type Look = symbol(Char) | line(Pen) | area(Cover)

pub table look(kind: Kind) -> Look {
  :city     => :symbol('■')
  :town     => :symbol('●')
  :village  => :symbol('○')
  :hamlet   => :symbol('∘')
  :peak     => :symbol('▲')
  :station  => :symbol('□')
  :landmark => :symbol('✦')
  :motorway => :line(:motorway)
  :highway  => :line(:highway)
  :road     => :line(:road)
  :street   => :line(:street)
  :path     => :line(:path)
  :railway  => :line(:railway)
  :river    => :line(:river)
  :stream   => :line(:stream)
  :water    => :area(:water)
  :island   => :area(:land)
  :wood     => :area(:wood)
  :marsh    => :area(:marsh)
  :park     => :area(:park)
  :urban    => :area(:urban)
  :field    => :area(:field)
}

// Returns the pen of a kind of line.
pub fn pen(kind: Kind) -> Pen {
  :line(own) = look(kind) else panic("a line's kind has a pen")
  own
}

// The style of a feature's name and symbol, apart from the background.
pub table lettering(kind: Kind) -> Style {
  :city or :town                        => Style { color: :numbered(16), bold: true }
  :village                              => Style { color: :numbered(16) }
  :hamlet or :island or :urban          => Style { color: :numbered(238), italic: true }
  :station or :landmark                 => Style { color: :numbered(55) }
  :peak or :path or :field              => Style { color: :numbered(94) }
  :motorway                             => Style { color: :numbered(124), bold: true }
  :highway                              => Style { color: :numbered(130), bold: true }
  :road or :street or :railway          => Style { color: :numbered(238) }
  :water or :river or :stream or :marsh => Style { color: :numbered(25), italic: true }
  :wood or :park                        => Style { color: :numbered(22), italic: true }
}

// What was searched for is traced in this color, which nothing else has.
pub const found_color: u8 = 163

// Reversing it makes it stand out on a terminal with no colors too.
pub const found_lettering = Style {
  color: :numbered(found_color),
  background: :numbered(231),
  bold: true,
  reverse: true,
}

// A line or an area has no symbol of its own, and gets this when it's searched for.
pub const found_symbol = '◆'

// With no colors, a searched area is outlined in this. A shore is in waves, and no line, texture or
// symbol has the other.
pub fn plain_edge(kind: Kind) -> Char {
  if kind is :water | :island { '~' } else { '#' }
}

// The crosshair, and the dots between the marks.
pub const pointer_color: u8 = 19

// No line or texture has this character, so the way stands out with no colors too.
pub const way_glyph = '▓'
pub const way_color: u8 = 28

pub const mark_lettering = Style {
  color: :numbered(pointer_color),
  background: :numbered(231),
  bold: true,
  reverse: true,
}

pub fn has_colors(palette: ColorSupport) -> Bool { palette is not :plain | :no_color }

// Returns whether there are enough colors to tell areas apart.
pub fn has_fills(palette: ColorSupport) -> Bool { palette is :ansi256 | :true_color }

pub fn colored(color: u8, background: u8) -> Style {
  Style { color: :numbered(color), background: :numbered(background) }
}
