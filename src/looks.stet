// How each kind of feature is drawn. Colors are from the terminal's palette of 256.
import ./ground { Cover }
import ./kinds { Kind }
import ./strokes { Pen }

pub type Look = symbol(Char) | line(Pen) | area(Cover)

pub table look(kind: Kind) -> Look {
  :city     => :symbol('■')
  :town     => :symbol('●')
  :village  => :symbol('○')
  :hamlet   => :symbol('∘')
  :peak     => :symbol('▲')
  :station  => :symbol('□')
  :landmark => :symbol('✦')
  :motorway => :line(:motorway)
  :highway  => :line(:highway)
  :road     => :line(:road)
  :street   => :line(:street)
  :path     => :line(:path)
  :railway  => :line(:railway)
  :river    => :line(:river)
  :stream   => :line(:stream)
  :water    => :area(:water)
  :island   => :area(:land)
  :wood     => :area(:wood)
  :marsh    => :area(:marsh)
  :park     => :area(:park)
  :urban    => :area(:urban)
  :field    => :area(:field)
}
