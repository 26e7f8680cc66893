// The shortest way from A to B. It's found in the map itself, so no scale or search can change it.
import ./atlas { Feature }
import ./geometry { Point }
import ./measure { Length, Spot }
import ./network { Link, Network, Travel }
import ./shortest

pub data Stretch { link: Link, from: Spot, to: Spot, length: Length }

// `metres` is how far the mark is from its spot on the road.
pub data OffRoad { mark: Point, metres: Int }

pub type Way {
  pub readonly travel: Travel,
  // These go from A's spot to B's. There's at least one, which may have no length.
  pub readonly stretches: List<Stretch>,
  pub readonly metres: Int,
  pub readonly a: OffRoad,
  pub readonly b: OffRoad,
}

pub fn Way.find(features: [Feature], travel: Travel, a: Point, b: Point) -> Way? {
  graph = try Network.new(features, travel, a, b)
  hops = try shortest.path(graph.spots.size, graph.edges, network.node_a, network.node_b)

  // The first and the last are off the road.
  stretches = hops[1..hops.size - 1].map(hop => Stretch {
    link: graph.links[hop.edge],
    from: graph.spots[hop.from],
    to: graph.spots[hop.to],
    length: graph.edges[hop.edge].length,
  })

  Way {
    travel,
    stretches,
    metres: measure.metres(stretches.sum(stretch => stretch.length)),
    a: OffRoad { mark: a, metres: measure.metres(graph.off_road[0].length()) },
    b: OffRoad { mark: b, metres: measure.metres(graph.off_road[1].length()) },
  }
}

// Returns its length, as in "drive 2,121 m + 690 m off road".
pub fn Way.summary(self) -> Text {
  on_road = "{@travel.name} {@metres.with_commas()} m"
  off_road = @a.metres + @b.metres
  if off_road == 0 { on_road } else { "{on_road} + {off_road.with_commas()} m off road" }
}
