// The shortest way from A to B. It's found in the map itself, so no scale or search can change it.
import ./atlas { Feature }
import ./geometry { Point }
import ./measure { Length, Spot }
import ./network { Link, Network, Travel }
import ./shortest { Hop }

pub data Stretch { link: Link, from: Spot, to: Spot, length: Length }

// `metres` is how far the mark is from its spot on the road.
pub data OffRoad { mark: Point, metres: Size }

pub type Way {
  pub readonly travel: Travel,
  // These go from A's spot to B's. There's at least one, which may have no length.
  pub readonly stretches: List<Stretch>,
  pub readonly metres: Int,
  pub readonly a: OffRoad,
  pub readonly b: OffRoad,
}
  claim @metres == measure.rounded(length_of(@stretches))
  claim every at in 1..@stretches.size { @stretches[at - 1].to == @stretches[at].from }

pub spec fn length_of(stretches: [Stretch]) -> Int { stretches.sum(stretch => stretch.length) }

pub fn Way.find(features: [Feature], travel: Travel, a: Point, b: Point) -> Way? {
  claim if result is some(way) {
    way.travel == travel
      and every stretch in way.stretches { network.is_usable(features, travel, stretch.link) }
  }

  // If the network has a path between the marks, there's a way, which is no longer.
  claim every other: List<Hop> {
    if Network.new(features, travel, a, b) is some(all)
        and shortest.is_path(all.edges, other, network.node_a, network.node_b) {
      result is some(way) and length_of(way.stretches) <= shortest.path_length(all.edges, other)
    }
  }

  graph = try Network.new(features, travel, a, b)
  hops = try shortest.path(graph.spots.size, graph.edges, network.node_a, network.node_b)

  stretches = stretches_of(graph, hops[1..hops.size - 1])  // The first and last are off the road.
  Way {
    travel,
    stretches,
    metres: measure.metres(stretches.sum(stretch => stretch.length)),
    a: OffRoad { mark: a, metres: measure.metres(graph.off_road[0].length()) },
    b: OffRoad { mark: b, metres: measure.metres(graph.off_road[1].length()) },
  }
}

fn stretches_of(graph: Network, hops: [Hop]) -> List<Stretch> {
  claim length_of(result) == shortest.path_length(graph.edges, hops)
  claim result.size == hops.size
  claim every at, hop in hops {
    result[at].link == graph.links[hop.edge]
      and result[at].from == graph.spots[hop.from]
      and result[at].to == graph.spots[hop.to]
  }

  hops.map(hop => Stretch {
    link: graph.links[hop.edge],
    from: graph.spots[hop.from],
    to: graph.spots[hop.to],
    length: graph.edges[hop.edge].length,
  })
}

// Returns its length, as in "drive 2,121 m + 690 m off road".
pub fn Way.summary(self) -> Text {
  on_road = "{@travel.name} {@metres.with_commas()} m"
  off_road = @a.metres + @b.metres
  if off_road == 0 { on_road } else { "{on_road} + {off_road.with_commas()} m off road" }
}
