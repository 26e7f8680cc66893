// The shortest way from A to B. It's found in the map itself, so no scale or search can change it.
import ./atlas { Feature }
import ./geometry { Point }
import ./measure { Length, Spot }
import ./network { Link, Network, Travel }
import ./shortest { Move }

pub data Stretch { link: Link, from: Spot, to: Spot, length: Length }

// `metres` is how far the mark is from its spot on the road.
pub data OffRoad { mark: Point, metres: Size }

pub type Way {
  pub readonly travel: Travel,
  // These go from A's spot to B's. There's at least one, which may have no length.
  pub readonly stretches: List<Stretch>,
  pub readonly metres: Int,
  pub readonly a: OffRoad,
  pub readonly b: OffRoad,
}
  claim @metres == measure.rounded(length_of(@stretches))
  claim every at in 1..@stretches.size { @stretches[at - 1].to == @stretches[at].from }

pub spec fn length_of(stretches: [Stretch]) -> Int { stretches.sum(stretch => stretch.length) }

pub fn Way.find(features: [Feature], travel: Travel, a: Point, b: Point) -> Way? {
  claim if result is some(way) {
    way.travel == travel
      and every stretch in way.stretches { network.is_usable(features, travel, stretch.link) }
  }

  // If the network has a path between the marks, there's a way, which is no longer.
  claim every other: List<Move> {
    if Network.new(features, travel, a, b) is some(all)
        and shortest.is_path(all.edges, other, network.node_a, network.node_b) {
      result is some(way) and length_of(way.stretches) <= shortest.path_length(all.edges, other)
    }
  }

  graph = try Network.new(features, travel, a, b)
  moves = try shortest.path(graph.spots.size, graph.edges, network.node_a, network.node_b)

  stretches = stretches_of(graph, moves[1..moves.size - 1])  // The first and last are off the road.
  Way {
    travel,
    stretches,
    metres: measure.metres(stretches.sum(stretch => stretch.length)),
    a: OffRoad { mark: a, metres: measure.metres(graph.off_road[0].length()) },
    b: OffRoad { mark: b, metres: measure.metres(graph.off_road[1].length()) },
  }
}

fn stretches_of(graph: Network, moves: [Move]) -> List<Stretch> {
  claim length_of(result) == shortest.path_length(graph.edges, moves)
  claim result.size == moves.size
  claim every at, move in moves {
    result[at].link == graph.links[move.edge]
      and result[at].from == graph.spots[move.from]
      and result[at].to == graph.spots[move.to]
  }

  moves.map(move => Stretch {
    link: graph.links[move.edge],
    from: graph.spots[move.from],
    to: graph.spots[move.to],
    length: graph.edges[move.edge].length,
  })
}

// Returns its length, as in "drive 2,121 m + 690 m off road".
pub fn Way.summary(self) -> Text {
  on_road = "{@travel.name} {@metres.with_commas()} m"
  off_road = @a.metres + @b.metres
  if off_road == 0 { on_road } else { "{on_road} + {off_road.with_commas()} m off road" }
}
