// The graph of where one can drive or walk between two marks. It's made from the file's points, and
// not from the atlas's routes, in which two roads share a point if a river ends where they cross.
import ./atlas { Feature, FeatureId }
import ./geometry { Point }
import ./junctions
import ./kinds { Kind }
import ./measure { Distance, Length, Spot }
import ./point_tree { PointTree }
import ./segment { Segment }
import ./shortest { Edge, Node }

pub type Travel = drive | walk

pub table may_use(travel: Travel, kind: Kind) -> Bool {
  _      | :highway or :road or :street => true
  :drive | :motorway                    => true
  :walk  | :path                        => true
  _      | _                            => false
}

// What an edge is on the ground. It goes along the segment that ends at this line's point `at`, or
// across a gap to that segment.
pub data Link { line: FeatureId, at: Size, is_gap: Bool }

pub spec fn is_usable(features: [Feature], travel: Travel, link: Link) -> Bool {
  features.get(link.line) is some(line)
    and may_use(travel, line.kind)
    and 1 <= link.at < line.points.size
}

// The marks' nodes. Each has a gap to every one of its nearest spots, which counts as no length.
pub const node_a = 0
pub const node_b = 1

pub type Network {
  pub readonly spots: List<Spot>,  // one for each node
  pub readonly edges: List<Edge> = [],
  pub readonly links: List<Link> = [],  // one for each edge
  // How far each mark is from the nearest line.
  pub readonly off_road: [Distance; 2],
  // Lines that list the same point share its node.
  listed: Map<Point, Node> = Map(),
}

// Returns none if there's no line to use.
pub fn Network.new(features: [Feature], travel: Travel, a: Point, b: Point) -> Network? {
  claim if result is some(made) {
    every link in made.links { is_usable(features, travel, link) }
  }

  lines = features.map(feature => {
    if may_use(travel, feature.kind) { feature.points[..] } else { feature.points[..0] }
  })

  off_road = [try least_distance(lines, a), try least_distance(lines, b)]
  var network = Network { spots: [Spot.at(a), Spot.at(b)], off_road }
  ends = PointTree.new(junctions.all_ends(lines).keys())
  for id, line in lines {
    for at in 1..line.size {
      segment = Segment { from: line[at - 1], to: line[at] }
      joining = ends.near(segment).filter(end => junctions.is_another_part(line, at, end))
      network.add_segment(segment, Link { line: id, at, is_gap: false }, joining)
    }
  }

  network
}

fn least_distance(lines: [[Point]], mark: Point) -> Distance? {
  var least: Distance? = none
  for line in lines {
    for at in 1..line.size {
      distance = Distance.new(Segment { from: line[at - 1], to: line[at] }, mark)
      if least is some(known) and not distance.is_less(known) { continue }
      least = distance
    }
  }

  least
}

// Cuts a segment into edges where these ends join it, and where a mark does.
fn Network.add_segment(edit self, segment: Segment, along: Link, ends: [Point]) {
  claim every link in @links {
    (old @links).has(link) or (link.line == along.line and link.at == along.at)
  }

  gap = Link { ..along, is_gap: true }
  var stops = List<(Length, Node)>()
  for end in ends {
    var node = @node_at(end)
    if not segment.has(end) {
      spot = Spot { ..Spot.nearest(segment, end), point: junctions.meeting_point(end, segment) }
      node = @add_branch(node, spot, Distance.new(segment, end).length(), gap)
    }

    stops.push((measure.length_to(segment, end), node))
  }

  for node in [node_a, node_b] {
    mark = @spots[node].point
    if @off_road[node].is_less(Distance.new(segment, mark)) { continue }
    branch = @add_branch(node, Spot.nearest(segment, mark), 0, gap)
    stops.push((measure.length_to(segment, mark), branch))
  }

  stops.sort()
  var passed: Length = 0, previous = @node_at(segment.from)
  stops.push((measure.length(segment), @node_at(segment.to)))
  for (length, node) in stops {
    @add_edge(Edge { one: previous, other: node, length: length - passed }, along)
    (passed, previous) = (length, node)
  }
}

fn Network.node_at(edit self, point: Point) -> Node {
  node = @listed.get_or_insert(point, @spots.size)
  if node == @spots.size { @spots.push(Spot.at(point)) }
  node
}

// Returns a new node, which has an edge from another.
fn Network.add_branch(edit self, from: Node, spot: Spot, length: Length, link: Link) -> Node {
  node = @spots.size
  @spots.push(spot)
  @add_edge(Edge { one: from, other: node, length }, link)
  node
}

fn Network.add_edge(edit self, edge: Edge, link: Link) {
  @edges.push(edge)
  @links.push(link)
}
