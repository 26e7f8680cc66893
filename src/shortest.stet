// Finds the shortest path through a graph, by Dijkstra's algorithm. It knows nothing about maps.
import ./measure { Length }

// Nodes are numbered from 0.
pub type Node = Size

// An edge goes in both directions.
pub data Edge { one: Node, other: Node, length: Length }

// A move along the edge with this position.
pub data Hop { edge: Size, from: Node, to: Node }

// The best path to a node that's known so far, and its last hop. The start has none.
data Arrival { length: Length, by: Hop? }

// The hop is along an edge, in one direction or the other.
pub spec fn is_hop(edges: [Edge], hop: Hop) -> Bool {
  edges.get(hop.edge) is some(edge)
    and ((edge.one == hop.from and edge.other == hop.to)
      or (edge.other == hop.from and edge.one == hop.to))
}

// Each hop starts where the last one ended.
pub spec fn is_path(edges: [Edge], hops: [Hop], start: Node, goal: Node) -> Bool {
  if hops.is_empty() { return start == goal }
  hops[0].from == start
    and hops[hops.size - 1].to == goal
    and (every hop in hops { is_hop(edges, hop) })
    and every at in 1..hops.size { hops[at - 1].to == hops[at].from }
}

spec fn hop_length(edges: [Edge], hop: Hop) -> Int {
  if hop.edge < edges.size { Int(edges[hop.edge].length) } else { 0 }
}

pub spec fn path_length(edges: [Edge], hops: [Hop]) -> Int {
  hops.sum(hop => hop_length(edges, hop))
}

// Taking the hop would be no better than what's known of the node that it leads to.
spec fn is_no_shortcut(edges: [Edge], arrivals: [Arrival?], hop: Hop) -> Bool {
  if arrivals.get(hop.from) is some(some(here)) {
    arrivals.get(hop.to) is some(some(there))
      and there.length <= here.length + hop_length(edges, hop)
  } else {
    true
  }
}

spec fn is_finished(edges: [Edge], arrivals: [Arrival?], start: Node) -> Bool {
  arrivals.get(start) is some(some(first)) and first.length == 0 and every hop: Hop {
    not is_hop(edges, hop) or is_no_shortcut(edges, arrivals, hop)
  }
}

// The node's last hop leads to it, from a node that's nearer by at least the hop's length.
spec fn leads_back(edges: [Edge], arrivals: [Arrival?], start: Node, node: Node) -> Bool {
  some(some(there)) = arrivals.get(node) else return true
  hop = there.by else return node == start
  is_hop(edges, hop)
    and hop.to == node
    and arrivals.get(hop.from) is some(some(here))
    and here.length + hop_length(edges, hop) <= there.length
}

spec fn is_waiting(arrivals: [Arrival?], queue: [(Length, Node)], node: Node) -> Bool {
  arrivals.get(node) is some(some(here)) and queue.has((here.length, node))
}

proof fn no_path_is_shorter(
  edges: [Edge],
  arrivals: [Arrival?],
  hops: [Hop],
  start: Node,
  goal: Node,
) {
  claim if is_finished(edges, arrivals, start) and is_path(edges, hops, start, goal) {
    arrivals.get(goal) is some(some(there)) and there.length <= path_length(edges, hops)
  }

  if hops.last() is some(last) {
    no_path_is_shorter(edges, arrivals, hops[..hops.size - 1], start, last.from)
  }
}

// Between equally short paths, the choice depends only on the order of the nodes and the edges.
pub fn path(node_count: Size, edges: [Edge], start: Node, goal: Node) -> List<Hop>? {
  claim if result is some(found) { is_path(edges, found, start, goal) }
  claim every other: List<Hop> {
    if is_path(edges, other, start, goal) {
      result is some(found) and path_length(edges, found) <= path_length(edges, other)
    }
  }

  arrivals = search(node_count, edges, start)
  prove every other: List<Hop> {
    if is_path(edges, other, start, goal) {
      arrivals.get(goal) is some(some(there)) and there.length <= path_length(edges, other)
    }
  } by {
    no_path_is_shorter(edges, arrivals, other, start, goal)
  }

  var hops = List<Hop>(), arrival = try arrivals[goal]
  spec whole = arrival.length
  spec var node = goal
  while arrival.by is some(hop) {
    invariant node < arrivals.size and arrivals[node] == arrival
    invariant is_path(edges, hops.reversed(), node, goal)
    invariant arrival.length + path_length(edges, hops) <= whole

    spec node = hop.from
    hops.push(hop)
    arrival = arrivals[hop.from] else panic("a hop is from a node that was reached")
  }

  hops.reversed()
}

// Returns the positions of each node's edges.
fn edges_by_node(node_count: Size, edges: [Edge]) -> List<List<Size>> {
  claim result.size == node_count
  claim every node, positions in result {
    every at in positions {
      at < edges.size and (edges[at].one == node or edges[at].other == node)
    }
  }

  claim every at, edge in edges { result[edge.one].has(at) and result[edge.other].has(at) }

  var by_node = List.filled(node_count, List<Size>())
  for at, edge in edges {
    by_node[edge.one].push(at)
    by_node[edge.other].push(at)
  }

  by_node
}

fn search(node_count: Size, edges: [Edge], start: Node) -> List<Arrival?> {
  claim result.size == node_count and is_finished(edges, result, start)
  claim every node in 0..node_count { leads_back(edges, result, start, node) }

  by_node = edges_by_node(node_count, edges)
  var arrivals: List<Arrival?> = List.filled(node_count, none), queue = Heap<(Length, Node)>()
  arrivals[start] = Arrival { length: 0, by: none }
  queue.push((0, start), (a, b) => a < b)
  while queue.pop((a, b) => a < b) is some((so_far, from)) {
    invariant every hop: Hop {
      not is_hop(edges, hop)
        or is_no_shortcut(edges, arrivals, hop)
        or is_waiting(arrivals, queue.items(), hop.from)
    }

    if arrivals[from]?.length != so_far { continue }  // A shorter path has been found since.
    for done, at in by_node[from] {
      invariant arrivals.size == node_count and arrivals[start]?.length == 0
      invariant arrivals[from]?.length == so_far
      invariant every node in 0..node_count { leads_back(edges, arrivals, start, node) }
      invariant every hop: Hop {
        not is_hop(edges, hop)
          or is_no_shortcut(edges, arrivals, hop)
          or is_waiting(arrivals, queue.items(), hop.from)
          or (hop.from == from and not by_node[from][..done].has(hop.edge))
      }

      edge = edges[at]
      to = if edge.one == from { edge.other } else { edge.one }
      length = so_far + edge.length
      if arrivals[to] is some(known) and known.length <= length { continue }
      arrivals[to] = Arrival { length, by: Hop { edge: at, from, to } }
      queue.push((length, to), (a, b) => a < b)
    }
  }

  arrivals
}
