// Finds the shortest path through a graph, by Dijkstra's algorithm. It knows nothing about maps.
import ./measure { Length }

// Nodes are numbered from 0.
pub type Node = Size

// An edge goes in both directions.
pub data Edge { one: Node, other: Node, length: Length }

// A move along the edge with this position.
pub data Hop { edge: Size, from: Node, to: Node }

// The best path to a node that's known so far, and its last hop. The start has none.
data Arrival { length: Length, by: Hop? }

// Between equally short paths, the choice depends only on the order of the nodes and the edges.
pub fn path(node_count: Size, edges: [Edge], start: Node, goal: Node) -> List<Hop>? {
  arrivals = search(node_count, edges, start)
  var hops = List<Hop>(), arrival = try arrivals[goal]
  while arrival.by is some(hop) {
    hops.push(hop)
    arrival = arrivals[hop.from] else panic("a hop is from a node that was reached")
  }

  hops.reversed()
}

// Returns the positions of each node's edges.
fn edges_by_node(node_count: Size, edges: [Edge]) -> List<List<Size>> {
  var by_node = List.filled(node_count, List<Size>())
  for at, edge in edges {
    by_node[edge.one].push(at)
    by_node[edge.other].push(at)
  }

  by_node
}

fn search(node_count: Size, edges: [Edge], start: Node) -> List<Arrival?> {
  by_node = edges_by_node(node_count, edges)
  var arrivals: List<Arrival?> = List.filled(node_count, none), queue = Heap<(Length, Node)>()
  arrivals[start] = Arrival { length: 0, by: none }
  queue.push((0, start), (a, b) => a < b)
  while queue.pop((a, b) => a < b) is some((so_far, from)) {
    if arrivals[from]?.length != so_far { continue }  // A shorter path has been found since.
    for at in by_node[from] {
      edge = edges[at]
      to = if edge.one == from { edge.other } else { edge.one }
      length = so_far + edge.length
      if arrivals[to] is some(known) and known.length <= length { continue }
      arrivals[to] = Arrival { length, by: Hop { edge: at, from, to } }
      queue.push((length, to), (a, b) => a < b)
    }
  }

  arrivals
}
