// Finds the shortest path through a graph, by Dijkstra's algorithm. It knows nothing about maps.
import ./measure { Length }

// Nodes are numbered from 0.
pub type Node = Size

// An edge goes in both directions.
pub data Edge { one: Node, other: Node, length: Length }

// Goes along the edge with this position.
pub data Move { edge: Size, from: Node, to: Node }

// The best path to a node that's known so far, and its last move. The start has none.
data Arrival { length: Length, by: Move? }

// The move is along an edge, in one direction or the other.
pub spec fn is_move(edges: [Edge], move: Move) -> Bool {
  edges.get(move.edge) is some(edge)
    and ((edge.one == move.from and edge.other == move.to)
      or (edge.other == move.from and edge.one == move.to))
}

// Each move starts where the last one ended.
pub spec fn is_path(edges: [Edge], moves: [Move], start: Node, goal: Node) -> Bool {
  if moves.is_empty() { return start == goal }
  moves[0].from == start
    and moves[moves.size - 1].to == goal
    and (every move in moves { is_move(edges, move) })
    and every at in 1..moves.size { moves[at - 1].to == moves[at].from }
}

spec fn move_length(edges: [Edge], move: Move) -> Int {
  if move.edge < edges.size { Int(edges[move.edge].length) } else { 0 }
}

pub spec fn path_length(edges: [Edge], moves: [Move]) -> Int {
  moves.sum(move => move_length(edges, move))
}

// Taking the move would be no better than what's known of the node that it leads to.
spec fn is_no_shortcut(edges: [Edge], arrivals: [Arrival?], move: Move) -> Bool {
  if arrivals.get(move.from) is some(some(here)) {
    arrivals.get(move.to) is some(some(there))
      and there.length <= here.length + move_length(edges, move)
  } else {
    true
  }
}

spec fn is_finished(edges: [Edge], arrivals: [Arrival?], start: Node) -> Bool {
  arrivals.get(start) is some(some(first)) and first.length == 0 and every move: Move {
    not is_move(edges, move) or is_no_shortcut(edges, arrivals, move)
  }
}

// The node's last move leads to it, from a node that's nearer by at least the move's length.
spec fn leads_back(edges: [Edge], arrivals: [Arrival?], start: Node, node: Node) -> Bool {
  some(some(there)) = arrivals.get(node) else return true
  move = there.by else return node == start
  is_move(edges, move)
    and move.to == node
    and arrivals.get(move.from) is some(some(here))
    and here.length + move_length(edges, move) <= there.length
}

spec fn is_waiting(arrivals: [Arrival?], queue: [(Length, Node)], node: Node) -> Bool {
  arrivals.get(node) is some(some(here)) and queue.has((here.length, node))
}

proof fn no_path_is_shorter(
  edges: [Edge],
  arrivals: [Arrival?],
  moves: [Move],
  start: Node,
  goal: Node,
) {
  claim if is_finished(edges, arrivals, start) and is_path(edges, moves, start, goal) {
    arrivals.get(goal) is some(some(there)) and there.length <= path_length(edges, moves)
  }

  if moves.last() is some(last) {
    no_path_is_shorter(edges, arrivals, moves[..moves.size - 1], start, last.from)
  }
}

// Between equally short paths, the choice depends only on the order of the nodes and the edges.
pub fn path(node_count: Size, edges: [Edge], start: Node, goal: Node) -> List<Move>? {
  claim if result is some(found) { is_path(edges, found, start, goal) }
  claim every other: List<Move> {
    if is_path(edges, other, start, goal) {
      result is some(found) and path_length(edges, found) <= path_length(edges, other)
    }
  }

  arrivals = search(node_count, edges, start)
  prove every other: List<Move> {
    if is_path(edges, other, start, goal) {
      arrivals.get(goal) is some(some(there)) and there.length <= path_length(edges, other)
    }
  } by {
    no_path_is_shorter(edges, arrivals, other, start, goal)
  }

  var moves = List<Move>(), arrival = try arrivals[goal]
  spec whole = arrival.length
  spec var node = goal
  while arrival.by is some(move) {
    invariant node < arrivals.size and arrivals[node] == arrival
    invariant is_path(edges, moves.reversed(), node, goal)
    invariant arrival.length + path_length(edges, moves) <= whole

    spec node = move.from
    moves.push(move)
    arrival = arrivals[move.from] else panic("a move is from a node that was reached")
  }

  moves.reversed()
}

// Returns the positions of each node's edges.
fn edges_by_node(node_count: Size, edges: [Edge]) -> List<List<Size>> {
  claim result.size == node_count
  claim every node, positions in result {
    every at in positions {
      at < edges.size and (edges[at].one == node or edges[at].other == node)
    }
  }

  claim every at, edge in edges { result[edge.one].has(at) and result[edge.other].has(at) }

  var by_node = List.filled(node_count, List<Size>())
  for at, edge in edges {
    by_node[edge.one].push(at)
    by_node[edge.other].push(at)
  }

  by_node
}

fn search(node_count: Size, edges: [Edge], start: Node) -> List<Arrival?> {
  claim result.size == node_count and is_finished(edges, result, start)
  claim every node in 0..node_count { leads_back(edges, result, start, node) }

  by_node = edges_by_node(node_count, edges)
  var arrivals: List<Arrival?> = List.filled(node_count, none), queue = Heap<(Length, Node)>()
  arrivals[start] = Arrival { length: 0, by: none }
  queue.push((0, start), (a, b) => a < b)
  while queue.pop((a, b) => a < b) is some((so_far, from)) {
    invariant every move: Move {
      not is_move(edges, move)
        or is_no_shortcut(edges, arrivals, move)
        or is_waiting(arrivals, queue.items(), move.from)
    }

    if arrivals[from]?.length != so_far { continue }  // A shorter path has been found since.
    for done, at in by_node[from] {
      invariant arrivals.size == node_count and arrivals[start]?.length == 0
      invariant arrivals[from]?.length == so_far
      invariant every node in 0..node_count { leads_back(edges, arrivals, start, node) }
      invariant every move: Move {
        not is_move(edges, move)
          or is_no_shortcut(edges, arrivals, move)
          or is_waiting(arrivals, queue.items(), move.from)
          or (move.from == from and not by_node[from][..done].has(move.edge))
      }

      edge = edges[at]
      to = if edge.one == from { edge.other } else { edge.one }
      length = so_far + edge.length
      if arrivals[to] is some(known) and known.length <= length { continue }
      arrivals[to] = Arrival { length, by: Move { edge: at, from, to } }
      queue.push((length, to), (a, b) => a < b)
    }
  }

  arrivals
}
