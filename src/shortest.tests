type Few = Int where 0 <= it <= 5

fn edges_of(given: [(Few, Few, Few)]) -> List<Edge> {
  given.map(((one, other, length)) => Edge { one, other, length })
}

test "more moves may be shorter, and an edge may be taken backward" {
  expect path(3, edges_of([(0, 2, 5), (0, 1, 2), (2, 1, 2)]), 0, 2)
    == [Move { edge: 1, from: 0, to: 1 }, Move { edge: 2, from: 1, to: 2 }]
}

test "of two equal edges, the first is taken" {
  expect path(2, edges_of([(1, 0, 3), (0, 1, 3)]), 0, 1) == [Move { edge: 0, from: 0, to: 1 }]
}

// Tries every path that goes through no node twice.
fn least_length(edges: [Edge], from: Node, goal: Node, passed: [Node]) -> Length? {
  if from == goal { return 0 }
  if passed.has(from) { return none }
  var lengths = List<Length>()
  for edge in edges {
    for (near, far) in [(edge.one, edge.other), (edge.other, edge.one)] {
      if near == from and least_length(edges, far, goal, passed + [from]) is some(rest) {
        lengths.push(edge.length + rest)
      }
    }
  }

  lengths.min()
}

test "the path is as short as any, even with loops and edges of no length" (
  given: [(Few, Few, Few); 8],
  start: Few,
  goal: Few,
) {
  edges = edges_of(given)
  found = path(6, edges, start, goal)
  expect found.map(moves => moves.sum(move => edges[move.edge].length))
    == least_length(edges, start, goal, [])

  moves = found else return
  expect [start] + moves.map(move => move.to) == moves.map(move => move.from) + [goal]
  for move in moves {
    edge = edges[move.edge]
    expect [(edge.one, edge.other), (edge.other, edge.one)].has((move.from, move.to))
  }
}
