// Made-up rounds for the tests and the benchmarks, and what it means to call at their stops.

import cch { Edge }

// Returns a round of `count` stops that starts and ends at one depot. It draws stops until a van
// can call at them, since a round that has no route says little, and is answered early.
pub fn any_round<E>(
  count: Size,
  any_stop: fn() -> Int,
  has_route: fn([Int]) -> Bool fails E,
) -> List<Int> fails E {
  for _ in 0..100 {
    var stops: List<Int> = [any_stop()]
    for _ in 0..4 * count {
      longer = stops + [any_stop(), stops[0]]
      if not has_route(longer) { continue }
      if longer.size >= count { return longer }
      stops.push(longer[stops.size])
    }
  }

  panic("the map has a round")
}

// Says whether some edges lead from the first stop to the last, and reach the others in order.
pub fn calls_at(edges: [Edge<Int, Int>], stops: [Int]) -> Bool {
  nodes = stops[..1] + edges.map(edge => edge.to)
  var due = 0
  for i, node in nodes {
    if edges.get(i) is some(edge) and edge.from != node { return false }
    due = next_due(stops, due, node)
  }

  due == stops.size and nodes.last() == stops.last()
}

// Returns the index of the stop that's due after reaching a node.
pub fn next_due(stops: [Int], due: Int, node: Int) -> Int {
  due + (stops[due..].find_where(stop => stop != node) else stops.size - due)
}
