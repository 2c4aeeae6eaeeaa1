// Rules that aren't about just one call of cch.stet or turns.stet.

import ./cch { Edge, Hierarchy, Weight, Weighting }
import ./turns { Turn, TurnCost, TurnHierarchy }

pub data NoReading {}

// `customize` calls the weight function once for each edge, in order. This one keeps notes and may
// fail, so the limit on a weighting's weights is proved for such functions too.
pub fn edges_weighed(
  hierarchy: Hierarchy<Int, Int>,
  readings: Map<Int, Weight>,
) -> List<Edge<Int, Int>> {
  claim if succeeds { result == hierarchy.edges() }

  var weighed = List<Edge<Int, Int>>()
  _ = hierarchy.customize(edge => {
    weighed.push(edge)
    readings.get(edge.id) else fail NoReading {}
  })

  weighed
}

// With turns, it also asks once about each listed turn, in order.
pub fn turns_priced(
  hierarchy: TurnHierarchy<Int, Int>,
  readings: Map<Turn<Int>, TurnCost>,
) -> List<Turn<Int>> {
  claim if succeeds { result == hierarchy.turns() }

  var priced = List<Turn<Int>>()
  _ = hierarchy.customize(
    _ => :closed,
    turn => {
      priced.push(turn)
      readings.get(turn) else fail NoReading {}
    },
    u_turns: :banned,
  )

  priced
}

// No walk of up to one edge for each node has a length that's negative or overflows. A shortest
// path needs no more edges than that.
pub proof fn no_path_overflows(weighting: Weighting<Int, Int>, edges: [Edge<Int, Int>]) {
  require edges.size <= weighting.hierarchy.node_count()
  claim 0 <= weighting.length(edges) < 1 << 62

  prove 0 <= weighting.length(edges) <= edges.size * weighting.hierarchy.max_weight()
}

// Wherever `route` returns, `distance` is the length of a real walk. So it's never less than the
// shortest, and never given for a target that can't be reached.
pub proof fn a_distance_has_a_walk(weighting: Weighting<Int, Int>, from: Int, to: Int) {
  claim if weighting.distance(from, to) returns distance
      and weighting.route(from, to) returns route {
    if route is some(found) {
      weighting.is_walk(found.edges, from, to) and distance == weighting.length(found.edges)
    } else {
      distance is none
    }
  }
}
