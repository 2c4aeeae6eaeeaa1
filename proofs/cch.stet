part of cch

// The engine adds up the costs in a path's places. Those are the weights of the edges that are
// there.
proof fn walks_in_places<Node: Key + Copy + Owned, Id: Key + Copy + Owned>(
  weighting: Weighting<Node, Id>,
  places: [Int],
  edges: [Edge<Node, Id>],
  distance: Int,
) {
  require costs_just(places, weighting.metric.edge_costs(), distance)
  require weighting.hierarchy.graph.are_in(edges, places)
  claim every edge in edges { weighting.is_open(edge) }
  claim weighting.length(edges) == distance

  if places.size > 0 {
    last = places.size - 1
    cost = weighting.metric.edge_costs()[places[last]]
    walks_in_places(weighting, places[..last], edges[..last], distance - cost)
  }
}

spec fn Graph.are_in(self, edges: [Edge<Node, Id>], places: [Int]) -> Bool {
  edges.size == places.size and every i, place in places {
    0 <= place < @placed_edges.size and identical(edges[i], @placed_edges[place])
  }
}

internal proof fn one_more_leg<Node: Key, Id>(
  edges: [Edge<Node, Id>],
  leg: [Edge<Node, Id>],
  stops: [Node],
  next: Int,
) {
  require 1 <= next < stops.size
  require calls_at(edges, stops[..next]) and leads(edges, stops[0], stops[next - 1])
  require leads(leg, stops[next - 1], stops[next])
  claim calls_at(edges + leg, stops[..next + 1]) and leads(edges + leg, stops[0], stops[next])

  prove identical((edges + leg)[..edges.size], edges)
    and identical((edges + leg)[edges.size..], leg)
}
