// The terms that cch.stet's claims are written in. None of them is compiled.

part of cch

internal spec fn has_distinct_ids<Node, Id: Key>(edges: [Edge<Node, Id>]) -> Bool {
  every j in 0..edges.size {
    every i in 0..j { edges[i].id != edges[j].id }
  }
}

internal spec fn is_repeated<Node, Id: Key>(id: Id, edges: [Edge<Node, Id>]) -> Bool {
  any j in 0..edges.size {
    edges[j].id == id and any i in 0..j { edges[i].id == id }
  }
}

internal spec fn has_ends_in<Node: Key, Id>(edges: [Edge<Node, Id>], nodes: [Node]) -> Bool {
  every edge in edges { nodes.has(edge.from) and nodes.has(edge.to) }
}

internal spec fn is_an_end<Node: Key, Id>(node: Node, edges: [Edge<Node, Id>]) -> Bool {
  any edge in edges { edge.from == node or edge.to == node }
}

pub spec fn Hierarchy.has_node(self, node: Node) -> Bool { @graph.spots.has(node) }

pub spec fn Hierarchy.has_nodes(self, nodes: [Node]) -> Bool {
  every node in nodes { @has_node(node) }
}

// The node is one of those that were asked about, and the graph doesn't have it.
pub spec fn Hierarchy.is_unknown(self, node: Node, asked: [Node]) -> Bool {
  asked.has(node) and not @has_node(node)
}

// The graph doesn't have the node, and has all those before it among the stops.
pub spec fn Hierarchy.is_first_unknown(self, node: Node, stops: [Node]) -> Bool {
  not @has_node(node) and any i in 0..stops.size { stops[i] == node and @has_nodes(stops[..i]) }
}

pub spec fn Hierarchy.has_edge(self, id: Id) -> Bool {
  any edge in @edges() { edge.id == id }
}

pub spec fn Hierarchy.allows(self, weight: Weight) -> Bool {
  match weight {
    :open(amount) => amount >= 0 and amount * max(@graph.spots.size, 1) < impassable
    :closed => true
  }
}

// The weight that an edge has now, or none if the graph has no such edge.
pub spec fn Weighting.weight(self, id: Id) -> Weight? {
  claim (result is not none) == @hierarchy.has_edge(id)
  claim if result is some(:open(amount)) { 0 <= amount <= @hierarchy.max_weight() }

  graph = @hierarchy.graph
  weight_of(@metric.edge_cost(graph.shape.places.place(try graph.ids.position(id))))
}

internal spec fn weight_of(cost: Wide) -> Weight {
  if cost == impassable { :closed } else { :open(cost) }
}

// These are the user's own edges, they're open, and they lead from `from` to `to`.
pub spec fn Weighting.is_walk(self, edges: [Edge<Node, Id>], from: Node, to: Node) -> Bool {
  leads(edges, from, to) and every edge in edges { @is_open(edge) }
}

spec fn Weighting.is_open(self, edge: Edge<Node, Id>) -> Bool {
  @weight(edge.id) is some(:open(_)) and any own in @hierarchy.edges() { identical(own, edge) }
}

internal spec fn leads<Node: Key, Id>(edges: [Edge<Node, Id>], from: Node, to: Node) -> Bool {
  (every i, edge in edges {
    edge.from == if i == 0 { from } else { edges[i - 1].to }
  }) and to == if edges.last() is some(last) { last.to } else { from }
}

// The edges can be cut into legs, each of which leads from one stop to the next.
pub spec fn calls_at<Node: Key, Id>(edges: [Edge<Node, Id>], stops: [Node]) -> Bool {
  last = stops.size - 1
  if last <= 0 { return edges.is_empty() }
  any cut in 0..=edges.size {
    calls_at(edges[..cut], stops[..last]) and leads(edges[cut..], stops[last - 1], stops[last])
  }
}

// The total weight of some open edges.
pub spec fn Weighting.length(self, edges: [Edge<Node, Id>]) -> Int {
  edges.sum(edge => if @weight(edge.id) is some(:open(amount)) { amount } else { 0 })
}

// The cost of the cheapest way up the hierarchy's arcs and down them again, or none if there's no
// such way. That this is the length of a shortest walk is only tested.
pub spec fn Weighting.cheapest_way(self, from: Node, to: Node) -> Int? {
  graph = @hierarchy.graph
  @metric.cheapest_way(graph.shape, try graph.spots.get(from), try graph.spots.get(to))
}

// The distance from each stop to the next.
pub spec data Legs { distances: List<Int> }

pub spec fn Weighting.are_cheapest(self, legs: Legs, stops: [Node]) -> Bool {
  legs.distances.size == stops.size - 1 and every i in 1..stops.size {
    @cheapest_way(stops[i - 1], stops[i]) == legs.distances[i - 1]
  }
}
