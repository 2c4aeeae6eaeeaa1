// The terms that turns.stet's claims are written in. None of them is compiled.

part of turns

spec fn has_id<Node, Id: Key>(edges: [Edge<Node, Id>], id: Id) -> Bool {
  any edge in edges { edge.id == id }
}

// Both of the turn's edges are among these, and the second starts where the first ends.
spec fn is_possible<Node: Key, Id: Key>(turn: Turn<Id>, edges: [Edge<Node, Id>]) -> Bool {
  any first in edges {
    first.id == turn.from
      and any second in edges { second.id == turn.to and first.to == second.from }
  }
}

pub spec fn TurnHierarchy.has_node(self, node: Node) -> Bool { @graph.nodes.has(node) }

pub spec fn TurnHierarchy.has_nodes(self, nodes: [Node]) -> Bool {
  every node in nodes { @has_node(node) }
}

// The node is one of those that were asked about, and the graph doesn't have it.
pub spec fn TurnHierarchy.is_unknown(self, node: Node, asked: [Node]) -> Bool {
  asked.has(node) and not @has_node(node)
}

// The graph doesn't have the node, and has all those before it among the stops.
pub spec fn TurnHierarchy.is_first_unknown(self, node: Node, stops: [Node]) -> Bool {
  not @has_node(node) and any i in 0..stops.size { stops[i] == node and @has_nodes(stops[..i]) }
}

pub spec fn TurnHierarchy.has_edge(self, id: Id) -> Bool {
  claim result == has_id(@edges(), id) and result == @graph.ids.has(id)

  @graph.ids.position(id) is some(i) and @graph.edges[i].id == id
}

pub spec fn TurnHierarchy.lists(self, turn: Turn<Id>) -> Bool { @graph.turns.has(turn) }

pub spec fn TurnHierarchy.allows(self, weight: Weight) -> Bool {
  if weight is :open(amount) { 0 <= amount <= @max_weight() } else { true }
}

pub spec fn TurnHierarchy.allows_cost(self, cost: TurnCost) -> Bool {
  if cost is :allowed(amount) { 0 <= amount <= @max_weight() } else { true }
}

// The weight that an edge has now, or none if the graph has no such edge.
pub spec fn TurnWeighting.weight(self, id: Id) -> Weight? {
  claim (result is not none) == @hierarchy.has_edge(id)

  weight_of(@stored_cost(try @hierarchy.graph.ids.position(id)))
}

// The cost that a listed turn has now, or none if it isn't listed.
pub spec fn TurnWeighting.listed_cost(self, turn: Turn<Id>) -> TurnCost? {
  claim (result is not none) == @hierarchy.lists(turn)

  graph = @hierarchy.graph
  turn_cost_of(@stored_cost(graph.edges.size + try graph.turns.position(turn)))
}

pub spec fn TurnWeighting.u_turns(self) -> TurnCost { turn_cost_of(@u_turn_cost) }

spec fn TurnWeighting.stored_cost(self, index: Int) -> Wide {
  require 0 <= index < @metric.edge_count()

  @metric.edge_cost(@hierarchy.graph.shape.places.place(index))
}

spec fn turn_cost_of(cost: Wide) -> TurnCost {
  if cost == impassable { :banned } else { :allowed(cost) }
}

// The cost of any turn, whether or not it's listed.
pub spec fn TurnWeighting.turn_cost(
  self,
  first: Edge<Node, Id>,
  second: Edge<Node, Id>,
) -> TurnCost {
  if @listed_cost(Turn { from: first.id, to: second.id }) is some(cost) { return cost }
  is_u_turn = first.from != first.to and second.from == first.to and second.to == first.from
  if is_u_turn { @u_turns() } else { :allowed(0) }
}

// The total of some edges' weights and of the costs of the turns between them. It's none if an edge
// is closed or a turn is banned.
pub spec fn TurnWeighting.length(self, edges: [Edge<Node, Id>]) -> Int? {
  last = edges.last() else return 0
  :open(weight) = try @weight(last.id) else return none
  if edges.size == 1 { return weight }
  :allowed(cost) = @turn_cost(edges[edges.size - 2], last) else return none
  (try @length(edges[..edges.size - 1])) + cost + weight
}

// These are the user's own edges.
pub spec fn TurnHierarchy.owns(self, edges: [Edge<Node, Id>]) -> Bool { are_among(edges, @edges()) }

spec fn are_among<Node, Id>(edges: [Edge<Node, Id>], all: [Edge<Node, Id>]) -> Bool {
  every edge in edges {
    any own in all { identical(own, edge) }
  }
}

// The cost of the cheapest way up the hierarchy's arcs and down them again, or none if there's no
// such way. With no arcs, it's what the search finds. That either is the length of a shortest walk
// is only tested.
pub spec fn TurnWeighting.cheapest_way(self, from: Node, to: Node) -> Int? {
  graph = @hierarchy.graph
  (source, target) = (try graph.nodes.position(from), try graph.nodes.position(to))
  if from == to { return 0 }
  match graph.router {
    :hierarchy(points) => {
      (start, end) = (try points.terminals.get(source), try points.terminals.get(target))
      @metric.cheapest_way(graph.shape, start.departure, end.arrival)
    }
    :search(network) => network.trip(@prices(), try u32.of(source), try u32.of(target))?.distance
  }
}

// The draft has the shape's first `count` costs, and each is in range.
spec fn is_filled(draft: Draft, shape: Shape, count: Int, max_weight: Int) -> Bool {
  identical(draft.shape, shape)
    and draft.costs.size == count
    and every cost in draft.costs { cost == impassable or cost <= max_weight }
}
