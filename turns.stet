// Shortest paths that obey turn bans and count turn costs. The calls are those of cch.stet.
//
//     hierarchy = TurnHierarchy.new(nodes, edges, [Turn { from: high_street, to: mill_lane }])
//     weighting = hierarchy.customize(edge => :open(minutes[edge.id]), _ => :banned, :allowed(3))
//     time = weighting.distance(depot, customer)

pub module

part turn_points, turn_routers, turn_terms

import parallel
import ./cch {
  BadWeight, DuplicateEdge, Edge, NoStops, Route, TooLarge, TooLong, UnknownEdge, UnknownNode,
  Weight, calls_at, cost_of, has_distinct_ids, has_ends_in, ids_of, is_an_end, is_connected,
  is_repeated, leads, max_count, one_more_leg, weight_of,
}
import ./engine/costs { Wide, impassable }
import ./engine/expansion { Expansion, end_of, start_of }
import ./engine/nearest { Start }
import ./engine/network { Network }
import ./engine/parts { work_of }
import ./engine/places { every_place_is_taken }
import ./engine/routing { Prices, Round, Trip }
import ./engine/rows { Rows, neighbor_rows }
import ./engine/shape { Layout, Shape, Spot, junction_spot }
import ./engine/streets { Streets }
import ./engine/tree { Tree }
import ./engine/widths { AnyMetric, Change, Draft }

// The ids of two edges, of which `to` starts at the node where `from` ends.
pub data Turn<Id> { from: Id, to: Id }

// An allowed turn's cost is from 0 to its hierarchy's `max_weight()`.
pub type TurnCost = allowed(Int) | banned

pub data UnknownTurnEdge<Id> { turn: Turn<Id>, edge: Id }
pub data DisconnectedTurn<Id> { turn: Turn<Id> }
pub data UnlistedTurn<Id> { turn: Turn<Id> }
pub data BadTurnCost<Id> { turn: Turn<Id>, cost: Int, max_weight: Int }
pub data BadUTurnCost { cost: Int, max_weight: Int }

pub Turn<Id: Shown> is Shown {
  fn text(self) -> Text { "({@from}, {@to})" }
}

pub UnknownTurnEdge<Id: Shown> is Shown {
  fn text(self) -> Text { "the graph has no edge {@edge} for the turn {@turn}" }
}

pub DisconnectedTurn<Id: Shown> is Shown {
  fn text(self) -> Text { "the edges of the turn {@turn} don't meet" }
}

pub UnlistedTurn<Id: Shown> is Shown {
  fn text(self) -> Text { "the turn {@turn} isn't listed" }
}

pub BadTurnCost<Id: Shown> is Shown {
  fn text(self) -> Text {
    "the turn {@turn} has the cost {@cost}, which isn't from 0 to {@max_weight}"
  }
}

pub BadUTurnCost is Shown {
  fn text(self) -> Text {
    "U-turns have the cost {@cost}, which isn't from 0 to {@max_weight}"
  }
}

// A graph and its listed turns, prepared for any weights and costs. It never changes, and a copy
// shares its memory.
pub type TurnHierarchy<Node: Key + Copy + Owned, Id: Key + Copy + Owned> {
  graph: Frozen<Graph<Node, Id>>,
}

type Graph<Node: Key + Copy + Owned, Id: Key + Copy + Owned> {
  nodes: Set<Node>,
  edges: List<Edge<Node, Id>>,
  // The edges' ids, in the same order.
  ids: Set<Id>,
  turns: Set<Turn<Id>>,
  point_count: Size,
  first_free_move: Size,
  shape: Shape,
  router: Router,
}
  claim @ids.size == @edges.size and every i, edge in @edges { @ids.position(edge.id) == i }
  claim @edges.size + @turns.size <= @shape.places.edges.size

// A hierarchy with one set of weights and turn costs, ready for queries.
pub type TurnWeighting<Node: Key + Copy + Owned, Id: Key + Copy + Owned> {
  pub readonly hierarchy: TurnHierarchy<Node, Id>,
  metric: AnyMetric,
  u_turn_cost: Wide,
}
  claim @metric.edge_count() == @hierarchy.graph.shape.places.edges.size and @metric.is_safe()

  // Nothing has a cost that could make a distance overflow.
  claim every place in 0..@metric.edge_count() {
    @metric.edge_cost(place) == impassable or @metric.edge_cost(place) <= @hierarchy.max_weight()
  }

// Prepares a graph from its shape alone. `turns` are those that may need a cost or a ban of their
// own. A node or a turn may be listed more than once.
pub fn TurnHierarchy.new(
  nodes: [Node],
  take edges: List<Edge<Node, Id>>,
  turns: [Turn<Id>],
) -> TurnHierarchy<Node, Id>
    fails DisconnectedTurn<Id> | DuplicateEdge<Id> | TooLarge | UnknownNode<Node> | UnknownTurnEdge<Id> {
  claim if succeeds {
    has_distinct_ids(edges)
      and has_ends_in(edges, nodes)
      and every turn in turns { is_possible(turn, edges) }
  }

  // A refusal names something that's really wrong.
  claim if fails DuplicateEdge { edge: id } { is_repeated(id, edges) }
  claim if fails UnknownNode { node } { is_an_end(node, edges) and not nodes.has(node) }
  claim if fails DisconnectedTurn { turn } { turns.has(turn) and not is_possible(turn, edges) }
  claim if fails UnknownTurnEdge { turn, edge: id } {
    turns.has(turn) and (id == turn.from or id == turn.to) and not has_id(edges, id)
  }

  // The hierarchy has just the nodes, the edges and the turns that it was given.
  claim if succeeds { identical(result.edges(), edges) }
  claim if succeeds {
    every node: Node { result.has_node(node) == nodes.has(node) }
  }

  claim if succeeds {
    every turn: Turn<Id> { result.lists(turn) == turns.has(turn) }
  }

  prepare(nodes, edges, turns, must_search: false)
}

// A small graph's hierarchy is never too large, so tests ask for the search with `must_search`.
fn prepare<Node: Key + Copy + Owned, Id: Key + Copy + Owned>(
  nodes: [Node],
  take edges: List<Edge<Node, Id>>,
  turns: [Turn<Id>],
  must_search: Bool,
) -> TurnHierarchy<Node, Id>
    fails DisconnectedTurn<Id> | DuplicateEdge<Id> | TooLarge | UnknownNode<Node> | UnknownTurnEdge<Id> {
  if 2 * nodes.size + 3 * edges.size > max_count { fail TooLarge {} }

  ids = ids_of(edges)
  (known, listed) = (Set.of(nodes), Set.of(turns))
  ends = parallel.map(edges, edge => (index_of(edge.from, known), index_of(edge.to, known)))
  pairs = listed.map(turn => edges_of(turn, ids, ends))
  expansion = Expansion(known.size, ends, pairs)
  if expansion.moves.size > max_count { fail TooLarge {} }

  (point_count, first_free_move) = (expansion.point_count, expansion.first_free_move)
  contracted = if must_search { none } else { by_hierarchy(expansion) }
  (shape, router) = contracted else by_search(known.size, ends, pairs)
  if shape.places.count() < edges.size + listed.size {
    panic("there's a place for each edge and each turn")
  }

  TurnHierarchy {
    graph: Frozen.of(Graph {
      nodes: known,
      edges,
      ids,
      turns: listed,
      point_count,
      first_free_move,
      shape,
      router,
    }),
  }
}

fn index_of<Node: Key + Copy + Owned>(node: Node, nodes: Set<Node>) -> u32 {
  u32(nodes.position(node) else fail UnknownNode { node })
}

// Returns the indexes of a turn's edges.
fn edges_of<Id: Key + Copy + Owned>(
  turn: Turn<Id>,
  ids: Set<Id>,
  ends: [(u32, u32)],
) -> (u32, u32) {
  first = ids.position(turn.from) else fail UnknownTurnEdge { turn, edge: turn.from }
  second = ids.position(turn.to) else fail UnknownTurnEdge { turn, edge: turn.to }
  if ends[first].1 != ends[second].0 { fail DisconnectedTurn { turn } }
  (u32(first), u32(second))
}

pub fn TurnHierarchy.node_count(self) -> Size { @graph.nodes.size }

// Returns the edges, in the order that they were given.
pub fn TurnHierarchy.edges(self) -> [Edge<Node, Id>] { @graph.edges }

// Returns each listed turn once, in the order first listed.
pub fn TurnHierarchy.turns(self) -> List<Turn<Id>> { @graph.turns.keys() }

// Returns the number of arcs, to which a weighting's size is in proportion. It's 0 if they would
// have been so many that each query searches the edges instead.
pub fn TurnHierarchy.arc_count(self) -> Size { @graph.shape.tree.arc_count() }

// Returns the most that an edge may weigh, and that a turn or a U-turn may cost.
pub fn TurnHierarchy.max_weight(self) -> Int {
  // A path that repeats no point can't overflow, or cost so much that it seems to be closed.
  claim 0 <= result < impassable and result * @graph.point_count < impassable
  claim (result + 1) * max(@graph.point_count, 1) >= impassable

  (impassable - 1) / max(@graph.point_count, 1)
}

// Fits weights and turn costs to the hierarchy. It calls `weigh` once for each edge, in order, and
// then `price` once for each listed turn, in the order first listed. `u_turns` is for every
// unlisted turn from an edge to one that leads straight back. Any other unlisted turn is free.
pub fn TurnHierarchy.customize<Node, Id, E>(
  self,
  weigh: fn(Edge<Node, Id>) -> Weight fails E,
  price: fn(Turn<Id>) -> TurnCost fails E,
  u_turns: TurnCost,
) -> TurnWeighting<Node, Id> fails E | BadTurnCost<Id> | BadUTurnCost | BadWeight<Id> {
  claim succeeds
    == (@allows_cost(u_turns)
      and (every edge in @edges() { weigh(edge) returns weight and @allows(weight) })
      and every turn in @turns() { price(turn) returns cost and @allows_cost(cost) })

  claim if fails BadUTurnCost { cost: amount, max_weight: most } {
    most == @max_weight() and not 0 <= amount <= most and u_turns == :allowed(amount)
  }

  claim if fails BadWeight { edge: id, weight: amount, max_weight: most } {
    most == @max_weight() and not 0 <= amount <= most and any edge in @edges() {
      edge.id == id and weigh(edge) returns :open(given) and given == amount
    }
  }

  claim if fails BadTurnCost { turn, cost: amount, max_weight: most } {
    most == @max_weight() and not 0 <= amount <= most and any listed in @turns() {
      listed == turn and price(listed) returns :allowed(given) and given == amount
    }
  }

  claim if succeeds {
    identical(result.hierarchy, self) and result.u_turns() == u_turns
  }

  claim if succeeds {
    every edge in @edges() { result.weight(edge.id) == weigh(edge) }
  }

  claim if succeeds {
    every turn in @turns() { result.listed_cost(turn) == price(turn) }
  }

  max_weight = @max_weight()
  u_turn_cost = cost_of_u_turns(u_turns, max_weight)
  (edges, turns) = (@edges(), @turns())
  var draft = Draft(@graph.shape)
  for i, edge in edges {
    invariant is_filled(draft, @graph.shape, i, max_weight)
    invariant every done in 0..i {
      weigh(edges[done]) returns weight and weight == weight_of(draft.costs[done])
    }

    draft.add(i, cost_of(edge.id, weigh(edge), max_weight))
  }

  spec weighed = draft.costs
  for i, turn in turns {
    invariant is_filled(draft, @graph.shape, edges.size + i, max_weight)
    invariant every index, cost in weighed { draft.costs[index] == cost }
    invariant every done in 0..i {
      price(turns[done]) returns cost and cost == turn_cost_of(draft.costs[edges.size + done])
    }

    draft.add(edges.size + i, cost_of_turn(turn, price(turn), max_weight))
  }

  spec priced = draft.costs
  for index in edges.size + turns.size..@graph.shape.places.count() {
    invariant is_filled(draft, @graph.shape, index, max_weight)
    invariant every done, cost in priced { draft.costs[done] == cost }

    draft.add(index, if index < @graph.first_free_move { u_turn_cost } else { 0 })
  }

  proof every_place_is_taken(@graph.shape.places)
  TurnWeighting { hierarchy: self, metric: draft.fitted(), u_turn_cost }
}

// Gives some edges new weights, and some listed turns new costs. If either is listed twice, its
// later entry counts. The cost of unlisted U-turns only changes with `customize`.
pub fn TurnWeighting.update(edit self, weights: [(Id, Weight)], costs: [(Turn<Id>, TurnCost)])
    fails BadTurnCost<Id> | BadWeight<Id> | UnknownEdge<Id> | UnlistedTurn<Id> {
  claim succeeds
    == ((every i in 0..weights.size {
      @hierarchy.has_edge(weights[i].0) and @hierarchy.allows(weights[i].1)
    })
      and every i in 0..costs.size {
        @hierarchy.lists(costs[i].0) and @hierarchy.allows_cost(costs[i].1)
      })

  claim if fails UnknownEdge { edge: id } {
    not @hierarchy.has_edge(id) and any i in 0..weights.size { weights[i].0 == id }
  }

  claim if fails UnlistedTurn { turn } {
    not @hierarchy.lists(turn) and any i in 0..costs.size { costs[i].0 == turn }
  }

  claim if fails BadWeight { edge: id, weight: amount, max_weight: most } {
    most == @hierarchy.max_weight() and not 0 <= amount <= most and weights.has((id, :open(amount)))
  }

  claim if fails BadTurnCost { turn, cost: amount, max_weight: most } {
    most == @hierarchy.max_weight()
      and not 0 <= amount <= most
      and costs.has((turn, :allowed(amount)))
  }

  claim if fails { identical(self, old self) }
  claim identical(@hierarchy, old @hierarchy) and @u_turns() == (old self).u_turns()

  // Each edge and each turn has the last entry that was listed for it, or else what it had.
  claim if succeeds {
    every i in 0..weights.size {
      if every j in i + 1..weights.size { weights[j].0 != weights[i].0 } {
        @weight(weights[i].0) == weights[i].1
      }
    }
  }

  claim if succeeds {
    every i in 0..costs.size {
      if every j in i + 1..costs.size { costs[j].0 != costs[i].0 } {
        @listed_cost(costs[i].0) == costs[i].1
      }
    }
  }

  claim every id: Id {
    if every i in 0..weights.size { weights[i].0 != id } { @weight(id) == (old self).weight(id) }
  }

  claim every turn: Turn<Id> {
    if every i in 0..costs.size { costs[i].0 != turn } {
      @listed_cost(turn) == (old self).listed_cost(turn)
    }
  }

  max_weight = @hierarchy.max_weight()
  graph = @hierarchy.graph
  edge_changes = weights.map(((id, weight)) => {
    index = graph.ids.position(id) else fail UnknownEdge { edge: id }
    Change { place: graph.shape.places.of(index), cost: cost_of(id, weight, max_weight) }
  })

  turn_changes = costs.map(((turn, cost)) => {
    index = graph.cost_index(turn) else fail UnlistedTurn { turn }
    Change { place: graph.shape.places.of(index), cost: cost_of_turn(turn, cost, max_weight) }
  })

  @metric.change(graph.shape, edge_changes + turn_changes)
}

// Returns the least sum of edges' weights and of the costs of the turns between them, or none if
// every way from `from` to `to` has a closed edge or a banned turn.
pub fn TurnWeighting.distance(self, from: Node, to: Node) -> Int? fails UnknownNode<Node> {
  claim succeeds == (@hierarchy.has_node(from) and @hierarchy.has_node(to))
  claim if fails UnknownNode { node } { @hierarchy.is_unknown(node, [from, to]) }
  claim if succeeds { result == @cheapest_way(from, to) }

  graph = @hierarchy.graph
  (source, target) = (index_of(from, graph.nodes), index_of(to, graph.nodes))
  if from == to { return 0 }
  graph.router.distance(@prices(), source, target)
}

// Returns a way whose length is the distance, or none if there's no way. It may pass a node twice,
// but never uses an edge twice, returns to `from` or goes on from `to`.
pub fn TurnWeighting.route(self, from: Node, to: Node) -> Route<Node, Id>? fails UnknownNode<Node> {
  claim succeeds == (@hierarchy.has_node(from) and @hierarchy.has_node(to))
  claim if fails UnknownNode { node } { @hierarchy.is_unknown(node, [from, to]) }
  claim if succeeds { result?.distance == @cheapest_way(from, to) }
  claim if succeeds and result is some(route) {
    @hierarchy.owns(route.edges)
      and leads(route.edges, from, to)
      and @length(route.edges) == route.distance
  }

  // A driver is never sent through a banned turn, back to the source or on from the target.
  claim if succeeds and result is some(route) {
    (every i in 1..route.edges.size {
      @turn_cost(route.edges[i - 1], route.edges[i]) is :allowed(_)
    }) and every edge in route.edges { edge.to != from and edge.from != to }
  }

  graph = @hierarchy.graph
  (source, target) = (index_of(from, graph.nodes), index_of(to, graph.nodes))
  if from == to { return Route { distance: 0, edges: [] } }

  Trip { distance, edges: indexes } = try graph.router.trip(@prices(), source, target)
  edges = trimmed(graph.edges_at(indexes), from, to)
  if not is_connected(edges, from, to) or not @adds_up(edges, distance) {
    panic("an unpacked path can be driven, and adds up to its distance")
  }

  Route { distance, edges }
}

// Returns a shortest route that starts at the first stop, reaches the others in order and ends at
// the last, or none if there's no such route. It may pass a node, or use an edge, more than once.
// A turn at a stop on the way is paid, or banned, like any other.
pub fn TurnWeighting.route_via(self, stops: [Node]) -> Route<Node, Id>?
    fails NoStops | TooLong | UnknownNode<Node> {
  claim (fails NoStops {}) == stops.is_empty()
  claim (fails UnknownNode { .. }) == not @hierarchy.has_nodes(stops)
  claim if fails UnknownNode { node } { @hierarchy.is_first_unknown(node, stops) }
  claim if succeeds and result is some(route) {
    @hierarchy.owns(route.edges)
      and leads(route.edges, stops[0], stops[stops.size - 1])
      and calls_at(route.edges, stops)
      and @length(route.edges) == route.distance
  }

  // A driver is never sent through a banned turn, even at a stop.
  claim if succeeds and result is some(route) {
    every i in 1..route.edges.size {
      @turn_cost(route.edges[i - 1], route.edges[i]) is :allowed(_)
    }
  }

  claim if stops.size == 2 and @hierarchy.has_nodes(stops) {
    succeeds and result?.distance == @cheapest_way(stops[0], stops[1])
  }

  if stops.is_empty() { fail NoStops {} }

  // With no stop on the way, this is faster, and is sure to agree with `distance`.
  if stops.size == 2 { return @route(stops[0], stops[1]) }

  graph = @hierarchy.graph
  var nodes = stops.map(stop => index_of(stop, graph.nodes))
  nodes.dedup()
  round = try graph.router.round(@prices(), graph, nodes)
  distance = round.distance else fail TooLong {}
  var edges = List<Edge<Node, Id>>(), leg_count = 0
  for i in 1..stops.size {
    invariant @hierarchy.owns(edges)

    // The route so far has called at the stops so far.
    invariant leads(edges, stops[0], stops[i - 1]) and calls_at(edges, stops[..i])

    leg: List<Edge<Node, Id>> = if stops[i - 1] == stops[i] {
      []
    } else {
      leg_count += 1
      graph.edges_at(round.legs[leg_count - 1])
    }

    if not is_connected(leg, stops[i - 1], stops[i]) { panic("a leg leads to the next stop") }
    proof one_more_leg(edges, leg, stops, i)
    edges.append(leg)
  }

  if not @adds_up(edges, distance) { panic("a route can be driven, and adds up to its distance") }
  Route { distance, edges }
}

// Returns a row for each source, with its distance to each target, or none where there's no way.
// It's much faster than asking for each distance.
pub fn TurnWeighting.table(self, sources: [Node], targets: [Node]) -> List<List<Int?>>
    fails UnknownNode<Node> {
  claim succeeds == (@hierarchy.has_nodes(sources) and @hierarchy.has_nodes(targets))
  claim if fails UnknownNode { node } { @hierarchy.is_unknown(node, sources + targets) }
  claim if succeeds {
    result.size == sources.size and every row in result { row.size == targets.size }
  }

  graph = @hierarchy.graph
  froms = sources.map(node => index_of(node, graph.nodes))
  tos = targets.map(node => index_of(node, graph.nodes))
  graph.router.table(@prices(), froms, tos)
}

fn TurnWeighting.prices(self) -> Prices {
  graph = @hierarchy.graph
  Prices(@metric, graph.shape, graph.edges.size, @u_turn_cost)
}

fn Graph.edges_at(self, indexes: [u32]) -> List<Edge<Node, Id>> {
  claim are_among(result, @edges)

  indexes.map(index => @edges[index])
}

// A shortest path of points can pass its own source or target, where that's free. This keeps just
// the edges from its last departure before its first arrival.
fn trimmed<Node: Key, Id>(
  take edges: List<Edge<Node, Id>>,
  from: Node,
  to: Node,
) -> List<Edge<Node, Id>> {
  claim are_among(result, edges)
  claim every i, edge in result { edge.to != from and (edge.to != to or i == result.size - 1) }

  if edges.find_where(edge => edge.to == to) is some(last) { edges.truncate(last + 1) }
  if edges.find_last_where(edge => edge.to == from) is some(back) {
    edges.remove_range(0, back + 1)
  }

  edges
}

// Says whether some connected edges are open, make no banned turn and add up to `distance`. It goes
// by the user's own turns, and so doesn't trust the expansion.
fn TurnWeighting.adds_up(self, edges: [Edge<Node, Id>], distance: Int) -> Bool {
  claim if result { @length(edges) == distance }
  claim if result {
    every i in 1..edges.size { @turn_cost(edges[i - 1], edges[i]) is :allowed(_) }
  }

  var remaining = distance
  for i, edge in edges {
    invariant @length(edges[..i]) == distance - remaining

    weight = @cost_at(@hierarchy.graph.ids.position(edge.id) else return false)
    turn = if i == 0 { 0 } else { @cost_between(edges[i - 1], edge) }
    if weight == impassable or turn == impassable or weight + turn > remaining { return false }
    remaining -= weight + turn
  }

  remaining == 0
}

fn TurnWeighting.cost_between(self, first: Edge<Node, Id>, second: Edge<Node, Id>) -> Wide {
  claim turn_cost_of(result) == @turn_cost(first, second)

  if @hierarchy.graph.cost_index(Turn { from: first.id, to: second.id }) is some(index) {
    @cost_at(index)
  } else if second.to == first.from and second.from == first.to and first.from != first.to {
    @u_turn_cost
  } else {
    0
  }
}

// The edges' weights have the first indexes, and the listed turns' costs the next.
fn TurnWeighting.cost_at(self, index: Int) -> Wide {
  @metric.edge_cost(@hierarchy.graph.shape.places.of(index))
}

fn Graph.cost_index(self, turn: Turn<Id>) -> Int? { @edges.size + try @turns.position(turn) }

fn cost_of_turn<Id: Copy + Owned>(turn: Turn<Id>, cost: TurnCost, max_weight: Int) -> Wide {
  :allowed(amount) = cost else return impassable
  if not 0 <= amount <= max_weight { fail BadTurnCost { turn, cost: amount, max_weight } }
  amount
}

fn cost_of_u_turns(cost: TurnCost, max_weight: Int) -> Wide {
  :allowed(amount) = cost else return impassable
  if not 0 <= amount <= max_weight { fail BadUTurnCost { cost: amount, max_weight } }
  amount
}
