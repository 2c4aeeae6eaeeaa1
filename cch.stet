// Exact shortest paths in a graph whose shape is fixed and whose weights keep changing, by
// customizable contraction hierarchies.
//
//     hierarchy = Hierarchy.new(nodes, edges)                   // Slow, and done once.
//     weighting = hierarchy.customize(edge => :open(minutes[edge.id]))
//     time = weighting.distance(depot, customer)

pub module

part terms, proofs/cch

import parallel
import ./engine/costs { Wide, impassable }
import ./engine/rows { neighbor_rows }
import ./engine/shape { Layout, Shape, Span, Spot, places_in }
import ./engine/streets { Streets }
import ./engine/tree { Tree }
import ./engine/widths { AnyMetric, Change, Draft }
import ./engine/paths { costs_just }
import ./engine/places { every_place_is_taken }
import ./order/dissection { dissection_order }

// The most nodes, and the most edges, that a graph may have. They're numbered in 32 bits.
pub const max_count = 1 << 31

// Fewer nodes or edges than this aren't worth handing to another thread.
const min_parallel_count = 10_000

// A directed edge. A two-way road is two of these. Loops and parallel edges are allowed.
pub data Edge<Node, Id> { id: Id, from: Node, to: Node }

// An open edge's weight is from 0 to its hierarchy's `max_weight()`.
pub type Weight = open(Int) | closed

// Each edge starts where the one before it ends. No node is visited twice, unless the graph has
// turns or the route is by way of stops. A route straight from a node to itself has no edges.
pub data Route<Node, Id> { distance: Int, edges: List<Edge<Node, Id>> }

pub data UnknownNode<Node> { node: Node }
pub data UnknownEdge<Id> { edge: Id }
pub data DuplicateEdge<Id> { edge: Id }
pub data BadWeight<Id> { edge: Id, weight: Int, max_weight: Int }
pub data TooLarge {}
pub data NoStops {}
pub data TooLong {}

pub UnknownNode<Node: Shown> is Shown {
  fn text(self) -> Text { "the graph has no node {@node}" }
}

pub UnknownEdge<Id: Shown> is Shown {
  fn text(self) -> Text { "the graph has no edge {@edge}" }
}

pub DuplicateEdge<Id: Shown> is Shown {
  fn text(self) -> Text { "two edges have the id {@edge}" }
}

pub BadWeight<Id: Shown> is Shown {
  fn text(self) -> Text {
    "edge {@edge} has the weight {@weight}, which isn't from 0 to {@max_weight}"
  }
}

pub TooLarge is Shown {
  fn text(self) -> Text { "the graph has more than {max_count} nodes or edges" }
}

pub NoStops is Shown {
  fn text(self) -> Text { "a route needs at least one stop" }
}

pub TooLong is Shown {
  fn text(self) -> Text { "the route's distance is more than {Int.max_value()}" }
}

// A graph that's been prepared for any weights. It never changes, and a copy shares its memory.
pub type Hierarchy<Node: Key + Copy + Owned, Id: Key + Copy + Owned> {
  graph: Frozen<Graph<Node, Id>>,
}

type Graph<Node: Key + Copy + Owned, Id: Key + Copy + Owned> {
  spots: Map<Node, Spot>,
  edges: List<Edge<Node, Id>>,
  // The edges' ids, in the same order.
  ids: Set<Id>,
  // The edges again, each in its place, so that a route can copy a whole street at a time.
  placed_edges: List<Edge<Node, Id>>,
  shape: Shape,
}
  claim @ids.size == @edges.size and @shape.places.edges.size == @edges.size
  claim every i, edge in @edges { @ids.position(edge.id) == i }

  // What the engine knows by a place is the user's own edge.
  claim @placed_edges.size == @edges.size
  claim every place, edge in @shape.places.edges {
    edge < @edges.size and identical(@placed_edges[place], @edges[edge])
  }

// A hierarchy with one set of weights, ready for queries.
pub type Weighting<Node: Key + Copy + Owned, Id: Key + Copy + Owned> {
  pub readonly hierarchy: Hierarchy<Node, Id>,
  metric: AnyMetric,
}
  claim @metric.edge_count() == @hierarchy.edges().size

  // Costs are only kept in 32 bits while every edge and shortcut is closed, or below about 2^30.
  claim @metric.is_safe()

  // No weighting holds a weight that could make a distance overflow.
  claim every place in 0..@metric.edge_count() {
    @metric.edge_cost(place) == impassable or @metric.edge_cost(place) <= @hierarchy.max_weight()
  }

// Prepares a graph from its shape alone. A node may be listed more than once.
pub fn Hierarchy.new(nodes: [Node], take edges: List<Edge<Node, Id>>) -> Hierarchy<Node, Id>
    fails DuplicateEdge<Id> | TooLarge | UnknownNode<Node> {
  spec is_too_large = nodes.size > 1 << 31 or (old edges).size > 1 << 31
  claim succeeds == (not is_too_large and has_distinct_ids(edges) and has_ends_in(edges, nodes))

  // A refusal names something that's really wrong.
  claim if fails TooLarge {} { is_too_large }
  claim if fails DuplicateEdge { edge: id } { is_repeated(id, edges) }
  claim if fails UnknownNode { node } { is_an_end(node, edges) and not nodes.has(node) }

  // The hierarchy has just the nodes and the edges that it was given.
  claim if succeeds { identical(result.edges(), edges) }
  claim if succeeds {
    every node: Node { result.has_node(node) == nodes.has(node) }
  }

  if nodes.size > max_count or edges.size > max_count { fail TooLarge {} }

  (ids, found) = if edges.size < min_parallel_count {
    (ids_of(edges), find_streets(nodes, edges))
  } else {
    parallel.both_complete(() => ids_of(edges), () => find_streets(nodes, edges))
  }

  var spots = take found.0
  layout = lay_out(take found.1, spots.size)
  if layout.edges.size != edges.size { panic("there's a place for each edge") }
  for index, spot in layout.spots { spots.value_at(index) = spot }

  placed_edges = parallel.filled_by(edges.size, place => {
    if layout.edges.get(place + 16) is some(later) { edges.prefetch(later) }
    edges[layout.edges[place]]
  })

  Hierarchy {
    graph: Frozen.of(Graph { spots, edges, ids, placed_edges, shape: take layout.shape }),
  }
}

internal fn ids_of<Node, Id: Key + Copy + Owned>(edges: [Edge<Node, Id>]) -> Set<Id>
    fails DuplicateEdge<Id> {
  claim succeeds == has_distinct_ids(edges)
  claim if fails DuplicateEdge { edge: id } { is_repeated(id, edges) }
  claim if succeeds {
    result.size == edges.size and every i, edge in edges { result.position(edge.id) == i }
  }

  var ids = Set<Id>()
  ids.reserve(edges.size)
  for done, edge in edges {
    invariant ids.size == done and every i in 0..done { ids.position(edges[i].id) == i }
    invariant every i in 0..done { identical(ids.keys()[i], edges[i].id) }

    if not ids.put(edge.id) { fail DuplicateEdge { edge: edge.id } }
  }

  ids
}

// The streets know each node by its position in the map, whose spots are yet to be filled in.
fn find_streets<Node: Key + Copy + Owned, Id>(
  nodes: [Node],
  edges: [Edge<Node, Id>],
) -> (Map<Node, Spot>, Streets) fails UnknownNode<Node> {
  claim succeeds == has_ends_in(edges, nodes)
  claim if fails UnknownNode { node } { is_an_end(node, edges) and not nodes.has(node) }
  claim if succeeds {
    every node: Node { result.0.has(node) == nodes.has(node) }
  }

  var spots = Map<Node, Spot>()
  spots.reserve(nodes.size)
  for done, node in nodes {
    invariant every other: Node { spots.has(other) == nodes[..done].has(other) }

    spots.put(node, Spot {})
  }

  if spots.size < nodes.size / 2 { spots.shrink_to_fit() }

  ends = parallel.map(edges, edge => (index_of(edge.from, spots), index_of(edge.to, spots)))
  streets = Streets(spots.size, ends)
  (spots, streets)
}

fn lay_out(take streets: Streets, node_count: Size) -> Layout {
  claim result.shape.places.edges == result.edges

  neighbors =
    neighbor_rows(streets.junctions.size, streets.list.map(street => (street.from, street.to)))
  Layout(Tree(neighbors, dissection_order(neighbors)), streets, node_count)
}

pub fn Hierarchy.node_count(self) -> Size { @graph.spots.size }

// Returns the edges, in the order that they were given.
pub fn Hierarchy.edges(self) -> [Edge<Node, Id>] { @graph.edges }

// Returns about how many pairs of nodes are joined by an edge or a shortcut. A weighting's size is
// in proportion, so this shows whether a graph's separators are small enough before one is made.
pub fn Hierarchy.arc_count(self) -> Size {
  tree = @graph.shape.tree
  tree.arc_count() + @node_count() - tree.block_of.size
}

// Returns the largest weight that an edge may have, which is about 2^62 / node_count().
pub fn Hierarchy.max_weight(self) -> Int {
  // A path that repeats no node can't overflow, or cost so much that it seems to be closed.
  claim result * @node_count() < impassable
  claim result >= 0 and (result + 1) * max(@node_count(), 1) >= impassable

  (impassable - 1) / max(@node_count(), 1)
}

// Fits weights to the hierarchy. It calls `weigh` once for each edge, in order.
pub fn Hierarchy.customize<Node, Id, E>(
  self,
  weigh: fn(Edge<Node, Id>) -> Weight fails E,
) -> Weighting<Node, Id> fails E | BadWeight<Id> {
  claim succeeds == every edge in @edges() { weigh(edge) returns weight and @allows(weight) }
  claim if fails BadWeight { edge: id, weight: amount, max_weight: most } {
    most == @max_weight() and not 0 <= amount <= most and any edge in @edges() {
      edge.id == id and weigh(edge) returns :open(given) and given == amount
    }
  }

  claim if succeeds { identical(result.hierarchy, self) }
  claim if succeeds {
    every edge in @edges() { result.weight(edge.id) == weigh(edge) }
  }

  max_weight = @max_weight()
  edges = @edges()
  var draft = Draft(@graph.shape)
  for i, edge in edges {
    invariant identical(draft.shape, @graph.shape) and draft.costs.size == i
    invariant every cost in draft.costs { cost == impassable or cost <= max_weight }
    invariant every done in 0..i {
      weigh(edges[done]) returns weight and weight == weight_of(draft.costs[done])
    }

    edges.prefetch(i + 64)
    draft.add(i, cost_of(edge.id, weigh(edge), max_weight))
  }

  proof every_place_is_taken(@graph.shape.places)
  Weighting { hierarchy: self, metric: draft.fitted() }
}

// Gives some edges new weights. For a few edges, that's usually much faster than `customize`, but a
// change that spreads far can be several times slower. If an edge is listed twice, its later weight
// counts.
pub fn Weighting.update(edit self, weights: [(Id, Weight)]) fails UnknownEdge<Id> | BadWeight<Id> {
  claim succeeds == every i in 0..weights.size {
    @hierarchy.has_edge(weights[i].0) and @hierarchy.allows(weights[i].1)
  }

  claim if fails UnknownEdge { edge: id } {
    not @hierarchy.has_edge(id) and any i in 0..weights.size { weights[i].0 == id }
  }

  claim if fails BadWeight { edge: id, weight: amount, max_weight: most } {
    weights.has((id, :open(amount)))
      and not @hierarchy.allows(:open(amount))
      and most == @hierarchy.max_weight()
  }

  claim if fails { identical(self, old self) }
  claim identical(@hierarchy, old @hierarchy)

  // Each edge's weight is the last one that was listed for it, or else the one that it had.
  claim if succeeds {
    every i in 0..weights.size {
      if every j in i + 1..weights.size { weights[j].0 != weights[i].0 } {
        @weight(weights[i].0) == weights[i].1
      }
    }
  }

  claim every id: Id {
    if every i in 0..weights.size { weights[i].0 != id } { @weight(id) == (old self).weight(id) }
  }

  max_weight = @hierarchy.max_weight()
  graph = @hierarchy.graph
  changes = weights.map(((id, weight)) => {
    place = graph.place(id) else fail UnknownEdge { edge: id }
    Change { place, cost: cost_of(id, weight, max_weight) }
  })

  @metric.change(graph.shape, changes)
}

// Returns the length of a shortest path, or none if `to` can't be reached from `from`.
pub fn Weighting.distance(self, from: Node, to: Node) -> Int? fails UnknownNode<Node> {
  claim succeeds == (@hierarchy.has_node(from) and @hierarchy.has_node(to))
  claim if fails UnknownNode { node } { @hierarchy.is_unknown(node, [from, to]) }
  claim if succeeds { result == @cheapest_way(from, to) }

  graph = @hierarchy.graph
  @metric.distance(graph.shape, graph.spot(from), graph.spot(to))
}

// Returns a shortest path, or none if `to` can't be reached from `from`.
pub fn Weighting.route(self, from: Node, to: Node) -> Route<Node, Id>? fails UnknownNode<Node> {
  claim succeeds == (@hierarchy.has_node(from) and @hierarchy.has_node(to))
  claim if fails UnknownNode { node } { @hierarchy.is_unknown(node, [from, to]) }
  claim if succeeds { result?.distance == @cheapest_way(from, to) }
  claim if succeeds and result is some(route) {
    @is_walk(route.edges, from, to) and @length(route.edges) == route.distance
  }

  graph = @hierarchy.graph
  path = try @metric.path(graph.shape, graph.spot(from), graph.spot(to))
  edges = graph.edges_in(path.spans)
  if not is_connected(edges, from, to) { panic("an unpacked path is connected") }
  proof walks_in_places(self, places_in(path.spans), edges, path.distance)
  Route { distance: path.distance, edges }
}

// Returns a shortest route that starts at the first stop, reaches the others in order and ends at
// the last, or none if there's no such route. It may pass a node, or use an edge, more than once.
pub fn Weighting.route_via(self, stops: [Node]) -> Route<Node, Id>?
    fails NoStops | TooLong | UnknownNode<Node> {
  claim (fails NoStops {}) == stops.is_empty()
  claim (fails UnknownNode { .. }) == not @hierarchy.has_nodes(stops)
  claim if fails UnknownNode { node } { @hierarchy.is_first_unknown(node, stops) }
  claim if fails TooLong {} {
    any legs: Legs {
      @are_cheapest(legs, stops) and legs.distances.sum() > Int.max_value()
    }
  }

  claim if succeeds {
    (result is none) == any i in 1..stops.size { @cheapest_way(stops[i - 1], stops[i]) is none }
  }

  claim if succeeds and result is some(route) {
    any legs: Legs {
      @are_cheapest(legs, stops) and legs.distances.sum() == route.distance
    }
  }

  claim if succeeds and result is some(route) {
    @is_walk(route.edges, stops[0], stops[stops.size - 1])
      and calls_at(route.edges, stops)
      and @length(route.edges) == route.distance
  }

  claim if stops.size == 2 and @hierarchy.has_nodes(stops) {
    succeeds and result?.distance == @cheapest_way(stops[0], stops[1])
  }

  if stops.is_empty() { fail NoStops {} }
  for stop in stops { _ = @hierarchy.graph.spot(stop) }

  var distance: i128 = 0, edges = List<Edge<Node, Id>>()
  spec var legs = Legs { distances: [] }
  for i in 1..stops.size {
    invariant @are_cheapest(legs, stops[..i]) and legs.distances.sum() == distance
    invariant @is_walk(edges, stops[0], stops[i - 1]) and @length(edges) == distance

    // The route so far has called at the stops so far.
    invariant calls_at(edges, stops[..i])

    leg = try @route(stops[i - 1], stops[i])
    proof one_more_leg(edges, leg.edges, stops, i)
    spec legs = Legs { distances: legs.distances + [leg.distance] }
    distance += leg.distance
    edges.append(take leg.edges)
  }

  Route { distance: Int.of(distance) else fail TooLong {}, edges }
}

// Returns a row for each source, with its distance to each target, or none where there's no path.
// It's much faster than asking for each distance.
pub fn Weighting.table(self, sources: [Node], targets: [Node]) -> List<List<Int?>>
    fails UnknownNode<Node> {
  claim succeeds == (@hierarchy.has_nodes(sources) and @hierarchy.has_nodes(targets))
  claim if fails UnknownNode { node } { @hierarchy.is_unknown(node, sources + targets) }
  claim if succeeds {
    result.size == sources.size and every row in result { row.size == targets.size }
  }

  graph = @hierarchy.graph
  @metric.table(graph.shape, graph.spots_of(sources), graph.spots_of(targets))
}

fn Graph.spot(self, node: Node) -> Spot { @spots.get(node) else fail UnknownNode { node } }

fn Graph.spots_of(self, nodes: [Node]) -> List<Spot> {
  if nodes.size < min_parallel_count { return nodes.map(node => @spot(node)) }
  parallel.map(nodes, node => @spot(node))
}

fn Graph.place(self, id: Id) -> u32? { @shape.places.of(try @ids.position(id)) }

fn Graph.edges_in(self, spans: [Span]) -> List<Edge<Node, Id>> {
  claim @are_in(result, places_in(spans))

  var count = 0, edges = List<Edge<Node, Id>>()
  for span in spans { count += span.end - span.start }
  edges.reserve_exact(count)
  for span in spans.first_items(16) { @placed_edges.prefetch(span.start) }
  for i, span in spans {
    invariant @are_in(edges, places_in(spans[..i]))

    if spans.get(i + 16) is some(later) {
      @placed_edges.prefetch(later.start)
      @placed_edges.prefetch(Int(later.end) - 1)
    }

    edges.extend(@placed_edges[span.start..span.end])
  }

  edges
}

fn index_of<Node: Key + Copy + Owned>(node: Node, spots: Map<Node, Spot>) -> u32 {
  u32(spots.position(node) else fail UnknownNode { node })
}

// Says whether each edge starts where the one before it ends, on the way from `from` to `to`.
internal fn is_connected<Node: Key, Id>(edges: [Edge<Node, Id>], from: Node, to: Node) -> Bool {
  claim result == leads(edges, from, to)

  if edges.is_empty() { return from == to }
  edges[0].from == from
    and edges[edges.size - 1].to == to
    and every i in 1..edges.size { edges[i - 1].to == edges[i].from }
}

internal fn cost_of<Id: Copy + Owned>(edge: Id, weight: Weight, max_weight: Int) -> Wide {
  require max_weight < impassable

  claim match weight {
    :closed => succeeds and result == impassable
    :open(amount) => if 0 <= amount <= max_weight { succeeds and result == amount } else { fails }
  }

  :open(amount) = weight else return impassable
  if not 0 <= amount <= max_weight { fail BadWeight { edge, weight: amount, max_weight } }
  amount
}
