// Chooses between a hierarchy and a search for a graph with turns, and hands each query to it.
//
// A depot is one node of a separator, but it takes many points to keep its turns apart, and turns
// that are listed at a hub tie its edges to each other. So an expansion may have no small
// separators, even though its graph has.

part of turns

// With a search, the engine only holds the costs of the edges and listed turns.
type Router = hierarchy(Points) | search(Network)

// The two nodes have to differ.
fn Router.distance(self, prices: Prices, from: u32, to: u32) -> Int? {
  match self {
    :hierarchy(points) => points.distance(prices, from, to)
    :search(network) => network.trip(prices, from, to)?.distance
  }
}

// The two nodes have to differ. The trip may pass either of them on its way, where that's free.
fn Router.trip(self, prices: Prices, from: u32, to: u32) -> Trip? {
  match self {
    :hierarchy(points) => points.trip(prices, from, to)
    :search(network) => network.trip(prices, from, to)
  }
}

fn Router.table(self, prices: Prices, sources: [u32], targets: [u32]) -> List<List<Int?>> {
  match self {
    :hierarchy(points) => points.table(prices, sources, targets)
    :search(network) => network.table(prices, sources, targets)
  }
}

// There has to be a stop, and none may be listed twice in a row.
fn Router.round<Node: Key + Copy + Owned, Id: Key + Copy + Owned>(
  self,
  prices: Prices,
  graph: Graph<Node, Id>,
  stops: [u32],
) -> Round? {
  if stops.size == 1 { return Round { distance: 0, legs: [] } }
  match self {
    :hierarchy(points) => points.round(prices, graph, stops)
    :search(network) => network.round(prices, stops)
  }
}

// Returns none if the hierarchy would be too large.
fn by_hierarchy(take expansion: Expansion) -> (Shape, Router)? {
  tree = Tree(neighbor_rows(expansion.point_count, expansion.moves), expansion.order)
  if not is_worth_fitting(tree, expansion.edge_count) { return none }
  (shape, points) = lay_out(expansion, tree)
  (shape, :hierarchy(points))
}

fn by_search(node_count: Size, ends: [(u32, u32)], turns: [(u32, u32)]) -> (Shape, Router) {
  (Shape.for_costs(ends.size + turns.size), :search(Network(node_count, ends, turns)))
}

// A smaller graph is allowed as much as one with this many edges, which is about a second's work
// and a gigabyte.
const min_edges_allowed_for = 300_000

// This bounds a weighting's memory. A full grid with turns has about 80.
const max_arcs_per_edge = 128

// This bounds a query's time, which grows with the square of the largest front that it passes.
const min_edges_per_front_point = 160

// This bounds a fit's time, which may be a unit of `work_of` for this many pairs of edges.
const min_edge_pairs_per_work = 45

// A search slows down as a graph grows, so the two limits on time grow faster than any road map's
// needs. A full grid is far within them.
fn is_worth_fitting(tree: Tree, edge_count: Size) -> Bool {
  edges = max(edge_count, min_edges_allowed_for)
  tree.arc_count() <= max_arcs_per_edge * edges
    and tree.blocks.all(block => block.front_size <= edges / min_edges_per_front_point)
    and tree.blocks.sum(work_of) <= edges * edges / min_edge_pairs_per_work
}
