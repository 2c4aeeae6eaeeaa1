// Chooses between a hierarchy and a search, for a graph with turns.
//
// A depot is one node of a separator, but it takes many points to keep its turns apart, and turns
// that are listed at a hub tie its edges to each other. So an expansion may have no small
// separators, even though its graph has.

part of turns

// How queries are answered. With a hierarchy, the engine's nodes and edges are the points and moves
// of an Expansion. With a search, the engine only holds the costs of the edges and listed turns.
type Router = hierarchy(Points) | search(Network)

data Points {
  terminals: List<Terminals>,
  // The indexes of the edges into and out of each node.
  entries: Rows<u32>,
  exits: Rows<u32>,
  // The move in each place.
  placed_moves: List<u32>,
}

// The spots where trips from a node begin, and where trips to it end.
data Terminals { departure: Spot, arrival: Spot }

// Returns the indexes of the edges among a path's moves.
fn Points.edges_in(self, spans: [Span], edge_count: Size) -> List<u32> {
  var moves = List<u32>()
  for span in spans { moves.extend(@placed_moves[span.start..span.end]) }
  moves.retain(move => move < edge_count)
  moves
}

// Returns none if the hierarchy would be too large.
fn by_hierarchy(take expansion: Expansion) -> (Shape, Router)? {
  tree = Tree(neighbor_rows(expansion.point_count, expansion.moves), expansion.order)
  if not is_worth_fitting(tree, expansion.edge_count) { return none }

  // The order has every point, so each has to be a junction.
  streets = Streets(expansion.point_count, expansion.moves, max_length: 1)
  Layout { shape, spots, edges } = Layout(tree, streets, expansion.point_count)
  terminals = List.filled_by(expansion.exits.count(), node => Terminals {
    departure: spots[expansion.departure(node)],
    arrival: spots[expansion.arrival(node)],
  })

  Expansion { entries, exits, .. } = take expansion
  (shape, :hierarchy(Points { terminals, entries, exits, placed_moves: edges }))
}

fn by_search(node_count: Size, ends: [(u32, u32)], turns: [(u32, u32)]) -> (Shape, Router) {
  (Shape.for_costs(ends.size + turns.size), :search(Network(node_count, ends, turns)))
}

// A smaller graph is allowed as much as one with this many edges, which is about a second's work
// and a gigabyte.
const min_edges_allowed_for = 300_000

// A search slows down as a graph grows, so the limits on time grow faster than any road map's
// needs. A full grid with turns has about 80 arcs for each edge, and is far within the other two.
fn is_worth_fitting(tree: Tree, edge_count: Size) -> Bool {
  edges = max(edge_count, min_edges_allowed_for)
  tree.arc_count() <= 128 * edges
    and tree.blocks.all(block => block.front_size <= edges / 160)
    and tree.blocks.sum(work_of) <= edges * edges / 45
}
