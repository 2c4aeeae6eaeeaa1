// A graph whose nodes and edges are numbers, with its hierarchy.

import ./tree { Tree }

// An edge or an arc in one direction, between two of a Tree's node numbers.
pub data Leg { from: u32, to: u32 }

pub type Shape {
  pub readonly tree: Tree,
  pub readonly edges: List<Leg>,
  // The slot of the arc that each edge runs along. A loop has none, as no shortest path needs it.
  pub readonly edge_slots: List<Size?>,
}

// `ends` has the original graph's numbers, from which `tree` was made.
pub fn Shape.new(take tree: Tree, ends: [(u32, u32)]) -> Shape {
  edges = ends.map(((from, to)) => Leg { from: tree.numbers[from], to: tree.numbers[to] })
  edge_slots = edges.map(edge => {
    if edge.from == edge.to { none } else { some(Size(tree.slot(edge.from, edge.to))) }
  })

  Shape { tree, edges, edge_slots }
}
