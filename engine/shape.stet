// A graph whose nodes and edges are numbers, with its hierarchy.

import ./rows { Rows }
import ./tree { Tree }

// A way from one to another of a Tree's node numbers.
pub data Leg { from: u32, to: u32 }

pub type Shape {
  pub readonly tree: Tree,
  pub readonly edges: List<Leg>,
  // The edges whose lower end is in each block.
  pub readonly block_edges: Rows<PlacedEdge>,
}

// An edge, and the positions of its ends in its block's front.
pub data PlacedEdge { edge: u32, from: u32, to: u32 }

// `ends` has the original graph's numbers, from which `tree` was made.
pub fn Shape.new(take tree: Tree, ends: [(u32, u32)]) -> Shape {
  edges = ends.map(((from, to)) => Leg { from: tree.numbers[from], to: tree.numbers[to] })
  placed = List.filled_by(edges.size, edge => {
    leg = edges[edge]
    index = tree.block_of[leg.lower_end()]
    block = tree.blocks[index]
    (from, to) = (tree.position_of(leg.from, block), tree.position_of(leg.to, block))
    (index, PlacedEdge { edge: u32(edge), from: u32(from), to: u32(to) })
  })

  block_edges = Rows<PlacedEdge>.grouped(tree.blocks.size, placed)
  Shape { tree, edges, block_edges }
}

pub fn Leg.lower_end(self) -> u32 { max(@from, @to) }
