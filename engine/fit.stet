// Fits weights to a hierarchy: each arc gets the cost of the cheapest path between its ends that
// passes only through nodes below both.
//
// This is the multifrontal method of sparse matrix factorization, with min and + in place of + and
// ×. A block's front is a dense matrix, from which its members are eliminated. What's left covers
// its boundary, and is handed to its parent.

import ./costs { Cost, impassable, relax_row }
import ./shape { Shape }
import ./tree { Block, Tree, pair_count }

pub data Metric { edge_costs: List<Cost>, arc_costs: List<Cost> }

pub fn fit(shape: Shape, take edge_costs: List<Cost>) -> Metric {
  require edge_costs.size == shape.edges.size

  var metric = Metric { edge_costs, arc_costs: [] }
  metric.refit(shape)
  metric
}

// Works out every arc's cost from the edges' costs.
pub fn Metric.refit(edit self, shape: Shape) {
  @arc_costs.clear()
  @arc_costs.grow_to(shape.tree.slot_count(), impassable)
  for edge, edge_slot in shape.edge_slots {
    if edge_slot is some(slot) { @arc_costs[slot] = min(@arc_costs[slot], @edge_costs[edge]) }
  }

  var unclaimed = List<Front>()
  for index in reverse 0..shape.tree.blocks.size {
    block = shape.tree.blocks[index]
    fit_block(
      shape.tree,
      u32(index),
      edit @arc_costs[block.first_slot..block.end_slot()],
      edit unclaimed,
    )
  }
}

// The costs between the nodes of a block's front, as two triangles. Row p of each has the costs
// between position p and those before it.
type Front { block: u32, up: List<Cost>, down: List<Cost> }

// Fits one block's slots. It takes its children's fronts off the end of `unclaimed`, and leaves its
// own there if it has a parent.
fn fit_block(tree: Tree, index: u32, edit slots: [Cost], edit unclaimed: List<Front>) {
  block = tree.blocks[index]
  arc_count = block.arc_count()
  boundary_pairs = pair_count(block.boundary_size)
  var front = Front {
    block: index,
    up: triangle(boundary_pairs, slots[..arc_count]),
    down: triangle(boundary_pairs, slots[arc_count..]),
  }

  while unclaimed.last() is some(child) and tree.blocks[child.block].parent == index {
    front.absorb(child, tree.positions_in_parent.row(child.block))
    unclaimed.pop()
  }

  front.eliminate(block)
  slots[..arc_count].copy_from(front.up[boundary_pairs..])
  slots[arc_count..].copy_from(front.down[boundary_pairs..])
  if block.parent is not none { unclaimed.push(front) }
}

fn triangle(boundary_pairs: Int, member_rows: [Cost]) -> List<Cost> {
  var costs = List<Cost>()
  costs.reserve_exact(boundary_pairs + member_rows.size)
  costs.grow_by(boundary_pairs, impassable)
  costs.extend(member_rows)
  costs
}

// Takes in the paths that a child found between the nodes of its boundary.
fn Front.absorb(edit self, child: Front, positions: [u32]) {
  for row, position in positions {
    (from, to) = (pair_count(row), pair_count(position))
    for column in 0..row {
      at = to + positions[column]
      @up[at] = min(@up[at], child.up[from + column])
      @down[at] = min(@down[at], child.down[from + column])
    }
  }
}

// Lets paths pass through each member in turn, from the lowest.
fn Front.eliminate(edit self, block: Block) {
  for pivot in reverse Int(block.boundary_size)..Int(block.front_size) {
    split = pair_count(pivot)
    for row in 1..pivot {
      start = pair_count(row)
      relax_row(edit @up[..split][start..start + row], @down[split + row], @up[split..][..row])
      relax_row(edit @down[..split][start..start + row], @up[split + row], @down[split..][..row])
    }
  }
}
