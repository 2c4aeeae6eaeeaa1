// Fits weights to a hierarchy: each arc gets the cost of the cheapest path between its ends that
// passes only through nodes below both.
//
// This is the multifrontal method of sparse matrix factorization, with min and + in place of + and
// ×. A block's front is a dense matrix, from which its members are eliminated. What's left covers
// its boundary, and is handed to its parent.

import arrays
import cpu/simd512
import ./costs { Cost, impassable, relax_row, relaxed }
import ./shape { Shape }
import ./tree { Block, Tree, pair_count }

pub data Metric { edge_costs: List<Cost>, arc_costs: List<Cost> }

pub fn fit(shape: Shape, take edge_costs: List<Cost>) -> Metric {
  require edge_costs.size == shape.edges.size

  var metric = Metric { edge_costs, arc_costs: [] }
  metric.refit(shape)
  metric
}

// Works out every arc's cost from the edges' costs.
pub fn Metric.refit(edit self, shape: Shape) {
  @arc_costs.clear()
  @arc_costs.grow_to(shape.tree.slot_count(), impassable)
  for edge, edge_slot in shape.edge_slots {
    if edge_slot is some(slot) { @arc_costs[slot] = min(@arc_costs[slot], @edge_costs[edge]) }
  }

  var unclaimed = List<Front>()
  for index in reverse 0..shape.tree.blocks.size {
    block = shape.tree.blocks[index]
    fit_block(
      shape.tree,
      u32(index),
      edit @arc_costs[block.first_slot..block.end_slot()],
      edit unclaimed,
    )
  }
}

// The costs between the nodes of a block's front, as two triangles. Row p of each has the costs
// between position p and those before it.
type Front { block: u32, up: List<Cost>, down: List<Cost> }

// Fits one block's slots. It takes its children's fronts off the end of `unclaimed`, and leaves its
// own there if it has a parent.
fn fit_block(tree: Tree, index: u32, edit slots: [Cost], edit unclaimed: List<Front>) {
  block = tree.blocks[index]
  arc_count = block.arc_count()
  boundary_pairs = pair_count(block.boundary_size)
  var front = Front {
    block: index,
    up: triangle(boundary_pairs, slots[..arc_count]),
    down: triangle(boundary_pairs, slots[arc_count..]),
  }

  while unclaimed.last() is some(child) and tree.blocks[child.block].parent == index {
    front.absorb(child, tree.positions_in_parent.row(child.block))
    unclaimed.pop()
  }

  front.eliminate(block)
  slots[..arc_count].copy_from(front.up[boundary_pairs..])
  slots[arc_count..].copy_from(front.down[boundary_pairs..])
  if block.parent is not none { unclaimed.push(front) }
}

fn triangle(boundary_pairs: Int, member_rows: [Cost]) -> List<Cost> {
  var costs = List<Cost>()
  costs.reserve_exact(boundary_pairs + member_rows.size)
  costs.grow_by(boundary_pairs, impassable)
  costs.extend(member_rows)
  costs
}

// Takes in the paths that a child found between the nodes of its boundary.
fn Front.absorb(edit self, child: Front, positions: [u32]) {
  for row, position in positions {
    (from, to) = (pair_count(row), pair_count(position))
    for column in 0..row {
      at = to + positions[column]
      @up[at] = min(@up[at], child.up[from + column])
      @down[at] = min(@down[at], child.down[from + column])
    }
  }
}

// The members are taken in panels, whose rows stay in the cache while all the others pass by.
const panel_size = 16

// Lets paths pass through each member in turn, from the lowest.
simd fn Front.eliminate(edit self, block: Block) {
  simd512.enable()
  var end = Int(block.front_size)
  while end > block.boundary_size {
    start = max(end - panel_size, block.boundary_size)
    for row in reverse 1..end - 1 {
      pivots_start = max(start, row + 1)
      relax_through(edit @up, @down, row, pivots_start, end)
      relax_through(edit @down, @up, row, pivots_start, end)
    }

    end = start
  }
}

// Offers a row of one triangle the paths through the positions from `start` up to `end`, whose own
// rows are final. Each path's other half is in the opposite triangle.
inline fn relax_through(edit costs: [Cost], opposite: [Cost], row: Int, start: Int, end: Int) {
  split = pair_count(start)
  costs.edit_split(split, (edit above, edit pivot_rows) => {
    edit best = above[pair_count(row)..][..row]
    var pivot = start, at = 0
    while pivot + 4 <= end {
      // Taking four at once saves three loads and stores of `best`.
      ats = [at, at + pivot, at + 2 * pivot + 1, at + 3 * pivot + 3]
      firsts = arrays.map(ats, each => opposite[split + each + row])
      (a, b) = (pivot_rows[ats[0]..][..row], pivot_rows[ats[1]..][..row])
      (c, d) = (pivot_rows[ats[2]..][..row], pivot_rows[ats[3]..][..row])
      for i in 0..row {
        best[i] = relaxed(
          relaxed(relaxed(relaxed(best[i], firsts[0], a[i]), firsts[1], b[i]), firsts[2], c[i]),
          firsts[3],
          d[i],
        )
      }

      at += 4 * pivot + 6
      pivot += 4
    }

    for single in pivot..end {
      relax_row(edit best, opposite[split + at + row], pivot_rows[at..][..row])
      at += single
    }
  })
}
