// The dense matrix of costs between the nodes of one block's front.

import cpu/simd512
import ./costs { Cost, impassable, relax_row, relaxed }
import ./tree { Block, pair_count }

// The matrix is kept as two triangles. Row p of each has the costs between position p and those
// before it. So the members' rows come last, and are laid out as the block's slots are.
pub type Front {
  pub readonly block: u32? = none,
  pub readonly up: List<Cost> = [],
  pub readonly down: List<Cost> = [],
}

pub fn Front.new() -> Front { Front {} }

pub fn Front.reset(edit self, index: u32, block: Block) {
  @block = index
  @up.clear()
  @down.clear()
  @up.grow_by(pair_count(block.front_size), impassable)
  @down.grow_by(pair_count(block.front_size), impassable)
}

pub fn Front.summarize(self, block: Block, edit summaries: List<Cost>) {
  summaries.extend(@up[..pair_count(block.boundary_size)])
  summaries.extend(@down[..pair_count(block.boundary_size)])
}

// Offers the cost of an original edge to one of the block's slots.
pub fn Front.add_edge(edit self, block: Block, slot: Int, cost: Cost) {
  at = slot - block.first_slot + pair_count(block.boundary_size)
  edit best = if at < @up.size { @up[at] } else { @down[at - block.arc_count()] }
  best = min(best, cost)
}

pub fn Front.copy_to(self, edit slots: [Cost]) {
  arc_count = slots.size / 2
  slots[..arc_count].copy_from(@up.last_items(arc_count))
  slots[arc_count..].copy_from(@down.last_items(arc_count))
}

// Takes in the paths that a child found between the nodes of its boundary.
pub fn Front.absorb(edit self, up: [Cost], down: [Cost], positions: [u32]) {
  for row, position in positions {
    (from, to) = (pair_count(row), pair_count(position))
    for column in 0..row {
      at = to + positions[column]
      @up[at] = min(@up[at], up[from + column])
      @down[at] = min(@down[at], down[from + column])
    }
  }
}

// The members are taken in panels, whose rows stay in the cache while all the others pass by.
const panel_size = 16

// Lets paths pass through each member in turn, from the lowest.
pub simd fn Front.eliminate(edit self, block: Block) {
  simd512.enable()
  var end = Int(block.front_size)
  while end > block.boundary_size {
    start = max(end - panel_size, block.boundary_size)
    for row in reverse 1..end - 1 {
      pivots_start = max(start, row + 1)
      relax_through(edit @up, @down, row, pivots_start, end)
      relax_through(edit @down, @up, row, pivots_start, end)
    }

    end = start
  }
}

// Offers a row of one triangle the paths through the positions from `start` up to `end`, whose own
// rows are final. Each path's other half is in the opposite triangle.
inline fn relax_through(edit costs: [Cost], opposite: [Cost], row: Int, start: Int, end: Int) {
  split = pair_count(start)
  costs.edit_split(split, (edit above, edit pivot_rows) => {
    edit best = above[pair_count(row)..][..row]
    var pivot = start, at = 0
    while pivot + 4 <= end {
      // Taking four pivots at once saves three loads and stores of `best`.
      (at_b, at_c, at_d) = (at + pivot, at + 2 * pivot + 1, at + 3 * pivot + 3)
      (a, to_a) = (pivot_rows[at..][..row], opposite[split + at + row])
      (b, to_b) = (pivot_rows[at_b..][..row], opposite[split + at_b + row])
      (c, to_c) = (pivot_rows[at_c..][..row], opposite[split + at_c + row])
      (d, to_d) = (pivot_rows[at_d..][..row], opposite[split + at_d + row])
      for i in 0..row {
        cost = relaxed(relaxed(best[i], to_a, a[i]), to_b, b[i])
        best[i] = relaxed(relaxed(cost, to_c, c[i]), to_d, d[i])
      }

      at += 4 * pivot + 6
      pivot += 4
    }

    for single in pivot..end {
      relax_row(edit best, opposite[split + at + row], pivot_rows[at..][..row])
      at += single
    }
  })
}
