// Fits weights to a hierarchy: each arc gets the cost of the cheapest path between its ends that
// passes only through nodes below both.
//
// This is the multifrontal method of sparse matrix factorization, with min and + in place of + and
// ×. A block's front is a dense matrix, from which its members are eliminated. What's left covers
// its boundary, and is handed to its parent.

import parallel
import ./costs { Cost }
import ./front { Front }
import ./shape { Shape }
import ./tree { Tree }

pub data Metric { edge_costs: List<Cost>, arc_costs: List<Cost> }

// Subtrees with fewer slots than this aren't worth sharing out among threads.
const usual_job_size = 50_000

// Deeper blocks are fitted by a loop, so a tall tree can't overflow the stack.
const max_job_depth = 64

pub fn fit(shape: Shape, take edge_costs: List<Cost>, job_size: Int = usual_job_size) -> Metric {
  require edge_costs.size == shape.edges.size

  var metric = Metric { edge_costs, arc_costs: List<Cost>.filled(shape.tree.slot_count(), 0) }
  metric.refit(shape, job_size)
  metric
}

// Works out every arc's cost from the edges' costs.
pub fn Metric.refit(edit self, shape: Shape, job_size: Int = usual_job_size) {
  fitter = Fitter { shape, edge_costs: @edge_costs, job_size }
  _ = fitter.fit_subtrees(0, shape.tree.blocks.size, edit @arc_costs, depth: 0)
}

type Fitter { shape: read Shape, edge_costs: [Cost], job_size: Int }

// A fitted block whose parent still needs the paths that it found across its boundary.
data Handover { block: u32, front: Front }

// Fits the blocks from `first` up to `end`, which are the subtrees of some siblings. `slots` has
// just their slots. Returns what the siblings hand to their parent.
fn Fitter.fit_subtrees(
  self,
  first: Int,
  end: Int,
  edit slots: [Cost],
  depth: Int,
) -> List<Handover> {
  tree = @shape.tree
  base = tree.slots_before(first)
  if slots.size <= @job_size or depth >= max_job_depth {
    var handovers = List<Handover>()
    for index in reverse first..end {
      block = tree.blocks[index]
      @fit_block(
        u32(index),
        edit slots[block.first_slot - base..block.end_slot() - base],
        edit handovers,
      )
    }

    return handovers
  }

  if tree.blocks[first].subtree_end == end {
    own = tree.blocks[first].end_slot() - base

    // allow(may-not-terminate): the recursion stops at max_job_depth.
    var handovers = @fit_subtrees(first + 1, end, edit slots[own..], depth + 1)
    @fit_block(u32(first), edit slots[..own], edit handovers)
    return handovers
  }

  starts = job_starts(tree, first, end, @job_size)
  bounds = starts.map(start => tree.slots_before(start) - base)

  // allow(slow-guard): checking the bounds is little work beside the jobs.
  parts = parallel.map_parts(edit slots, bounds, (job, edit part) => {
    // allow(may-not-terminate): the recursion stops at max_job_depth.
    @fit_subtrees(starts[job], starts[job + 1], edit part, depth + 1)
  })

  var handovers = List<Handover>()
  for part in take parts { handovers.append(part) }
  handovers
}

// Divides siblings' subtrees into jobs, each of which is small or is one subtree. The list ends
// with `end`.
fn job_starts(tree: Tree, first: Int, end: Int, job_size: Int) -> List<Int> {
  var starts: List<Int> = [first], start = first, sibling = first
  while sibling < end {
    next = tree.blocks[sibling].subtree_end
    if sibling > start and tree.slots_before(next) - tree.slots_before(start) > job_size {
      starts.push(sibling)
      start = sibling
    }

    sibling = next
  }

  starts + [end]
}

// Fits one block's slots. It takes its children's handovers off the end of the list, and leaves its
// own there.
fn Fitter.fit_block(self, index: u32, edit slots: [Cost], edit handovers: List<Handover>) {
  tree = @shape.tree
  block = tree.blocks[index]
  var front = Front(block)
  for position in Int(block.boundary_size)..Int(block.front_size) {
    for placed in @shape.edges_above.row(block.member_at(position)) {
      front.add_edge(block, placed.slot, @edge_costs[placed.edge])
    }
  }

  while handovers.last() is some(child) and tree.blocks[child.block].parent == index {
    front.absorb(child.front, tree.positions_in_parent.row(child.block))
    handovers.pop()
  }

  front.eliminate(block)
  front.copy_to(edit slots)
  if block.boundary_size >= 2 { handovers.push(Handover { block: index, front }) }
}
