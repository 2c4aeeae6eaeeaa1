// Fits weights to a hierarchy: each arc gets the cost of the cheapest path between its ends that
// passes only through nodes below both.
//
// This is the multifrontal method of sparse matrix factorization, with min and + in place of + and
// ×. A block's front is a dense matrix, from which its members are eliminated. What's left covers
// its boundary, and is handed to its parent.

import cpu/simd512
import ./costs { Cost }
import ./front { Front, Pivots, Slots, by_edge }
import ./shape { Shape }
import ./tree { Block }

pub data Metric { edge_costs: List<Cost>, parts: List<Fitted> }

// A part's slots, and the summaries of its top blocks.
pub data Fitted { arcs: Slots = Slots {}, summaries: Slots = Slots {} }

pub data Change { edge: u32, cost: Cost }

pub fn fit(shape: Shape, take edge_costs: List<Cost>) -> Metric {
  require edge_costs.size == shape.edges.size

  count = shape.tree.parts.list.size
  var metric = Metric { edge_costs, parts: List.filled(count, Fitted {}) }
  metric.refit(shape, List.filled_by(count, part => u32(part)))
  metric
}

// Returns the costs in the slots of a block's part.
pub fn Metric.costs(self, block: Block) -> [Cost] { @parts[block.part].arcs.costs }

pub fn Metric.vias(self, block: Block) -> [u32] { @parts[block.part].arcs.vias }

// Changes some edges' costs, and leaves the metric just as a fresh fit would.
pub fn Metric.change(edit self, shape: Shape, changes: [Change]) {
  tested claim is_applied(changes, old @edge_costs, @edge_costs)

  var stale = List<u32>()
  for change in changes {
    if replace(edit @edge_costs[change.edge], change.cost) == change.cost { continue }
    lower_end = shape.edges[change.edge].lower_end()
    stale.push(shape.tree.blocks[shape.tree.block_of[lower_end]].part)
  }

  @refit(shape, stale)
}

// Each edge has the cost of its last change, or else the one that it had before.
pub spec fn is_applied(changes: [Change], before: [Cost], after: [Cost]) -> Bool {
  after.size == before.size
    and every i in 0..changes.size {
      changes[i].edge < after.size
        and (after[changes[i].edge] == changes[i].cost
          or any j in i + 1..changes.size { changes[j].edge == changes[i].edge })
    }
    and every edge in 0..after.size {
      after[edge] == before[edge] or any i in 0..changes.size { changes[i].edge == edge }
    }
}

// A part that's been taken out of its metric to be fitted.
data Job { part: u32, fitted: Fitted, has_new_summaries: Bool = false }

// Fits the stale parts, and those above them that they affect, from the lowest up.
fn Metric.refit(edit self, shape: Shape, stale: [u32]) {
  parts = shape.tree.parts.list
  var waiting = List<List<u32>>()
  for part in stale { wait(edit waiting, part, parts[part].height) }

  var height = 0
  while height < waiting.size {
    var level = waiting[height].take()
    level.sort()
    level.dedup()

    var jobs = level.map(part => Job { part, fitted: replace(edit @parts[part], Fitted {}) })
    jobs.parallel_each((_, edit job) => {
      before = replace(edit job.fitted.summaries, Slots {})
      @fit_part(shape, job.part, edit job.fitted)
      job.has_new_summaries = job.fitted.summaries != before
    })

    for job in take jobs {
      if job.has_new_summaries and parts[job.part].parent is some(above) {
        wait(edit waiting, above, parts[above].height)
      }

      @parts[job.part] = take job.fitted
    }

    height += 1
  }
}

fn wait(edit waiting: List<List<u32>>, part: u32, height: Int) {
  waiting.grow_to(height + 1, [])
  waiting[height].push(part)
}

// Fills a part's slots, and adds its summaries.
simd fn Metric.fit_part(self, shape: Shape, part: u32, edit fitted: Fitted) {
  simd512.enable()
  tree = shape.tree
  fitted.arcs.grow_to(tree.parts.list[part].slot_count)

  // There's a front for each depth, which is opened when its block first needs it.
  var fronts = List<Front>(), pivots: Pivots = []
  for step in tree.parts.steps.row(part) {
    block = tree.blocks[step.block]
    depth = Int(step.depth)
    if fronts.size <= depth { fronts.grow_to(depth + 1, Front.new()) }
    if depth > 0 { @open(edit fronts[depth - 1], shape, block.above) }
    if block.part != part {
      summaries = @parts[block.part].summaries
      fronts[depth - 1].absorb(tree, block, summaries, step.summary_start, block.boundary_size)
      continue
    }

    @open(edit fronts[depth], shape, step.block)
    fronts[depth].eliminate(block, edit pivots)
    fronts[depth].copy_arcs(block, edit fitted.arcs)
    if not block.has_summary() { continue }
    if depth > 0 {
      fronts[depth].hand_to(edit fronts[depth - 1], tree, block)
    } else {
      fronts[depth].summarize(block, edit fitted.summaries, step.summary_start)
    }
  }
}

// Starts a block's front with its original edges, unless that's been done.
inline fn Metric.open(self, edit front: Front, shape: Shape, index: u32) {
  if front.block == index { return }
  front.reset(index, shape.tree.blocks[index])
  for placed in shape.block_edges.row(index) {
    front.offer(placed.from, placed.to, @edge_costs[placed.edge], by_edge + placed.edge)
  }
}
