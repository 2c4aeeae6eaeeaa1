// Fits weights to a hierarchy: each arc gets the cost of the cheapest path between its ends that
// passes only through nodes below both.
//
// This is the multifrontal method of sparse matrix factorization, with min and + in place of + and
// ×. A block's front is a dense matrix, from which its members are eliminated. What's left covers
// its boundary, and is handed to its parent.

import cpu/simd512
import ./costs { Cost, Wide, has_risky }
import ./front { Front, Pivots, Slots, by_run }
import ./lanes { lane_count }
import ./shape { Shape, Span }
import ./tree { Block, Direction }

// `edge_costs` is in the order of the edges' places.
pub data Metric<C: Cost> { edge_costs: List<C>, parts: List<Fitted<C>> }

// A part's slots, and the summaries of its top blocks.
pub data Fitted<C: Cost> { arcs: Slots<C> = Slots {}, summaries: Slots<C> = Slots {} }

pub data Change<C: Cost> { place: u32, cost: C }

pub fn Metric.unfitted(take edge_costs: List<C>) -> Metric<C> { Metric { edge_costs, parts: [] } }

// Works out every arc's cost. It returns false if one is risky, and then the arcs are of no use.
pub fn Metric.fit(edit self, shape: Shape) -> Bool {
  require @edge_costs.size == shape.places.count()

  @parts = List.filled(shape.tree.parts.list.size, Fitted<C> {})
  @refit(shape, List.filled_by(@parts.size, part => u32(part)))
}

// Returns the costs in the slots of a block's part.
pub fn Metric.costs(self, block: Block) -> [C] { @parts[block.part].arcs.costs }

pub fn Metric.vias(self, block: Block) -> [u32] { @parts[block.part].arcs.vias }

pub inline fn Metric.prefetch_part(self, block: Block) { @parts.prefetch(block.part) }

// Asks for a small block's rows, or for the last of a large one's, which is where a search begins.
pub inline fn Metric.prefetch_rows(self, block: Block, direction: Direction) {
  end = block.row_start(block.front_size, direction)
  for at in end - min(block.arc_count(), 512)..end + lane_count by lane_count {
    @costs(block).prefetch(at)
  }
}

pub fn Metric.span_cost(self, span: Span) -> Wide {
  var total: Wide = 0
  for cost in @edge_costs[span.start..span.end] {
    total = Wide.closed.relaxed(total, cost.widened())
  }

  total
}

// Changes some edges' costs, and then has just the effect of `fit`.
pub fn Metric.change(edit self, shape: Shape, changes: [Change<C>]) -> Bool {
  var stale = List<u32>()
  for change in changes {
    if replace(edit @edge_costs[change.place], change.cost) == change.cost { continue }
    stale.push(shape.part_of(change.place))
  }

  @refit(shape, stale)
}

// A part that's been taken out of its metric to be fitted.
data Job<C: Cost> {
  part: u32,
  fitted: Fitted<C>,
  has_new_summaries: Bool = false,
  is_exact: Bool = false,
}

// Fits the stale parts, and those above them that they affect, from the lowest up.
fn Metric.refit(edit self, shape: Shape, stale: [u32]) -> Bool {
  parts = shape.tree.parts.list
  var waiting = List<List<u32>>()
  for part in stale { wait(edit waiting, part, parts[part].height) }

  var height = 0
  while height < waiting.size {
    var level = waiting[height].take()
    level.sort()
    level.dedup()

    var jobs = level.map(part => Job { part, fitted: replace(edit @parts[part], Fitted {}) })
    jobs.parallel_each((_, edit job) => {
      before = replace(edit job.fitted.summaries, Slots {})
      job.is_exact = @fit_part(shape, job.part, edit job.fitted)
      job.has_new_summaries = job.fitted.summaries != before
    })

    for job in take jobs {
      if not job.is_exact { return false }
      if job.has_new_summaries and parts[job.part].parent is some(above) {
        wait(edit waiting, above, parts[above].height)
      }

      @parts[job.part] = take job.fitted
    }

    height += 1
  }

  true
}

fn wait(edit waiting: List<List<u32>>, part: u32, height: Int) {
  waiting.grow_to(height + 1, [])
  waiting[height].push(part)
}

// Fills a part's slots, and adds its summaries. Returns whether none of the costs that it added
// together was risky.
simd fn Metric.fit_part(self, shape: Shape, part: u32, edit fitted: Fitted<C>) -> Bool {
  simd512.enable()
  tree = shape.tree
  fitted.arcs.grow_to(tree.parts.list[part].slot_count)

  // There's a front for each depth, which is opened when its block first needs it.
  var fronts = List<Front<C>>(), pivots = Pivots<C> {}, is_risky = false
  for step in tree.parts.steps.row(part) {
    block = tree.blocks[step.block]
    depth = Int(step.depth)
    if fronts.size <= depth { fronts.grow_to(depth + 1, Front<C>.new()) }
    if depth > 0 {
      @open(edit fronts[depth - 1], shape, block.above, edit is_risky)
    }

    if block.part != part {
      summaries = @parts[block.part].summaries
      fronts[depth - 1].absorb(tree, block, summaries, step.summary_start, block.boundary_size)
      continue
    }

    @open(edit fronts[depth], shape, step.block, edit is_risky)
    fronts[depth].eliminate(block, edit pivots)
    fronts[depth].copy_arcs(block, edit fitted.arcs)
    if not block.has_summary() { continue }
    if depth > 0 {
      fronts[depth].hand_to(edit fronts[depth - 1], tree, block)
    } else {
      fronts[depth].summarize(block, edit fitted.summaries, step.summary_start)
    }
  }

  not (is_risky or has_risky(fitted.arcs.costs[..tree.parts.list[part].slot_count]))
}

// Starts a block's front with its runs, unless that's been done.
inline fn Metric.open(self, edit front: Front<C>, shape: Shape, index: u32, edit is_risky: Bool) {
  if front.block == index { return }
  front.reset(index, shape.tree.blocks[index])
  for run in shape.first_runs[index]..shape.first_runs[index + 1] {
    span = shape.span(run)
    var total = C.zero
    for cost in @edge_costs[span.start..span.end] {
      is_risky = is_risky | total.is_risky()
      total = C.closed.relaxed(total, cost)
    }

    front.offer(shape.runs[run].from, shape.runs[run].to, total, by_run + run)
  }
}
