// Fits weights to a hierarchy: each arc gets the cost of the cheapest path between its ends that
// passes only through nodes below both.
//
// This is the multifrontal method of sparse matrix factorization, with min and + in place of + and
// ×. A block's front is a dense matrix, from which its members are eliminated. What's left covers
// its boundary, and is handed to its parent.

import parallel
import cpu/simd
import cpu/simd512
import ./costs { Cost, Wide, are_safe, has_risky, impassable }
import ./front { Front, Pivots, Slots, by_run }
import ./lanes { lane_count, padded, store }
import ./shape { Run, Shape, Span }
import ./tree { Block, Direction }

// `edge_costs` is in the order of the edges' places.
pub data Metric<C: Cost> { edge_costs: List<C>, parts: List<Slots<C>> }

pub fn Metric.unfitted(take edge_costs: List<C>) -> Metric<C> { Metric { edge_costs, parts: [] } }

pub spec fn wide_costs<C: Cost>(costs: [C]) -> [Wide] { costs.map(cost => cost.widened()) }

pub spec fn Metric.has_safe_arcs(self) -> Bool {
  every part in @parts { are_safe(part.costs) }
}

pub fn Metric.is_fitted(self) -> Bool { not @parts.is_empty() }

// Returns the costs in the slots of a block's part.
pub fn Metric.costs(self, block: Block) -> [C] { @parts[block.part].costs }

pub fn Metric.vias(self, block: Block) -> [u32] { @parts[block.part].vias }

// Where an arc's cost is kept.
pub data Address { part: u32, slot: Int }

// Any arc that's risky is among these.
pub spec fn Metric.is_safe_but_for(self, suspects: [Address]) -> Bool {
  every part, slots in @parts {
    every slot, cost in slots.costs {
      not cost.is_risky() or any each in suspects { each.part == part and each.slot == slot }
    }
  }
}

// A risky cost may yet give way to a cheaper one, so its arc is only added to the suspects.
pub inline fn Metric.set_arc(
  edit self,
  at: Address,
  cost: C,
  via: u32,
  edit suspects: List<Address>,
) {
  claim @edge_costs == old @edge_costs
  claim if (old self).is_safe_but_for(old suspects) { @is_safe_but_for(suspects) }

  edit slots = @parts[at.part]
  (slots.costs[at.slot], slots.vias[at.slot]) = (cost, via)
  if cost.is_risky() { suspects.push(at) }
}

// Asks for a small block's rows, or for the last of a large one's, which is where a search begins.
pub inline fn Metric.prefetch_rows(self, block: Block, direction: Direction) {
  end = block.row_start(block.front_size, direction)
  for at in end - min(block.arc_count(), 512)..end + lane_count by lane_count {
    @costs(block).prefetch(at)
  }
}

// The sum of a span's costs, which is impassable if one of them is.
pub spec fn span_length<C: Cost>(edge_costs: [C], span: Span) -> Int {
  claim 0 <= result <= impassable

  min(sum_between(edge_costs, span.start, span.end), impassable)
}

spec fn sum_between<C: Cost>(edge_costs: [C], start: Int, end: Int) -> Int {
  decreases max(end - start, 0)
  claim result >= 0

  if end <= start { return 0 }
  sum_between(edge_costs, start, end - 1) + (edge_costs.get(end - 1) else C.closed).widened()
}

// A sum of narrow costs is either right, or risky.
spec fn is_sum<C: Cost>(total: C, edge_costs: [C], start: Int, end: Int) -> Bool {
  total.is_risky() or total.widened() == min(sum_between(edge_costs, start, end), impassable)
}

spec fn is_run_cost<C: Cost>(total: C, edge_costs: [C], runs: [Run], run: Int) -> Bool {
  require 0 <= run < runs.size - 1

  is_sum(total, edge_costs, runs[run].first_place, runs[run + 1].first_place)
}

pub fn Metric.span_cost(self, span: Span) -> Wide {
  claim result == span_length(@edge_costs, span)

  var total: Wide = 0
  for done, cost in @edge_costs[span.start..span.end] {
    invariant total == min(sum_between(@edge_costs, span.start, span.start + done), impassable)

    total = Wide.closed.relaxed(total, cost.widened())
  }

  total
}

// Returns a risky cost if any sum along the way was one.
pub inline fn Metric.run_cost(self, shape: Shape, run: Int) -> C {
  require 0 <= run < shape.runs.size - 1
  claim if are_safe(@edge_costs) { is_run_cost(result, @edge_costs, shape.runs, run) }

  span = shape.span(run)
  var total = C.zero
  for cost in @edge_costs[span.start..span.end] {
    if total.is_risky() { break }
    total = C.closed.relaxed(total, cost)
  }

  total
}

// A part that's been taken out of its metric to be fitted.
type Job<C: Cost> {
  part: u32,
  arcs: Slots<C>,
  summaries: Slots<C> = Slots {},
  is_exact: Bool = false,
}
  claim if @is_exact { are_safe(@arcs.costs) }

// Works out every arc's cost. It returns false if one is risky, and then the arcs are of no use.
pub fn Metric.fit(edit self, shape: Shape) -> Bool {
  require @edge_costs.size == shape.places.count()
  claim if result { @has_safe_arcs() }

  var run_costs = List.filled(padded(shape.runs.size), C.zero)
  run_costs.parallel_chunks(runs_per_thread, (first, edit totals) => {
    add_up_runs(edit totals, shape.runs[first..], @edge_costs)
  })

  if has_risky(run_costs) { return false }

  @parts.grow_to(shape.tree.parts.list.size, Slots {})
  var jobs = List.filled_by(@parts.size, part => Job {
    part: u32(part),
    arcs: replace(edit @parts[part], Slots {}),
  })

  run_forest(edit jobs, shape, run_costs, depth: 0)
  for part, edit job in jobs {
    invariant every done in 0..part {
      if jobs[done].is_exact { are_safe(@parts[done].costs) }
    }

    @parts[part] = replace(edit job.arcs, Slots {})
  }

  jobs.all(job => job.is_exact)
}

const runs_per_thread = 1 << 14

// Gives each run its `run_cost`, with a run in each lane. `runs` has an item that ends the last
// one.
simd fn add_up_runs<C: Cost>(edit totals: [C], runs: [Run], edge_costs: [C]) {
  claim if are_safe(edge_costs) {
    every run in 0..min(totals.size, runs.size - 1) {
      is_run_cost(totals[run], edge_costs, runs, run)
    }
  }

  simd512.enable()
  simd.enable_gathers()
  for first in 0..min(totals.size, runs.size - 1) by lane_count {
    invariant if are_safe(edge_costs) {
      every run in 0..min(first, min(totals.size, runs.size - 1)) {
        is_run_cost(totals[run], edge_costs, runs, run)
      }
    }

    var places = [u32(0); lane_count], ends = [u32(0); lane_count], longest: u32 = 0
    for k in 0..lane_count { places[k] = runs[min(first + k, runs.size - 1)].first_place }
    for k in 0..lane_count {
      ends[k] = runs[min(first + k + 1, runs.size - 1)].first_place
    }

    for k in 0..lane_count { longest = max(longest, ends[k] - places[k]) }

    var sums = [C.zero; lane_count]
    for step in 0..longest {
      invariant if are_safe(edge_costs) {
        every k in 0..lane_count {
          is_sum(sums[k], edge_costs, places[k], min(places[k] + step, ends[k]))
        }
      }

      var picks = [u32(0); lane_count], costs = [C.zero; lane_count]
      for k in 0..lane_count { picks[k] = min(places[k] + u32(step), ends[k] - 1) }
      for k in 0..lane_count { costs[k] = edge_costs[picks[k]] }
      for k in 0..lane_count {
        goes_on = (places[k] + u32(step) < ends[k]) & (not sums[k].is_risky())
        sums[k] = if goes_on { C.closed.relaxed(sums[k], costs[k]) } else { sums[k] }
      }
    }

    store(edit totals, first, sums)
  }
}

// Deeper parts are fitted by a loop, so a tall tree can't overflow the stack.
const max_job_depth = 64

// Fits some sibling parts and all those below them, each after its children.
fn run_forest<C: Cost>(edit jobs: [Job<C>], shape: Shape, run_costs: [C], depth: Int) {
  if jobs.size <= 1 or depth >= max_job_depth {
    for i in reverse 0..jobs.size { run_first(edit jobs[i..], shape, run_costs) }
    return
  }

  base = Int(jobs[0].part)
  var bounds: List<Int> = [0], end = 0
  while end < jobs.size {
    end = shape.tree.parts.list[base + end].subtree_end - base
    bounds.push(end)
  }

  // allow(slow-guard): checking the bounds is little work beside the jobs.
  parallel.parts(edit jobs, bounds, (_, edit subtree) => {
    // allow(may-not-terminate): the recursion stops at max_job_depth.
    run_forest(edit subtree[1..], shape, run_costs, depth + 1)
    run_first(edit subtree, shape, run_costs)
  })
}

fn run_first<C: Cost>(edit jobs: [Job<C>], shape: Shape, run_costs: [C]) {
  jobs.edit_item(0, (_, edit job, edit later) => job.run(shape, run_costs, later))
}

// Fills a part's slots, and writes its summaries. They're exact if none of the costs that were
// added together is risky.
simd fn Job.run(edit self, shape: Shape, run_costs: [C], later: [Job<C>]) {
  simd512.enable()
  (tree, part) = (shape.tree, @part)
  slot_count = tree.parts.list[part].slot_count
  @arcs.grow_to(slot_count)

  // There's a front for each depth, which is opened when its block first needs it.
  var fronts = List<Front<C>>(), pivots = Pivots<C> {}
  steps = tree.parts.steps.row(part)
  for i, step in steps {
    // The blocks go backward through memory, which the processor doesn't foresee.
    if steps.get(i + 4) is some(next) {
      tree.prefetch_pieces(tree.blocks[next.block])
      first_run = Int(shape.first_runs[next.block])
      for run in [first_run, first_run + 5, first_run + 10] { shape.runs.prefetch(run) }
      run_costs.prefetch(first_run)
    }

    block = tree.blocks[step.block]
    depth = Int(step.depth)
    if fronts.size <= depth { fronts.grow_to(depth + 1, Front<C>.new()) }
    if depth > 0 { open(edit fronts[depth - 1], shape, block.above, run_costs) }

    if block.part != part {
      fronts[depth - 1].absorb(
        tree,
        block,
        later[block.part - part - 1].summaries,
        step.summary_start,
        block.boundary_size,
      )
      continue
    }

    open(edit fronts[depth], shape, step.block, run_costs)
    fronts[depth].eliminate(block, edit pivots)
    fronts[depth].copy_arcs(block, edit @arcs)
    if not block.has_summary() { continue }
    if depth > 0 {
      fronts[depth].hand_to(edit fronts[depth - 1], tree, block)
    } else {
      fronts[depth].summarize(block, edit @summaries, step.summary_start)
    }
  }

  @arcs.clear_spares(slot_count)
  @is_exact = not has_risky(@arcs.costs)
}

// Starts a block's front with its runs, unless that's been done.
inline fn open<C: Cost>(edit front: Front<C>, shape: Shape, index: u32, run_costs: [C]) {
  if front.block == index { return }
  front.reset(index, shape.tree.blocks[index])
  for run in shape.first_runs[index]..shape.first_runs[index + 1] {
    front.offer(shape.runs[run].from, shape.runs[run].to, run_costs[run], by_run + run)
  }
}
