// Finds the distances between many nodes at once.
//
// The nodes on the table's shorter side climb to the top of the tree, in batches. There are then
// two ways to reach those on the longer side. They can climb too, and each pair of batches
// is *joined* at the members that both passed. Or each batch can *sweep* down through all the
// blocks above them, which is less work if they're many or close together.

import parallel
import cpu/simd512
import ./climb { Climb, End, Plan, climb, extended, has_risky_lane, sorted_ends }
import ./costs { Cost, Holds, Overflow, impassable }
import ./fit { Metric }
import ./lanes { Lanes, lane_count }
import ./shape { Shape, Spot }
import ./tree { Direction, Tree }

pub type Method = join | sweep | cheaper

// Returns a row for each source, with its distance to each target.
pub fn distance_table<L: Holds<C>, C: Cost>(
  shape: Shape,
  metric: Metric<C>,
  sources: [Spot],
  targets: [Spot],
  method: Method = :cheaper,
) -> List<List<Int?>> fails Overflow {
  claim if succeeds {
    result.size == sources.size and every row in result { row.size == targets.size }
  }

  if sources.is_empty() or targets.is_empty() { return List.filled(sources.size, []) }

  froms = sorted_ends<L, C>(shape, metric, sources, :up)
  tos = sorted_ends<L, C>(shape, metric, targets, :down)
  is_upright = sources.size < targets.size
  (starts, ends) = if is_upright { (froms[..], tos[..]) } else { (tos[..], froms[..]) }
  batches =
    labels_at(shape.tree, metric, starts, ends, if is_upright { :up } else { :down }, method)

  var ranks = List<Size>.filled(starts.size, 0)
  for rank, start in starts { ranks[start.index] = rank }
  map_rows(sources.size, targets.size, row => {
    var cells = if is_upright {
      batches[ranks[row] / lane_count].map(labels => cell(labels[ranks[row] % lane_count]))
    } else {
      ranks.map(rank => cell(batches[rank / lane_count][row][rank % lane_count]))
    }

    offer_direct(edit cells, shape, metric, sources[row], tos)
    cells
  })
}

inline fn cell<L: Cost>(label: L) -> Int? {
  if label == L.closed { none } else { label.widened() }
}

// A smaller table isn't worth handing to other threads.
const min_parallel_cells = 50_000

inline fn map_rows<T>(rows: Size, columns: Size, row_at: pure fn(Int) -> T) -> List<T> {
  if rows < min_parallel_cells / columns {
    List.filled_by(rows, row_at)
  } else {
    parallel.filled_by(rows, row_at)
  }
}

// Offers a row the paths that stay on its source's street.
fn offer_direct<L: Cost, C: Cost>(
  edit cells: [Int?],
  shape: Shape,
  metric: Metric<C>,
  source: Spot,
  targets: [End<L>],
) {
  if source.steps == 0 { return }
  for target in targets[targets.partition_point(each => each.spot.key() < source.key())..] {
    if target.spot.key() != source.key() { return }
    cost = metric.span_cost(shape.direct_span(source, target.spot) else continue)
    if cost < (cells[target.index] else impassable) { cells[target.index] = cost }
  }
}

// Returns, for each batch of `starts`, its labels at each of `ends`, by their indexes.
fn labels_at<L: Holds<C>, C: Cost>(
  tree: Tree,
  metric: Metric<C>,
  starts: [End<L>],
  ends: [End<L>],
  direction: Direction,
  method: Method,
) -> List<List<Lanes<L>>> fails Overflow {
  claim if succeeds {
    every labels in result { labels.size == ends.size }
  }

  batches = starts.chunks(lane_count).list()
  plan = Plan(tree, ends)
  if method is :sweep or (method is :cheaper and is_sweep_cheaper(plan, batches.size)) {
    return parallel.filled_by(batches.size, i => {
      own = climb(tree, metric, batches[i], direction)
      sweep(own, plan, ends, tree, metric, direction.opposite())
    })
  }

  others = ends.chunks(lane_count).list()
  climbs = parallel.filled_by(batches.size + others.size, i => {
    if i < batches.size {
      climb(tree, metric, batches[i], direction)
    } else {
      climb(tree, metric, others[i - batches.size], direction.opposite())
    }
  })

  parallel.filled_by(batches.size, i => join(climbs[i], climbs[batches.size..], ends))
}

// Compares rough counts of vector operations. `plan` is for all the ends.
fn is_sweep_cheaper(plan: Plan, batch_count: Size) -> Bool {
  // A sweep has one thread, so a few of them take no longer than one.
  sweep_work = F64(plan.arc_count) * F64(max(batch_count, 3))
  sweep_work <= F64(plan.climbed_arcs) + F64(plan.climbed_members) * F64(batch_count)
}

// `others` has a climb for each batch of `ends`.
simd fn join<L: Cost>(own: Climb<L>, others: [Climb<L>], ends: [End<L>]) -> List<Lanes<L>> {
  claim result.size == ends.size

  simd512.enable()
  var found = List.filled(ends.size, [L.closed; lane_count])
  for batch, other in others {
    var best = [[L.closed; lane_count]; lane_count], i = 0, j = 0
    while own.plan.steps.get(i) is some(mine) and other.plan.steps.get(j) is some(theirs) {
      // A batch that didn't pass through a block didn't pass through its descendants.
      if mine.index < theirs.index {
        i = mine.subtree_end
      } else if theirs.index < mine.index {
        j = theirs.subtree_end
      } else {
        (firsts, seconds) = (own.labels_at(i), other.labels_at(j))
        for member in 0..firsts.size {
          for lane in 0..lane_count {
            for k in 0..lane_count {
              best[lane][k] = best[lane][k].relaxed(firsts[member][k], seconds[member][lane])
            }
          }
        }

        (i, j) = (i + 1, j + 1)
      }
    }

    tile = best
    for lane, end in ends.chunk_up_to(batch, lane_count) { found[end.index] = tile[lane] }
  }

  found
}

// Finishes the labels of each block in `plan`, from the top down.
simd fn sweep<L: Holds<C>, C: Cost>(
  own: Climb<L>,
  plan: Plan,
  ends: [End<L>],
  tree: Tree,
  metric: Metric<C>,
  direction: Direction,
) -> List<Lanes<L>> fails Overflow {
  claim if succeeds { result.size == ends.size }

  simd512.enable()
  unreached = [L.closed; lane_count]
  var stack = List.filled(plan.stack_size, unreached), found = List.filled(ends.size, unreached)
  var next_end = 0, next_own = 0
  for i, step in plan.steps {
    if plan.steps.get(i + 4) is some(later) { metric.prefetch_rows(later.block, direction) }
    block = step.block
    tree.each_position(block, (below, position) => {
      stack[step.base + below] = stack[step.parent_base + position]
    })

    edit front = stack[step.base..][..block.front_size]
    while own.plan.steps.get(next_own) is some(mine) and mine.index < step.index { next_own += 1 }
    if own.plan.steps.get(next_own)?.index == step.index {
      front[block.boundary_size..].copy_from(own.labels_at(next_own))
    } else {
      front[block.boundary_size..].fill(unreached)
    }

    for member in Int(block.boundary_size)..front.size {
      var best = front[member]
      for above, cost in metric.costs(block)[block.row_start(member, direction)..][..member] {
        best = extended(best, front[above], cost)
      }

      front[member] = best
    }

    if has_risky_lane(front[block.boundary_size..]) { fail Overflow {} }
    while ends.get(next_end) is some(end) and end.spot.block == step.index {
      (first, second) = (front[end.positions[0]], front[end.positions[1]])
      var best = unreached
      for k in 0..lane_count {
        best[k] = best[k].relaxed(first[k], end.costs[0]).relaxed(second[k], end.costs[1])
      }

      found[end.index] = best
      next_end += 1
    }
  }

  found
}
