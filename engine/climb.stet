// Searches upward from a batch of spots at once, each in a lane of its own.

import cpu/simd512
import ./costs { Cost, Holds, Overflow, are_safe }
import ./fit { Metric }
import ./lanes { Lanes, lane_count }
import ./shape { Shape, Spot }
import ./tree { Block, Direction, Tree }

// One of a table's sources or targets, with its stubs. `index` says which one it is.
pub data End<L: Cost> { spot: Spot, index: Size, positions: [u32; 2], costs: [L; 2] }

// Returns the ends in the order of their blocks, so that those of one batch share many ancestors.
pub fn sorted_ends<L: Cost, C: Cost>(
  shape: Shape,
  metric: Metric<C>,
  spots: [Spot],
  direction: Direction,
) -> List<End<L>> fails Overflow {
  claim if succeeds { result.size == spots.size }

  var order = List.filled_by(spots.size, index => index)
  order.sort_by_int(index => spots[index].key())
  List.filled_by(order.size, i => {
    if order.get(i + 8) is some(later) { shape.prefetch(spots[later]) }
    if order.get(i + 4) is some(later) {
      metric.edge_costs.prefetch(shape.stubs(spots[later], :down)[0].span.start)
    }

    spot = spots[order[i]]
    [a, b] = shape.stubs(spot, direction)
    first = L.exactly(metric.span_cost(a.span)) else fail Overflow {}
    second = L.exactly(metric.span_cost(b.span)) else fail Overflow {}
    End { spot, index: order[i], positions: [a.position, b.position], costs: [first, second] }
  })
}

// The blocks above some ends, from the top down and depth first. So only the fronts of one block's
// ancestors are needed at a time, and they're kept on a stack.
pub data Plan {
  steps: List<Step> = [],
  stack_size: Size = 0,
  member_count: Size = 0,
  arc_count: Int = 0,
  // The same two counts, with each block counted once for every batch of the ends that's below it.
  climbed_members: Int = 0,
  climbed_arcs: Int = 0,
}

// The block's front goes at `base` in the stack. `first_member` counts the members of earlier
// steps, and `subtree_end` is the step after the last of its descendants.
pub data Step {
  index: u32,
  block: Block,
  base: Size,
  parent_base: Size,
  first_member: Size,
  subtree_end: Size,
}

pub fn Plan.new<L: Cost>(tree: Tree, ends: [End<L>]) -> Plan {
  var plan = Plan {}, missing = List<u32>(), path = List<Int>()
  for i, end in ends {
    // The ends are in depth-first order, so a block that's numbered after the last step is new.
    var next: u32? = end.spot.block
    while next is some(index) and not (plan.steps.last() is some(last) and index <= last.index) {
      missing.push(index)
      next = tree.blocks[index].parent()
    }

    while path.last() is some(step) and plan.steps[step].index != next {
      plan.steps[step].subtree_end = plan.steps.size
      path.pop()
    }

    if i % lane_count == 0 {
      for step in path { plan.count_climb(copy plan.steps[step].block) }
    }

    while missing.pop() is some(index) {
      block = tree.blocks[index]
      tree.prefetch_pieces(block)
      parent_base = if path.last() is some(above) { plan.steps[above].base } else { 0 }
      base = if path.last() is some(above) {
        parent_base + plan.steps[above].block.front_size
      } else {
        0
      }

      path.push(plan.steps.size)
      plan.steps.push(Step {
        index,
        block,
        base,
        parent_base,
        first_member: plan.member_count,
        subtree_end: 0,
      })

      plan.stack_size = max(plan.stack_size, base + block.front_size)
      plan.member_count += block.member_count()
      plan.arc_count += block.arc_count()
      plan.count_climb(block)
    }
  }

  for step in path { plan.steps[step].subtree_end = plan.steps.size }
  plan
}

inline fn Plan.count_climb(edit self, block: Block) {
  @climbed_members += block.member_count()
  @climbed_arcs += block.arc_count()
}

// `labels` has those of each step's members.
pub data Climb<L: Cost> { plan: Plan, labels: List<Lanes<L>> }

pub fn Climb.labels_at(self, step: Int) -> [Lanes<L>] {
  @labels[@plan.steps[step].first_member..][..@plan.steps[step].block.member_count()]
}

// `batch` has up to `lane_count` ends, in order.
pub simd fn climb<L: Holds<C>, C: Cost>(
  tree: Tree,
  metric: Metric<C>,
  batch: [End<L>],
  direction: Direction,
) -> Climb<L> fails Overflow {
  // A table adds two of these together, and doesn't check the sum.
  claim if succeeds {
    every labels in result.labels { are_safe(labels) }
  }

  simd512.enable()
  plan = Plan(tree, batch)
  for step in plan.steps { metric.prefetch_rows(step.block, direction) }

  unreached = [L.closed; lane_count]
  var stack = List.filled(plan.stack_size, unreached)
  var labels = List.filled(plan.member_count, unreached)
  var lanes_left = batch.size
  for Step { index, block, base, parent_base, first_member, .. } in reverse plan.steps {
    while lanes_left > 0 and batch[lanes_left - 1].spot.block == index {
      lanes_left -= 1
      for i, position in batch[lanes_left].positions {
        edit label = stack[base + position][lanes_left]
        label = min(label, batch[lanes_left].costs[i])
      }
    }

    relax_block(edit stack[base..][..block.front_size], block, metric.costs(block), direction)

    // The stack is left clear for the next block that needs this room.
    tree.each_position(block, (below, position) => {
      var best = stack[parent_base + position]
      offered = replace(edit stack[base + below], unreached)
      for k in 0..lane_count { best[k] = min(best[k], offered[k]) }
      stack[parent_base + position] = best
    })

    for member in 0..block.member_count() {
      labels[first_member + member] =
        replace(edit stack[base + block.boundary_size + member], unreached)
    }
  }

  if has_risky_lane(labels) { fail Overflow {} }
  Climb { plan, labels }
}

// Follows the arcs of a block's members, from the lowest.
inline fn relax_block<L: Holds<C>, C: Cost>(
  edit front: [Lanes<L>],
  block: Block,
  costs: [C],
  direction: Direction,
) {
  var member = front.size - 1
  while member > block.boundary_size {
    // Taking two members at once saves a load and a store for each of the others.
    lower_row = costs[block.row_start(member, direction)..][..member]
    upper_row = costs[block.row_start(member - 1, direction)..][..member - 1]
    lower = front[member]
    upper = extended(front[member - 1], lower, lower_row[member - 1])
    front[member - 1] = upper
    for above in 0..member - 1 {
      front[above] =
        extended(extended(front[above], lower, lower_row[above]), upper, upper_row[above])
    }

    member -= 2
  }

  if member < block.boundary_size { return }
  last = front[member]
  for above, cost in costs[block.row_start(member, direction)..][..member] {
    front[above] = extended(front[above], last, cost)
  }
}

// Offers each of `best` the matching one of `labels`, followed by something that costs `cost`.
pub inline fn extended<L: Holds<C>, C: Cost>(
  best: Lanes<L>,
  labels: Lanes<L>,
  cost: C,
) -> Lanes<L> {
  var sums = best
  for k in 0..lane_count { sums[k] = best[k].relaxed(labels[k], L.holding(cost)) }
  sums
}

pub inline fn has_risky_lane<C: Cost>(vectors: [Lanes<C>]) -> Bool {
  claim result == not every costs in vectors { are_safe(costs) }

  var found = [u32(0); lane_count], any_found: u32 = 0
  for done, costs in vectors {
    invariant every k in 0..lane_count {
      found[k] <= 1 and (found[k] == 0) == every i in 0..done { not vectors[i][k].is_risky() }
    }

    for k in 0..lane_count { found[k] |= u32(costs[k].is_risky()) }
  }

  for k in 0..lane_count { any_found |= found[k] }
  any_found != 0
}
