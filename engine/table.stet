// Finds the distances between many nodes at once.
//
// Each node on the table's shorter side gets a search to the top of the tree. Its labels are then
// swept down through just the blocks that lie above the nodes on the longer side. One sweep carries
// a batch of searches, each in a vector lane, so it reads every arc once for all of them.

import parallel
import ./costs { Cost, Wide, impassable }
import ./lanes { lane_count }
import ./fit { Metric }
import ./search { Search, search_to_top }
import ./shape { Shape, Spot }
import ./tree { Block, Direction, Tree }

type Lanes = [Wide; lane_count]

// Returns a row for each source, with its distance to each target.
pub fn distance_table<C: Cost>(
  shape: Shape,
  metric: Metric<C>,
  sources: [Spot],
  targets: [Spot],
) -> List<List<Int?>> {
  var rows = if sources.size <= targets.size {
    batches = sweep_all(shape, metric, sources, targets, :up)
    List.filled_by(
      sources.size,
      row => List.filled_by(targets.size, column => cell(batches, row, column)),
    )
  } else {
    batches = sweep_all(shape, metric, targets, sources, :down)
    List.filled_by(
      sources.size,
      row => List.filled_by(targets.size, column => cell(batches, column, row)),
    )
  }

  for row, source in sources {
    for column, target in targets {
      cost = metric.span_cost(shape.direct_span(source, target) else continue)
      if cost < (rows[row][column] else impassable) { rows[row][column] = cost }
    }
  }

  rows
}

fn cell(batches: [List<Lanes>], start: Int, end: Int) -> Int? {
  cost = batches[start / lane_count][end][start % lane_count]
  if cost == impassable { none } else { cost }
}

// Returns the labels at each of `ends`, for each batch of `starts`. The searches go in `direction`.
fn sweep_all<C: Cost>(
  shape: Shape,
  metric: Metric<C>,
  starts: [Spot],
  ends: [Spot],
  direction: Direction,
) -> List<List<Lanes>> {
  plan = Plan(shape, metric, ends, direction.opposite())
  parallel.map(starts.chunks(lane_count).list(), batch => {
    searches = batch.map(start => {
      search_to_top<Wide, C>(shape, metric, start, direction) catch _ {
        panic("wide labels hold every distance")
      }
    })

    plan.sweep(shape.tree, metric, searches, direction.opposite())
  })
}

// The blocks that a sweep goes through, from the top down and depth first. So it only needs the
// fronts of one block's ancestors at a time, and keeps them on a stack.
type Plan { steps: List<Step>, ends: List<End>, stack_size: Size }

// The block's front goes at `base` in the stack.
data Step { block: u32, base: Size, parent_base: Size }

// A Plan's ends are sorted by block, and `index` says where each was before.
data End { block: u32, index: Size, positions: [u32; 2], costs: [Wide; 2] }

fn Plan.new<C: Cost>(shape: Shape, metric: Metric<C>, spots: [Spot], direction: Direction) -> Plan {
  tree = shape.tree
  var ends = List.filled_by(spots.size, index => {
    [a, b] = shape.stubs(spots[index], direction)
    costs = [metric.span_cost(a.span), metric.span_cost(b.span)]
    End { block: spots[index].block, index, positions: [a.position, b.position], costs }
  })

  ends.sort_by_int(end => end.block)

  var plan = Plan { steps: [], ends: [], stack_size: 0 }, missing = List<u32>(), path = List<Step>()
  for end in ends {
    // The ends are in depth-first order, so a block that's numbered after the last step is new.
    var next: u32? = end.block
    while next is some(block)
        and (plan.steps.is_empty() or block > plan.steps[plan.steps.size - 1].block) {
      missing.push(block)
      next = tree.blocks[block].parent()
    }

    while path.last() is some(step) and step.block != next { path.pop() }
    while missing.pop() is some(block) {
      step = match path.last() {
        some(above) => Step {
          block,
          base: above.base + tree.blocks[above.block].front_size,
          parent_base: above.base,
        }
        none => Step { block, base: 0, parent_base: 0 }
      }

      plan.stack_size = max(plan.stack_size, step.base + tree.blocks[block].front_size)
      plan.steps.push(step)
      path.push(step)
    }
  }

  Plan { ..plan, ends }
}

fn Plan.sweep<C: Cost>(
  self,
  tree: Tree,
  metric: Metric<C>,
  take searches: List<Search<Wide>>,
  direction: Direction,
) -> List<Lanes> {
  unreached: Lanes = [impassable; lane_count]
  var stack = List.filled(@stack_size, unreached), found = List.filled(@ends.size, unreached)
  var next_end = 0
  for step in @steps {
    block = tree.blocks[step.block]
    tree.each_position(block, (index, position) => {
      stack[step.base + index] = stack[step.parent_base + position]
    })

    edit front = stack[step.base..][..block.front_size]
    front[block.boundary_size..].fill(unreached)
    for lane in 0..searches.size {
      labels = searches[lane].front_if_at(block) else continue
      for position in Int(block.boundary_size)..front.size {
        front[position][lane] = labels[position]
      }

      searches[lane].descend()
    }

    sweep_block(edit front, block, metric, direction)
    while @ends.get(next_end) is some(end) and end.block == step.block {
      for i, position in end.positions {
        for lane in 0..lane_count {
          found[end.index][lane] =
            found[end.index][lane].relaxed(front[position][lane], end.costs[i])
        }
      }

      next_end += 1
    }
  }

  found
}

// Finishes the members' labels from the top down. The boundary's are already final.
simd fn sweep_block<C: Cost>(
  edit front: [Lanes],
  block: Block,
  metric: Metric<C>,
  direction: Direction,
) {
  for position in Int(block.boundary_size)..front.size {
    row = metric.costs(block)[block.row_start(position, direction)..][..position]
    var best = front[position]
    for above in 0..position {
      for lane in 0..lane_count {
        best[lane] = best[lane].relaxed(row[above].widened(), front[above][lane])
      }
    }

    front[position] = best
  }
}
