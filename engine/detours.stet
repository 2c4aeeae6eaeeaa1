// Works out some of one node's arcs afresh, from its runs and from the arcs of all the nodes below
// it.

import ./costs { Cost }
import ./fit { Address, Metric }
import ./front { Via, by_run }
import ./shape { Shape }
import ./tree { Block, Direction, Tree }

// `steps` counts the work so far. The lists are only kept to save allocating them again.
pub type Detours<C: Cost> {
  pub readonly steps: Int = 0,
  wanted: List<Wanted<C>> = [],
  visits: List<Visit> = [],
  columns: List<Column> = [],
}

// An arc, with the best way along it so far.
data Wanted<C: Cost> { column: u32, direction: Direction, cost: C, via: Via }

// A block whose front has the node at `position`, and the far ends of some wanted arcs. Those are
// in the columns from `first_column` up to the next visit's.
data Visit { block: u32, position: Size, first_column: Size, next_child: u32 }

data Column { wanted: u32, position: u32 }

pub fn Detours.new() -> Detours<C> { Detours {} }

// Asking for an arc twice in a row is the same as asking once.
pub fn Detours.want(edit self, column: u32, direction: Direction) {
  if @wanted.last() is some(last) and last.column == column and last.direction == direction {
    return
  }

  @wanted.push(Wanted { column, direction, cost: C.closed, via: 0 })
}

// Fills the slots of the wanted arcs of a block's member. The detours are tried from the highest to
// the lowest, and then the runs, so that a tie goes to the latest.
pub fn Detours.recompute(
  edit self,
  index: u32,
  member: Int,
  edit metric: Metric<C>,
  shape: Shape,
  edit suspects: List<Address>,
) {
  claim metric.edge_costs == old metric.edge_costs
  claim if (old metric).is_safe_but_for(old suspects) { metric.is_safe_but_for(suspects) }

  if @wanted.is_empty() { return }

  tree = shape.tree
  @columns.clear()
  for i, arc in @wanted {
    @columns.push(Column { wanted: u32(i), position: arc.column })
  }

  @enter(index, member, 0, tree, metric)
  while @visits.last() is some(last) {
    visit = copy last
    child = visit.next_child
    if child == tree.subtree_ends[visit.block] or not tree.blocks[child].has_summary() {
      @columns.truncate(visit.first_column)
      @visits.pop()
      continue
    }

    @visits[@visits.size - 1].next_child = tree.subtree_ends[child]
    @steps += 10
    position = tree.position_below(visit.position, tree.blocks[child]) else continue
    first_column = @columns.size
    for at in visit.first_column..first_column {
      below = tree.position_below(@columns[at].position, tree.blocks[child]) else continue
      @columns.push(Column { wanted: @columns[at].wanted, position: u32(below) })
    }

    if @columns.size > first_column { @enter(child, position, first_column, tree, metric) }
  }

  @try_runs(index, member, metric, shape)
  block = tree.blocks[index]
  for Wanted { column, direction, cost, via } in @wanted {
    at = Address { part: block.part, slot: block.row_start(member, direction) + column }
    metric.set_arc(at, cost, if cost == C.closed { 0 } else { via }, edit suspects)
  }

  @wanted.clear()
}

// Tries the detours through a block's members that are below `position`.
fn Detours.enter(
  edit self,
  index: u32,
  position: Int,
  first_column: Size,
  tree: Tree,
  metric: Metric<C>,
) {
  @visits.push(Visit { block: index, position, first_column, next_child: index + 1 })
  block = tree.blocks[index]
  costs = metric.costs(block)
  first = max(position + 1, block.boundary_size)
  for column in @columns[first_column..] {
    edit arc = @wanted[column.wanted]
    var near = block.row_start(first, arc.direction.opposite()) + position
    var far = block.row_start(first, arc.direction) + column.position
    var best = arc.cost, lowest = -1
    for member in first..Int(block.front_size) {
      sum = C.closed.relaxed(costs[near], costs[far])
      lowest = if sum <= best { member } else { lowest }
      best = min(best, sum)
      (near, far) = (near + member, far + member)
    }

    if lowest >= 0 { (arc.cost, arc.via) = (best, block.member_at(lowest)) }
    @steps += block.front_size - first
  }
}

fn Detours.try_runs(edit self, index: u32, member: Int, metric: Metric<C>, shape: Shape) {
  first = shape.first_runs[index]
  runs = shape.runs[first..shape.first_runs[index + 1]]
  start = runs.partition_point(run => max(run.from, run.to) < member)
  for i in start..runs.size {
    (from, to) = (runs[i].from, runs[i].to)
    if max(from, to) != member { return }
    for edit arc in @wanted {
      if arc.column != if arc.direction is :up { to } else { from } { continue }
      cost = metric.run_cost(shape, first + i)
      if cost <= arc.cost { (arc.cost, arc.via) = (cost, by_run + first + u32(i)) }
    }

    @steps += @wanted.size
  }
}
