// Recomputes only the arcs that depend on a few edges whose costs have changed.
//
// An arc depends only on the arcs of lower nodes, so the nodes with marked arcs are taken from the
// lowest up. Each one's stale arcs are worked out afresh. Then the detours through its changed arcs
// are offered to the arcs above it, which marks some of those.

import cpu/simd
import cpu/simd512
import ./costs { Cost }
import ./detours { Detours }
import ./fit { Address, Metric }
import ./lanes { first_lanes, lane_count, load }
import ./shape { Shape }
import ./tree { Block, Direction, Tree }

// A step of repair takes about half as long as fitting a slot afresh on several threads.
pub fn usual_budget(shape: Shape) -> Int { shape.tree.arc_count() * 4 + 1000 }

// About how many steps it takes to follow a change to one edge.
const steps_per_change = 4000

// An arc, in the row of `node`, that used to cost `old_cost`. If it's stale, it still does, and may
// now cost anything.
data Mark<C: Cost> { node: u32, column: u32, direction: Direction, old_cost: C, is_stale: Bool }

fn is_lower<C: Cost>(a: Mark<C>, b: Mark<C>) -> Bool { a.node > b.node }

// Has just the effect of `fit`, and returns what that would, if only the edges in `places` have
// changed since the last one. A change can spread to most of the hierarchy, so after `budget` steps
// this gives up following it, and does call `fit`.
pub fn repair<C: Cost>(edit metric: Metric<C>, shape: Shape, places: [u32], budget: Int) -> Bool {
  claim metric.edge_costs == old metric.edge_costs
  claim if result and (old metric).has_safe_arcs() { metric.has_safe_arcs() }

  if not metric.is_fitted() or places.size > budget / steps_per_change + 8 {
    return metric.fit(shape)
  }

  var work = Repair<C> {}
  for place in places {
    (index, run) = shape.run_at(place)
    if metric.run_cost(shape, run).is_risky() { return false }

    (from, to) = (shape.runs[run].from, shape.runs[run].to)
    if from == to { continue }
    block = shape.tree.blocks[index]
    (member, column, direction) =
      (max(from, to), min(from, to), if from > to { Direction.up } else { :down })
    old_cost = metric.costs(block)[block.row_start(member, direction) + column]
    work.marks.push(
      Mark { node: block.member_at(member), column, direction, old_cost, is_stale: true },
      is_lower,
    )
  }

  while work.marks.peek()?.node is some(node) {
    invariant if (old metric).has_safe_arcs() { metric.is_safe_but_for(work.suspects) }

    if work.steps + work.detours.steps >= budget { return metric.fit(shape) }
    work.mend(node, edit metric, shape)
  }

  work.suspects.all(at => not metric.parts[at.part].costs[at.slot].is_risky())
}

// Apart from the marks and the suspects, these are only kept to save allocating them again.
data Repair<C: Cost> {
  marks: Heap<Mark<C>> = Heap(),
  // The arcs that have been given a risky cost.
  suspects: List<Address> = [],
  steps: Int = 0,
  detours: Detours<C> = Detours.new(),
  reach: Reach = Reach {},
  // The marks of the node that's being mended.
  own_marks: List<Mark<C>> = [],
  // The lesser of each of that node's arcs' old and new costs, for each direction.
  lows: [List<C>; 2] = [[], []],
  hits: List<Int> = [],
}

fn Repair.mend(edit self, node: u32, edit metric: Metric<C>, shape: Shape) {
  claim metric.edge_costs == old metric.edge_costs
  claim if (old metric).is_safe_but_for(old @suspects) { metric.is_safe_but_for(@suspects) }

  index = shape.tree.block_of[node]
  block = shape.tree.blocks[index]
  member = block.member_position(node)
  @own_marks.clear()
  while @marks.peek()?.node == node and @marks.pop(is_lower) is some(mark) { @own_marks.push(mark) }
  @own_marks.sort_by(mark => (Int(mark.direction), mark.column))

  for mark in @own_marks {
    if mark.is_stale { @detours.want(mark.column, mark.direction) }
  }

  @detours.recompute(index, member, edit metric, shape, edit @suspects)
  costs = metric.costs(block)
  @own_marks.retain(
    mark => mark.old_cost != costs[block.row_start(member, mark.direction) + mark.column]
  )
  if @own_marks.is_empty() { return }

  for direction in Direction.all {
    @lows[Int(direction)].clear()
    @lows[Int(direction)].extend(costs[block.row_start(member, direction)..][..member + lane_count])
  }

  for mark in @own_marks {
    edit low = @lows[Int(mark.direction)][mark.column]
    low = min(low, mark.old_cost)
  }

  @own_marks.dedup_by(mark => (mark.direction, mark.column))
  @reach.move_to(index, shape.tree)
  for i in 0..@own_marks.size {
    Mark { column, direction, .. } = copy @own_marks[i]
    @find_hits(column, direction, metric)
    for hit in 0..@hits.size { @offer(member, column, @hits[hit], direction, edit metric) }
    @steps += member
  }
}

// Lists the other ends of the arcs whose best detour did or may include the arc at `column`.
simd fn Repair.find_hits(edit self, column: Int, direction: Direction, metric: Metric<C>) {
  simd512.enable()
  simd.enable_gathers()
  (low, others) = (@lows[Int(direction)][column], @lows[Int(direction.opposite())][..])
  @hits.clear()

  // The arcs to higher ends are all in one row, and each of the rest is in its own.
  first_owner = @reach.owner_of[column]
  home = @reach.owners[first_owner]
  row = metric.costs(home.block)[@reach.row_start(column, direction.opposite())..]
  add_hits(edit @hits, 0, column, low, others, row, @reach.columns[home.first_column..])

  var start = column + 1
  for owner in @reach.owners[first_owner..] {
    offset = @reach.columns[owner.first_column + column] + owner.skipped(direction)
    end = min(owner.end, others.size - lane_count)
    if start < end {
      add_hits(
        edit @hits,
        start,
        end,
        low,
        others,
        metric.costs(owner.block)[offset..],
        @reach.up_rows,
      )
    }

    start = end
  }
}

// Adds each index in the range at which `low` and `others` together are no dearer than the cost at
// `slots`.
inline fn add_hits<C: Cost>(
  edit hits: List<Int>,
  start: Int,
  end: Int,
  low: C,
  others: [C],
  costs: [C],
  slots: [Size],
) {
  for at in start..end by lane_count {
    seconds = first_lanes(load(others, at), end - at, C.closed)
    picks = first_lanes(load(slots, at), end - at, 0)
    var targets = [C.closed; lane_count], found: u32 = 0
    for k in 0..lane_count { targets[k] = costs[picks[k]] }
    for k in 0..lane_count {
      sum = C.closed.relaxed(low, seconds[k])
      found |= if (sum <= targets[k]) & (sum != C.closed) { u32(1) << k } else { 0 }
    }

    while found != 0 {
      hits.push(at + found.trailing_zeros())
      found &= found - 1
    }
  }
}

// Offers the detour through a member that's made of its arc at `column`, and its opposite one at
// `end`.
fn Repair.offer(
  edit self,
  member: Int,
  column: Int,
  end: Int,
  direction: Direction,
  edit metric: Metric<C>,
) {
  claim metric.edge_costs == old metric.edge_costs
  claim if (old metric).is_safe_but_for(old @suspects) { metric.is_safe_but_for(@suspects) }

  own = @reach.owners[@reach.owners.size - 1].block
  costs = metric.costs(own)
  sum = C.closed.relaxed(
    costs[own.row_start(member, direction) + column],
    costs[own.row_start(member, direction.opposite()) + end],
  )

  (lower, way) = if end > column { (end, direction) } else { (column, direction.opposite()) }
  owner = @reach.owners[@reach.owner_of[lower]]
  target_column = @reach.columns[owner.first_column + min(column, end)]
  slot = @reach.row_start(lower, way) + target_column
  slots = metric.parts[owner.block.part]
  (old_cost, old_via, via) = (slots.costs[slot], slots.vias[slot], own.member_at(member))
  is_stale = sum > old_cost and old_via == via

  // Among equal costs, a fit chooses the greatest via.
  if sum < old_cost or (sum == old_cost and sum != C.closed and via > old_via) {
    metric.set_arc(Address { part: owner.block.part, slot }, sum, via, edit @suspects)
  }

  if is_stale or sum < old_cost {
    node = owner.block.member_at(@reach.columns[owner.first_column + lower])
    @marks.push(
      Mark { node, column: u32(target_column), direction: way, old_cost, is_stale },
      is_lower,
    )
  }
}

// Where to find the arcs between the nodes of one block's front.
data Reach {
  block: u32? = none,
  owners: List<Owner> = [],
  // For each position of the front, its owner, and the slot where its upward row starts.
  owner_of: List<u32> = [],
  up_rows: List<Size> = [],
  columns: List<Size> = [],
}

// A block whose members include the front's nodes from the last owner's `end` up to its own. Its
// positions for all the nodes up to there are in the columns, from `first_column` on.
data Owner { block: Block, end: Size, first_column: Size }

fn Owner.skipped(self, direction: Direction) -> Int {
  if direction is :up { 0 } else { @block.arc_count() }
}

fn Reach.row_start(self, position: Int, direction: Direction) -> Int {
  @up_rows[position] + @owners[@owner_of[position]].skipped(direction)
}

fn Reach.move_to(edit self, index: u32, tree: Tree) {
  if @block == index { return }
  @block = index
  @owners.clear()
  @owner_of.clear()
  @up_rows.clear()
  @columns.clear()

  own = tree.blocks[index]
  for node in tree.boundary(own) { tree.blocks.prefetch(tree.block_of[node]) }
  while @up_rows.size < own.front_size {
    block = tree.blocks[tree.block_of[tree.node_at(@up_rows.size, own)]]
    first_column = @columns.size
    for position in 0..own.front_size {
      node = tree.node_at(position, own)
      if node >= block.first_member + block.member_count() { break }
      column = tree.position_of(node, block)
      @columns.push(column)
      if position == @up_rows.size {
        @up_rows.push(block.row_start(column, :up))
        @owner_of.push(u32(@owners.size))
      }
    }

    @owners.push(Owner { block, end: @up_rows.size, first_column })
  }

  @up_rows.grow_by(lane_count, 0)
  @columns.grow_by(lane_count, 0)
}
