// Finds a distance by searching upward from both ends.
//
// Some shortest path always goes up arcs and then down arcs, and all that's above a node is in its
// block's ancestors. So a search needs no queue, and no memory beyond the fronts of those blocks.

import cpu/simd512
import ./costs { Cost, Holds, Overflow, Wide, has_risky, impassable }
import ./fit { Metric }
import ./lanes { lane_count, load, padded, spread, store }
import ./relax { least_lane, relax_front }
import ./shape { Shape, Span, Spot, Stub }
import ./tree { Block, Direction, Tree, pair_count }

// A block on the way to the root. Its front's labels begin at `first_label`, and are padded.
data Visit { block: Block, first_label: Size }

// A label is the cost of the best path yet from the spot if the direction is `:up`, or else to it.
pub type Search<L: Cost> {
  direction: Direction,
  stubs: [Stub; 2],
  stub_costs: [L; 2],
  visits: List<Visit>,
  labels: List<L>,
}

// The top of a shortest path is in the block that's `depth` below the root, or in its boundary.
// There's no such block if the path stays on one street.
pub data Meeting<L: Cost> { distance: Wide, depth: Int?, forward: Search<L>, backward: Search<L> }

// A sum that's too large for a label only ever hides a path. So a distance that a label can
// hold is exact, and this only fails if it finds no such distance.
pub simd fn meet<L: Holds<C>, C: Cost>(
  shape: Shape,
  metric: Metric<C>,
  from: Spot,
  to: Spot,
) -> Meeting<L>? fails Overflow {
  simd512.enable()
  tree = shape.tree
  shape.prefetch(from)
  shape.prefetch(to)
  (ups, downs, common) = visits_above(tree, from.block, to.block)
  for visit in ups.first_items(ups.size - common + 1) { metric.prefetch_rows(visit.block, :up) }
  for visit in downs.first_items(downs.size - common + 1) {
    metric.prefetch_rows(visit.block, :down)
  }

  var forward = Search<L>.new(shape, metric, from, :up, ups)
  var backward = Search<L>.new(shape, metric, to, :down, downs)
  var distance: Wide = impassable, depth: Int? = none
  if shape.direct_span(from, to) is some(span) { distance = metric.span_cost(span) }
  if common > 0 {
    forward.climb_to(common - 1, tree, metric)
    backward.climb_to(common - 1, tree, metric)
  }

  for level in reverse 0..common {
    // Whatever a label leads to, it must still be joined to one of the other side's. Ties are kept,
    // since a route needs the lowest of them.
    bound =
      min(min(distance, impassable - 1), least_sum(forward.front(level), backward.front(level)))
    (least_forward, least_backward) = (least(forward.front(level)), least(backward.front(level)))
    if least_forward + least_backward > bound { break }
    forward.relax(level, metric, limit: bound - least_backward)
    backward.relax(level, metric, limit: bound - least_forward)

    found = least_sum(forward.front(level), backward.front(level))
    if found < distance { (distance, depth) = (found, some(level)) }
    if level > 0 {
      forward.hand_up(level, tree)
      backward.hand_up(level, tree)
    }
  }

  is_sure = depth is not none or (distance != impassable and L.exactly(distance) is not none)
  if not is_sure and (has_risky(forward.labels) or has_risky(backward.labels)) { fail Overflow {} }
  if distance == impassable { none } else { Meeting { distance, depth, forward, backward } }
}

// Returns the blocks from each of two up to its root, and how many of those they share. They're
// followed side by side, so that two reads from memory are always under way.
inline fn visits_above(tree: Tree, first: u32, second: u32) -> (List<Visit>, List<Visit>, Int) {
  var ups = List<Visit>(), downs = List<Visit>(), up: u32? = first, down: u32? = second
  ups.reserve(48)
  downs.reserve(48)
  while up is not none or down is not none {
    if up is some(index) { up = add_visit(edit ups, tree, index) }
    if down is some(index) { down = add_visit(edit downs, tree, index) }
  }

  var common = 0
  while common < min(ups.size, downs.size)
      and ups[ups.size - 1 - common].block.first_member
        == downs[downs.size - 1 - common].block.first_member {
    common += 1
  }

  (ups, downs, common)
}

// Returns the block's parent.
inline fn add_visit(edit visits: List<Visit>, tree: Tree, index: u32) -> u32? {
  block = tree.blocks[index]
  tree.prefetch_pieces(block)
  first_label = if visits.last() is some(below) {
    below.first_label + padded(below.block.front_size)
  } else {
    0
  }

  visits.push(Visit { block, first_label })
  block.parent()
}

inline fn Search.new<L: Cost, C: Cost>(
  shape: Shape,
  metric: Metric<C>,
  spot: Spot,
  direction: Direction,
  take visits: List<Visit>,
) -> Search<L> fails Overflow {
  root = visits[visits.size - 1]
  var labels = List.filled(root.first_label + padded(root.block.front_size) + lane_count, L.closed)
  stubs = shape.stubs(spot, direction)
  var stub_costs = [L.closed; 2]
  for i, stub in stubs {
    stub_costs[i] = L.exactly(metric.span_cost(stub.span)) else fail Overflow {}
    labels[stub.position] = min(labels[stub.position], stub_costs[i])
  }

  Search { direction, stubs, stub_costs, visits, labels }
}

inline fn Search.visit(self, depth: Int) -> read Visit { @visits[@visits.size - 1 - depth] }

inline fn Search.front(self, depth: Int) -> [L] {
  @labels[@visit(depth).first_label..][..padded(@visit(depth).block.front_size)]
}

inline fn Search.climb_to<L: Holds<C>, C: Cost>(
  edit self,
  depth: Int,
  tree: Tree,
  metric: Metric<C>,
) {
  for level in reverse depth + 1..@visits.size {
    @relax(level, metric, limit: impassable - 1)
    @hand_up(level, tree)
  }
}

// Carries the labels of a block's boundary into its parent's front.
inline fn Search.hand_up(edit self, depth: Int, tree: Tree) {
  (from, to) = (@visit(depth).first_label, @visit(depth - 1).first_label)
  tree.each_piece(copy @visit(depth).block, (skipped, piece) => {
    store(
      edit @labels,
      to + piece.start,
      spread(load(@labels, from + skipped), piece.mask, L.closed),
    )
  })
}

inline fn Search.relax<L: Holds<C>, C: Cost>(edit self, depth: Int, metric: Metric<C>, limit: Int) {
  Visit { block, first_label } = copy @visit(depth)
  edit front = @labels[first_label..][..padded(block.front_size)]
  relax_front(
    edit front,
    block,
    metric.costs(block),
    @direction,
    limit,
    proof_only(front.map(_ => Wide(0))),
  )
}

inline fn least<L: Cost>(labels: [L]) -> Wide {
  var found = [L.closed; lane_count]
  for at in 0..labels.size by lane_count {
    next = load(labels, at)
    for k in 0..lane_count { found[k] = min(found[k], next[k]) }
  }

  least_lane(found)
}

inline fn least_sum<L: Cost>(firsts: [L], seconds: [L]) -> Wide {
  var found = [L.closed; lane_count]
  for at in 0..firsts.size by lane_count {
    (a, b) = (load(firsts, at), load(seconds, at))
    for k in 0..lane_count { found[k] = found[k].relaxed(a[k], b[k]) }
  }

  least_lane(found)
}

// An arc on a shortest path, with what its slot says of the way along it.
pub data Hop { from: u32, to: u32, via: u32 }

// Returns the edges before a shortest path's first junction, its arcs, and the edges after them.
pub fn Meeting.trace<L: Cost, C: Cost>(
  self,
  depth: Int,
  tree: Tree,
  metric: Metric<C>,
) -> (Span, List<Hop>, Span) {
  (ups, downs) = (@forward.front(depth), @backward.front(depth))
  var top = ups.size - 1
  while ups[top].widened() + downs[top].widened() != @distance { top -= 1 }

  var hops = List<Hop>()
  first = @forward.trace_down(depth, top, tree, metric, edit hops)
  hops.reverse()
  last = @backward.trace_down(depth, top, tree, metric, edit hops)
  (first, hops, last)
}

// Adds the arcs from a position down to one of the stubs, and returns that stub's edges. Each node
// is the lowest that could come next.
fn Search.trace_down<L: Cost, C: Cost>(
  self,
  top_depth: Int,
  top: Int,
  tree: Tree,
  metric: Metric<C>,
  edit hops: List<Hop>,
) -> Span {
  var depth = top_depth, position = top
  loop {
    label = @front(depth)[position]
    while depth + 1 < @visits.size
        and tree.position_below(position, @visit(depth + 1).block) is some(below)
        and @front(depth + 1)[below] == label {
      (depth, position) = (depth + 1, below)
    }

    for i, stub in @stubs {
      if depth + 1 == @visits.size and stub.position == position and @stub_costs[i] == label {
        return stub.span
      }
    }

    (block, front) = (@visit(depth).block, @front(depth))
    costs = metric.costs(block)
    var member = Int(block.front_size) - 1, slot = block.row_start(member, @direction) + position
    while front[member].widened() + costs[slot].widened() != label.widened() {
      member -= 1
      slot -= member
    }

    if member <= position or member < block.boundary_size {
      panic("a label comes from a lower node's")
    }

    (lower, upper, via) =
      (block.member_at(member), tree.node_at(position, block), metric.vias(block)[slot])
    hops.push(
      if @direction is :up {
        Hop { from: lower, to: upper, via }
      } else {
        Hop { from: upper, to: lower, via }
      }
    )
    position = member
  }
}
