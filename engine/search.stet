// Finds a distance by searching upward from both ends.
//
// Some shortest path always goes up arcs and then down arcs, and all that's above a node is in its
// block's ancestors. So a search needs no queue, and no memory beyond the fronts of those blocks.

part proofs/search

import cpu/simd512
import ./costs { Cost, Holds, Overflow, Wide, are_safe, has_risky, impassable }
import ./fit { Metric, wide_costs }
import ./lanes { lane_count, load, padded }
import ./relax { carry_up, least_lane, relax_front }
import ./shape { Shape, Span, Spot, Stub }
import ./tree { Block, Direction, Tree, pair_count }
import ./ways {
  Ascent, Level, Summit, best_summit, carried, carries_alike, cheapest_way, direct_way,
  finds_settled, has_found, is_at_most, is_carried_alike, is_offered, joined, labels_grow, least_of,
  shared_count, stub_cost, summit_costs,
}

// A block on the way to the root. Its front's labels begin at `first_label`, and are padded.
data Visit { block: Block, first_label: Size }

// A label is the cost of the best path yet from the spot if the direction is `:up`, or else to it.
pub type Search<L: Cost> {
  direction: Direction,
  stubs: [Stub; 2],
  stub_costs: [L; 2],
  visits: List<Visit>,
  labels: List<L>,
  // The same search, as ways.stet would make it.
  plain: ProofOnly<Ascent>,
}
  claim are_in_a_row(@visits)
    and @visits.size > 0
    and end_of(@visits[@visits.size - 1]) <= @labels.size
  claim @plain.levels.size == @visits.size and @plain.pieces.size == @visits.size
  claim every depth, level in @plain.levels {
    level.block == @visits[@visits.size - 1 - depth].block
  }

// The top of a shortest path is in the block that's `depth` below the root, or in its boundary.
// There's no such block if the path stays on one street.
pub data Meeting<L: Cost> { distance: Wide, depth: Int?, forward: Search<L>, backward: Search<L> }

// A sum that's too large for a label only ever hides a path. So a distance that a label can
// hold is exact, and this only fails if it finds no such distance.
pub simd fn meet<L: Holds<C>, C: Cost>(
  shape: Shape,
  metric: Metric<C>,
  from: Spot,
  to: Spot,
) -> Meeting<L>? fails Overflow {
  proved require metric.has_safe_arcs()
  claim if succeeds {
    if result is some(meeting) {
      meeting.distance == cheapest_way(shape, metric, from, to) and meeting.distance != impassable
    } else {
      cheapest_way(shape, metric, from, to) == impassable
    }
  }

  simd512.enable()
  tree = shape.tree
  shape.prefetch(from)
  shape.prefetch(to)
  (ups, downs, common) = visits_above(tree, from.block, to.block)
  for visit in ups.first_items(ups.size - common + 1) { metric.prefetch_rows(visit.block, :up) }
  for visit in downs.first_items(downs.size - common + 1) {
    metric.prefetch_rows(visit.block, :down)
  }

  var forward = Search<L>.new(shape, metric, from, :up, ups)
  var backward = Search<L>.new(shape, metric, to, :down, downs)
  var distance: Wide = impassable, depth: Int? = none
  if shape.direct_span(from, to) is some(span) { distance = metric.span_cost(span) }
  if common > 0 {
    forward.climb_to(common - 1, tree, metric)
    backward.climb_to(common - 1, tree, metric)
  }

  // The proof follows the cheapest way, which costs `best` and passes `summit`.
  spec (plain_ups, plain_downs) = (forward.plain, backward.plain)
  spec direct = direct_way(shape, metric, from, to)
  spec best = least_of(summit_costs(plain_ups, plain_downs, common))
  spec summit = best_summit(plain_ups, plain_downs, common)
  for level in reverse 0..common {
    invariant forward.plain == plain_ups and backward.plain == plain_downs
    invariant min(direct, best) <= distance <= direct and (depth is none or distance < L.ceiling)
    invariant level == 0 or (forward.is_entering(level - 1) and backward.is_entering(level - 1))
    invariant if best < distance {
      if level > 0 {
        can_enter(forward, backward, level - 1, summit)
      } else {
        may_hide(forward.labels, backward.labels, best)
      }
    }

    prove best <= summit_costs(plain_ups, plain_downs, common)[level]
    found = join_at(
      edit forward,
      edit backward,
      level,
      metric,
      distance,
      proof_only(best),
      proof_only(summit),
    ) else break
    if found < distance { (distance, depth) = (found, some(level)) }
    if level > 0 {
      forward.hand_up(level, tree)
      backward.hand_up(level, tree)
    }
  }

  prove min(direct, best) <= distance <= direct
    and (distance <= best or may_hide(forward.labels, backward.labels, best))
  is_sure = depth is not none or (distance != impassable and L.exactly(distance) is not none)
  if not is_sure and (has_risky(forward.labels) or has_risky(backward.labels)) { fail Overflow {} }
  if distance == impassable { none } else { Meeting { distance, depth, forward, backward } }
}

// Follows both searches through a block that they share, and returns the cheapest way whose summit
// is there. It returns none if neither that block nor any above it can do better than `distance`.
inline fn join_at<L: Holds<C>, C: Cost>(
  edit forward: Search<L>,
  edit backward: Search<L>,
  depth: Int,
  metric: Metric<C>,
  distance: Wide,
  best: ProofOnly<Wide>,
  summit: ProofOnly<Summit>,
) -> Wide? {
  proved require metric.has_safe_arcs()
    and forward.has_arcs_of(metric)
    and backward.has_arcs_of(metric)
  proved require forward.is_entering(depth) and backward.is_entering(depth)
  proved require best
    <= least_of(joined(forward.plain.leaving(depth), backward.plain.leaving(depth)))
  proved require if best < distance {
    summit.is_on(forward.plain, backward.plain)
      and summit.up + summit.down == best
      and can_enter(forward, backward, depth, summit)
  }

  claim forward.is_like(old forward) and backward.is_like(old backward)
  claim if result is some(found) {
    best <= found
      and (found < L.ceiling or found == impassable)
      and forward.is_leaving(depth)
      and backward.is_leaving(depth)
  }

  claim if best < distance {
    if result is some(found) {
      found == best or can_leave(forward, backward, depth, summit)
    } else {
      may_hide(forward.labels, backward.labels, best)
    }
  }

  spec is_on_course = best < distance
    and summit.depth <= depth
    and forward.has_entered(depth, summit.up)
    and backward.has_entered(depth, summit.down)

  // Whatever a label leads to, it must still be joined to one of the other side's. Ties are kept,
  // since a route needs the lowest of them.
  so_far = least_sum(forward.front(depth), backward.front(depth))
  proof no_sum_is_less(forward, backward, depth, so_far)
  bound = min(min(distance, impassable - 1), so_far)
  (least_forward, least_backward) = (least(forward.front(depth)), least(backward.front(depth)))
  prove if is_on_course { least_forward <= summit.up and least_backward <= summit.down } by {
    labels_grow(forward.plain, depth, summit.depth)
    labels_grow(backward.plain, depth, summit.depth)
  }

  if least_forward + least_backward > bound { return none }
  forward.relax(depth, metric, limit: bound - least_backward)
  backward.relax(depth, metric, limit: bound - least_forward)
  prove if is_on_course {
    (forward.has_left(depth, summit.up) and backward.has_left(depth, summit.down))
      or may_hide(
        forward.labels[..forward.end(depth)],
        backward.labels[..backward.end(depth)],
        best,
      )
  }

  found = least_sum(forward.front(depth), backward.front(depth))
  proof no_sum_is_less(forward, backward, depth, found)
  prove if is_on_course
      and summit.depth == depth
      and forward.has_left(depth, summit.up)
      and backward.has_left(depth, summit.down) {
    forward.front(depth)[summit.position].widened() == summit.up
      and backward.front(depth)[summit.position].widened() == summit.down
  }

  found
}

// Returns the blocks from each of two up to its root, and how many of those they share. They're
// followed side by side, so that two reads from memory are always under way.
inline fn visits_above(tree: Tree, first: u32, second: u32) -> (List<Visit>, List<Visit>, Int) {
  claim has_climbed(result.0, tree, first, none) and has_climbed(result.1, tree, second, none)
  claim result.2 == shared_count(tree.lineage(first), tree.lineage(second), 0)

  var ups = List<Visit>(), downs = List<Visit>(), up: u32? = first, down: u32? = second
  ups.reserve(48)
  downs.reserve(48)
  while up is not none or down is not none {
    invariant has_climbed(ups, tree, first, up) and has_climbed(downs, tree, second, down)

    if up is some(index) { up = add_visit(edit ups, tree, index) }
    if down is some(index) { down = add_visit(edit downs, tree, index) }
  }

  var common = 0
  while common < min(ups.size, downs.size)
      and ups[ups.size - 1 - common].block.first_member
        == downs[downs.size - 1 - common].block.first_member {
    invariant shared_count(tree.lineage(first), tree.lineage(second), common)
      == shared_count(tree.lineage(first), tree.lineage(second), 0)

    common += 1
  }

  (ups, downs, common)
}

// Returns the block's parent.
inline fn add_visit(edit visits: List<Visit>, tree: Tree, index: u32) -> u32? {
  claim every first: u32 {
    if has_climbed(old visits, tree, first, index) { has_climbed(visits, tree, first, result) }
  }

  block = tree.blocks[index]
  if block.parent() is some(parent) and parent >= index { panic("a parent comes before its child") }
  tree.prefetch_pieces(block)
  first_label = if visits.last() is some(below) {
    below.first_label + padded(below.block.front_size)
  } else {
    0
  }

  visits.push(Visit { block, first_label })
  block.parent()
}

inline fn Search.new<L: Cost, C: Cost>(
  shape: Shape,
  metric: Metric<C>,
  spot: Spot,
  direction: Direction,
  take visits: List<Visit>,
) -> Search<L> fails Overflow {
  proved require has_climbed(visits, shape.tree, spot.block, none)
  claim if succeeds {
    result.plain == Ascent.of(shape, metric, spot, direction)
      and result.has_arcs_of(metric)
      and result.has_pieces_of(shape.tree)
  }

  claim if succeeds {
    result.is_entering(result.visits.size - 1)
      and result.has_entered(result.visits.size - 1, impassable)
  }

  root = visits[visits.size - 1]
  var labels = List.filled(root.first_label + padded(root.block.front_size) + lane_count, L.closed)
  stubs = shape.stubs(spot, direction)
  spec plain = Ascent.of(shape, metric, spot, direction)
  var stub_costs = [L.closed; 2]
  for i, stub in stubs {
    invariant every at, label in labels {
      label.widened()
        == if at < end_of(visits[0]) { stub_cost(plain.stubs[..i], at) } else { impassable }
    }

    stub_costs[i] = L.exactly(metric.span_cost(stub.span)) else fail Overflow {}
    if stub.position >= visits[0].block.front_size { panic("a stub leads to its block's front") }
    labels[stub.position] = min(labels[stub.position], stub_costs[i])
  }

  Search { direction, stubs, stub_costs, visits, labels, plain: proof_only(plain) }
}

inline fn Search.visit(self, depth: Int) -> read Visit { @visits[@visits.size - 1 - depth] }

inline fn Search.front(self, depth: Int) -> [L] {
  require 0 <= depth < @visits.size

  @labels[@visit(depth).first_label..][..padded(@visit(depth).block.front_size)]
}

inline fn Search.climb_to<L: Holds<C>, C: Cost>(
  edit self,
  depth: Int,
  tree: Tree,
  metric: Metric<C>,
) {
  proved require metric.has_safe_arcs() and @has_arcs_of(metric) and @has_pieces_of(tree)
  proved require 0 <= depth < @visits.size
  proved require @is_entering(@visits.size - 1) and @has_entered(@visits.size - 1, impassable)
  claim @is_like(old self) and @is_entering(depth) and @is_exact_at(depth)

  for level in reverse depth + 1..@visits.size {
    invariant @is_like(old self) and @is_entering(level - 1) and @is_exact_at(level - 1)

    @relax(level, metric, limit: impassable - 1)
    @hand_up(level, tree)
  }
}

// Carries the labels of a block's boundary into its parent's front.
inline fn Search.hand_up(edit self, depth: Int, tree: Tree) {
  proved require depth > 0 and @is_leaving(depth) and @has_pieces_of(tree)
  claim @is_like(old self) and @is_entering(depth - 1)
  claim every goal: Wide {
    if (old self).has_left(depth, goal) { @has_entered(depth - 1, goal) }
  }

  claim are_safe(@labels[..@start(depth - 1)]) == are_safe((old @labels)[..@end(depth)])

  spec (own, plain, pieces) =
    (wide_costs(@front(depth)), @plain.leaving(depth), @plain.pieces[depth])
  (from, to) = (@visit(depth).first_label, @visit(depth - 1).first_label)
  end = to + padded(@visit(depth - 1).block.front_size)
  prove to == @end(depth) and own == wide_costs(@labels[from..end][..to - from])
  carry_up(edit @labels[from..end], to - from, tree, copy @visit(depth).block)

  prove every at in 0..end - to { @plain.entering(depth - 1)[at] == carried(plain, pieces, at) }
  prove every at in 0..end - to { is_carried_alike(own, plain, pieces, at) } by {
    carries_alike(own, plain, pieces, at)
  }
}

// Follows the arcs of a block's members, and may leave out those whose labels are over `limit`.
inline fn Search.relax<L: Holds<C>, C: Cost>(edit self, depth: Int, metric: Metric<C>, limit: Int) {
  proved require metric.has_safe_arcs()
    and @has_arcs_of(metric)
    and @is_entering(depth)
    and limit < impassable
  claim @is_like(old self) and @is_leaving(depth)
  claim are_safe((old @labels)[..@start(depth)]) or not are_safe(@labels[..@end(depth)])
  claim every goal: Wide {
    if goal <= limit and (old self).has_entered(depth, goal) {
      @has_left(depth, goal) or (goal >= L.ceiling and not are_safe(@labels[..@end(depth)]))
    }
  }

  spec (level, given, plain) = (@plain.levels[depth], @plain.entering(depth), @plain.leaving(depth))
  spec before = wide_costs(@front(depth))
  Visit { block, first_label } = copy @visit(depth)
  costs = metric.costs(block)
  relax_front(
    edit @labels[first_label..][..padded(block.front_size)],
    block,
    costs,
    @direction,
    limit,
    proof_only(plain),
  )

  spec after = wide_costs(@front(depth))
  prove every goal: Wide {
    if goal <= limit
        and has_found(before, given, goal)
        and (goal < L.ceiling or are_safe(@front(depth))) {
      has_found(after, plain, goal)
    }
  } by {
    finds_settled(level, given, after, goal, 0)
  }
}

inline fn least<L: Cost>(labels: [L]) -> Wide {
  claim every label in labels { result <= label.widened() }

  var found = [L.closed; lane_count]
  for at in 0..labels.size by lane_count {
    invariant at % lane_count == 0
      and every i in 0..min(at, labels.size) { found[i % lane_count] <= labels[i] }

    next = load(labels, at)
    for k in 0..lane_count { found[k] = min(found[k], next[k]) }
  }

  least_lane(found)
}

inline fn least_sum<L: Cost>(firsts: [L], seconds: [L]) -> Wide {
  require firsts.size == seconds.size
  claim is_a_sum(result, firsts, seconds)
  claim every i in 0..firsts.size {
    is_offered(result, firsts[i].widened() + seconds[i].widened(), L.ceiling)
  }

  var found = [L.closed; lane_count]
  for at in 0..firsts.size by lane_count {
    invariant at % lane_count == 0
      and every k in 0..lane_count { is_a_sum(found[k].widened(), firsts, seconds) }
    invariant every i in 0..min(at, firsts.size) {
      is_offered(
        found[i % lane_count].widened(),
        firsts[i].widened() + seconds[i].widened(),
        L.ceiling,
      )
    }

    (a, b) = (load(firsts, at), load(seconds, at))
    for k in 0..lane_count { found[k] = found[k].relaxed(a[k], b[k]) }
  }

  least_lane(found)
}

// An arc on a shortest path, with what its slot says of the way along it.
pub data Hop { from: u32, to: u32, via: u32 }

// Returns the edges before a shortest path's first junction, its arcs, and the edges after them.
pub fn Meeting.trace<L: Cost, C: Cost>(
  self,
  depth: Int,
  tree: Tree,
  metric: Metric<C>,
) -> (Span, List<Hop>, Span) {
  (ups, downs) = (@forward.front(depth), @backward.front(depth))
  var top = ups.size - 1
  while ups[top].widened() + downs[top].widened() != @distance { top -= 1 }

  var hops = List<Hop>()
  first = @forward.trace_down(depth, top, tree, metric, edit hops)
  hops.reverse()
  last = @backward.trace_down(depth, top, tree, metric, edit hops)
  (first, hops, last)
}

// Adds the arcs from a position down to one of the stubs, and returns that stub's edges. Each node
// is the lowest that could come next.
fn Search.trace_down<L: Cost, C: Cost>(
  self,
  top_depth: Int,
  top: Int,
  tree: Tree,
  metric: Metric<C>,
  edit hops: List<Hop>,
) -> Span {
  var depth = top_depth, position = top
  loop {
    label = @front(depth)[position]
    while depth + 1 < @visits.size
        and tree.position_below(position, @visit(depth + 1).block) is some(below)
        and @front(depth + 1)[below] == label {
      (depth, position) = (depth + 1, below)
    }

    for i, stub in @stubs {
      if depth + 1 == @visits.size and stub.position == position and @stub_costs[i] == label {
        return stub.span
      }
    }

    (block, front) = (@visit(depth).block, @front(depth))
    costs = metric.costs(block)
    var member = Int(block.front_size) - 1, slot = block.row_start(member, @direction) + position
    while front[member].widened() + costs[slot].widened() != label.widened() {
      member -= 1
      slot -= member
    }

    if member <= position or member < block.boundary_size {
      panic("a label comes from a lower node's")
    }

    (lower, upper, via) =
      (block.member_at(member), tree.node_at(position, block), metric.vias(block)[slot])
    hops.push(
      if @direction is :up {
        Hop { from: lower, to: upper, via }
      } else {
        Hop { from: upper, to: lower, via }
      }
    )
    position = member
  }
}
