// The plain version of a search, which only proofs use. It finds the cheapest way up the
// hierarchy's arcs from one spot, and down them to another. It has exact numbers, follows every arc
// and never stops early.

import ./costs { Cost, Wide, impassable }
import ./fit { Metric, span_length, wide_costs }
import ./lanes { lane_count, padded, source_lane }
import ./shape { Shape, Spot }
import ./tree { Block, Direction, Piece, Tree }

// The least of the way along one street, and of those whose summits are above both spots.
pub spec fn cheapest_way<C: Cost>(shape: Shape, metric: Metric<C>, from: Spot, to: Spot) -> Wide {
  ups = Ascent.of(shape, metric, from, :up)
  downs = Ascent.of(shape, metric, to, :down)
  count = shared_count(shape.tree.lineage(from.block), shape.tree.lineage(to.block), 0)
  min(direct_way(shape, metric, from, to), least_of(summit_costs(ups, downs, count)))
}

pub spec fn direct_way<C: Cost>(shape: Shape, metric: Metric<C>, from: Spot, to: Spot) -> Wide {
  span = shape.direct_span(from, to) else return impassable
  span_length(metric.edge_costs, span)
}

// How many blocks two lineages share, given that they share the first `known`.
pub spec fn shared_count(ups: [Block], downs: [Block], known: Int) -> Int {
  require 0 <= known <= min(ups.size, downs.size)
  decreases ups.size - known
  claim known <= result <= min(ups.size, downs.size)

  if known == min(ups.size, downs.size) or ups[known].first_member != downs[known].first_member {
    return known
  }

  shared_count(ups, downs, known + 1)
}

// The cheapest way whose *summit*, where it stops going up and starts going down, is at each of the
// first `count` depths.
pub spec fn summit_costs(ups: Ascent, downs: Ascent, count: Int) -> [Wide] {
  require 0 <= count <= min(ups.levels.size, downs.levels.size)

  range_list(0, count).map(depth => least_of(joined(ups.leaving(depth), downs.leaving(depth))))
}

pub spec fn joined(firsts: [Wide], seconds: [Wide]) -> [Wide] {
  range_list(0, min(firsts.size, seconds.size))
    .map(at => Wide(min(firsts[at] + seconds[at], impassable)))
}

pub spec fn least_of(costs: [Wide]) -> Wide {
  opaque

  claim every cost in costs { result <= cost }
  claim result == impassable or costs.has(result)

  last = costs.last() else return impassable
  min(least_of(costs[..costs.size - 1]), last)
}

// The blocks from a root down to a spot's, each with its pieces. `stubs` has the positions in that
// last block's front that the spot is joined to, and what each way costs.
pub spec data Ascent { levels: List<Level>, pieces: List<List<Piece>>, stubs: List<(Int, Wide)> }

pub spec fn Ascent.of<C: Cost>(
  shape: Shape,
  metric: Metric<C>,
  spot: Spot,
  direction: Direction,
) -> Ascent {
  blocks = shape.tree.lineage(spot.block)
  [a, b] = shape.stubs(spot, direction)
  Ascent {
    levels: blocks.map(block => Level.of(metric, block, direction)),
    pieces: blocks.map(block => shape.tree.pieces(block)),
    stubs: [
      (Int(a.position), span_length(metric.edge_costs, a.span)),
      (Int(b.position), span_length(metric.edge_costs, b.span)),
    ],
  }
}

// The labels of a block's front, before its own arcs have been followed.
pub spec fn Ascent.entering(self, depth: Int) -> [Wide] {
  opaque

  require 0 <= depth < @levels.size
  decreases @levels.size - depth
  claim result.size == padded(@levels[depth].block.front_size)

  positions = range_list(0, padded(@levels[depth].block.front_size))
  if depth == @levels.size - 1 { return positions.map(at => stub_cost(@stubs, at)) }
  below = @levels[depth + 1].settled(@entering(depth + 1))
  positions.map(at => carried(below, @pieces.get(depth + 1) else [], at))
}

// The same, afterward.
pub spec fn Ascent.leaving(self, depth: Int) -> [Wide] {
  require 0 <= depth < @levels.size

  @levels[depth].settled(@entering(depth))
}

pub spec fn stub_cost(stubs: [(Int, Wide)], position: Int) -> Wide {
  (at, cost) = stubs.last() else return impassable
  min(stub_cost(stubs[..stubs.size - 1], position), if at == position { cost } else { impassable })
}

// A block, with the arcs of one direction. `costs` has the slots of its part.
pub spec data Level { block: Block, direction: Direction, costs: List<Wide> }

pub spec fn Level.of<C: Cost>(metric: Metric<C>, block: Block, direction: Direction) -> Level {
  costs = if metric.parts.get(block.part) is some(slots) { wide_costs(slots.costs) } else { [] }
  Level { block, direction, costs }
}

pub spec fn Level.arc(self, member: Int, position: Int) -> Wide {
  @costs.get(@block.row(member, @direction) + position) else impassable
}

// The labels of the block's front, once its members from the last to `member` have each offered
// their arcs to the earlier positions.
pub spec fn Level.followed(self, labels: [Wide], member: Int) -> [Wide] {
  opaque

  require 0 <= member and @block.front_size <= labels.size
  decreases max(@block.front_size - member, 0)
  claim result.size == labels.size and is_at_most(result, labels)
  claim @is_relaxed(result, member, impassable, impassable)
  claim every at in 0..labels.size {
    result[at] == labels[at] or any lower in max(member, at + 1)..Int(@block.front_size) {
      result[at] == result[lower] + @arc(lower, at)
    }
  }

  if member >= @block.front_size { return labels }
  before = @followed(labels, member + 1)
  range_list(0, labels.size).map(at => {
    Wide(if at < member { min(before[at], before[member] + @arc(member, at)) } else { before[at] })
  })
}

pub spec fn Level.settled(self, labels: [Wide]) -> [Wide] {
  require @block.front_size <= labels.size

  @followed(labels, @block.boundary_size)
}

// No arc of the members from `first` on gives a better label. That leaves out the members whose own
// labels are over `limit`, and the sums that reach `ceiling`.
pub spec fn Level.is_relaxed(self, labels: [Wide], first: Int, limit: Int, ceiling: Int) -> Bool {
  require 0 <= first and @block.front_size <= labels.size

  every member in first..Int(@block.front_size) {
    labels[member] > limit or every at in 0..member {
      is_offered(labels[at], labels[member] + @arc(member, at), ceiling)
    }
  }
}

pub spec fn is_offered(label: Int, sum: Int, ceiling: Int) -> Bool {
  label <= sum or sum >= ceiling
}

pub spec fn is_at_most(lows: [Wide], highs: [Wide]) -> Bool {
  lows.size == highs.size and every at in 0..lows.size { lows[at] <= highs[at] }
}

// Wherever a plain label is no more than `goal`, the search has found one as good.
pub spec fn has_found(labels: [Wide], plain: [Wide], goal: Int) -> Bool {
  labels.size == plain.size
    and every at in 0..plain.size { plain[at] > goal or labels[at] <= plain[at] }
}

// A search may leave out the members and the sums that are over its goal.
pub proof fn finds_settled(level: Level, given: [Wide], labels: [Wide], goal: Int, from: Int) {
  require level.block.front_size <= given.size and 0 <= from
  require has_found(labels, given, goal)
  require level.is_relaxed(labels, level.block.boundary_size, goal, goal + 1)
  decreases max(given.size - from, 0)

  spec plain = level.settled(given)
  claim every at in from..given.size { plain[at] > goal or labels[at] <= plain[at] }

  if from < given.size { finds_settled(level, given, labels, goal, from + 1) }
}

// The label that a position of a parent's front gets from a child, whose boundary has these pieces.
pub spec fn carried(labels: [Wide], pieces: [Piece], position: Int) -> Wide {
  claim result == impassable or labels.has(result)

  last = pieces.last() else return impassable
  earlier = pieces[..pieces.size - 1]
  lane = position - last.start
  if not 0 <= lane < lane_count { return carried(labels, earlier, position) }
  source = source_lane(last.mask, lane) else return impassable
  labels.get(node_count(earlier) + source) else impassable
}

pub spec fn node_count(pieces: [Piece]) -> Int { pieces.sum(piece => Int(piece.mask.count_ones())) }

// Carrying a child's labels up keeps them as near to the plain ones as they were.
pub spec fn is_carried_alike(
  labels: [Wide],
  plain: [Wide],
  pieces: [Piece],
  position: Int,
) -> Bool {
  (label, exact) = (carried(labels, pieces, position), carried(plain, pieces, position))
  label == exact
    or (exact < label
      and any at in 0..min(labels.size, plain.size) { labels[at] == label and plain[at] == exact })
}

pub proof fn carries_alike(labels: [Wide], plain: [Wide], pieces: [Piece], position: Int) {
  require is_at_most(plain, labels)
  claim is_carried_alike(labels, plain, pieces, position)

  if pieces.size > 0 {
    carries_alike(labels, plain, pieces[..pieces.size - 1], position)
  }
}

// No arc has a negative cost, so labels only grow on the way up.
pub proof fn labels_grow(ascent: Ascent, depth: Int, top: Int) {
  require 0 <= top <= depth < ascent.levels.size
  decreases depth - top
  claim least_of(ascent.entering(depth)) <= least_of(ascent.leaving(top))

  level = ascent.levels[depth]
  stays_above(
    level,
    ascent.entering(depth),
    level.block.boundary_size,
    least_of(ascent.entering(depth)),
  )
  if top < depth { labels_grow(ascent, depth - 1, top) }
}

proof fn stays_above(level: Level, labels: [Wide], member: Int, low: Int) {
  require 0 <= member
    and level.block.front_size <= labels.size
    and every label in labels { low <= label }
  decreases max(level.block.front_size - member, 0)
  claim every label in level.followed(labels, member) { low <= label }

  if member < level.block.front_size { stays_above(level, labels, member + 1, low) }
}

// Where a way has its summit, and what it costs on each side.
pub spec data Summit { depth: Int, position: Int, up: Wide, down: Wide }

pub spec fn Summit.is_on(self, ups: Ascent, downs: Ascent) -> Bool {
  0 <= @depth < min(ups.levels.size, downs.levels.size)
    and ups.leaving(@depth).get(@position) == @up
    and downs.leaving(@depth).get(@position) == @down
}

// The summit of the cheapest way, if there is one.
pub spec fn best_summit(ups: Ascent, downs: Ascent, count: Int) -> Summit {
  opaque

  require 0 <= count <= min(ups.levels.size, downs.levels.size)

  spec least = least_of(summit_costs(ups, downs, count))
  claim least == impassable
    or (result.is_on(ups, downs) and result.depth < count and result.up + result.down == least)

  nowhere = Summit { depth: 0, position: 0, up: 0, down: 0 }
  costs = summit_costs(ups, downs, count)
  depth = costs.find(least_of(costs)) else return nowhere
  (firsts, seconds) = (ups.leaving(depth), downs.leaving(depth))
  position = joined(firsts, seconds).find(costs[depth]) else return nowhere
  Summit { depth, position, up: firsts[position], down: seconds[position] }
}
