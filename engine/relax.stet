// The two steps of a search: following a block's arcs, and carrying its labels to its parent.

import ./costs { Cost, Holds, Wide, impassable }
import ./fit { wide_costs }
import ./lanes { Lanes, broadcast, first_lanes, lane_count, last_lanes, load, spread, store }
import ./tree { Block, Direction, Tree }
import ./ways { Level, carried, is_offered, node_count }

// Follows the arcs of a block's members, and may leave out those whose labels are over `limit`. It
// takes a vector of members at a time, and settles their own labels first.
//
// `floor` is any labels that no arc can improve, such as the plain search's.
pub inline fn relax_front<L: Holds<C>, C: Cost>(
  edit front: [L],
  block: Block,
  costs: [C],
  direction: Direction,
  limit: Int,
  floor: ProofOnly<List<Wide>>,
) {
  spec level = Level { block, direction, costs: wide_costs(costs) }
  proved require block.front_size <= front.size and is_floor(floor, level, front)
  claim is_between(floor, front, old front)
  claim is_done(level, front, block.boundary_size, limit)

  var end = Int(block.front_size), row = block.row_start(end, direction)
  while end > block.boundary_size {
    invariant 0 <= end <= block.front_size and row == block.row(end, direction)
    invariant is_between(floor, front, old front) and is_done(level, front, end, limit)

    start = (end - 1) & ~(lane_count - 1)
    first = max(start, block.boundary_size)
    prove 0 <= start < end <= start + lane_count and start % lane_count == 0

    ahead = if first > block.boundary_size { (end - first) * start } else { 0 }
    if start > 0 and least_lane(last_lanes(load(front, start), first - start, L.closed)) > limit {
      (end, row) = (first, block.row_start(first, direction))
      continue
    }

    members = Members { start, first, end, ahead }
    row = relax_own(edit front, members, row, costs, proof_only(level), floor)
    if start == 0 { return }
    relax_earlier(edit front, members, row, costs, limit, proof_only(level), floor)
    end = first
  }
}

// The members from `first` up to `end`, which are in the vector that begins at `start`. The rows
// that will be needed next are about `ahead` slots before theirs.
data Members { start: Int, first: Int, end: Int, ahead: Int }

// Follows the arcs that stay within the members' vector. It takes the slot where their rows end,
// and returns the one where they start.
inline fn relax_own<L: Holds<C>, C: Cost>(
  edit front: [L],
  members: Members,
  rows_end: Int,
  costs: [C],
  level: ProofOnly<Level>,
  floor: ProofOnly<List<Wide>>,
) -> Int {
  proved require is_ready(members, level, costs, front) and is_floor(floor, level, front)
  proved require rows_end == level.block.row(members.end, level.direction)
  claim result == level.block.row(members.first, level.direction)
  claim is_between(floor, front, old front)
    and every at in members.end..front.size { front[at] == (old front)[at] }
  claim every member in members.first..members.end {
    every at in members.start..member { has_followed(level, member, at, front[member], front[at]) }
  }

  Members { start, first, end, ahead } = members
  var own = load(front, start), row = rows_end
  for lane in reverse first - start..end - start {
    invariant row == level.block.row(start + lane, level.direction)
    invariant every k in 0..lane_count {
      floor[start + k] <= own[k].widened()
        and own[k] <= front[start + k]
        and (k < end - start or own[k] == front[start + k])
    }

    invariant every member in start + lane..end {
      every at in start..member {
        has_followed(level, member, at, own[member - start], own[at - start])
      }
    }

    row -= start + lane
    costs.prefetch(row + start - ahead)
    arcs = first_lanes(load(costs, row + start), lane, C.closed)
    prove every at in start..start + lane {
      arcs[at - start].widened() == level.arc(start + lane, at)
    }

    own = relaxed(own, broadcast(own, lane), arcs)
  }

  store(edit front, start, own)
  row
}

// Follows the members' arcs to the vectors before their own.
inline fn relax_earlier<L: Holds<C>, C: Cost>(
  edit front: [L],
  members: Members,
  rows_start: Int,
  costs: [C],
  limit: Int,
  level: ProofOnly<Level>,
  floor: ProofOnly<List<Wide>>,
) {
  proved require is_ready(members, level, costs, front) and is_floor(floor, level, front)
  proved require rows_start == level.block.row(members.first, level.direction)
  claim is_between(floor, front, old front)
    and every at in members.start..front.size { front[at] == (old front)[at] }
  claim every member in members.first..members.end {
    front[member].widened() > limit
      or every at in 0..members.start { has_followed(level, member, at, front[member], front[at]) }
  }

  Members { start, first, end, ahead } = members
  var rows = [0; lane_count + 1], labels = [L.closed; lane_count + 1], count = 0, row = rows_start
  spec var picked = range_list(0, 0)
  for member in first..end {
    invariant count == picked.size
      and count <= member - first
      and row == level.block.row(member, level.direction)
    invariant every i, each in picked {
      first <= each < member
        and rows[i] == level.block.row(each, level.direction)
        and labels[i] == front[each]
    }

    invariant every each in first..member { front[each].widened() > limit or picked.has(each) }

    (rows[count], labels[count]) = (row, front[member])
    count += Int(front[member].widened() <= limit)
    spec picked = if front[member].widened() <= limit { picked + [member] } else { picked }
    row += member
  }

  for column in 0..start by lane_count {
    invariant column % lane_count == 0 and start % lane_count == 0
    invariant is_between(floor, front, old front)
      and every at in min(column, start)..front.size { front[at] == (old front)[at] }
    invariant every i in 0..count {
      every at in 0..min(column, start) { has_followed(level, picked[i], at, labels[i], front[at]) }
    }

    prove column + lane_count <= start
    var best = load(front, column)
    for i in 0..count {
      invariant every k in 0..lane_count {
        floor[column + k] <= best[k].widened() and best[k] <= front[column + k]
      }

      invariant every j in 0..i {
        every at in column..column + lane_count {
          has_followed(level, picked[j], at, labels[j], best[at - column])
        }
      }

      costs.prefetch(rows[i] + column - ahead)
      arcs = load(costs, rows[i] + column)
      prove every at in column..column + lane_count {
        arcs[at - column].widened() == level.arc(picked[i], at)
      }

      prove every at in column..column + lane_count {
        floor[at] <= floor[picked[i]] + level.arc(picked[i], at)
      }

      best = relaxed(best, [labels[i]; lane_count], arcs)
    }

    store(edit front, column, best)
  }
}

// Carries the labels of a block's boundary into its parent's front, which follows the block's own
// `width` labels.
pub inline fn carry_up<L: Cost>(edit fronts: [L], width: Size, tree: Tree, block: Block) {
  spec own = wide_costs((old fronts)[..width])
  proved require width <= fronts.size and every label in fronts[width..] { label == L.closed }
  claim every at in 0..width { fronts[at] == (old fronts)[at] }
  claim every at in 0..fronts.size - width {
    fronts[width + at].widened() == carried(own, tree.pieces(block), at)
  }

  var index = 0, skipped = 0
  spec var done = tree.pieces(block)[..0]
  while skipped < block.boundary_size {
    invariant index >= 0
      and skipped >= 0
      and skipped == node_count(done)
      and tree.pieces(block) == done + tree.pieces_from(block, index, skipped)
    invariant every at in 0..width { fronts[at] == (old fronts)[at] }
    invariant every at in 0..fronts.size - width {
      fronts[width + at].widened() == carried(own, done, at)
    }

    piece = tree.piece(block, index)
    labels = spread(load(fronts, skipped), piece.mask, L.closed)
    skipped += piece.mask.count_ones()
    if skipped > width { panic("a boundary is within its front") }
    spec before = done
    spec done = done + [piece]
    prove done[..done.size - 1] == before
    prove every k in 0..lane_count { labels[k].widened() == carried(own, done, piece.start + k) }

    store(edit fronts, width + piece.start, labels)
    index += 1
  }
}

inline fn relaxed<L: Holds<C>, C: Cost>(
  best: Lanes<L>,
  labels: Lanes<L>,
  arcs: Lanes<C>,
) -> Lanes<L> {
  claim every k in 0..lane_count {
    sum = labels[k].widened() + arcs[k].widened()
    result[k] <= best[k]
      and (result[k] == best[k] or result[k].widened() == sum)
      and is_offered(result[k].widened(), sum, L.ceiling)
  }

  var sums = best
  for k in 0..lane_count { sums[k] = best[k].relaxed(labels[k], L.holding(arcs[k])) }
  sums
}

pub inline fn least_lane<L: Cost>(lanes: Lanes<L>) -> Wide {
  claim every k in 0..lane_count { result <= lanes[k].widened() }
  claim any k in 0..lane_count { result == lanes[k].widened() }

  var found = L.closed
  for k in 0..lane_count { found = min(found, lanes[k]) }
  found.widened()
}

pub spec fn is_floor<L: Cost>(floor: [Wide], level: Level, front: [L]) -> Bool {
  floor.size == front.size
    and level.block.front_size <= front.size
    and (every at in 0..front.size { floor[at] <= front[at].widened() })
    and level.is_relaxed(floor, level.block.boundary_size, impassable, impassable)
}

pub spec fn is_between<L: Cost>(floor: [Wide], front: [L], before: [L]) -> Bool {
  floor.size == front.size
    and before.size == front.size
    and every at in 0..front.size { floor[at] <= front[at].widened() and front[at] <= before[at] }
}

// The members from `first` on have had their arcs followed, unless their labels are over `limit`.
pub spec fn is_done<L: Cost>(level: Level, front: [L], first: Int, limit: Int) -> Bool {
  require 0 <= first and level.block.front_size <= front.size

  every member in first..Int(level.block.front_size) {
    front[member].widened() > limit
      or every at in 0..member { has_followed(level, member, at, front[member], front[at]) }
  }
}

spec fn has_followed<L: Cost>(level: Level, member: Int, at: Int, from: L, to: L) -> Bool {
  is_offered(to.widened(), from.widened() + level.arc(member, at), L.ceiling)
}

spec fn is_ready<L: Cost, C: Cost>(members: Members, level: Level, costs: [C], front: [L]) -> Bool {
  Members { start, first, end, .. } = members
  level.costs == wide_costs(costs)
    and 0 <= start <= first < end <= start + lane_count
    and start % lane_count == 0
    and level.block.boundary_size <= first
    and end <= level.block.front_size <= front.size
}
