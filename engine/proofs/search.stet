// How a search's labels compare with the plain ones in ways.stet.
//
// A label is never less than the plain one. It may be more, since a search leaves out what can't
// matter. So the proof picks one cheapest way, and shows that each search has found every label
// that costs no more than its own side of that way, which is its *goal*. Only a sum that's too
// large for a label can spoil that, and then a risky label is left behind.

part of search

spec fn end_of(visit: Visit) -> Int { visit.first_label + padded(visit.block.front_size) }

// Each front's labels follow those of the one before.
spec fn are_in_a_row(visits: [Visit]) -> Bool {
  (every i, visit in visits {
    visit.first_label == if i == 0 { 0 } else { end_of(visits[i - 1]) }
  }) and every visit in visits { end_of(visit) <= end_of(visits[visits.size - 1]) }
}

// The visits are the blocks from `first` up to just before `next`.
spec fn has_climbed(visits: [Visit], tree: Tree, first: u32, next: u32?) -> Bool {
  all = tree.lineage(first)
  left = if next is some(index) { tree.lineage(index) } else { [] }
  are_in_a_row(visits)
    and left.size + visits.size == all.size
    and left == all[..left.size]
    and every depth in left.size..all.size { visits[all.size - 1 - depth].block == all[depth] }
}

spec fn Search.start(self, depth: Int) -> Int {
  require 0 <= depth < @visits.size

  @visits[@visits.size - 1 - depth].first_label
}

spec fn Search.end(self, depth: Int) -> Int {
  require 0 <= depth < @visits.size

  end_of(@visits[@visits.size - 1 - depth])
}

// Only its labels have changed.
spec fn Search.is_like(self, before: Search<L>) -> Bool {
  @plain == before.plain
    and @visits == before.visits
    and @direction == before.direction
    and @labels.size == before.labels.size
}

spec fn Search.has_arcs_of<L: Cost, C: Cost>(self, metric: Metric<C>) -> Bool {
  every level in @plain.levels { level == Level.of(metric, level.block, @direction) }
}

spec fn Search.has_pieces_of(self, tree: Tree) -> Bool {
  every depth, level in @plain.levels { @plain.pieces[depth] == tree.pieces(level.block) }
}

// No label at this depth is less than the plain one, and none above it has been set.
spec fn Search.is_entering(self, depth: Int) -> Bool {
  0 <= depth < @visits.size and @is_at(depth, @plain.entering(depth))
}

spec fn Search.is_leaving(self, depth: Int) -> Bool {
  0 <= depth < @visits.size and @is_at(depth, @plain.leaving(depth))
}

spec fn Search.is_at(self, depth: Int, plain: [Wide]) -> Bool {
  require 0 <= depth < @visits.size

  is_at_most(plain, wide_costs(@front(depth)))
    and every at in @end(depth)..@labels.size { @labels[at] == L.closed }
}

spec fn Search.has_entered(self, depth: Int, goal: Int) -> Bool {
  0 <= depth < @visits.size and has_found(wide_costs(@front(depth)), @plain.entering(depth), goal)
}

spec fn Search.has_left(self, depth: Int, goal: Int) -> Bool {
  0 <= depth < @visits.size and has_found(wide_costs(@front(depth)), @plain.leaving(depth), goal)
}

// Nothing has been left out on the way to this depth.
spec fn Search.is_exact_at(self, depth: Int) -> Bool {
  require 0 <= depth < @visits.size

  every goal: Wide {
    goal == impassable
      or @has_entered(depth, goal)
      or (goal >= L.ceiling and not are_safe(@labels[..@start(depth)]))
  }
}

// A way of this cost may have been lost to a sum that was too large.
spec fn may_hide<L: Cost>(ups: [L], downs: [L], cost: Int) -> Bool {
  cost >= L.ceiling and not (are_safe(ups) and are_safe(downs))
}

// The searches will still find the way that passes `summit`, or have left a sign that they may
// not.
spec fn can_enter<L: Cost>(
  forward: Search<L>,
  backward: Search<L>,
  depth: Int,
  summit: Summit,
) -> Bool {
  require 0 <= depth < min(forward.visits.size, backward.visits.size)

  (summit.depth <= depth
      and forward.has_entered(depth, summit.up)
      and backward.has_entered(depth, summit.down))
    or may_hide(
      forward.labels[..forward.start(depth)],
      backward.labels[..backward.start(depth)],
      summit.up + summit.down,
    )
}

spec fn can_leave<L: Cost>(
  forward: Search<L>,
  backward: Search<L>,
  depth: Int,
  summit: Summit,
) -> Bool {
  require 0 <= depth < min(forward.visits.size, backward.visits.size)

  (summit.depth < depth
      and forward.has_left(depth, summit.up)
      and backward.has_left(depth, summit.down))
    or may_hide(
      forward.labels[..forward.end(depth)],
      backward.labels[..backward.end(depth)],
      summit.up + summit.down,
    )
}

spec fn is_a_sum<L: Cost>(total: Int, firsts: [L], seconds: [L]) -> Bool {
  total == impassable
    or (total < L.ceiling and any at in 0..min(firsts.size, seconds.size) {
      total == firsts[at].widened() + seconds[at].widened()
    })
}

proof fn no_sum_is_less<L: Cost>(forward: Search<L>, backward: Search<L>, depth: Int, total: Int) {
  require 0 <= depth < min(forward.visits.size, backward.visits.size)

  spec (ups, downs) = (forward.plain.leaving(depth), backward.plain.leaving(depth))

  require is_at_most(ups, wide_costs(forward.front(depth)))
    and is_at_most(downs, wide_costs(backward.front(depth)))
  require is_a_sum(total, forward.front(depth), backward.front(depth))

  claim least_of(joined(ups, downs)) <= total
}
