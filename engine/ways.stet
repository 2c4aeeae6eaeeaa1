// The plain version of a search, which only proofs use. It has exact numbers, follows every arc and
// never stops early.

import ./costs { Wide, impassable }
import ./tree { Block, Direction }

// A block, with the arcs of one direction. `costs` has the slots of its part.
pub spec data Level { block: Block, direction: Direction, costs: List<Wide> }

pub spec fn Level.arc(self, member: Int, position: Int) -> Wide {
  @costs.get(@block.row(member, @direction) + position) else impassable
}

// The labels of the block's front, once its members from the last to `member` have each offered
// their arcs to the earlier positions.
pub spec fn Level.followed(self, labels: [Wide], member: Int) -> [Wide] {
  opaque

  require 0 <= member and @block.front_size <= labels.size
  decreases max(@block.front_size - member, 0)
  claim result.size == labels.size and is_at_most(result, labels)
  claim @is_relaxed(result, member, impassable, impassable)
  claim every at in 0..labels.size {
    result[at] == labels[at] or any lower in max(member, at + 1)..Int(@block.front_size) {
      result[at] == result[lower] + @arc(lower, at)
    }
  }

  if member >= @block.front_size { return labels }
  before = @followed(labels, member + 1)
  range_list(0, labels.size).map(at => {
    Wide(if at < member { min(before[at], before[member] + @arc(member, at)) } else { before[at] })
  })
}

pub spec fn Level.settled(self, labels: [Wide]) -> [Wide] {
  require @block.front_size <= labels.size

  @followed(labels, @block.boundary_size)
}

// No arc of the members from `first` on gives a better label. That leaves out the members whose own
// labels are over `limit`, and the sums that reach `ceiling`.
pub spec fn Level.is_relaxed(self, labels: [Wide], first: Int, limit: Int, ceiling: Int) -> Bool {
  require 0 <= first and @block.front_size <= labels.size

  every member in first..Int(@block.front_size) {
    labels[member] > limit or every at in 0..member {
      is_offered(labels[at], labels[member] + @arc(member, at), ceiling)
    }
  }
}

pub spec fn is_offered(label: Int, sum: Int, ceiling: Int) -> Bool {
  label <= sum or sum >= ceiling
}

pub spec fn is_at_most(lows: [Wide], highs: [Wide]) -> Bool {
  lows.size == highs.size and every at in 0..lows.size { lows[at] <= highs[at] }
}

// Wherever a plain label is no more than `goal`, the search has found one as good.
pub spec fn has_found(labels: [Wide], plain: [Wide], goal: Int) -> Bool {
  labels.size == plain.size
    and every at in 0..plain.size { plain[at] > goal or labels[at] <= plain[at] }
}

// A search may leave out the members and the sums that are over its goal.
pub proof fn finds_settled(level: Level, given: [Wide], labels: [Wide], goal: Int, from: Int) {
  require level.block.front_size <= given.size and 0 <= from
  require has_found(labels, given, goal)
  require level.is_relaxed(labels, level.block.boundary_size, goal, goal + 1)
  decreases max(given.size - from, 0)

  spec plain = level.settled(given)
  claim every at in from..given.size { plain[at] > goal or labels[at] <= plain[at] }

  if from < given.size { finds_settled(level, given, labels, goal, from + 1) }
}
