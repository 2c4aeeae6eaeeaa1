// The square matrix of costs between the nodes of one block's front.

import ./costs { Cost }
import ./lanes {
  Lane, Lanes, broadcast, copy_roughly, first_lanes, lane_count, load, padded, spread, store,
}
import ./tree { Block, Tree }

// Says how a cost is reached: by a run, or by two arcs that meet at a lower node. It's
// that node's number, or `by_run` plus the run's.
pub type Via = u32

pub const by_run: u32 = 1 << 31

// Two lists of the same size, each with `lane_count` spare items at its end.
pub data Slots<C: Cost> { costs: List<C> = [], vias: List<Via> = [] }

pub fn Slots.grow_to(edit self, count: Size) {
  @costs.grow_to(count + lane_count, C.closed)
  @vias.grow_to(count + lane_count, 0)
}

pub fn Slots.clear_spares(edit self, count: Size) {
  @costs[count..].fill(C.closed)
  @vias[count..].fill(0)
}

// The cost from position i to position j is at `i * stride + j`.
pub type Front<C: Cost> {
  pub readonly block: u32? = none,
  stride: Size = 0,
  pub readonly slots: Slots<C> = Slots {},
}

pub fn Front.new() -> Front<C> { Front {} }

pub inline fn Front.reset(edit self, index: u32, block: Block) {
  @block = index
  @stride = padded(block.front_size)
  size = @stride * block.front_size
  if @slots.costs.size < size + lane_count { @slots.grow_to(size) }
  for at in 0..size by lane_count {
    store(edit @slots.costs, at, [C.closed; lane_count])
    store(edit @slots.vias, at, [u32(0); lane_count])
  }
}

// Runs have to be offered first, and in order. Among equal costs, a front then keeps the greatest
// via, which is a run or else the lowest node. paths.stet relies on that.
pub inline fn Front.offer(edit self, from: u32, to: u32, cost: C, via: Via) {
  at = @stride * from + to
  best = @slots.costs[at]
  @slots.vias[at] = if (cost <= best) & (cost != C.closed) { via } else { @slots.vias[at] }
  @slots.costs[at] = min(best, cost)
}

// Takes in the paths that a child found between the nodes of its boundary. They're a square of
// `slots`, which begins at `start` and has rows of `stride`.
pub inline fn Front.absorb(
  edit self,
  tree: Tree,
  child: Block,
  slots: Slots<C>,
  start: Int,
  stride: Int,
) {
  tree.each_piece(child, (skipped, piece) => {
    var from = start + skipped
    tree.each_position(child, (_, position) => {
      at = @stride * position + piece.start
      var best = Cells { costs: load(@slots.costs, at), vias: load(@slots.vias, at) }
      best.offer(
        spread(load(slots.costs, from), piece.mask, C.closed),
        spread(load(slots.vias, from), piece.mask, 0),
      )
      store(edit @slots.costs, at, best.costs)
      store(edit @slots.vias, at, best.vias)
      from += stride
    })
  })
}

pub inline fn Front.hand_to(self, edit parent: Front<C>, tree: Tree, block: Block) {
  parent.absorb(tree, block, @slots, 0, @stride)
}

// Writes the members' arcs to their slots. It may overwrite some later ones.
pub inline fn Front.copy_arcs(self, block: Block, edit arcs: Slots<C>) {
  var at = Int(block.first_slot)
  for member in Int(block.boundary_size)..Int(block.front_size) {
    copy_roughly(edit arcs.costs, at, @slots.costs, @stride * member, member)
    copy_roughly(edit arcs.vias, at, @slots.vias, @stride * member, member)
    at += member
  }

  for member in Int(block.boundary_size)..Int(block.front_size) {
    for above in 0..member {
      arcs.costs[at + above] = @slots.costs[@stride * above + member]
      arcs.vias[at + above] = @slots.vias[@stride * above + member]
    }

    at += member
  }
}

// Writes the square of costs within the boundary, from `start` on.
pub inline fn Front.summarize(self, block: Block, edit summaries: Slots<C>, start: Int) {
  size = Int(block.boundary_size)
  summaries.grow_to(start + size * size)
  for row in 0..size {
    at = start + row * size
    copy_roughly(edit summaries.costs, at, @slots.costs, @stride * row, size)
    copy_roughly(edit summaries.vias, at, @slots.vias, @stride * row, size)
  }
}

// The members whose columns are in one vector. They are its lanes from `low` up to `high`.
data Panel { start: Size, low: Lane, high: Int where 0 <= it <= lane_count }

// A panel's members and their finished rows, with a square of them for each vector of columns.
pub data Pivots<C: Cost> {
  members: Lanes<u32> = [0; lane_count],
  squares: List<Lanes<Lanes<C>>> = [],
}

// Lets paths pass through each member in turn, from the lowest. The members are taken in panels,
// whose rows stay in the cache while all the others pass by.
pub inline fn Front.eliminate(edit self, block: Block, edit pivots: Pivots<C>) {
  if @stride == lane_count { return @eliminate_small(block) }
  if pivots.squares.size < @stride / lane_count {
    pivots.squares.grow_to(@stride / lane_count, [[C.closed; lane_count]; lane_count])
  }

  var end = Int(block.front_size)
  while end > block.boundary_size {
    start = (end - 1) & ~(lane_count - 1)
    first = max(start, block.boundary_size)
    panel = Panel { start, low: first - start, high: end - start }
    for lane in reverse panel.low..panel.high {
      row = start + lane
      pivots.members[lane] = block.member_at(row)
      if row + 1 < end {
        @relax_rows<1>(row, Panel { ..panel, low: lane + 1 }, pivots)
      }

      for column in 0..start by lane_count {
        pivots.squares[column / lane_count][lane] = load(@slots.costs, @stride * row + column)
      }

      own = load(@slots.costs, @stride * row + start)
      pivots.squares[start / lane_count][lane] = first_lanes(own, lane, C.closed)
    }

    for row in 0..first - 3 by 4 { @relax_rows<4>(row, panel, pivots) }
    for row in first & ~3..first { @relax_rows<1>(row, panel, pivots) }
    end = first
  }
}

// Most fronts have rows of one vector, and too few members for a panel to pay.
inline fn Front.eliminate_small(edit self, block: Block) {
  for member in reverse Int(block.boundary_size)..Int(block.front_size) {
    pivot = first_lanes(load(@slots.costs, lane_count * member), member, C.closed)
    via = block.member_at(member)
    for at in 0..lane_count * member by lane_count {
      var row = @load_rows<1>(at)
      row[0].offer_sums(broadcast(row[0].costs, member), pivot, via)
      @store_rows(at, row)
    }
  }
}

// Offers `n` rows the paths through a panel's members.
inline fn Front.relax_rows<C, n>(edit self, first_row: Int, panel: Panel, pivots: Pivots<C>) {
  // The costs of getting to the members are in the panel's own columns, so those come first.
  own = @stride * first_row + panel.start
  var rows = @load_rows<n>(own)
  corner = pivots.squares[panel.start / lane_count][..]
  for lane in reverse panel.low..panel.high {
    for r in 0..n {
      rows[r].offer_sums(broadcast(rows[r].costs, lane), corner[lane], pivots.members[lane])
    }
  }

  @store_rows(own, rows)
  if panel.start == 0 { return }

  var to_members: [Lanes<C>; n] = [[C.closed; lane_count]; n]
  for r in 0..n { to_members[r] = rows[r].costs }
  for column in 0..panel.start by lane_count {
    at = @stride * first_row + column
    var others = @load_rows<n>(at)
    square = pivots.squares[column / lane_count][..]
    for lane in reverse panel.low..panel.high {
      for r in 0..n {
        others[r].offer_sums([to_members[r][lane]; lane_count], square[lane], pivots.members[lane])
      }
    }

    @store_rows(at, others)
  }
}

inline fn Front.load_rows<C, n>(self, at: Int) -> [Cells<C>; n] {
  var rows = [Cells { costs: [C.closed; lane_count], vias: [0; lane_count] }; n]
  for r in 0..n {
    rows[r].costs = load(@slots.costs, at + r * @stride)
    rows[r].vias = load(@slots.vias, at + r * @stride)
  }

  rows
}

inline fn Front.store_rows<C, n>(edit self, at: Int, rows: [Cells<C>; n]) {
  for r in 0..n {
    store(edit @slots.costs, at + r * @stride, rows[r].costs)
    store(edit @slots.vias, at + r * @stride, rows[r].vias)
  }
}

// One vector of a row.
data Cells<C: Cost> { costs: Lanes<C>, vias: Lanes<Via> }

inline fn Cells.offer(edit self, costs: Lanes<C>, vias: Lanes<Via>) {
  for k in 0..lane_count {
    @vias[k] = if costs[k] < @costs[k] { vias[k] } else { @vias[k] }
    @costs[k] = min(@costs[k], costs[k])
  }
}

inline fn Cells.offer_sums(edit self, firsts: Lanes<C>, seconds: Lanes<C>, via: Via) {
  for k in 0..lane_count {
    best = @costs[k].relaxed(firsts[k], seconds[k])
    @vias[k] = if best < @costs[k] { via } else { @vias[k] }
    @costs[k] = best
  }
}
