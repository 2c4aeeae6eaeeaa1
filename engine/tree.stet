// The shape of a contraction hierarchy, which doesn't depend on any weights.
//
// Contracting a node joins all its remaining neighbors to each other by arcs. Nodes are numbered
// from the top here: node 0 is contracted last, and a node's arcs lead up to smaller numbers.
//
// A run of nodes with the same neighbors above them, such as a separator, forms a *block*. Those
// neighbors are its *boundary*, and the boundary followed by the block's own members is its
// *front*. Each member has an arc to every earlier position in the front. So a block's weights are
// dense rows that vector loops can work on, and no arc has to store its ends.
//
// The blocks form a forest, in which a block's boundary lies within its parent's front.

import masks
import ./lanes { lane_count, load }
import ./parts { Parts, divide, usual_part_work }
import ./rows { Rows }

// An arc has a weight for going up it and one for going down it, each in a *slot* of its part's
// list.
pub type Direction = up | down

pub fn Direction.opposite(self) -> Direction {
  if self is :up { :down } else { :up }
}

// A block's slots are its members' upward rows, and then their downward rows.
pub data Block {
  first_member: u32,
  boundary_size: u32,
  front_size: u32,
  // A block with no boundary is a root, and then this means nothing.
  above: u32,
  part: u32 = 0,
  first_slot: u32 = 0,
  first_detail: Size,
}

// Some of a boundary's nodes, which are in one vector of the parent's front. That begins at the
// position `start`, and `mask` has a bit for each of its lanes.
pub data Piece { start: u32, mask: u32 }

pub type Tree {
  // Parents come before their children, and each subtree is one run of blocks.
  pub readonly blocks: List<Block>,
  pub readonly block_of: List<u32>,
  // Each block's boundary in ascending order, followed by two numbers for each of its pieces.
  details: List<u32>,
  // The number that each node of the original graph was given.
  pub readonly numbers: List<u32>,
  pub readonly parts: Parts,
}

// Contracts the nodes in the given order. Any order gives exact answers, and a good one few arcs.
pub fn Tree.new(neighbors: Rows<u32>, order: [u32], part_work: Int = usual_part_work) -> Tree {
  require order.size == neighbors.count()

  groups = contract(neighbors, order)
  var tree = Tree {
    blocks: [],
    block_of: [],
    details: [],
    numbers: List.filled(order.size, u32(0)),
    parts: Parts { list: [], steps: Rows.new() },
  }

  // A group's parent is the one that holds the lowest node of its boundary.
  var pending = List<u32>(), children = List<(u32, u32)>()
  group_of = groups_by_node(groups, order.size)
  for index, group in groups {
    match group.boundary.last() {
      some(lowest) => children.push((group_of[order[Int(lowest)]], u32(index)))
      none => pending.push(u32(index))
    }
  }

  children_of = Rows<u32>.grouped(groups.size, children)
  while pending.pop() is some(index) {
    group = groups[index]
    tree.add_block(group.members, group.boundary.map(rank => tree.numbers[order[rank]]))
    pending.extend(children_of.row(index))
  }

  tree.details.grow_by(lane_count, 0)
  tree.parts = divide(edit tree.blocks, part_work)
  tree
}

fn Tree.add_block(edit self, members: [u32], boundary: [u32]) {
  first_detail = @details.size
  @details.extend(boundary)
  above = if boundary.last() is some(lowest) { @block_of[lowest] } else { 0 }
  var last_start = -1
  for node in boundary {
    position = @position_of(node, @blocks[above])
    start = position & ~(lane_count - 1)
    if start != replace(edit last_start, start) { @details.extend([u32(start), 0]) }
    @details[@details.size - 1] |= u32(1) << (position - start)
  }

  first_member = u32(@block_of.size)
  for node in reverse members {
    @numbers[node] = u32(@block_of.size)
    @block_of.push(u32(@blocks.size))
  }

  @blocks.push(Block {
    first_member,
    boundary_size: u32(boundary.size),
    front_size: u32(boundary.size + members.size),
    above,
    first_detail,
  })
}

pub fn Block.parent(self) -> u32? {
  if @boundary_size == 0 { none } else { @above }
}

pub fn Tree.boundary(self, block: Block) -> [u32] {
  @details[block.first_detail..][..block.boundary_size]
}

pub inline fn Tree.prefetch_boundary(self, block: Block) { @details.prefetch(block.first_detail) }

pub inline fn Tree.prefetch_pieces(self, block: Block) {
  @details.prefetch(block.first_detail + block.boundary_size)
}

// Visits each piece of a block's boundary, with how many of its nodes come before that piece.
pub inline fn Tree.each_piece(self, block: Block, visit: fn(Int, Piece)) {
  var at = block.first_detail + block.boundary_size, skipped = 0
  while skipped < block.boundary_size {
    piece = Piece { start: @details[at], mask: @details[at + 1] }
    visit(skipped, piece)
    skipped += piece.mask.count_ones()
    at += 2
  }
}

// Visits each node of a block's boundary, with its position there and in the parent's front.
pub inline fn Tree.each_position(self, block: Block, visit: fn(Int, Int)) {
  @each_piece(block, (skipped, piece) => {
    var rest = u64(piece.mask)
    for index in skipped..skipped + piece.mask.count_ones() {
      visit(index, Int(piece.start) + masks.first_set_bit(rest))
      rest = masks.clear_first_set_bit(rest)
    }
  })
}

// Returns where a position of its parent's front is in a block's boundary, if it's there.
pub fn Tree.position_below(self, position: Int, block: Block) -> Int? {
  var found: Int? = none
  @each_piece(block, (skipped, piece) => {
    lane = position - piece.start
    if 0 <= lane < lane_count and piece.mask & (u32(1) << lane) != 0 {
      found = skipped + (piece.mask & ((u32(1) << lane) - 1)).count_ones()
    }
  })

  found
}

// The node has to be in the block's front.
pub inline fn Tree.position_of(self, node: u32, block: Block) -> Int {
  var smaller = 0
  if block.boundary_size <= lane_count and block.first_detail <= @details.size - lane_count {
    nodes = load(@details, block.first_detail)
    var bits: u32 = 0
    for k in 0..lane_count {
      bits |= if nodes[k] < node { u32(1) << k } else { 0 }
    }

    smaller = (bits & ((u32(1) << block.boundary_size) - 1)).count_ones()
  } else {
    smaller = @boundary(block).partition_point(other => other < node)
  }

  smaller + max(Int(node) - block.first_member, 0)
}

pub fn Tree.node_at(self, position: Int, block: Block) -> u32 {
  if position < block.boundary_size {
    @boundary(block)[position]
  } else {
    block.member_at(position)
  }
}

pub fn Block.member_count(self) -> Size { @front_size - @boundary_size }

pub fn Block.member_at(self, position: Int) -> u32 {
  u32(position - @boundary_size + @first_member)
}

pub fn Block.member_position(self, member: u32) -> Int {
  Int(@boundary_size) + member - @first_member
}

pub fn Tree.arc_count(self) -> Size { @parts.list.sum(part => Int(part.slot_count)) / 2 }

// Returns the slot for going from one node to another, which must be joined by an arc.
pub fn Tree.slot(self, from: u32, to: u32) -> Int {
  (lower, upper) = (max(from, to), min(from, to))
  block = @blocks[@block_of[lower]]
  direction: Direction = if from == lower { :up } else { :down }
  block.row_start(block.member_position(lower), direction) + @position_of(upper, block)
}

// Returns the slot of the arc from a member to position 0. Its other arcs follow in order.
pub fn Block.row_start(self, position: Int, direction: Direction) -> Int {
  skipped = if direction is :up { 0 } else { @arc_count() }
  Int(@first_slot) + skipped + pair_count(position) - pair_count(@boundary_size)
}

pub fn Block.arc_count(self) -> Int { pair_count(@front_size) - pair_count(@boundary_size) }

// A block whose boundary is one node has nothing to tell its parent.
pub fn Block.has_summary(self) -> Bool { @boundary_size >= 2 }

pub fn Block.summary_size(self) -> Int { Int(@boundary_size) * @boundary_size }

// Returns the number of pairs among `count` things, which is where row `count` of a triangle
// starts.
pub fn pair_count(count: Int) -> Int { count * (count - 1) / 2 }

// A block while it's being found. Its members are in the order of their contraction. Its boundary
// holds ranks, which are positions in that order, from the highest to the lowest.
data Group { members: List<u32>, boundary: List<u32> }

// Finds the blocks without listing the arcs, of which there can be quadratically many more.
fn contract(neighbors: Rows<u32>, order: [u32]) -> List<Group> {
  ranks = ranks_of(order)

  // Each group waits at the lowest node of its boundary, which may yet join it.
  var groups = List<Group>(), waiting = List.filled(order.size, List<u32>())
  var above = List<u32>()
  for rank, node in order {
    children = waiting[rank].take()
    widest = children.max_by(child => groups[child].boundary.size)

    above.clear()
    for neighbor in neighbors.row(node) {
      if ranks[neighbor] > rank { above.push(ranks[neighbor]) }
    }

    for child in children {
      if child != widest { above.extend(but_last(groups[child].boundary)) }
    }

    var joined = u32(groups.size)
    if widest is some(child) and above.all(other => has_rank(groups[child].boundary, other)) {
      joined = child
      groups[child].members.push(node)
      groups[child].boundary.pop()
    } else {
      if widest is some(child) { above.extend(but_last(groups[child].boundary)) }
      above.sort_with((a, b) => a > b)
      above.dedup()
      groups.push(Group { members: [node], boundary: above })
    }

    if groups[joined].boundary.last() is some(lowest) { waiting[lowest].push(joined) }
  }

  groups
}

fn ranks_of(order: [u32]) -> List<u32> {
  var ranks = List.filled(order.size, u32(0))
  for rank, node in order { ranks[node] = u32(rank) }
  if not every node in 0..order.size { order[ranks[node]] == node } {
    panic("an order has every node once")
  }

  ranks
}

fn groups_by_node(groups: [Group], node_count: Size) -> List<u32> {
  var group_of = List.filled(node_count, u32(0))
  for index, group in groups {
    for node in group.members { group_of[node] = u32(index) }
  }

  group_of
}

fn but_last(boundary: [u32]) -> [u32] { boundary[..boundary.size - 1] }

fn has_rank(boundary: [u32], rank: u32) -> Bool {
  boundary.get(boundary.partition_point(other => other > rank)) == rank
}
