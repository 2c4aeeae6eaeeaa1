// The shape of a contraction hierarchy, which doesn't depend on any weights.
//
// Contracting a node joins all its remaining neighbors to each other by arcs. Nodes are numbered
// from the top here: node 0 is contracted last, and a node's arcs lead up to smaller numbers.
//
// A run of nodes with the same neighbors above them, such as a separator, forms a *block*. Those
// neighbors are its *boundary*, and the boundary followed by the block's own members is its
// *front*. Each member has an arc to every earlier position in the front. So a block's weights are
// dense rows that vector loops can work on, and no arc has to store its ends.
//
// A block may also take in a small child, at the cost of a few arcs that no path needs.
//
// The blocks form a forest, in which a block's boundary lies within its parent's front.

import masks
import ./contraction { Contraction, Vertex, usual_slack }
import ./lanes { lane_count, load }
import ./parts { Parts, divide, usual_part_work }
import ./rows { Rows }

// An arc has a weight for going up it and one for going down it, each in a *slot* of its part's
// list.
pub type Direction = up | down

pub fn Direction.opposite(self) -> Direction {
  if self is :up { :down } else { :up }
}

// A block's slots are its members' upward rows, and then their downward rows.
pub data Block {
  first_member: u32,
  boundary_size: u32,
  front_size: u32,
  // A block with no boundary is a root, and then this means nothing.
  above: u32,
  part: u32 = 0,
  first_slot: u32 = 0,
  first_detail: Size,
}

// Some of a boundary's nodes, which are in one vector of the parent's front. That begins at the
// position `start`, and `mask` has a bit for each of its lanes.
pub data Piece { start: u32, mask: u32 }

pub type Tree {
  // Parents come before their children, and each subtree is one run of blocks. Among siblings,
  // those that have summaries come first.
  pub readonly blocks: List<Block>,
  pub readonly block_of: List<u32>,
  // The block after each one's last descendant.
  pub readonly subtree_ends: List<u32>,
  // Each block's boundary in ascending order, followed by two numbers for each of its pieces.
  details: List<u32>,
  // The number that each node of the original graph was given.
  pub readonly numbers: List<u32>,
  pub readonly parts: Parts,
}

// Contracts the nodes in the given order. Any order gives exact answers, and a good one few arcs.
pub fn Tree.new(
  neighbors: Rows<u32>,
  order: [u32],
  part_work: Int = usual_part_work,
  slack: Int? = usual_slack,
) -> Tree {
  require order.size == neighbors.count()

  contraction = Contraction(neighbors, order, slack)
  Numbering { by_rank, block_of, tops } = Numbering(contraction)
  var tree = Tree {
    blocks: [],
    block_of,
    subtree_ends: List.filled_by(
      tops.size,
      i => u32(i) + contraction.vertexes[tops[i]].block_count,
    ),
    details: [],
    numbers: List.filled(order.size, u32(0)),
    parts: Parts {},
  }

  for rank, node in order { tree.numbers[node] = by_rank[rank] }
  tree.blocks.reserve_exact(tops.size)
  for top in tops {
    first_detail = tree.details.size
    for rank in contraction.boundary(top) { tree.details.push(by_rank[rank]) }
    tree.add_block(by_rank[top], contraction.vertexes[top].member_count, first_detail)
  }

  tree.details.grow_by(lane_count, 0)
  tree.details.shrink_to_fit()
  tree.parts = divide(edit tree.blocks, part_work)
  tree
}

// Each rank's number in the tree, each number's block, and the rank of each block's top member.
data Numbering { by_rank: List<u32>, block_of: List<u32>, tops: List<u32> }

// The numbers that are still free in a subtree, for its top block's members and for what's below
// them.
data Room { next_member: u32, first_node: u32, end_node: u32, first_block: u32, end_block: u32 }

fn Numbering.new(contraction: Contraction) -> Numbering {
  vertexes = contraction.vertexes
  block_count = vertexes.count(vertex => not vertex.is_merged)
  var by_rank = List.filled(vertexes.size, u32(0)), block_of = List.filled(vertexes.size, u32(0))
  var tops = List.filled(block_count, u32(0))

  // The last room is the whole forest's.
  all = Room {
    next_member: 0,
    first_node: 0,
    end_node: u32(vertexes.size),
    first_block: 0,
    end_block: u32(block_count),
  }

  var rooms = List.filled(block_count + 1, all)
  for rank, vertex in reverse vertexes {
    var block = if contraction.boundary(rank).last() is some(parent) {
      block_of[by_rank[parent]]
    } else {
      u32(block_count)
    }

    if not vertex.is_merged {
      (first_node, first_block) = rooms[block].take_room(vertex)
      block = first_block
      tops[block] = u32(rank)
      rooms[block] = Room {
        next_member: first_node,
        first_node: first_node + vertex.member_count,
        end_node: first_node + vertex.node_count,
        first_block: block + 1,
        end_block: block + vertex.block_count,
      }
    }

    by_rank[rank] = rooms[block].next_member
    rooms[block].next_member += 1
    block_of[by_rank[rank]] = block
  }

  Numbering { by_rank, block_of, tops }
}

// Returns the first node and the first block of a child's subtree.
fn Room.take_room(edit self, child: Vertex) -> (u32, u32) {
  if child.boundary_size >= 2 {
    @first_node += child.node_count
    @first_block += child.block_count
    return (@first_node - child.node_count, @first_block - child.block_count)
  }

  @end_node -= child.node_count
  @end_block -= child.block_count
  (@end_node, @end_block)
}

// The block's boundary is already at the end of the details.
fn Tree.add_block(edit self, first_member: u32, member_count: u32, first_detail: Size) {
  boundary_size = u32(@details.size - first_detail)
  above = if boundary_size > 0 { @block_of[@details[@details.size - 1]] } else { 0 }
  var last_start = -1
  for at in first_detail..first_detail + boundary_size {
    position = @position_of(@details[at], @blocks[above])
    start = position & ~(lane_count - 1)
    if start != replace(edit last_start, start) {
      @details.push(u32(start))
      @details.push(0)
    }

    @details[@details.size - 1] |= u32(1) << (position - start)
  }

  @blocks.push(Block {
    first_member,
    boundary_size,
    front_size: boundary_size + member_count,
    above,
    first_detail,
  })
}

pub fn Block.parent(self) -> u32? {
  if @boundary_size == 0 { none } else { @above }
}

// The blocks from a root down to this one.
pub spec fn Tree.lineage(self, index: u32) -> [Block] {
  decreases index

  block = @blocks.get(index) else return []
  if block.parent() is some(parent) and parent < index {
    @lineage(parent) + [block]
  } else {
    [block]
  }
}

pub fn Tree.boundary(self, block: Block) -> [u32] {
  @details[block.first_detail..][..block.boundary_size]
}

pub inline fn Tree.prefetch_boundary(self, block: Block) {
  @details.prefetch(block.first_detail)
  @details.prefetch(block.first_detail + lane_count - 1)
}

pub inline fn Tree.prefetch_pieces(self, block: Block) {
  @details.prefetch(block.first_detail + block.boundary_size)
}

pub inline fn Tree.piece(self, block: Block, index: Int) -> Piece {
  claim @stored_piece(block, index) == result

  at = block.first_detail + block.boundary_size + 2 * index
  Piece { start: @details[at], mask: @details[at + 1] }
}

// Visits each piece of a block's boundary, with how many of its nodes come before that piece.
pub inline fn Tree.each_piece(self, block: Block, visit: fn(Int, Piece)) {
  var index = 0, skipped = 0
  while skipped < block.boundary_size {
    piece = @piece(block, index)
    visit(skipped, piece)
    skipped += piece.mask.count_ones()
    index += 1
  }
}

// The pieces that `each_piece` visits.
pub spec fn Tree.pieces(self, block: Block) -> [Piece] { @pieces_from(block, 0, 0) }

pub spec fn Tree.pieces_from(self, block: Block, index: Int, skipped: Int) -> [Piece] {
  require index >= 0
  decreases max(@details.size - index, 0)

  if skipped >= block.boundary_size { return [] }
  piece = @stored_piece(block, index) else return []
  [piece] + @pieces_from(block, index + 1, skipped + piece.mask.count_ones())
}

pub spec fn Tree.stored_piece(self, block: Block, index: Int) -> Piece? {
  at = block.first_detail + block.boundary_size + 2 * index
  Piece { start: try @details.get(at), mask: try @details.get(at + 1) }
}

// Visits each node of a block's boundary, with its position there and in the parent's front.
pub inline fn Tree.each_position(self, block: Block, visit: fn(Int, Int)) {
  @each_piece(block, (skipped, piece) => {
    var rest = u64(piece.mask)
    for index in skipped..skipped + piece.mask.count_ones() {
      visit(index, Int(piece.start) + masks.first_set_bit(rest))
      rest = masks.clear_first_set_bit(rest)
    }
  })
}

// Returns where a position of its parent's front is in a block's boundary, if it's there.
pub fn Tree.position_below(self, position: Int, block: Block) -> Int? {
  var found: Int? = none
  @each_piece(block, (skipped, piece) => {
    lane = position - piece.start
    if 0 <= lane < lane_count and piece.mask & (u32(1) << lane) != 0 {
      found = skipped + (piece.mask & ((u32(1) << lane) - 1)).count_ones()
    }
  })

  found
}

// The node has to be in the block's front.
pub inline fn Tree.position_of(self, node: u32, block: Block) -> Int {
  var smaller = 0
  if block.boundary_size <= lane_count and block.first_detail <= @details.size - lane_count {
    nodes = load(@details, block.first_detail)
    var bits: u32 = 0
    for k in 0..lane_count {
      bits |= if nodes[k] < node { u32(1) << k } else { 0 }
    }

    smaller = (bits & ((u32(1) << block.boundary_size) - 1)).count_ones()
  } else {
    smaller = @boundary(block).partition_point(other => other < node)
  }

  smaller + max(Int(node) - block.first_member, 0)
}

pub fn Tree.node_at(self, position: Int, block: Block) -> u32 {
  if position < block.boundary_size {
    @boundary(block)[position]
  } else {
    block.member_at(position)
  }
}

pub fn Block.member_count(self) -> Size { @front_size - @boundary_size }

pub fn Block.member_at(self, position: Int) -> u32 {
  u32(position - @boundary_size + @first_member)
}

pub fn Block.member_position(self, member: u32) -> Int {
  Int(@boundary_size) + member - @first_member
}

pub fn Tree.arc_count(self) -> Size { @parts.list.sum(part => Int(part.slot_count)) / 2 }

// Returns the slot of the arc from a member to position 0. Its other arcs follow in order.
pub fn Block.row_start(self, position: Int, direction: Direction) -> Int {
  claim result == @row(position, direction)

  skipped = if direction is :up { 0 } else { @arc_count() }
  Int(@first_slot) + skipped + pair_count(position) - pair_count(@boundary_size)
}

pub spec fn Block.row(self, position: Int, direction: Direction) -> Int {
  opaque
  skipped = if direction is :up { 0 } else { pairs(@front_size) - pairs(@boundary_size) }
  @first_slot + skipped + pairs(position) - pairs(@boundary_size)
}

spec fn pairs(count: Int) -> Int { count * (count - 1) / 2 }

pub fn Block.arc_count(self) -> Int { pair_count(@front_size) - pair_count(@boundary_size) }

// A block whose boundary is one node has nothing to tell its parent.
pub fn Block.has_summary(self) -> Bool { @boundary_size >= 2 }

pub fn Block.summary_size(self) -> Int { Int(@boundary_size) * @boundary_size }

// Returns the number of pairs among `count` things, which is where row `count` of a triangle
// starts.
pub fn pair_count(count: Int) -> Int { count * (count - 1) / 2 }
