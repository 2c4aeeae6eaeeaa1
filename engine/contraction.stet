// Contracts nodes in a given order, and groups them into blocks. It never lists the arcs, of which
// there can be quadratically many more.
//
// Nodes are known here by their *ranks*, which are their positions in that order.

import ./rows { Rows }

// A block takes in a child if that adds no more than this many arcs, or few for the child's size.
// They cost memory, but a query or a fit spends more on a small block than on a few arcs.
pub const usual_slack = 4

const no_rank = u32.max_value()

// What was known of a node once it had been contracted. It was then the top member of a block, and
// stays so unless it `is_merged` into the block of the lowest node in its boundary.
pub data Vertex {
  boundary_start: Size = 0,
  boundary_size: u32 = 0,
  member_count: u32 = 1,
  // The nodes and the blocks in its subtree.
  node_count: u32 = 1,
  block_count: u32 = 1,
  first_child: u32 = no_rank,
  next_sibling: u32 = no_rank,
  is_merged: Bool = false,
}

pub type Contraction { pub readonly vertexes: List<Vertex>, boundaries: List<u32> = [] }

// Returns the nodes above a vertex that it has arcs to, from the highest to the lowest.
pub fn Contraction.boundary(self, rank: Int) -> [u32] {
  @boundaries[@vertexes[rank].boundary_start..][..@vertexes[rank].boundary_size]
}

// With no `slack`, the blocks hold only the arcs that contraction makes.
pub fn Contraction.new(neighbors: Rows<u32>, order: [u32], slack: Int?) -> Contraction {
  ranks = ranks_of(order)
  var done = Contraction { vertexes: List.filled(order.size, Vertex {}) }
  var children = List<u32>(), above = List<u32>()
  for rank, node in order {
    if order.get(rank + 8) is some(later) { neighbors.prefetch(later) }
    done.list_children(rank, edit children)

    above.clear()
    for neighbor in neighbors.row(node) {
      if ranks[neighbor] > rank { above.push(ranks[neighbor]) }
    }

    done.find_boundary(rank, children, edit above)
    for child in children { done.adopt(rank, child, slack) }
    if done.boundary(rank).last() is some(parent) {
      done.vertexes[rank].next_sibling = replace(edit done.vertexes[parent].first_child, u32(rank))
    }
  }

  done
}

// Puts the child with the largest boundary first.
inline fn Contraction.list_children(self, rank: Int, edit children: List<u32>) {
  children.clear()
  var child = @vertexes[rank].first_child
  while child != no_rank {
    children.push(child)
    if @vertexes[child].boundary_size > @vertexes[children[0]].boundary_size {
      children.swap(0, children.size - 1)
    }

    child = @vertexes[child].next_sibling
  }
}

// A node's boundary is its own neighbors `above` it, and the rest of its children's boundaries.
inline fn Contraction.find_boundary(edit self, rank: Int, children: [u32], edit above: List<u32>) {
  var start = 0, size = 0
  for i, child in children {
    if i == 0 {
      (start, size) = (@vertexes[child].boundary_start, Int(@vertexes[child].boundary_size) - 1)
    } else {
      for other in @boundary(child)[..@vertexes[child].boundary_size - 1] { above.push(other) }
    }
  }

  // Within a separator, each node's boundary is just the start of the last one's.
  above.retain(other => not has_rank(@boundaries[start..][..size], other))
  if not above.is_empty() {
    above.sort_with((a, b) => a > b)
    above.dedup()
    var next = replace(edit start, @boundaries.size)
    end = next + size
    for other in above {
      while next < end and @boundaries[next] > other {
        @boundaries.push(@boundaries[next])
        next += 1
      }

      @boundaries.push(other)
    }

    for at in next..end { @boundaries.push(@boundaries[at]) }
  }

  (@vertexes[rank].boundary_start, @vertexes[rank].boundary_size) = (start, u32(size + above.size))
}

inline fn Contraction.adopt(edit self, rank: Int, child: u32, slack: Int?) {
  below = copy @vertexes[child]
  edit own = @vertexes[rank]
  width = Int(below.boundary_size)
  extra_arcs = below.member_count * (Int(own.member_count) + own.boundary_size - width)

  // A child with one node in its boundary has no summary, and so is cheap already.
  is_merged = extra_arcs
    <= if slack is some(arcs) and width >= 2 { arcs + width * width / 64 } else { 0 }
  own.node_count += below.node_count
  own.block_count += below.block_count - u32(is_merged)
  if is_merged { own.member_count += below.member_count }
  @vertexes[child].is_merged = is_merged
}

fn ranks_of(order: [u32]) -> List<u32> {
  var ranks = List.filled(order.size, u32(0))
  for rank, node in order { ranks[node] = u32(rank) }
  if not every node in 0..order.size { order[ranks[node]] == node } {
    panic("an order has every node once")
  }

  ranks
}

inline fn has_rank(boundary: [u32], rank: u32) -> Bool {
  boundary.get(boundary.partition_point(other => other > rank)) == rank
}
