// Orders a small cell by always contracting a node with the fewest neighbors. That's much quicker
// than dissecting it further, and makes hardly more arcs, as it also counts the neighbors outside
// the cell.

import ../engine/rows { Rows }

pub const max_greedy_nodes = 192

// A set of the cell's nodes, followed by its neighbors outside. If there are too many of those,
// they share bits, which only makes the counts rough.
type Bits = [u64; 4]

const bit_count = 256

// Returns the nodes in the order in which to contract them.
pub simd fn greedy_order(nodes: [u32], neighbors: Rows<u32>) -> List<u32> {
  require nodes.size <= max_greedy_nodes

  var sets = neighbor_sets(nodes, neighbors)
  var heights = List.filled(nodes.size, u32(0))
  var scores = List.filled_by(nodes.size, i => score(sets[i], 0, i))
  List.filled_by(nodes.size, _ => {
    var best = u32.max_value()
    for each in scores { best = min(best, each) }
    chosen = Int(best % max_greedy_nodes)
    scores[chosen] = u32.max_value()

    joined = copy sets[chosen]
    for word in 0..max_greedy_nodes / 64 {
      var rest = joined[word]
      while rest != 0 {
        other = 64 * word + rest.trailing_zeros()
        rest &= rest - 1
        if other >= nodes.size { break }
        for k in 0..4 { sets[other][k] |= joined[k] }
        sets[other][word] &= ~bit(other)
        sets[other][chosen / 64] &= ~bit(chosen)
        heights[other] = max(heights[other], heights[chosen] + 1)
        scores[other] = score(sets[other], heights[other], other)
      }
    }

    nodes[chosen]
  })
}

// Lower goes first. Counting a node's height in the tree keeps that shallow.
inline fn score(set: Bits, height: u32, index: Int) -> u32 {
  degree = set[0].count_ones() + set[1].count_ones() + set[2].count_ones() + set[3].count_ones()
  u32((8 * degree + height) * max_greedy_nodes + index)
}

inline fn bit(index: Int) -> u64 { u64(1) << (index % 64) }

fn neighbor_sets(nodes: [u32], neighbors: Rows<u32>) -> List<Bits> {
  var indexes = Set<u32>()
  indexes.reserve(2 * nodes.size)
  indexes.extend(nodes)
  nodes.map(node => {
    var set: Bits = [0; 4]
    for neighbor in neighbors.row(node) {
      found = indexes.position(neighbor) else indexes.size
      if found == indexes.size { indexes.put(neighbor) }
      index = if found < bit_count {
        found
      } else {
        bit_count - 1 - found % (bit_count - max_greedy_nodes)
      }

      set[index / 64] |= bit(index)
    }

    set
  })
}
