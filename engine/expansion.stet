// Expands a graph with turns into one without, on which the rest of the engine works as usual.
//
// The expanded graph has *points* and *links*. Each edge is a link from its own start point to its
// own end point, and each turn is a link from the end of one edge to the start of the next. A node
// has one point that trips depart from and another where they arrive. No path passes through
// either, so none can use them to avoid a turn.

import ./rows { Rows }

// The first links are the edges, in order. Next come the listed turns, in order, then the unlisted
// U-turns, and then the links that are always free.
pub data Expansion {
  edge_count: Size,
  point_count: Size,
  links: List<(u32, u32)>,
  first_free_link: Size,
}

// `ends` has each edge's nodes, and `turns` has distinct pairs of edges that meet.
pub fn Expansion.new(node_count: Size, ends: [(u32, u32)], turns: [(u32, u32)]) -> Expansion {
  var expansion = Expansion {
    edge_count: ends.size,
    point_count: 2 * (ends.size + node_count),
    links: List.filled_by(ends.size, edge => (start_of(edge), end_of(edge))),
    first_free_link: 0,
  }

  var has_listed_turn = List.filled(node_count, false)
  for (first, second) in turns {
    expansion.links.push((end_of(first), start_of(second)))
    has_listed_turn[ends[first].1] = true
  }

  exits =
    Rows<u32>.grouped(node_count, List.filled_by(ends.size, edge => (ends[edge].0, u32(edge))))
  listed = Rows<u32>.grouped(ends.size, turns)
  var free = List<(u32, u32)>()
  for edge, (from, to) in ends {
    free.push((expansion.departure(from), start_of(edge)))
    free.push((end_of(edge), expansion.arrival(to)))
    for next in exits.row(to) {
      if listed.row(edge).has(next) { continue }
      if ends[next].1 != from or from == to {
        free.push((end_of(edge), start_of(next)))
      } else if has_listed_turn[from] {
        // Going out and back can only pay if it avoids a listed turn. Any other turn that it avoids
        // is free, or is a U-turn of the same cost.
        expansion.links.push((end_of(edge), start_of(next)))
      }
    }
  }

  expansion.first_free_link = expansion.links.size
  expansion.links.append(free)
  expansion
}

fn start_of(edge: Int) -> u32 { u32(2 * edge) }

fn end_of(edge: Int) -> u32 { u32(2 * edge + 1) }

pub fn Expansion.departure(self, node: Int) -> u32 { u32(2 * (@edge_count + node)) }

pub fn Expansion.arrival(self, node: Int) -> u32 { u32(2 * (@edge_count + node) + 1) }
