// Contracts nodes that have at most three neighbors, before any dissection.
//
// That never adds to the number of links, and never makes a separator larger: such a node has just
// one neighbor on one of a separator's sides, which can take its place. It disposes of trees and
// chains, and of most of a road network.

import ../engine/rows { Rows, neighbor_rows }

// `order` has the nodes that were contracted. `core` is the graph that's left, with its shortcuts,
// and `core_nodes` has the original number of each of its nodes.
pub data Peeling { order: List<u32>, core: Rows<u32>, core_nodes: List<u32> }

const max_degree = 3

pub fn peel(neighbors: Rows<u32>) -> Peeling {
  core_nodes = List.filled_by(neighbors.count(), node => u32(node))
  var peeling = Peeling { order: [], core: neighbors, core_nodes }
  loop {
    // Each round can make the hierarchy a level deeper, so it has to take a fair share. Otherwise a
    // ladder would be eaten from its ends, and a query would visit all of it.
    is_chosen = choose_apart(peeling.core)
    if 16 * is_chosen.count(each => each) <= is_chosen.size { return peeling }
    peeling.contract(is_chosen)
  }
}

// Chooses nodes with few neighbors, of which no two are linked. Those with the fewest go first.
fn choose_apart(neighbors: Rows<u32>) -> List<Bool> {
  var is_chosen = List.filled(neighbors.count(), false)
  for degree in 0..=max_degree {
    for node in 0..neighbors.count() {
      row = neighbors.row(node)
      if row.size == degree and not row.any(other => is_chosen[other]) { is_chosen[node] = true }
    }
  }

  is_chosen
}

fn Peeling.contract(edit self, is_chosen: [Bool]) {
  var numbers = List.filled(is_chosen.size, u32(0)), kept = List<u32>()
  for node, original in @core_nodes {
    if is_chosen[node] {
      @order.push(original)
    } else {
      numbers[node] = u32(kept.size)
      kept.push(original)
    }
  }

  var links = List<(u32, u32)>()
  for node in 0..is_chosen.size {
    row = @core.row(node)
    for i, neighbor in row {
      if is_chosen[node] {
        for other in row[..i] { links.push((numbers[other], numbers[neighbor])) }
      } else if neighbor < node and not is_chosen[neighbor] {
        links.push((numbers[node], numbers[neighbor]))
      }
    }
  }

  @core = neighbor_rows(kept.size, links)
  @core_nodes = kept
}
