// An undirected graph in which a node or a link may stand for several of a finer graph's.

import ../engine/rows { Rows }

pub data Link { node: u32, weight: u32 }

pub data Mesh { links: Rows<Link>, weights: List<u32> }

pub fn Mesh.of(neighbors: Rows<u32>) -> Mesh {
  var links = Rows<Link>.new()
  for index in 0..neighbors.count() {
    for node in neighbors.row(index) { links.push(Link { node, weight: 1 }) }
    links.end_row()
  }

  Mesh { links, weights: List.filled(neighbors.count(), u32(1)) }
}

pub fn Mesh.node_count(self) -> Size { @weights.size }

pub fn Mesh.total_weight(self) -> Int { @weights.sum(weight => Int(weight)) }

// `merged_into` has the coarse node that each fine one is part of.
pub data Coarsening { mesh: Mesh, merged_into: List<u32> }

// A large mesh is shrunk in bigger steps, which is quicker and loses little.
const max_nodes_for_pairs = 1500

// Merges nodes along their heaviest links, into nodes of at most `max_weight`. It starts at the
// node `first`, and goes around.
pub fn Mesh.coarsen(self, max_weight: Int, first: Int) -> Coarsening {
  max_members = if @node_count() <= max_nodes_for_pairs { 2 } else { 5 }
  var merged_into = List.filled(@node_count(), unmerged)
  var groups = Rows<u32>.new()
  var weights = List<u32>()
  for turn in first..first + @node_count() {
    index = if turn < @node_count() { turn } else { turn - @node_count() }
    if merged_into[index] != unmerged { continue }
    var node = u32(index), weight: u32 = 0
    for member in 1..=max_members {
      merged_into[node] = u32(weights.size)
      groups.push(node)
      weight += @weights[node]
      if member == max_members { break }
      node = @best_partner(u32(index), merged_into, max_weight - weight)
        else @best_partner(node, merged_into, max_weight - weight)
        else break
    }

    groups.end_row()
    weights.push(weight)
  }

  Coarsening { mesh: Mesh { links: @merged_links(groups, merged_into), weights }, merged_into }
}

const unmerged = u32.max_value()

// Returns the free neighbor with the heaviest link for its own weight.
inline fn Mesh.best_partner(self, node: u32, merged_into: [u32], max_weight: Int) -> u32? {
  var best: u32 = 0, best_link = 0, best_weight = 1
  for link in @links.row(node) {
    weight = Int(@weights[link.node])
    is_better = (merged_into[link.node] == unmerged)
      & (weight <= max_weight)
      & (link.weight * best_weight > best_link * weight)
    best = if is_better { link.node } else { best }
    best_link = if is_better { Int(link.weight) } else { best_link }
    best_weight = if is_better { weight } else { best_weight }
  }

  if best_link == 0 { none } else { best }
}

fn Mesh.merged_links(self, groups: Rows<u32>, merged_into: [u32]) -> Rows<Link> {
  var links = Rows<Link>.new(), strengths = List.filled(groups.count(), u32(0))
  var neighbors = List.filled(groups.count() + 1, u32(0))
  for merged in 0..groups.count() {
    // Whether a neighbor is new is too hard to predict for a branch.
    var count = 0
    for member in groups.row(merged) {
      for link in @links.row(member) {
        neighbor = merged_into[link.node]
        neighbors[count] = neighbor
        is_outside = neighbor != merged
        count += Int(is_outside & (strengths[neighbor] == 0))
        strengths[neighbor] += u32(is_outside) * link.weight
      }
    }

    for neighbor in neighbors[..count] {
      links.push(Link { node: neighbor, weight: replace(edit strengths[neighbor], 0) })
    }

    links.end_row()
  }

  links
}
