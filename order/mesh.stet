// An undirected graph in which a node or a link may stand for several of a finer graph's.

import ../engine/rows { Rows }

pub data Link { node: u32, weight: u32 }

pub data Mesh { links: Rows<Link>, weights: List<u32> }

pub fn Mesh.of(neighbors: Rows<u32>) -> Mesh {
  var links = Rows<Link>.new()
  for index in 0..neighbors.count() {
    for node in neighbors.row(index) { links.push(Link { node, weight: 1 }) }
    links.end_row()
  }

  Mesh { links, weights: List.filled(neighbors.count(), u32(1)) }
}

pub fn Mesh.node_count(self) -> Size { @weights.size }

pub fn Mesh.total_weight(self) -> Int { @weights.sum(weight => Int(weight)) }

// `merged_into` has the coarse node that each fine one is part of.
pub data Coarsening { mesh: Mesh, merged_into: List<u32> }

// Merges nodes in pairs along their heaviest links, into nodes of at most `max_weight`.
pub fn Mesh.coarsen(self, max_weight: Int) -> Coarsening {
  var merged_into = List.filled(@node_count(), unmerged), pairs = List<(u32, u32)>()
  for index in 0..@node_count() {
    if merged_into[index] != unmerged { continue }
    node = u32(index)
    partner = @best_partner(node, merged_into, max_weight)
    merged_into[node] = u32(pairs.size)
    merged_into[partner] = u32(pairs.size)
    pairs.push((node, partner))
  }

  var mesh = Mesh { links: Rows<Link>.new(), weights: [] }
  var strengths = List.filled(pairs.size, u32(0)), neighbors = List<u32>()
  for merged, (node, partner) in pairs {
    members = [node, partner]
    var weight: u32 = 0
    for member in members[..if node == partner { 1 } else { 2 }] {
      weight += @weights[member]
      for link in @links.row(member) {
        neighbor = merged_into[link.node]
        if neighbor == merged { continue }
        if strengths[neighbor] == 0 { neighbors.push(neighbor) }
        strengths[neighbor] += link.weight
      }
    }

    for neighbor in neighbors {
      mesh.links.push(Link { node: neighbor, weight: replace(edit strengths[neighbor], 0) })
    }

    neighbors.clear()
    mesh.links.end_row()
    mesh.weights.push(weight)
  }

  Coarsening { mesh, merged_into }
}

const unmerged = u32.max_value()

// Returns the free neighbor with the heaviest link for its own weight, or else the node itself.
fn Mesh.best_partner(self, node: u32, merged_into: [u32], max_weight: Int) -> u32 {
  var best = Link { node, weight: 0 }
  for link in @links.row(node) {
    weight = Int(@weights[link.node])
    if merged_into[link.node] != unmerged or weight + @weights[node] > max_weight { continue }
    if Int(link.weight) * @weights[best.node] > best.weight * weight { best = link }
  }

  best.node
}
