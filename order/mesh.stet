// An undirected graph in which a node or a link may stand for several of a finer graph's.

import ../engine/rows { Rows }

pub data Link { node: u32, weight: u32 }

pub data Mesh { links: Rows<Link>, weights: List<u32> }

pub fn Mesh.of(neighbors: Rows<u32>) -> Mesh {
  var links = Rows<Link>.new()
  for index in 0..neighbors.count() {
    for node in neighbors.row(index) { links.push(Link { node, weight: 1 }) }
    links.end_row()
  }

  Mesh { links, weights: List.filled(neighbors.count(), u32(1)) }
}

pub fn Mesh.node_count(self) -> Size { @weights.size }
