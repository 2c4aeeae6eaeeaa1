// Meshes for the tests of separators, and the rules that every split has to keep.

import random
import ../engine/rows { neighbor_rows }
import ./mesh { Mesh }
import ./split { Side, Split }

// A random tree with some more links.
pub fn any_connected_mesh(edit rng: random.Rng, max_nodes: Int) -> Mesh {
  count = 1 + rng.below(max_nodes)
  tree = List.filled_by(count - 1, i => (u32(i + 1), u32(rng.below(i + 1))))
  more = List.filled_by(rng.below(3 * count), _ => (u32(rng.below(count)), u32(rng.below(count))))
  Mesh.of(neighbor_rows(count, tree + more))
}

pub fn is_sound(split: Split, mesh: Mesh) -> Bool {
  nodes = List.filled_by(mesh.node_count(), node => u32(node))
  separates = nodes.all(node => {
    split.sides[node] is not :left
      or mesh.links.row(node).all(link => split.sides[link.node] is not :right)
  })

  is_balanced =
    [Side.left, :right].all(side => 5 * split.sides.count(each => each == side) <= 4 * nodes.size)
  separates
    and is_balanced
    and split.separator.sorted() == nodes.filter(node => split.sides[node] is :separator)
}
