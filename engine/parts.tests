import random
import ./cases { any_graph }
import ./rows { neighbor_rows }
import ./tree { Tree }

test "a block is in its parent's part, or in a lower one that hangs from it" (seed: u32) {
  var rng = random.new(seed)
  tree = any_graph(edit rng).shape.tree
  for block in tree.blocks {
    part = tree.parts.list[block.part]
    above = tree.blocks[block.parent() else continue].part
    expect above == block.part
      or (part.parent == above and above < block.part < tree.parts.list[above].subtree_end)
  }
}

test "the leaves of a hub, and nodes with no edges, are shared out among parts of a fair size" {
  count = 5000
  links = List.filled_by(each(0, count), leaf => (u32(leaf), u32(count - 1)))
  tree = Tree(neighbor_rows(count, links), List.filled_by(count, i => u32(i)), part_work: 10_000)
  expect 40 < tree.parts.list.size < 80
}
