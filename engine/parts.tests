import random
import ./cases { any_graph }
import ./rows { neighbor_rows }
import ./tree { Tree }

test "a block is in its parent's part, or in a lower one that hangs from it" (seed: u32) {
  var rng = random.new(seed)
  tree = any_graph(edit rng).shape.tree
  for block in tree.blocks {
    part = tree.parts.list[block.part]
    above = tree.blocks[block.parent() else continue].part
    expect above == block.part
      or (part.parent == above and above < block.part < tree.parts.list[above].subtree_end)
  }
}

test "the leaves of a hub, and nodes with no edges, are shared out among parts of a fair size" {
  count = 5000
  links = List.filled_by(each(0, count), leaf => (u32(leaf), u32(count - 1)))
  tree = Tree(neighbor_rows(count, links), List.filled_by(count, i => u32(i)), part_work: 10_000)
  expect 40 < tree.parts.list.size < 80
}

// Contracts the customers, which each have links to `width` depots in a row, and then the depots.
fn depot_tree(depots: Size, customers: Size, width: Size) -> Tree {
  links = List.filled_by(customers * width, i => (u32(i / width), u32(customers + i % depots)))
  count = customers + depots
  Tree(neighbor_rows(count, links), List.filled_by(count, i => u32(i)), part_work: 10_000)
}

// How many costs a fit keeps until it ends, for its parts to hand to each other.
fn summary_total(tree: Tree) -> Int {
  tree.blocks.sum(block => {
    is_top = block.parent() is some(above) and tree.blocks[above].part != block.part
    if is_top and block.has_summary() { block.summary_size() } else { 0 }
  })
}

test "customers that share many depots don't each keep a square of them" {
  expect summary_total(depot_tree(depots: 50, customers: 400, width: 50)) < 10 * 50 * 50
}

test "a fit's summaries are in proportion to the arcs, on any graph" (seed: u32) {
  var rng = random.new(seed)
  depots = 1 + rng.below(40)
  for tree in [
    any_graph(edit rng).shape.tree,
    depot_tree(depots, rng.below(300), 1 + rng.below(depots)),
  ] {
    expect summary_total(tree) <= 8 * tree.arc_count()
  }
}

test "blocks with more slots than 32 bits can count don't all stay with their parent" {
  // Contracting a hub first joins its own nodes to each other, and to all the common ones.
  (hubs, own, common) = (8, 6000, 60_000)
  count = hubs + hubs * own + common
  var links = List<(u32, u32)>()
  for hub in 0..hubs {
    for i in 0..own { links.push((u32(hub), u32(hubs + hub * own + i))) }
    for node in count - common..count { links.push((u32(hub), u32(node))) }
  }

  tree = Tree(neighbor_rows(count, links), List.filled_by(count, i => u32(i)))
  expect tree.blocks[1..].sum(block => block.arc_count()) > 1 << 31 and tree.parts.list.size > 1
}
