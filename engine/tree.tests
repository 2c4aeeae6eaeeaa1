import random
import ./rows { neighbor_rows }

// Returns the arcs that contracting one node at a time makes, each with its smaller end first.
fn plain_arcs(edges: [(u32, u32)], order: [u32]) -> Set<(u32, u32)> {
  var arcs = Set.of(edges.filter(((a, b)) => a != b).map(((a, b)) => (min(a, b), max(a, b))))
  for rank, node in order {
    later = order[rank + 1..].filter(other => arcs.has((min(node, other), max(node, other))))
    for a in later {
      for b in later {
        if a < b { arcs.add((a, b)) }
      }
    }
  }

  arcs
}

fn Tree.arcs(self) -> List<(u32, u32)> {
  var arcs = List<(u32, u32)>()
  for block in @blocks {
    for lower in Int(block.boundary_size)..Int(block.front_size) {
      for upper in 0..lower { arcs.push((@node_at(upper, block), @node_at(lower, block))) }
    }
  }

  arcs
}

test "the blocks hold the arcs that plain contraction makes, and with no slack no others" (
  seed: u32,
) {
  var rng = random.new(seed)
  node_count = 1 + rng.below(20)
  edges =
    List.filled_by(rng.below(40), _ => (u32(rng.below(node_count)), u32(rng.below(node_count))))
  var order = List.filled_by(node_count, node => u32(node))
  rng.shuffle(edit order)

  slack = each(none, some(0), some(9))
  tree = Tree(neighbor_rows(node_count, edges), order, slack: slack)
  expected = plain_arcs(edges, order).map(((a, b)) => {
    (min(tree.numbers[a], tree.numbers[b]), max(tree.numbers[a], tree.numbers[b]))
  })

  expect Set.of(tree.arcs()).has_all(Set.of(expected))
  if slack is none { expect tree.arcs().sorted() == expected.sorted() }
}

test "a clique is one block" {
  tree = Tree(neighbor_rows(3, [(0, 1), (1, 2), (2, 0)]), [0, 1, 2])
  expect tree.blocks.size == 1 and tree.numbers == [2, 1, 0]
}
