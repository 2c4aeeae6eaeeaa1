import random
import ./cases { any_costs, any_shape, fit, plain_costs }
import ./costs { Wide }
import ./rows { neighbor_rows }
import ./tree { Tree }

fn Metric.cost(self, tree: Tree, from: u32, to: u32) -> C {
  @costs(tree.blocks[tree.block_of[max(from, to)]])[tree.slot(from, to)]
}

test "each arc costs as much as the cheapest path below its ends" (seed: u32) {
  var rng = random.new(seed)
  shape = any_shape(edit rng)
  metric = fit(shape, any_costs(edit rng, shape.edges.size))
  tree = shape.tree
  for node, index in tree.block_of {
    block = tree.blocks[index]
    lower = u32(node)
    expected = plain_costs(shape, metric.edge_costs, highest: node + 1)
    for position in 0..tree.position_of(lower, block) {
      upper = tree.node_at(position, block)
      expect metric.cost(tree, lower, upper) == expected[lower][upper]
      expect metric.cost(tree, upper, lower) == expected[upper][lower]
    }
  }
}

test "changes give just what a fresh fit does" (seed: u32) {
  var rng = random.new(seed)
  shape = any_shape(edit rng)
  var edge_costs = any_costs(edit rng, shape.edges.size)
  var metric = fit(shape, edge_costs)
  for _ in 0..6 {
    changes = any_costs(edit rng, min(edge_costs.size, 1 + rng.below(6)))
      .map(cost => { Change { edge: u32(rng.below(edge_costs.size)), cost } })

    for change in changes { edge_costs[change.edge] = change.cost }
    expect metric.change(shape, changes)
    expect metric == fit(shape, edge_costs)
  }
}

test "a tall tree is fitted, in one part or in many" {
  // A ring that's contracted in order is a tower of blocks.
  count = 192
  ends = List.filled_by(count, i => (u32(i), u32((i + 1) % count)))
  order = List.filled_by(count, i => u32(i))
  shape = Shape(Tree(neighbor_rows(count, ends), order, part_work: each(0, 1_000_000)), ends)
  expect fit(shape, List<Wide>.filled(count, 1)).cost(shape.tree, 0, 1) == count - 1
}
