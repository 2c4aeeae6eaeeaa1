import random
import ./cases { any_costs, any_shape, plain_costs }
import ./rows { neighbor_rows }

test "each arc costs as much as the cheapest path below its ends" (seed: u32) {
  var rng = random.new(seed)
  shape = any_shape(edit rng)
  metric = fit(shape, any_costs(edit rng, shape.edges.size))
  tree = shape.tree
  for node, block in tree.block_of {
    lower = u32(node)
    expected = plain_costs(shape, metric.edge_costs, highest: node + 1)
    for position in 0..tree.position_of(lower, block) {
      upper = tree.node_at(position, block)
      expect metric.arc_costs[tree.slot(lower, upper)] == expected[lower][upper]
      expect metric.arc_costs[tree.slot(upper, lower)] == expected[upper][lower]
    }
  }
}

test "dividing the work into jobs doesn't change the result" (seed: u32) {
  var rng = random.new(seed)
  shape = any_shape(edit rng)
  edge_costs = any_costs(edit rng, shape.edges.size)
  expect fit(shape, edge_costs, job_size: rng.below(40)) == fit(shape, edge_costs)
}

test "a tree that's taller than jobs may be deep is fitted" {
  // A ring that's contracted in order is a tower of blocks.
  count = 3 * max_job_depth
  ends = List.filled_by(count, i => (u32(i), u32((i + 1) % count)))
  shape = Shape(Tree(neighbor_rows(count, ends), List.filled_by(count, i => u32(i))), ends)
  metric = fit(shape, List<Cost>.filled(count, 1), job_size: 0)
  expect metric.arc_costs[shape.tree.slot(0, 1)] == count - 1
}
