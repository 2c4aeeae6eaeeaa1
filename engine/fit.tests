import random
import ./cases { any_costs, any_shape, plain_costs }

test "each arc costs as much as the cheapest path below its ends" (seed: u32) {
  var rng = random.new(seed)
  shape = any_shape(edit rng)
  metric = fit(shape, any_costs(edit rng, shape.edges.size))
  tree = shape.tree
  for node, block in tree.block_of {
    lower = u32(node)
    expected = plain_costs(shape, metric.edge_costs, highest: node + 1)
    for position in 0..tree.position_of(lower, block) {
      upper = tree.node_at(position, block)
      expect metric.arc_costs[tree.slot(lower, upper)] == expected[lower][upper]
      expect metric.arc_costs[tree.slot(upper, lower)] == expected[upper][lower]
    }
  }
}
