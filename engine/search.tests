import random
import ./cases { any_costs, any_shape, fit, plain_costs }

test "the searches meet at the plain distance, whatever the order" (seed: u32) {
  var rng = random.new(seed)
  shape = any_shape(edit rng)
  metric = fit(shape, any_costs(edit rng, shape.edges.size))
  for from, row in plain_costs(shape, metric.edge_costs) {
    for to, cost in row {
      meeting = meet(shape.tree, metric, u32(from), u32(to))
      expect meeting?.distance == if cost == impassable { none } else { some(cost) }
    }
  }
}
