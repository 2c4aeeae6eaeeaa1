import random
import ./cases { any_costs, any_shape, fit, plain_costs }

test "a table of any proportions has the plain distances, whatever the order" (seed: u32) {
  var rng = random.new(seed)
  shape = any_shape(edit rng)
  metric = fit(shape, any_costs(edit rng, shape.edges.size))
  plain = plain_costs(shape, metric.edge_costs)
  sources = List.filled_by(rng.below(3 * lane_count), _ => u32(rng.below(plain.size)))
  targets = List.filled_by(rng.below(3 * lane_count), _ => u32(rng.below(plain.size)))
  expected = sources.map(from => {
    targets.map(to => if plain[from][to] == impassable { none } else { some(plain[from][to]) })
  })

  expect distance_table(shape.tree, metric, sources, targets) == expected
}
