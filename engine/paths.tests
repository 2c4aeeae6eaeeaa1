import random
import ./cases { any_costs, any_shape, fit, plain_costs }

test "a path is a shortest one and repeats no node, whatever the order" (seed: u32) {
  var rng = random.new(seed)
  shape = any_shape(edit rng)
  metric = fit(shape, any_costs(edit rng, shape.edges.size))
  for from, row in plain_costs(shape, metric.edge_costs) {
    for to, cost in row {
      found = shortest_path(shape, metric, u32(from), u32(to))
      expect (found is none) == (cost == impassable)
      path = found else continue
      starts = path.edges.map(edge => shape.edges[edge].from) + [u32(to)]
      expect starts == [u32(from)] + path.edges.map(edge => shape.edges[edge].to)
      expect Set.of(starts).size == starts.size
      expect path.distance == cost and path.edges.sum(edge => Int(metric.edge_costs[edge])) == cost
    }
  }
}

test "the check rejects a gap, a closed edge, a wrong end and a wrong total" {
  legs = [Leg { from: 0, to: 1 }, Leg { from: 1, to: 2 }, Leg { from: 0, to: 2 }]
  costs: List<Wide> = [3, 4, impassable]
  expect is_walk(Path { distance: 7, edges: [0, 1] }, legs, costs, 0, 2)
  expect not is_walk(Path { distance: 4, edges: [1] }, legs, costs, 0, 2)
  expect not is_walk(Path { distance: impassable, edges: [2] }, legs, costs, 0, 2)
  expect not is_walk(Path { distance: 3, edges: [0] }, legs, costs, 0, 2)
  expect not is_walk(Path { distance: each(6, 8), edges: [0, 1] }, legs, costs, 0, 2)
}
