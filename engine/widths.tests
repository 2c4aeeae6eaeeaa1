import random
import ./cases { any_costs, any_shape, plain_costs }
import ./costs { impassable }

test "answers are exact as costs grow past what narrow ones can hold" (seed: u32) {
  var rng = random.new(seed)
  shape = any_shape(edit rng)
  var edge_costs = any_costs(edit rng, shape.edges.size)
  var metric = AnyMetric.new(shape, edge => edge_costs[edge])
  for _ in 0..3 {
    changes = any_costs(edit rng, min(edge_costs.size, rng.below(4)))
      .map(cost => { Change { edge: u32(rng.below(edge_costs.size)), cost } })

    for change in changes { edge_costs[change.edge] = change.cost }
    metric.change(shape, changes)
    expected = plain_costs(shape, edge_costs)
      .map(row => row.map(cost => if cost == impassable { none } else { some(cost) }))
    nodes = List.filled_by(expected.size, node => u32(node))
    expect metric.table(shape, nodes, nodes) == expected
    from = nodes[rng.below(nodes.size)]
    expect nodes.map(to => metric.distance(shape, from, to)) == expected[from]
    expect nodes.map(to => metric.path(shape, from, to)?.distance) == expected[from]
  }
}
