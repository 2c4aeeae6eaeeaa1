import random
import ./cases { any_costs, any_graph, plain_costs }
import ./costs { impassable }

test "answers are exact as costs grow past what narrow ones can hold" (seed: u32) {
  var rng = random.new(seed)
  graph = any_graph(edit rng)
  shape = graph.shape
  var edge_costs = any_costs(edit rng, graph.ends.size)
  var metric = AnyMetric.new(shape, edge => edge_costs[shape.places.of(edge)])
  for _ in 0..3 {
    changes = any_costs(edit rng, min(edge_costs.size, rng.below(4)))
      .map(cost => { Change { place: u32(rng.below(edge_costs.size)), cost } })

    for change in changes { edge_costs[change.place] = change.cost }
    metric.change(shape, changes)
    expected = plain_costs(graph, edge_costs)
      .map(row => row.map(cost => if cost == impassable { none } else { some(cost) }))
    spots = graph.spots
    expect metric.table(shape, spots, spots) == expected
    from = rng.below(spots.size)
    expect spots.map(to => metric.distance(shape, spots[from], to)) == expected[from]
    expect spots.map(to => metric.path(shape, spots[from], to)?.distance) == expected[from]
  }
}
