import random
import ./cases { any_costs, any_graph, fit, plain_costs }

test "the searches meet at the plain distance, whatever the order" (seed: u32) {
  var rng = random.new(seed)
  graph = any_graph(edit rng)
  shape = graph.shape
  metric = fit(shape, any_costs(edit rng, graph.ends.size))
  for from, row in plain_costs(graph, metric.edge_costs) {
    for to, cost in row {
      meeting = meet<Wide, Wide>(shape, metric, graph.spots[from], graph.spots[to])
      expect meeting?.distance == if cost == impassable { none } else { some(cost) }
    }
  }
}
