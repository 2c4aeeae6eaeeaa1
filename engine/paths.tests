import random
import ./cases { any_costs, any_graph, fit, plain_costs }

test "a path is a shortest one and repeats no node, whatever the order" (seed: u32) {
  var rng = random.new(seed)
  graph = any_graph(edit rng)
  shape = graph.shape
  metric = fit(shape, any_costs(edit rng, graph.ends.size))
  for from, row in plain_costs(graph, metric.edge_costs) {
    for to, cost in row {
      found = shortest_path<Wide, Wide>(shape, metric, graph.spots[from], graph.spots[to])
      expect (found is none) == (cost == impassable)
      path = found else continue
      starts = path.edges.map(edge => graph.ends[edge].0) + [u32(to)]
      expect starts == [u32(from)] + path.edges.map(edge => graph.ends[edge].1)
      expect Set.of(starts).size == starts.size
      expect path.distance == cost
        and path.edges.sum(edge => Int(metric.edge_costs[shape.places.of(edge)])) == cost
    }
  }
}

test "the check rejects a closed edge and a wrong total" {
  costs: List<Wide> = [3, 4, impassable]
  expect adds_up([0, 1], costs, 7)
  expect not adds_up([2], costs, impassable)
  expect not adds_up([0, 1], costs, each(6, 8))
}
