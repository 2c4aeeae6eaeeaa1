import random
import ./cases { any_costs, any_graph, fit, plain_costs }

test "a path is a shortest one and repeats no node, whatever the order" (seed: u32) {
  var rng = random.new(seed)
  graph = any_graph(edit rng)
  shape = graph.shape
  metric = fit(shape, any_costs(edit rng, graph.ends.size))
  for from, row in plain_costs(graph, metric.edge_costs) {
    for to, cost in row {
      found = shortest_path<Wide, Wide>(shape, metric, graph.spots[from], graph.spots[to])
      expect (found is none) == (cost == impassable)
      path = found else continue
      places =
        path.spans.flat_map(span => List.filled_by(span.end - span.start, i => span.start + i))
      starts = places.map(place => graph.ends[place].0) + [u32(to)]
      expect starts == [u32(from)] + places.map(place => graph.ends[place].1)
      expect Set.of(starts).size == starts.size
      expect path.distance == cost and places.sum(place => Int(metric.edge_costs[place])) == cost
    }
  }
}

fn path_of(start: u32, end: u32, distance: Int) -> Path {
  Path { distance, spans: [Span { start, end }] }
}

test "the check rejects a closed edge and a wrong total" {
  costs: List<Wide> = [3, 4, impassable]
  expect adds_up(path_of(0, 2, distance: 7), costs)
  expect not adds_up(path_of(2, 3, distance: impassable), costs)
  expect not adds_up(path_of(0, 2, distance: each(6, 8)), costs)
}
