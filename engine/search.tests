import random
import ./cases {
  any_costs, any_graph, fit, graph_in_order, heaviest_narrow, narrow_fit, plain_costs,
}
import ./costs { Narrow }

test "the searches meet at the plain distance, whatever the order" (seed: u32) {
  var rng = random.new(seed)
  graph = any_graph(edit rng)
  shape = graph.shape
  metric = fit(shape, any_costs(edit rng, graph.ends.size))
  for from, row in plain_costs(graph, metric.edge_costs) {
    for to, cost in row {
      meeting = meet<Wide, Wide>(shape, metric, graph.spots[from], graph.spots[to])
      expect meeting?.distance == if cost == impassable { none } else { some(cost) }
    }
  }
}

test "a short way along a street needs no wide labels, however large the others are" {
  // The street from 0 to 3 is free, and two heavy edges follow it. The closed edges put all the
  // junctions in one block, so the search can't stop before it has followed those.
  graph = graph_in_order(6, [(0, 1), (1, 2), (2, 3), (3, 4), (4, 5), (0, 3), (0, 4), (0, 5)], 64)
  weights: List<Wide> = [
    0,
    0,
    0,
    heaviest_narrow,
    heaviest_narrow,
    impassable,
    impassable,
    impassable,
  ]
  var costs = copy weights
  for edge, weight in weights { costs[graph.shape.places.of(edge)] = weight }
  metric = narrow_fit(graph.shape, costs) else panic("the costs are narrow")
  meeting = meet<Narrow, Narrow>(graph.shape, metric, graph.spots[1], graph.spots[2])
    else panic("there's a way")
  expect meeting.distance == 0 and has_risky(meeting.forward.labels)
}
