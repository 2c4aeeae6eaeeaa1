import random
import ./cases { any_costs, any_graph, fit }

test "repairs give just what a fresh fit does, whenever they give up" (seed: u32) {
  var rng = random.new(seed)
  shape = any_graph(edit rng).shape
  var edge_costs = any_costs(edit rng, shape.places.count())
  var metric = fit(shape, edge_costs)
  for budget in [Int.max_value(), Int.max_value(), Int.max_value(), 0, 30, usual_budget(shape)] {
    costs = any_costs(edit rng, min(edge_costs.size, 1 + rng.below(12)))
    places = costs.map(_ => u32(rng.below(edge_costs.size)))
    for i, place in places {
      (edge_costs[place], metric.edge_costs[place]) = (costs[i], costs[i])
    }

    expect repair(edit metric, shape, places, budget)
    expect metric == fit(shape, edge_costs)
  }
}
