import random
import ./cases { any_costs, any_graph, fit }

test "repairs give just what a fresh fit does, whenever they give up" (seed: u32) {
  var rng = random.new(seed)
  shape = any_graph(edit rng).shape
  var edge_costs = any_costs(edit rng, shape.places.count())
  var metric = fit(shape, edge_costs)
  for budget in [Int.max_value(), Int.max_value(), Int.max_value(), 0, 30, usual_budget(shape)] {
    changes = any_costs(edit rng, min(edge_costs.size, 1 + rng.below(12)))
      .map(cost => { Change { place: u32(rng.below(edge_costs.size)), cost } })

    for change in changes { edge_costs[change.place] = change.cost }
    expect repair(edit metric, shape, changes, budget)
    expect metric == fit(shape, edge_costs)
  }
}
