import random
import ./cases {
  any_costs, any_graph, barely_narrow_costs, fit, graph_in_order, heaviest_narrow, narrow_fit,
}
import ./costs { Wide, impassable, narrowed }

test "repairs give just what a fresh fit does, whenever they give up" (seed: u32) {
  var rng = random.new(seed)
  shape = any_graph(edit rng).shape
  var edge_costs = any_costs(edit rng, shape.places.count())
  var metric = fit(shape, edge_costs)
  for budget in [Int.max_value(), Int.max_value(), Int.max_value(), 0, 30, usual_budget(shape)] {
    costs = any_costs(edit rng, min(edge_costs.size, 1 + rng.below(12)))
    places = costs.map(_ => u32(rng.below(edge_costs.size)))
    for i, place in places {
      (edge_costs[place], metric.edge_costs[place]) = (costs[i], costs[i])
    }

    expect repair(edit metric, shape, places, budget)
    expect metric == fit(shape, edge_costs)
  }
}

test "a narrow repair is refused just when a fresh fit is" (seed: u32) {
  var rng = random.new(seed)
  shape = any_graph(edit rng).shape
  edge_costs = barely_narrow_costs(edit rng, shape)
  before = narrow_fit(shape, edge_costs) else panic("the costs are narrow")
  for _ in 0..min(edge_costs.size, 8) {
    var metric = copy before, changed = copy edge_costs
    first = rng.below(changed.size)
    places = List.filled_by(1 + rng.below(3), i => u32((first + i) % changed.size))
    for place in places {
      changed[place] = [0, heaviest_narrow, impassable][rng.below(3)]
      metric.edge_costs[place] = narrowed(changed[place]) else panic("a cost is narrow")
    }

    is_exact = repair(edit metric, shape, places, Int.max_value())
    expect narrow_fit(shape, changed) == if is_exact { some(metric) } else { none }
  }
}

// No answer depends on this, since a risky run that an arc takes makes that arc risky too. But the
// rest of the engine is simpler for knowing that every run's cost is exact.
test "a risky run is refused even if its arc has a cheaper way" {
  shape = graph_in_order(3, [(0, 1), (1, 2), (0, 2)], 64).shape
  street = [shape.places.of(0), shape.places.of(1)]
  var edge_costs = List<Wide>.filled(3, 1)
  var metric = narrow_fit(shape, edge_costs) else panic("the costs are narrow")
  for place in street {
    (edge_costs[place], metric.edge_costs[place]) = (heaviest_narrow, heaviest_narrow)
  }

  expect narrow_fit(shape, edge_costs) is none
  expect not repair(edit metric, shape, street, Int.max_value())
}
