import random
import ./costs { impassable }
import ./cases { any_costs, any_graph, fit, plain_costs }

test "each target gets its cheapest start, however much the starts have cost" (seed: u32) {
  var rng = random.new(seed)
  graph = any_graph(edit rng)
  metric = fit(graph.shape, any_costs(edit rng, graph.ends.size))
  plain = plain_costs(graph, metric.edge_costs)
  junctions = List.filled_by(plain.size, node => node).filter(node => graph.spots[node].steps == 0)
  sources = List.filled_by(rng.below(6), _ => junctions[rng.below(junctions.size)])
  targets = List.filled_by(rng.below(6), _ => junctions[rng.below(junctions.size)])
  starts = sources.map(node => Start {
    spot: graph.spots[node],
    cost: i128(rng.below(3)) * Int.max_value() + rng.below(10),
  })

  found = nearest_starts(graph.shape.tree, metric, starts, targets.map(node => graph.spots[node]))
  for i, target in targets {
    offers = List<i128?>.filled_by(starts.size, start => {
      distance = plain[sources[start]][target]
      if distance == impassable { none } else { starts[start].cost + distance }
    })

    expect found[i]?.cost == offers.filter_map(cost => cost).min()
    if found[i] is some(nearest) { expect offers[nearest.start] == nearest.cost }
  }
}
