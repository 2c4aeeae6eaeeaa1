import random
import ./costs { Wide }
import ./cases { any_costs, any_graph, fit, plain_costs }

test "a table of any proportions has the plain distances, whatever the order" (seed: u32) {
  var rng = random.new(seed)
  graph = any_graph(edit rng)
  shape = graph.shape
  metric = fit(shape, any_costs(edit rng, graph.ends.size))
  plain = plain_costs(graph, metric.edge_costs)
  sources = List.filled_by(rng.below(3 * lane_count), _ => u32(rng.below(plain.size)))
  targets = List.filled_by(rng.below(3 * lane_count), _ => u32(rng.below(plain.size)))
  expected = sources.map(from => {
    targets.map(to => if plain[from][to] == impassable { none } else { some(plain[from][to]) })
  })

  (froms, tos) = (sources.map(node => graph.spots[node]), targets.map(node => graph.spots[node]))
  for method in Method.all {
    expect distance_table<Wide, Wide>(shape, metric, froms, tos, method) == expected
  }
}
