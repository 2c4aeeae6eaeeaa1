import random
import ./costs { Wide }
import ../samples/graphs
import ./cases { any_costs, any_graph, fit, graph_in_order, plain_costs }

test "a table of any proportions has the plain distances, whatever the order" (seed: u32) {
  var rng = random.new(seed)
  graph = any_graph(edit rng)
  shape = graph.shape
  metric = fit(shape, any_costs(edit rng, graph.ends.size))
  plain = plain_costs(graph, metric.edge_costs)
  sources = List.filled_by(rng.below(3 * lane_count), _ => u32(rng.below(plain.size)))
  targets = List.filled_by(rng.below(3 * lane_count), _ => u32(rng.below(plain.size)))
  expected = sources.map(from => {
    targets.map(to => if plain[from][to] == impassable { none } else { some(plain[from][to]) })
  })

  (froms, tos) = (sources.map(node => graph.spots[node]), targets.map(node => graph.spots[node]))
  for method in Method.all {
    expect distance_table<Wide, Wide>(shape, metric, froms, tos, method) == expected
  }
}

test "a table from an island to every node is swept" {
  grid = graphs.grid(20, 20)
  graph = graph_in_order(grid.node_count + 1, grid.links, 1)
  (shape, spots) = (graph.shape, graph.spots)
  metric = fit(shape, List<Wide>.filled(grid.links.size, 1))
  island = sorted_ends<Wide, Wide>(shape, metric, spots.last_items(1), :up)
  ends = sorted_ends<Wide, Wide>(shape, metric, spots, :down)
  expect is_sweep_cheaper(shape.tree, island.chunks(lane_count).list(), ends)
}
