import random
import ./costs { Wide }
import ../samples/graphs
import ./tree { Block }
import ./cases { Graph, any_costs, any_graph, fit, graph_in_order, plain_costs }

test "a table of any proportions has the plain distances, whatever the order" (seed: u32) {
  var rng = random.new(seed)
  graph = any_graph(edit rng)
  shape = graph.shape
  metric = fit(shape, any_costs(edit rng, graph.ends.size))
  plain = plain_costs(graph, metric.edge_costs)
  sources = List.filled_by(rng.below(3 * lane_count), _ => u32(rng.below(plain.size)))
  targets = List.filled_by(rng.below(3 * lane_count), _ => u32(rng.below(plain.size)))
  expected = sources.map(from => {
    targets.map(to => if plain[from][to] == impassable { none } else { some(plain[from][to]) })
  })

  (froms, tos) = (sources.map(node => graph.spots[node]), targets.map(node => graph.spots[node]))
  for method in Method.all {
    expect distance_table<Wide, Wide>(shape, metric, froms, tos, method) == expected
  }
}

test "a table from an island to every node is swept" {
  grid = graphs.grid(20, 20)
  graph = graph_in_order(grid.node_count + 1, grid.links, 1)
  (shape, spots) = (graph.shape, graph.spots)
  metric = fit(shape, List<Wide>.filled(grid.links.size, 1))
  island = sorted_ends<Wide, Wide>(shape, metric, spots.last_items(1), :up)
  ends = sorted_ends<Wide, Wide>(shape, metric, spots, :down)
  expect is_sweep_cheaper(Plan(shape.tree, ends), island.chunks(lane_count).count())
}

// The blocks that a search from these ends passes, found one parent at a time.
fn blocks_above(tree: Tree, ends: [End<Wide>]) -> List<Block> {
  var indexes = Set<u32>()
  for end in ends {
    var next: u32? = end.spot.block
    while next is some(index) and indexes.put(index) { next = tree.blocks[index].parent() }
  }

  indexes.map(index => tree.blocks[index])
}

// Some ends from a range of the nodes, which is often a short one.
fn any_side(edit rng: random.Rng, graph: Graph, count: Size) -> List<End<Wide>> {
  first = rng.below(graph.spots.size)
  spread = if rng.chance(0.5) { 1 + rng.below(4) } else { 1 + rng.below(graph.spots.size) }
  spots = List.filled_by(count, _ => graph.spots[(first + rng.below(spread)) % graph.spots.size])
  metric = Metric.unfitted(List<Wide>.filled(graph.ends.size, 1))
  sorted_ends<Wide, Wide>(graph.shape, metric, spots, :up)
}

test "a table never takes the method that's far more work, wherever its nodes are" (seed: u32) {
  // The nodes after the grid's are islands.
  var rng = random.new(seed)
  grid = graphs.grid(1 + rng.below(30), 1 + rng.below(12))
  graph = graph_in_order(grid.node_count + rng.below(grid.node_count), grid.links, 1)
  tree = graph.shape.tree
  starts = any_side(edit rng, graph, 1 + rng.below(100))
  ends = any_side(edit rng, graph, starts.size + rng.below(400))

  batches = starts.chunks(lane_count).list()
  swept = batches.size * blocks_above(tree, ends).sum(block => block.arc_count())
  passed = ends.chunks(lane_count).list().flat_map(batch => blocks_above(tree, batch))
  climbed = passed.sum(block => block.arc_count())
  most_joined = batches.size * lane_count * passed.sum(block => Int(block.member_count()))

  // A join may follow more arcs than a sweep, since it shares them among more threads.
  if is_sweep_cheaper(Plan(tree, ends), batches.size) {
    expect swept <= climbed + most_joined
  } else {
    expect climbed <= 3 * swept
  }
}
