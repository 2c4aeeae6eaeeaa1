import random
import ./cases { any_costs, any_graph, plain_costs }
import ./costs { impassable }
import ./rows { neighbor_rows }
import ./shape { Layout }
import ./streets { Streets }
import ./tree { Tree }

test "answers are exact as costs grow past what narrow ones can hold" (seed: u32) {
  var rng = random.new(seed)
  graph = any_graph(edit rng)
  shape = graph.shape
  var edge_costs = any_costs(edit rng, graph.ends.size)
  var metric = AnyMetric.new(shape, edge => edge_costs[shape.places.of(edge)])
  for _ in 0..3 {
    changes = any_costs(edit rng, min(edge_costs.size, rng.below(4)))
      .map(cost => { Change { place: u32(rng.below(edge_costs.size)), cost } })

    for change in changes { edge_costs[change.place] = change.cost }
    metric.change(shape, changes)
    expected = plain_costs(graph, edge_costs)
      .map(row => row.map(cost => if cost == impassable { none } else { some(cost) }))
    spots = graph.spots
    expect metric.table(shape, spots, spots) == expected
    from = rng.below(spots.size)
    expect spots.map(to => metric.distance(shape, spots[from], to)) == expected[from]
    expect spots.map(to => metric.path(shape, spots[from], to)?.distance) == expected[from]
  }
}

test "narrow arcs give exact distances that are too long for a narrow label" {
  // A path that's contracted in order has no shortcuts, so only a search ever adds up its edges.
  count = 12
  ends = List.filled_by(count - 1, i => (u32(i), u32(i + 1)))
  tree = Tree(neighbor_rows(count, ends), List.filled_by(count, i => u32(i)), slack: none)
  Layout { shape, spots, .. } = Layout(tree, Streets(count, ends, max_length: 1), count)
  metric = AnyMetric.new(shape, _ => 1 << 29)
  expect metric is :narrow(_)

  table = metric.table(shape, spots, spots)
  for from in 0..count {
    for to in 0..count {
      expected = if from <= to { some((to - from) << 29) } else { none }
      expect metric.distance(shape, spots[from], spots[to]) == expected
      expect metric.path(shape, spots[from], spots[to])?.distance == expected
      expect table[from][to] == expected
    }
  }
}
