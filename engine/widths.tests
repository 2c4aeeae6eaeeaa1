import random
import ./cases {
  Graph, any_costs, any_graph, barely_narrow_costs, graph_in_order, heaviest_narrow, plain_costs,
}
import ./costs { impassable }
import ./rows { neighbor_rows }
import ./shape { Layout }
import ./streets { Streets }
import ./table { Method }
import ./tree { Tree }

fn metric_of(shape: Shape, cost_of: fn(Int) -> Wide) -> AnyMetric {
  var draft = Draft(shape)
  for edge in 0..shape.places.count() { draft.add(edge, cost_of(edge)) }
  draft.fitted()
}

test "answers are exact as costs grow past what narrow ones can hold" (seed: u32) {
  var rng = random.new(seed)
  graph = any_graph(edit rng)
  shape = graph.shape
  var edge_costs = any_costs(edit rng, graph.ends.size)
  var metric = metric_of(shape, edge => edge_costs[shape.places.of(edge)])
  for _ in 0..3 {
    changes = any_costs(edit rng, min(edge_costs.size, rng.below(4)))
      .map(cost => { Change { place: u32(rng.below(edge_costs.size)), cost } })

    for change in changes { edge_costs[change.place] = change.cost }
    metric.change(shape, changes)
    expected = plain_costs(graph, edge_costs)
      .map(row => row.map(cost => if cost == impassable { none } else { some(cost) }))
    spots = graph.spots
    expect metric.table(shape, spots, spots) == expected
    from = rng.below(spots.size)
    expect spots.map(to => metric.distance(shape, spots[from], to)) == expected[from]
    expect spots.map(to => metric.path(shape, spots[from], to)?.distance) == expected[from]
  }
}

test "narrow arcs give exact distances that are too long for a narrow label" {
  // A path that's contracted in order has no shortcuts, so only a search ever adds up its edges.
  count = 12
  ends = List.filled_by(count - 1, i => (u32(i), u32(i + 1)))
  tree = Tree(neighbor_rows(count, ends), List.filled_by(count, i => u32(i)), slack: none)
  Layout { shape, spots, .. } = Layout(tree, Streets(count, ends, max_length: 1), count)
  metric = metric_of(shape, _ => 1 << 29)
  expect metric is :narrow(_)

  table = metric.table(shape, spots, spots)
  for from in 0..count {
    for to in 0..count {
      expected = if from <= to { some((to - from) << 29) } else { none }
      expect metric.distance(shape, spots[from], spots[to]) == expected
      expect metric.path(shape, spots[from], spots[to])?.distance == expected
      expect table[from][to] == expected
    }
  }
}

// Asks for each pair by itself, since one risky label sends a whole table to wide ones.
fn expect_exact(graph: Graph, metric: AnyMetric, sources: [Int]) {
  (shape, spots) = (graph.shape, graph.spots)
  plain = plain_costs(graph, List.filled_by(metric.edge_count(), place => metric.edge_cost(place)))
  for from in sources {
    for to, cost in plain[from] {
      expected = if cost == impassable { none } else { some(cost) }
      expect metric.distance(shape, spots[from], spots[to]) == expected
      expect metric.path(shape, spots[from], spots[to])?.distance == expected

      :narrow(narrow) = metric else continue
      for method in [Method.join, :sweep] {
        for targets in [[spots[to]].list(), [spots[to], spots[to]].list()] {
          table = distance_table<Narrow, Narrow>(
            shape,
            narrow,
            [spots[from]],
            targets,
            method,
          ) catch _ {
            continue
          }

          expect table[0][0] == expected
        }
      }
    }
  }
}

fn Graph.nodes(self) -> List<Int> { List.filled_by(@spots.size, node => node) }

test "answers are exact when the arcs are barely narrow" (seed: u32) {
  var rng = random.new(seed)
  graph = any_graph(edit rng)
  costs = barely_narrow_costs(edit rng, graph.shape)
  metric = metric_of(graph.shape, edge => costs[graph.shape.places.of(edge)])
  expect metric is :narrow(_)
  expect_exact(graph, metric, List.filled_by(3, _ => rng.below(graph.spots.size)))
}

test "a label may outgrow its width on the way up, on the way down or on both" {
  // The last node is the top of the hierarchy. One line of edges leads up to it, and one down.
  (ups, downs) = (each(0..5), each(0..5))
  top = u32(ups + downs)
  line = List.filled_by(ups, i => u32(i)) + [top] + List.filled_by(downs, i => top - 1 - u32(i))
  graph = graph_in_order(line.size, List.filled_by(line.size - 1, i => (line[i], line[i + 1])), 1)
  metric = metric_of(graph.shape, _ => heaviest_narrow)
  expect metric is :narrow(_)
  expect_exact(graph, metric, graph.nodes())
}

test "a street may outgrow its width at once, though each of its edges is narrow" {
  graph = graph_in_order(4, [(0, 1), (1, 2), (2, 3)], 64)
  var metric = metric_of(graph.shape, _ => 1)
  metric.change(graph.shape, List.filled_by(3, i => Change {
    place: u32(i),
    cost: heaviest_narrow,
  }))

  expect metric.distance(graph.shape, graph.spots[0], graph.spots[3]) == 3 * heaviest_narrow

  fresh = metric_of(graph.shape, _ => heaviest_narrow)
  expect fresh.distance(graph.shape, graph.spots[0], graph.spots[3]) == 3 * heaviest_narrow
}

test "a way round that's too long for a label still beats a longer way along the street" {
  // A two-way street leads from 0 to 6, and so does one edge. The way from 1 to 5 has four edges
  // along the street, and three by way of its ends. Closed edges keep the whole street narrow.
  open: List<(u32, u32)> = [(1, 2), (2, 3), (3, 4), (4, 5), (1, 0), (0, 6), (6, 5)]
  ends = open + [(0, 1), (5, 6), (5, 4), (4, 3), (3, 2), (2, 1)]
  graph = graph_in_order(7, ends, 64)
  metric =
    metric_of(graph.shape, edge => if edge < open.size { heaviest_narrow } else { impassable })
  expect metric is :narrow(_)
  expect metric.distance(graph.shape, graph.spots[1], graph.spots[5]) == 3 * heaviest_narrow
  expect_exact(graph, metric, graph.nodes())
}

test "the way to a street's end may be too long for a label, though the street is closed" {
  // A closed first edge keeps the heavy direction narrow, whatever the others add up to.
  graph = graph_in_order(4, [(0, 1), (1, 2), (2, 3), (3, 2), (2, 1), (1, 0)], 64)
  heavy: List<Wide> = [impassable, heaviest_narrow, heaviest_narrow]
  light: List<Wide> = [1, 1, 1]
  costs = each(heavy + light, light + heavy)
  metric = metric_of(graph.shape, edge => costs[edge])
  expect metric is :narrow(_)
  expect_exact(graph, metric, graph.nodes())
}
