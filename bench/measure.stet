// Times each stage on one graph, and checks the answers against the graph library's Dijkstra.

import cch { Hierarchy, Weight, Weighting }
import graph { Network }
import random
import ../checks/answers { check_answer }
import ../samples/graphs { Sample }
import ../samples/maps { RoadMap }
import ./timing { timed }

const query_count = 1000

// Returns the number of arcs in the hierarchy.
pub fn measure(sample: Sample) -> ignorable Int {
  edges = RoadMap.of_sample(sample).edges()
  nodes = List.filled_by(sample.node_count, node => node)
  var rng = random.new(7), weights = edges.map(_ => any_weight(edit rng))
  sources = List.filled_by(query_count, _ => rng.below(nodes.size))
  targets = List.filled_by(query_count, _ => rng.below(nodes.size))

  hierarchy = timed("prepare", 1, () => Hierarchy.new(nodes, edges))
  Console.print("{nodes.size} nodes, {edges.size} edges, {hierarchy.arc_count()} arcs")
  var weighting = timed("customize", 1, () => hierarchy.customize(edge => :open(weights[edge.id])))
  distances = timed("distance", query_count, () => {
    List.filled_by(query_count, i => weighting.distance(sources[i], targets[i]))
  })

  lengths = timed("route", query_count, () => {
    List.filled_by(query_count, i => weighting.route(sources[i], targets[i])?.distance)
  })

  for i in 0..query_count {
    check_answer("route", [sources[i], targets[i]], lengths[i], distances[i])
  }

  table =
    timed("table of {query_count} by {query_count}", 1, () => weighting.table(sources, targets))
  for i in 0..query_count {
    check_answer("table", [sources[i], targets[i]], table[i][i], distances[i])
  }

  row = timed("table of 1 by every node", 1, () => weighting.table(sources[..1], nodes))[0]
  for i, target in targets {
    check_answer("table", [sources[0], target], row[target], table[0][i])
  }

  check(weighting, weights, sources[..5], targets)
  for (size, count) in [(1, 50), (100, 3), (10_000, 1)] {
    timed("update of {size.with_noun("edge", "edges")}", count, () => {
      for _ in 0..count { change_some(size, edit weighting, edit weights, edit rng) }
    })
  }

  check(weighting, weights, sources[..5], targets)
  hierarchy.arc_count()
}

fn change_some(
  count: Size,
  edit weighting: Weighting<Int, Int>,
  edit weights: [u32],
  edit rng: random.Rng,
) {
  edges = List.filled_by(min(count, weights.size), _ => rng.below(weights.size))
  for edge in edges { weights[edge] = any_weight(edit rng) }
  weighting.update(edges.map(edge => (edge, Weight.open(weights[edge]))))
}

fn any_weight(edit rng: random.Rng) -> u32 { u32(rng.between(10, 1000)) }

fn check(weighting: Weighting<Int, Int>, weights: [u32], sources: [Int], targets: [Int]) {
  ends = weighting.hierarchy.edges().map(edge => (edge.from, edge.to))
  network = Network.from_edges(weighting.hierarchy.node_count(), ends) else panic("a sample fits")
  trees = timed("Dijkstra to every node", sources.size, () => {
    // allow(slow-guard): the check loops over a list of one source.
    sources.map(source => network.shortest_paths([source], weights))
  })

  for i, source in sources {
    for target in targets {
      found = weighting.distance(source, target)
      check_answer("distance", [source, target], found, trees[i].cost(target))
    }
  }
}
