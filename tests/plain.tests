// A plain shortest-path search, written from the spec, and random graphs to try the package on.

import cch { Edge, Hierarchy, Route, Weight }
import random
import ../samples/graphs { Sample }

// Nodes and edges are numbered from 0, and `weights` has one for each edge.
pub data Case { node_count: Size, edges: List<Edge<Int, Int>>, weights: List<Weight> }

// A grid, a road network, a tree with a hub or a tangle, in which some links are one-way or
// doubled.
pub fn any_case(edit rng: random.Rng, max_side: Int) -> Case {
  (width, height) = (1 + rng.below(max_side), 1 + rng.below(max_side))
  count = width * height
  sample = match rng.below(4) {
    0 => graphs.grid(width, height)
    1 => graphs.roads(width, height)
    2 => graphs.with_hub(graphs.tree(count - 1), spacing: 1 + rng.below(3))
    else => graphs.tangle(count, rng.below(4 * count), edit rng)
  }

  any_case_of(sample, edit rng)
}

pub fn any_case_of(sample: Sample, edit rng: random.Rng) -> Case {
  count = sample.node_count
  var edges = List<Edge<Int, Int>>()
  for (a, b) in sample.links {
    for (from, to) in [(a, b), (b, a)] {
      for _ in 0..[1, 1, 1, 1, 1, 1, 0, 2][rng.below(8)] {
        edges.push(Edge { id: edges.size, from: Int(from), to: Int(to) })
      }
    }
  }

  // A low limit makes for ties and cycles of zero weight. The highest is the most that's allowed.
  limit = [1, 3, 1000, ((1 << 62) - 2) / count + 1][rng.below(4)]
  weights = List.filled_by(edges.size, _ => any_weight(edit rng, limit))
  Case { node_count: count, edges, weights }
}

pub fn any_weight(edit rng: random.Rng, limit: Int) -> Weight {
  if rng.chance(0.1) { :closed } else { :open(rng.below(limit)) }
}

pub fn Case.hierarchy(self) -> Hierarchy<Int, Int> {
  Hierarchy.new(List.filled_by(@node_count, node => node), @edges)
}

// Bellman and Ford's method: tries every edge until none of them helps.
pub fn Case.distances_from(self, source: Int) -> List<Int?> {
  var distances = List<Int?>.filled(@node_count, none), has_changed = true
  distances[source] = 0
  while replace(edit has_changed, false) {
    for edge in @edges {
      :open(weight) = @weights[edge.id] else continue
      offered = (distances[edge.from] else continue) + weight
      if distances[edge.to] is some(known) and known <= offered { continue }
      distances[edge.to] = offered
      has_changed = true
    }
  }

  distances
}

// Says whether a route is a run of the case's open edges that adds up and repeats no node.
pub fn Case.has_route(self, route: Route<Int, Int>, source: Int, target: Int) -> Bool {
  var visited: List<Int> = [source], total = 0
  for edge in route.edges {
    :open(weight) = @weights[edge.id] else return false
    if edge != @edges[edge.id] or visited.last() != edge.from or visited.has(edge.to) {
      return false
    }

    visited.push(edge.to)
    total += weight
  }

  visited.last() == target and total == route.distance
}

// Returns none unless the edges are the case's own, and open.
pub fn Case.length(self, edges: [Edge<Int, Int>]) -> Int? {
  var total = 0
  for edge in edges {
    :open(weight) = @weights[edge.id] else return none
    if edge != @edges[edge.id] { return none }
    total += weight
  }

  total
}

// Many of the stops are next to the one before, and some are the same. A few lists go round again
// and again, so that heavy weights overflow.
pub fn Case.any_stops(self, edit rng: random.Rng) -> List<Int> {
  var stops: List<Int> = [rng.below(@node_count)]
  for i in 0..rng.below(7) {
    near = @edges.filter(edge => edge.from == stops[i]).map(edge => edge.to) + [stops[i]]
    stops.push(if rng.chance(0.5) { near[rng.below(near.size)] } else { rng.below(@node_count) })
  }

  if rng.chance(0.1) { List.filled_by(60, i => stops[i % stops.size]) } else { stops }
}

pub fn Case.distance_via(self, stops: [Int]) -> i128? {
  var total: i128 = 0
  for i in 1..stops.size { total += try @distances_from(stops[i - 1])[stops[i]] }
  total
}
