// Random small graphs for the engine's tests, each contracted in a random order.

import random
import ./costs { Narrow, Wide, impassable, narrowed }
import ./fit { Metric }
import ./rows { neighbor_rows }
import ./shape { Layout, Shape, Spot }
import ./streets { Streets }
import ./tree { Tree }

// Returns a number of nodes, and the ends of some edges. The graph may have loops, parallel edges,
// chains, rings and several components.
pub fn any_ends(edit rng: random.Rng) -> (Int, List<(u32, u32)>) {
  hubs = 1 + rng.below(if rng.chance(0.2) { 48 } else { 14 })
  var node_count = hubs
  var ends = List.filled_by(rng.below(5 * hubs), _ => (u32(rng.below(hubs)), u32(rng.below(hubs))))
  for _ in 0..rng.below(4) {
    bends = List.filled_by(rng.below(6), i => u32(node_count + i))
    node_count += bends.size
    nodes = if bends.size > 0 and rng.chance(0.2) {
      bends + [bends[0]]
    } else {
      [u32(rng.below(hubs))].list() + bends + [u32(rng.below(hubs))]
    }

    is_two_way = rng.chance(0.6)
    for i in 1..nodes.size {
      ends.push((nodes[i - 1], nodes[i]))
      if is_two_way { ends.push((nodes[i], nodes[i - 1])) }
    }
  }

  rng.shuffle(edit ends)
  (node_count, ends)
}

// `ends` has the nodes at the ends of the edge in each place.
pub data Graph { shape: Shape, spots: List<Spot>, ends: List<(u32, u32)> }

pub fn any_graph(edit rng: random.Rng) -> Graph {
  (node_count, ends) = any_ends(edit rng)
  streets = Streets(node_count, ends, max_length: u8([1, 3, 64][rng.below(3)]))
  var order = List.filled_by(streets.junctions.size, node => u32(node))
  rng.shuffle(edit order)
  neighbors = neighbor_rows(order.size, streets.list.map(street => (street.from, street.to)))
  tree = Tree(neighbors, order, part_work: [0, 500, 30_000][rng.below(3)], slack: 4 * rng.below(4))
  Layout { shape, spots, edges } = Layout(tree, streets, node_count)
  Graph { shape, spots, ends: edges.map(edge => ends[edge]) }
}

// Contracts the junctions in the order of their nodes, and adds no arcs to merge blocks. Streets of
// one edge make every node a junction.
pub fn graph_in_order(node_count: Size, ends: [(u32, u32)], max_length: u8) -> Graph {
  streets = Streets(node_count, ends, max_length)
  order = List.filled_by(streets.junctions.size, node => u32(node))
  neighbors = neighbor_rows(order.size, streets.list.map(street => (street.from, street.to)))
  Layout { shape, spots, edges } = Layout(Tree(neighbors, order, slack: none), streets, node_count)
  Graph { shape, spots, ends: edges.map(edge => ends[edge]) }
}

// Returns a junction's number in the tree, or none for a bend.
pub fn Graph.number(self, node: Int) -> u32? {
  spot = @spots[node]
  if spot.steps == 0 { @shape.tree.blocks[spot.block].member_at(spot.index) } else { none }
}

// Some of these have mostly ties and zeros, and some have hardly any. Some are near the limit of
// narrow costs.
pub fn any_costs(edit rng: random.Rng, count: Size) -> List<Wide> {
  limit = [1, 2, 5, 1000, 1 << 28, 1 << 29, 1 << 30, 1 << 50][rng.below(8)]
  List<Wide>.filled_by(count, _ => if rng.chance(0.15) { impassable } else { rng.below(limit) })
}

// The largest narrow cost that isn't risky. Two of these can be added, and three can't.
pub const heaviest_narrow = (1 << 30) - 2

// Returns costs, by place, that have been raised for as long as the arcs stayed narrow. Costs that
// are drawn blindly either make an arc wide, or leave the labels of a search far from the limit.
pub fn barely_narrow_costs(edit rng: random.Rng, shape: Shape) -> List<Wide> {
  var costs = List<Wide>.filled(shape.places.count(), impassable)
  for _ in 0..min(2 * costs.size, 60) {
    cost =
      [0, 1, 1 << 29, heaviest_narrow, heaviest_narrow, rng.below(heaviest_narrow)][rng.below(6)]
    place = rng.below(costs.size)
    before = replace(edit costs[place], cost)
    if narrow_fit(shape, costs) is none { costs[place] = before }
  }

  costs
}

pub fn narrow_fit(shape: Shape, edge_costs: [Wide]) -> Metric<Narrow>? {
  var metric =
    Metric.unfitted(edge_costs.map(cost => narrowed(cost) else panic("a cost is narrow")))
  if metric.fit(shape) { metric } else { none }
}

pub fn fit(shape: Shape, edge_costs: [Wide]) -> Metric<Wide> {
  var metric = Metric.unfitted(edge_costs.list())
  _ = metric.fit(shape)
  metric
}

// Returns the cost of the cheapest path between each two nodes, by Floyd and Warshall's method.
// `edge_costs` is by place. A path may only pass through bends, and the junctions from `highest`
// down.
pub fn plain_costs(graph: Graph, edge_costs: [Wide], highest: Int = 0) -> List<List<Int>> {
  count = graph.spots.size
  var costs = List.filled(count, List.filled(count, impassable))
  for node in 0..count { costs[node][node] = 0 }
  for place, (from, to) in graph.ends { costs[from][to] = min(costs[from][to], edge_costs[place]) }

  for via in 0..count {
    if graph.number(via) is some(number) and number < highest { continue }
    for from in 0..count {
      for to in 0..count {
        costs[from][to] = min(costs[from][to], costs[from][via] + costs[via][to])
      }
    }
  }

  costs
}
