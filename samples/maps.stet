// The map that tests and benchmarks hand to the package, with turns or without. It keeps the
// weights and costs that a weighting should have.

import cch { Edge, Hierarchy, Weight, Weighting }
import random
import cch/turns { Turn, TurnCost, TurnHierarchy, TurnWeighting }
import ./country { Country }
import ./graphs { Sample }
import ./reference { Road }

// An edge's id is its index in `roads`. A turn that has no cost is banned. A map without turns
// lists none, and its U-turns are free.
pub data RoadMap {
  node_count: Size,
  roads: List<Road>,
  listed: Map<Turn<Int>, Int?> = Map(),
  u_turns: Int?,
}

pub fn RoadMap.of_country(country: Country, u_turns: Int? = 0) -> RoadMap {
  var numbers = Map<Int, u32>()
  for number, node in country.nodes { numbers[node] = u32(number) }

  roads = country.edges.map(edge => Road {
    from: numbers[edge.from],
    to: numbers[edge.to],
    weight: Int(country.free_flow[edge.id]),
  })

  RoadMap { node_count: numbers.size, roads, u_turns }
}

// The roads are in the order of `edge_ends`, and all weigh 1.
pub fn RoadMap.of_sample(sample: Sample, u_turns: Int? = 0) -> RoadMap {
  roads = sample.edge_ends().map(((from, to)) => Road { from, to, weight: 1 })
  RoadMap { node_count: sample.node_count, roads, u_turns }
}

// Replaces each road by `count()` of it, which can make a link one-way or doubled. No turn may have
// been listed yet.
pub fn RoadMap.repeat_roads(edit self, count: fn() -> Size) {
  @roads = @roads.flat_map(road => List.filled(count(), road))
}

// Returns a weight or a cost that's often 0, or `limit` itself.
pub fn any_cost(edit rng: random.Rng, limit: Int, none_share: F64) -> Int? {
  if rng.chance(none_share) { return none }
  match rng.below(10) {
    0 => 0
    1 => limit
    else => rng.below(limit)
  }
}

// Lists every turn at a share of the nodes that have three neighbors or more. One in twenty is
// banned, and the others cost up to 10,000.
pub fn RoadMap.list_turns(edit self, share: F64, edit rng: random.Rng) {
  (entries, exits) = (@roads_by(road => road.to), @roads_by(road => road.from))
  for node in 0..@node_count {
    neighbors = entries[node].map(id => @roads[id].from) + exits[node].map(id => @roads[id].to)
    if not rng.chance(share) or Set.of(neighbors).size < 3 { continue }
    for from in entries[node] {
      for to in exits[node] {
        @listed[Turn { from, to }] = if rng.chance(0.05) { none } else { rng.below(10_000) }
      }
    }
  }
}

// Returns the ids of each node's roads.
pub fn RoadMap.roads_by(self, node_of: fn(Road) -> u32) -> List<List<Int>> {
  var ids = List.filled(@node_count, List<Int>())
  for id, road in @roads { ids[node_of(road)].push(id) }
  ids
}

pub fn RoadMap.nodes(self) -> List<Int> { List.filled_by(@node_count, node => node) }

pub fn RoadMap.edge(self, id: Int) -> Edge<Int, Int> {
  Edge { id, from: @roads[id].from, to: @roads[id].to }
}

pub fn RoadMap.edges(self) -> List<Edge<Int, Int>> { List.filled_by(@roads.size, id => @edge(id)) }

pub fn RoadMap.weight(self, id: Int) -> Weight { edge_weight(@roads[id].weight) }

pub fn edge_weight(weight: Int?) -> Weight {
  if weight is some(amount) { :open(amount) } else { :closed }
}

pub fn turn_cost(cost: Int?) -> TurnCost {
  if cost is some(amount) { :allowed(amount) } else { :banned }
}

pub fn RoadMap.hierarchy(self) -> Hierarchy<Int, Int> { Hierarchy.new(@nodes(), @edges()) }

pub fn RoadMap.weighting(self, hierarchy: Hierarchy<Int, Int>) -> Weighting<Int, Int> {
  hierarchy.customize(edge => @weight(edge.id))
}

pub fn RoadMap.turn_hierarchy(self) -> TurnHierarchy<Int, Int> {
  TurnHierarchy.new(@nodes(), @edges(), @listed.keys())
}

pub fn RoadMap.turn_weighting(self, hierarchy: TurnHierarchy<Int, Int>) -> TurnWeighting<Int, Int> {
  hierarchy.customize(
    edge => @weight(edge.id),
    turn => turn_cost(@listed[turn]),
    turn_cost(@u_turns),
  )
}

// The two roads have to meet.
pub fn RoadMap.cost_between(self, from: Int, to: Int) -> Int? {
  if @listed.get(Turn { from, to }) is some(cost) { return cost }
  is_u_turn = @roads[from].from != @roads[from].to and @roads[to].to == @roads[from].from
  if is_u_turn { @u_turns } else { 0 }
}

// Returns none unless the edges are the map's own, are open and make no banned turn. They have to
// be connected.
pub fn RoadMap.length(self, edges: [Edge<Int, Int>]) -> Int? {
  var total = 0
  for i, edge in edges {
    if edge != @edge(edge.id) { return none }
    if i > 0 { total += try @cost_between(edges[i - 1].id, edge.id) }
    total += try @roads[edge.id].weight
  }

  total
}

// Returns a graph without turns for a plain search. Its nodes are *states*: having driven each
// road, being about to depart from each node, and having arrived at each.
pub fn RoadMap.moves(self) -> List<Road> {
  exits = @roads_by(road => road.from)
  var moves = List<Road>()
  for id, road in @roads {
    moves.push(Road { from: @departure(road.from), to: u32(id), weight: road.weight })
    moves.push(Road { from: u32(id), to: @arrival(road.to), weight: 0 })
    for next in exits[road.to] {
      weight = (@cost_between(id, next) else continue) + (@roads[next].weight else continue)
      moves.push(Road { from: u32(id), to: u32(next), weight })
    }
  }

  moves
}

pub fn RoadMap.state_count(self) -> Size { @roads.size + 2 * @node_count }

pub fn RoadMap.departure(self, node: Int) -> u32 { u32(@roads.size + node) }

pub fn RoadMap.arrival(self, node: Int) -> u32 { u32(@roads.size + @node_count + node) }
