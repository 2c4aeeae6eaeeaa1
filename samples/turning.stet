// Large made-up maps with turns, and the textbook way to search one.

import cch { Edge, Weight }
import random
import cch/turns { Turn, TurnCost, TurnHierarchy, TurnWeighting }
import ./country { Country }
import ./graphs { Sample }
import ./reference { Road }

// An edge's id is its index in `roads`. A turn that has no cost is banned.
pub data TurnMap {
  node_count: Size,
  roads: List<Road>,
  listed: Map<Turn<Int>, Int?> = Map(),
  u_turns: Int? = none,
}

pub fn TurnMap.of_country(country: Country) -> TurnMap {
  var numbers = Map<Int, u32>()
  for number, node in country.nodes { numbers[node] = u32(number) }

  roads = country.edges.map(edge => Road {
    from: numbers[edge.from],
    to: numbers[edge.to],
    weight: Int(country.free_flow[edge.id]),
  })

  TurnMap { node_count: numbers.size, roads }
}

// A link's two roads have its own index, and that plus the number of links. They all weigh 1.
pub fn TurnMap.of_sample(sample: Sample) -> TurnMap {
  there = sample.links.map(((from, to)) => Road { from, to, weight: 1 })
  back = there.map(road => Road { ..road, from: road.to, to: road.from })
  TurnMap { node_count: sample.node_count, roads: there + back }
}

// Lists every turn at a share of the nodes that have three neighbors or more. One in twenty is
// banned, and the others cost up to 10,000.
pub fn TurnMap.list_turns(edit self, share: F64, edit rng: random.Rng) {
  (entries, exits) = (@roads_by(road => road.to), @roads_by(road => road.from))
  for node in 0..@node_count {
    neighbors = entries[node].map(id => @roads[id].from) + exits[node].map(id => @roads[id].to)
    if not rng.chance(share) or Set.of(neighbors).size < 3 { continue }
    for from in entries[node] {
      for to in exits[node] {
        @listed[Turn { from, to }] = if rng.chance(0.05) { none } else { rng.below(10_000) }
      }
    }
  }
}

fn TurnMap.roads_by(self, node_of: fn(Road) -> u32) -> List<List<Int>> {
  var ids = List.filled(@node_count, List<Int>())
  for id, road in @roads { ids[node_of(road)].push(id) }
  ids
}

pub fn TurnMap.nodes(self) -> List<Int> { List.filled_by(@node_count, node => node) }

pub fn TurnMap.edge(self, id: Int) -> Edge<Int, Int> {
  Edge { id, from: @roads[id].from, to: @roads[id].to }
}

pub fn TurnMap.weight(self, id: Int) -> Weight {
  if @roads[id].weight is some(weight) { :open(weight) } else { :closed }
}

pub fn turn_cost(cost: Int?) -> TurnCost {
  if cost is some(amount) { :allowed(amount) } else { :banned }
}

pub fn TurnMap.hierarchy(self) -> TurnHierarchy<Int, Int> {
  TurnHierarchy.new(@nodes(), List.filled_by(@roads.size, id => @edge(id)), @listed.keys())
}

pub fn TurnMap.weighting(self, hierarchy: TurnHierarchy<Int, Int>) -> TurnWeighting<Int, Int> {
  hierarchy.customize(
    edge => @weight(edge.id),
    turn => turn_cost(@listed[turn]),
    turn_cost(@u_turns),
  )
}

// The two roads have to meet.
pub fn TurnMap.cost_between(self, from: Int, to: Int) -> Int? {
  if @listed.get(Turn { from, to }) is some(cost) { return cost }
  is_u_turn = @roads[from].from != @roads[from].to and @roads[to].to == @roads[from].from
  if is_u_turn { @u_turns } else { 0 }
}

// Returns a graph without turns for a plain search. Its nodes are *states*: having driven each
// road, being about to depart from each node, and having arrived at each.
pub fn TurnMap.moves(self) -> List<Road> {
  exits = @roads_by(road => road.from)
  var moves = List<Road>()
  for id, road in @roads {
    moves.push(Road { from: @departure(road.from), to: u32(id), weight: road.weight })
    moves.push(Road { from: u32(id), to: @arrival(road.to), weight: 0 })
    for next in exits[road.to] {
      weight = (@cost_between(id, next) else continue) + (@roads[next].weight else continue)
      moves.push(Road { from: u32(id), to: u32(next), weight })
    }
  }

  moves
}

pub fn TurnMap.state_count(self) -> Size { @roads.size + 2 * @node_count }

pub fn TurnMap.departure(self, node: Int) -> u32 { u32(@roads.size + node) }

pub fn TurnMap.arrival(self, node: Int) -> u32 { u32(@roads.size + @node_count + node) }
