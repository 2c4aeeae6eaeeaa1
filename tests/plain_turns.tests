// A plain search that obeys turns, written from the rules alone, and random turns to try it on.

import cch { Edge, Route }
import random
import cch/turns { Turn, TurnCost, TurnWeighting, prepare_each_way }
import ../samples/rounds { next_due }
import ./plain { Case, any_case, any_weight }

// `listed` may have a turn twice.
pub data TurnCase {
  graph: Case,
  listed: List<Turn<Int>>,
  costs: Map<Turn<Int>, TurnCost> = Map(),
  u_turns: TurnCost = :banned,
}

pub fn any_turn_case(edit rng: random.Rng, max_side: Int) -> TurnCase {
  with_any_turns(any_case(edit rng, max_side), edit rng)
}

// It lists none of the graph's turns, a few, many or all.
pub fn with_any_turns(take graph: Case, edit rng: random.Rng) -> TurnCase {
  share = [0.0, 0.03, 0.1, 0.3, 0.6, 1.0][rng.below(6)]
  var listed = List<Turn<Int>>()
  for first in graph.edges {
    for second in graph.edges {
      if first.to == second.from and rng.chance(share) {
        listed.grow_by(1 + Int(rng.chance(0.1)), Turn { from: first.id, to: second.id })
      }
    }
  }

  rng.shuffle(edit listed)
  TurnCase { graph, listed }
}

pub fn any_cost(edit rng: random.Rng, limit: Int) -> TurnCost {
  if rng.chance(0.4) { :banned } else { :allowed(rng.below(limit)) }
}

// Gives the case new weights and costs, and returns a weighting that has them.
pub fn TurnCase.weigh(edit self, edit rng: random.Rng) -> TurnWeighting<Int, Int> {
  hierarchy =
    prepare_each_way(List.filled_by(@graph.node_count, node => node), @graph.edges, @listed)

  // A low limit makes for ties and cycles that cost nothing.
  limit = [1, 3, 1000, 1 << 29, hierarchy.max_weight() + 1][rng.below(5)]
  @graph.weights = @graph.edges.map(_ => any_weight(edit rng, limit))
  @costs = Map.of(@listed, turn => (turn, any_cost(edit rng, limit)))
  @u_turns = any_cost(edit rng, limit)
  hierarchy.customize(edge => @graph.weights[edge.id], turn => @costs[turn], @u_turns)
}

// Returns none if the turn is banned.
fn TurnCase.cost_between(self, first: Edge<Int, Int>, second: Edge<Int, Int>) -> Int? {
  is_u_turn = first.from != first.to and (second.from, second.to) == (first.to, first.from)
  unlisted: TurnCost = if is_u_turn { @u_turns } else { :allowed(0) }
  cost = @costs.get(Turn { from: first.id, to: second.id }) else unlisted
  if cost is :allowed(amount) { amount } else { none }
}

// Bellman and Ford's method, for the cheapest way that ends with each edge.
pub fn TurnCase.distances_from(self, source: Int) -> List<Int?> {
  entries = List.filled_by(@graph.node_count, node => @graph.edges.filter(edge => edge.to == node))
  var lengths = List<Int?>.filled(@graph.edges.size, none), has_changed = true
  while replace(edit has_changed, false) {
    for edge in @graph.edges {
      :open(weight) = @graph.weights[edge.id] else continue
      var offers = entries[edge.from].filter_map(before => {
        (try lengths[before.id]) + (try @cost_between(before, edge)) + weight
      })

      if edge.from == source { offers.push(weight) }
      if lengths[edge.id] != offers.min() { (lengths[edge.id], has_changed) = (offers.min(), true) }
    }
  }

  var distances = entries.map(edges => edges.filter_map(edge => lengths[edge.id]).min())
  distances[source] = 0
  distances
}

// The same method, for the cheapest way that ends with each edge and has each stop due next.
pub fn TurnCase.distance_via(self, stops: [Int]) -> i128? {
  edges = @graph.edges
  exits = List.filled_by(@graph.node_count, node => edges.filter(edge => edge.from == node))
  start = Progress { last_edge: none, due: next_due(stops, 0, stops[0]) }
  var lengths = Map<Progress, i128>(), waiting = Deque<Progress>()
  lengths[start] = 0
  waiting.push_back(start)
  while waiting.pop_front() is some(state) {
    for edge in exits[if state.last_edge is some(id) { edges[id].to } else { stops[0] }] {
      :open(weight) = @graph.weights[edge.id] else continue
      var offered = lengths[state] + weight
      if state.last_edge is some(id) { offered += @cost_between(edges[id], edge) else continue }
      next = Progress { last_edge: edge.id, due: next_due(stops, state.due, edge.to) }
      if lengths.get(next) is some(known) and known <= offered { continue }
      lengths[next] = offered
      waiting.push_back(next)
    }
  }

  lengths.filter((state, _) => state.due == stops.size).values().min()
}

data Progress { last_edge: Int?, due: Int }

// Returns none unless the edges are the case's own, are open and make no banned turn.
pub fn TurnCase.length(self, edges: [Edge<Int, Int>]) -> Int? {
  var total = try @graph.length(edges)
  for i in 1..edges.size { total += try @cost_between(edges[i - 1], edges[i]) }
  total
}

// Says whether a route can be driven and adds up, and never uses an edge twice, returns to its
// source or goes on from its target.
pub fn TurnCase.has_route(self, route: Route<Int, Int>, source: Int, target: Int) -> Bool {
  var at = source, total = 0
  for i, edge in route.edges {
    :open(weight) = @graph.weights[edge.id] else return false
    if edge != @graph.edges[edge.id] or edge.from != at { return false }
    if route.edges[..i].has(edge) or edge.to == source or edge.from == target { return false }
    if i > 0 {
      total += @cost_between(route.edges[i - 1], edge) else return false
    }

    (at, total) = (edge.to, total + weight)
  }

  at == target and total == route.distance
}
