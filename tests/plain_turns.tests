// A plain search that obeys turns, written from the rules alone, and random turns to try it on.

import random
import cch/turns { Turn, TurnHierarchy, TurnWeighting, prepare_each_way }
import ../samples/maps { RoadMap }
import ../samples/rounds { next_due }
import ./plain { any_weight }

// Lists none of the map's turns, a few, many or all, and some of those twice. A test runs once with
// a hierarchy, and once with a search.
pub fn prepare_any_turns(edit map: RoadMap, edit rng: random.Rng) -> TurnHierarchy<Int, Int> {
  share = [0.0, 0.03, 0.1, 0.3, 0.6, 1.0][rng.below(6)]
  var turns = List<Turn<Int>>()
  for from, first in map.roads {
    for to, second in map.roads {
      if first.to == second.from and rng.chance(share) {
        turns.grow_by(1 + Int(rng.chance(0.1)), Turn { from, to })
      }
    }
  }

  rng.shuffle(edit turns)
  for turn in turns { map.listed[turn] = none }
  prepare_each_way(map.nodes(), map.edges(), turns)
}

pub fn any_turn_cost(edit rng: random.Rng, limit: Int) -> Int? {
  if rng.chance(0.4) { none } else { rng.below(limit) }
}

// Gives the map new weights and costs, and returns a weighting that has them.
pub fn any_weighting(
  edit map: RoadMap,
  hierarchy: TurnHierarchy<Int, Int>,
  edit rng: random.Rng,
) -> TurnWeighting<Int, Int> {
  // A low limit makes for ties and cycles that cost nothing.
  limit = [1, 3, 1000, 1 << 29, hierarchy.max_weight() + 1][rng.below(5)]
  for edit road in map.roads { road.weight = any_weight(edit rng, limit) }
  for turn in map.listed.keys() { map.listed[turn] = any_turn_cost(edit rng, limit) }
  map.u_turns = any_turn_cost(edit rng, limit)
  map.turn_weighting(hierarchy)
}

// Bellman and Ford's method, for the cheapest way that ends with each road.
pub fn distances_from(map: RoadMap, source: Int) -> List<Int?> {
  entries = map.roads_by(road => road.to)
  var lengths = List<Int?>.filled(map.roads.size, none), has_changed = true
  while replace(edit has_changed, false) {
    for id, road in map.roads {
      weight = road.weight else continue
      var offers = entries[road.from].filter_map(before => {
        (try lengths[before]) + (try map.cost_between(before, id)) + weight
      })

      if road.from == source { offers.push(weight) }
      if lengths[id] != offers.min() { (lengths[id], has_changed) = (offers.min(), true) }
    }
  }

  var distances = entries.map(ids => ids.filter_map(id => lengths[id]).min())
  distances[source] = 0
  distances
}

// The same method, for the cheapest way that ends with each road and has each stop due next.
pub fn distance_via(map: RoadMap, stops: [Int]) -> i128? {
  exits = map.roads_by(road => road.from)
  start = Progress { last_road: none, due: next_due(stops, 0, stops[0]) }
  var lengths = Map<Progress, i128>(), waiting = Deque<Progress>()
  lengths[start] = 0
  waiting.push_back(start)
  while waiting.pop_front() is some(state) {
    for id in exits[
      if state.last_road is some(last) { Int(map.roads[last].to) } else { stops[0] }
    ] {
      road = map.roads[id]
      var offered = lengths[state] + (road.weight else continue)
      if state.last_road is some(last) { offered += map.cost_between(last, id) else continue }
      next = Progress { last_road: id, due: next_due(stops, state.due, road.to) }
      if lengths.get(next) is some(known) and known <= offered { continue }
      lengths[next] = offered
      waiting.push_back(next)
    }
  }

  lengths.filter((state, _) => state.due == stops.size).values().min()
}

data Progress { last_road: Int?, due: Int }
