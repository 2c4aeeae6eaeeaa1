import random
import ../checks/answers { check_table }
import ../samples/graphs
import ../samples/maps { edge_weight, turn_cost }
import ./plain {
  any_map, any_map_of, any_stops, any_weight, check_pairs_from, check_round_or_refusal,
}
import ./plain_turns {
  any_turn_cost, any_weighting, distance_via, distances_from, prepare_any_turns,
}

test "with turns, distances and routes agree with a plain search" (seed: u32) {
  var rng = random.new(seed), map = any_map(edit rng, max_side: 8)
  hierarchy = prepare_any_turns(edit map, edit rng)
  weighting = any_weighting(edit map, hierarchy, edit rng)
  for _ in 0..4 {
    source = rng.below(map.node_count)
    check_pairs_from(:with_turns(weighting), map, source, distances_from(map, source))
  }
}

test "with turns, a route by way of stops agrees with a plain search" (seed: u32) {
  var rng = random.new(seed), map = any_map(edit rng, max_side: 6)
  hierarchy = prepare_any_turns(edit map, edit rng)
  weighting = any_weighting(edit map, hierarchy, edit rng)
  for _ in 0..8 {
    stops = any_stops(map, edit rng)
    check_round_or_refusal(:with_turns(weighting), map, stops, distance_via(map, stops))
  }
}

test "with turns, so does a round that calls at depots with many links" (seed: u32) {
  var rng = random.new(seed)
  (customers, depots) = (rng.between(3, 20), rng.between(1, 2))
  links_each = (40 * depots).ceil_div(customers)
  var sample = graphs.depots(customers, depots, links_each, (_, _) => rng.below(depots))
  sample.links.append(graphs.tangle(sample.node_count, rng.below(10), edit rng).links)
  var map = any_map_of(sample, edit rng)
  hierarchy = prepare_any_turns(edit map, edit rng)
  weighting = any_weighting(edit map, hierarchy, edit rng)
  for _ in 0..4 {
    stops = List.filled_by(5, _ => {
      if rng.chance(0.5) { rng.below(customers) } else { customers + rng.below(depots) }
    })

    check_round_or_refusal(:with_turns(weighting), map, stops, distance_via(map, stops))
  }
}

// A graph this small allows weights that are heavy enough to overflow.
test "with turns, so does a round of many laps on a tiny graph" (seed: u32) {
  var rng = random.new(seed), map = any_map(edit rng, max_side: 2)
  hierarchy = prepare_any_turns(edit map, edit rng)
  for _ in 0..4 {
    weighting = any_weighting(edit map, hierarchy, edit rng)
    lap = any_stops(map, edit rng)
    stops = List.filled_by(200, i => lap[i % lap.size])
    check_round_or_refusal(:with_turns(weighting), map, stops, distance_via(map, stops))
  }
}

test "with turns, a table agrees with a plain search" (seed: u32) {
  var rng = random.new(seed), map = any_map(edit rng, max_side: 7)
  hierarchy = prepare_any_turns(edit map, edit rng)
  weighting = any_weighting(edit map, hierarchy, edit rng)
  sources = List.filled_by(rng.below(20), _ => rng.below(map.node_count))
  targets = List.filled_by(rng.below(30), _ => rng.below(map.node_count))
  rows = sources.map(source => distances_from(map, source))
  check_table(:with_turns(weighting), sources, targets, (row, column) => rows[row][targets[column]])
}

test "with turns, two weightings that are updated each agree with a plain search" (seed: u32) {
  var rng = random.new(seed), first = any_map(edit rng, max_side: 6)
  hierarchy = prepare_any_turns(edit first, edit rng)
  var weightings = List.filled(2, any_weighting(edit first, hierarchy, edit rng))
  var maps = [first, first]
  (roads, listed) = (first.roads[..], first.listed.keys())
  if listed.is_empty() { return }
  for _ in 0..8 {
    own = rng.below(2)
    weights = List.filled_by(rng.below(3), _ => (rng.below(roads.size), any_weight(edit rng, 4)))
    costs = List.filled_by(1 + rng.below(3), _ => {
      (listed[rng.below(listed.size)], any_turn_cost(edit rng, 4))
    })

    weightings[own].update(
      weights.map(((id, weight)) => (id, edge_weight(weight))),
      costs.map(((turn, cost)) => (turn, turn_cost(cost))),
    )
    for (id, weight) in weights { maps[own].roads[id].weight = weight }
    for (turn, cost) in costs { maps[own].listed[turn] = cost }

    source = roads[costs[0].0.from].from
    for i, map in maps {
      check_pairs_from(:with_turns(weightings[i]), map, source, distances_from(map, source))
    }
  }
}
