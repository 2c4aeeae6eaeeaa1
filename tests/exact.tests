import random
import ../checks/answers { check_table }
import ../samples/maps { edge_weight }
import ./plain {
  any_map, any_stops, any_weight, check_pairs_from, check_round_or_refusal, distance_via,
  distances_from,
}

test "distances and routes agree with a plain search" (seed: u32) {
  var rng = random.new(seed)
  map = any_map(edit rng, max_side: 14)
  weighting = map.weighting(map.hierarchy())
  for _ in 0..3 {
    source = rng.below(map.node_count)
    check_pairs_from(:plain(weighting), map, source, distances_from(map, source))
  }
}

test "a route by way of stops agrees with a plain search" (seed: u32) {
  var rng = random.new(seed)
  map = any_map(edit rng, max_side: 8)
  weighting = map.weighting(map.hierarchy())
  for _ in 0..8 {
    stops = any_stops(map, edit rng)
    check_round_or_refusal(:plain(weighting), map, stops, distance_via(map, stops))
  }
}

test "a table agrees with a plain search" (seed: u32) {
  var rng = random.new(seed)
  map = any_map(edit rng, max_side: 12)
  weighting = map.weighting(map.hierarchy())
  sources = List.filled_by(rng.below(20), _ => rng.below(map.node_count))
  targets = List.filled_by(rng.below(30), _ => rng.below(map.node_count))
  rows = sources.map(source => distances_from(map, source))
  check_table(:plain(weighting), sources, targets, (row, column) => rows[row][targets[column]])
}

test "two weightings that are updated in turn each agree with a plain search" (seed: u32) {
  var rng = random.new(seed)
  first = any_map(edit rng, max_side: 12)
  var maps = [first, first], weightings = List.filled(2, first.weighting(first.hierarchy()))
  for _ in 0..min(8, first.roads.size) {
    own = rng.below(2)
    changes =
      List.filled_by(1 + rng.below(3), _ => (rng.below(first.roads.size), any_weight(edit rng, 4)))
    weightings[own].update(changes.map(((id, weight)) => (id, edge_weight(weight))))
    for (id, weight) in changes { maps[own].roads[id].weight = weight }

    source = first.roads[changes[0].0].from
    for i, map in maps {
      check_pairs_from(:plain(weightings[i]), map, source, distances_from(map, source))
    }
  }
}
