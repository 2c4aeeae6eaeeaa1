// A plain shortest-path search, written from the spec, and random maps to try the package on.

import random
import ../checks/answers { AnyWeighting, check_pair, check_round, check_too_long }
import ../samples/graphs { Sample }
import ../samples/maps { RoadMap }

// A grid, a road network, a tree with a hub or a tangle, in which some links are one-way or
// doubled.
pub fn any_map(edit rng: random.Rng, max_side: Int) -> RoadMap {
  (width, height) = (1 + rng.below(max_side), 1 + rng.below(max_side))
  count = width * height
  sample = match rng.below(4) {
    0 => graphs.grid(width, height)
    1 => graphs.roads(width, height)
    2 => graphs.with_hub(graphs.tree(count - 1), spacing: 1 + rng.below(3))
    else => graphs.tangle(count, rng.below(4 * count), edit rng)
  }

  any_map_of(sample, edit rng)
}

pub fn any_map_of(sample: Sample, edit rng: random.Rng) -> RoadMap {
  var map = RoadMap.of_sample(sample)
  map.repeat_roads(() => [1, 1, 1, 1, 1, 1, 0, 2][rng.below(8)])

  // A low limit makes for ties and cycles of zero weight. The highest is the most that's allowed.
  limit = [1, 3, 1000, ((1 << 62) - 2) / map.node_count + 1][rng.below(4)]
  for edit road in map.roads { road.weight = any_weight(edit rng, limit) }
  map
}

pub fn any_weight(edit rng: random.Rng, limit: Int) -> Int? {
  if rng.chance(0.1) { none } else { rng.below(limit) }
}

// Many of the stops are next to the one before, and some are the same. A few lists go round again
// and again, so that heavy weights overflow.
pub fn any_stops(map: RoadMap, edit rng: random.Rng) -> List<Int> {
  var stops: List<Int> = [rng.below(map.node_count)]
  for i in 0..rng.below(7) {
    near = map.roads.filter(road => road.from == stops[i]).map(road => Int(road.to)) + [stops[i]]
    stops.push(if rng.chance(0.5) { near[rng.below(near.size)] } else { rng.below(map.node_count) })
  }

  if rng.chance(0.1) { List.filled_by(60, i => stops[i % stops.size]) } else { stops }
}

// Bellman and Ford's method: tries every road until none of them helps.
pub fn distances_from(map: RoadMap, source: Int) -> List<Int?> {
  var distances = List<Int?>.filled(map.node_count, none), has_changed = true
  distances[source] = 0
  while replace(edit has_changed, false) {
    for road in map.roads {
      offered = (distances[road.from] else continue) + (road.weight else continue)
      if distances[road.to] is some(known) and known <= offered { continue }
      distances[road.to] = offered
      has_changed = true
    }
  }

  distances
}

pub fn distance_via(map: RoadMap, stops: [Int]) -> i128? {
  var total: i128 = 0
  for i in 1..stops.size { total += try distances_from(map, stops[i - 1])[stops[i]] }
  total
}

// `distances` has a plain search's answer for every node.
pub fn check_pairs_from(weighting: AnyWeighting, map: RoadMap, source: Int, distances: [Int?]) {
  for target, distance in distances { check_pair(weighting, map, source, target, distance) }
}

// A round has to be refused if a plain search finds that it's longer than an Int holds.
pub fn check_round_or_refusal(
  weighting: AnyWeighting,
  map: RoadMap,
  stops: [Int],
  expected: i128?,
) {
  if expected is some(distance) and distance > Int.max_value() {
    check_too_long(weighting, stops)
  } else {
    check_round(weighting, map, stops, expected.map(distance => Int(distance)))
  }
}
