import random
import ./plain { any_case }

test "distances and routes agree with a plain search" (seed: u32) {
  var rng = random.new(seed)
  case = any_case(edit rng, max_side: 14)
  weighting = case.hierarchy().customize(edge => case.weights[edge.id])
  for _ in 0..3 {
    source = rng.below(case.node_count)
    for target, distance in case.distances_from(source) {
      expect weighting.distance(source, target) == distance
      route = weighting.route(source, target)
      expect route?.distance == distance
      if route is some(found) { expect case.has_route(found, source, target) }
    }
  }
}

test "a table agrees with a plain search" (seed: u32) {
  var rng = random.new(seed)
  case = any_case(edit rng, max_side: 12)
  weighting = case.hierarchy().customize(edge => case.weights[edge.id])
  sources = List.filled_by(rng.below(20), _ => rng.below(case.node_count))
  targets = List.filled_by(rng.below(30), _ => rng.below(case.node_count))
  expected = sources.map(source => {
    distances = case.distances_from(source)
    targets.map(target => distances[target])
  })

  expect weighting.table(sources, targets) == expected
}
