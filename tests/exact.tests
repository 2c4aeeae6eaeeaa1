import random
import ./plain { any_case }

test "distances and routes agree with a plain search" (seed: u32) {
  var rng = random.new(seed)
  case = any_case(edit rng, max_side: 14)
  weighting = case.hierarchy().customize(edge => case.weights[edge.id])
  for _ in 0..3 {
    source = rng.below(case.node_count)
    for target, distance in case.distances_from(source) {
      expect weighting.distance(source, target) == distance
      route = weighting.route(source, target)
      expect route?.distance == distance
      if route is some(found) { expect case.has_route(found, source, target) }
    }
  }
}
