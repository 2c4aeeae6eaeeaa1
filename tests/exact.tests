import cch { TooLong }
import random
import ../samples/rounds { calls_at }
import ./plain { any_case, any_weight }

test "distances and routes agree with a plain search" (seed: u32) {
  var rng = random.new(seed)
  case = any_case(edit rng, max_side: 14)
  weighting = case.hierarchy().customize(edge => case.weights[edge.id])
  for _ in 0..3 {
    source = rng.below(case.node_count)
    for target, distance in case.distances_from(source) {
      expect weighting.distance(source, target) == distance
      route = weighting.route(source, target)
      expect route?.distance == distance
      if route is some(found) { expect case.has_route(found, source, target) }
    }
  }
}

test "a route by way of stops agrees with a plain search" (seed: u32) {
  var rng = random.new(seed)
  case = any_case(edit rng, max_side: 8)
  weighting = case.hierarchy().customize(edge => case.weights[edge.id])
  for _ in 0..8 {
    stops = case.any_stops(edit rng)
    expected = case.distance_via(stops)
    if expected is some(distance) and distance > Int.max_value() {
      expect weighting.route_via(stops) fails TooLong {}
      continue
    }

    route = weighting.route_via(stops)
    expect route?.distance == expected.map(distance => Int(distance))
    if route is some(found) {
      expect calls_at(found.edges, stops) and case.length(found.edges) == found.distance
    }
  }
}

test "a table agrees with a plain search" (seed: u32) {
  var rng = random.new(seed)
  case = any_case(edit rng, max_side: 12)
  weighting = case.hierarchy().customize(edge => case.weights[edge.id])
  sources = List.filled_by(rng.below(20), _ => rng.below(case.node_count))
  targets = List.filled_by(rng.below(30), _ => rng.below(case.node_count))
  expected = sources.map(source => {
    distances = case.distances_from(source)
    targets.map(target => distances[target])
  })

  expect weighting.table(sources, targets) == expected
}

test "two weightings that are updated in turn each agree with a plain search" (seed: u32) {
  var rng = random.new(seed)
  first = any_case(edit rng, max_side: 12)
  hierarchy = first.hierarchy()
  var cases = [first, first]
  var weightings = List.filled(2, hierarchy.customize(edge => first.weights[edge.id]))
  for _ in 0..min(8, first.edges.size) {
    turn = rng.below(2)
    changes =
      List.filled_by(1 + rng.below(3), _ => (rng.below(first.edges.size), any_weight(edit rng, 4)))
    weightings[turn].update(changes)
    for (edge, weight) in changes { cases[turn].weights[edge] = weight }

    source = first.edges[changes[0].0].from
    for i, case in cases {
      for target, distance in case.distances_from(source) {
        route = weightings[i].route(source, target)
        expect route?.distance == distance
        if route is some(found) { expect case.has_route(found, source, target) }
      }
    }
  }
}
