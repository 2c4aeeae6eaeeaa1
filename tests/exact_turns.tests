import cch { TooLong }
import random
import cch/turns { TurnWeighting }
import ../samples/graphs
import ../samples/rounds { calls_at }
import ./plain { any_case_of, any_weight }
import ./plain_turns { TurnCase, any_cost, any_turn_case, with_any_turns }

fn check_routes(weighting: TurnWeighting<Int, Int>, case: TurnCase, source: Int) {
  for target, distance in case.distances_from(source) {
    expect weighting.distance(source, target) == distance
    route = weighting.route(source, target)
    expect route?.distance == distance
    if route is some(found) { expect case.has_route(found, source, target) }
  }
}

test "with turns, distances and routes agree with a plain search" (seed: u32) {
  var rng = random.new(seed)
  var case = any_turn_case(edit rng, max_side: 8)
  weighting = case.weigh(edit rng)
  for _ in 0..4 {
    check_routes(weighting, case, source: rng.below(case.graph.node_count))
  }
}

fn check_round(weighting: TurnWeighting<Int, Int>, case: TurnCase, stops: [Int]) {
  expected = case.distance_via(stops)
  if expected is some(distance) and distance > Int.max_value() {
    expect weighting.route_via(stops) fails TooLong {}
    return
  }

  route = weighting.route_via(stops)
  expect route?.distance == expected.map(distance => Int(distance))
  if route is some(found) {
    expect calls_at(found.edges, stops) and case.length(found.edges) == found.distance
  }
}

test "with turns, a route by way of stops agrees with a plain search" (seed: u32) {
  var rng = random.new(seed)
  var case = any_turn_case(edit rng, max_side: 6)
  weighting = case.weigh(edit rng)
  for _ in 0..8 { check_round(weighting, case, case.graph.any_stops(edit rng)) }
}

test "with turns, so does a round that calls at depots with many links" (seed: u32) {
  var rng = random.new(seed)
  (customers, depots) = (rng.between(3, 20), rng.between(1, 2))
  links_each = (40 * depots).ceil_div(customers)
  var sample = graphs.depots(customers, depots, links_each, (_, _) => rng.below(depots))
  sample.links.append(graphs.tangle(sample.node_count, rng.below(10), edit rng).links)
  var case = with_any_turns(any_case_of(sample, edit rng), edit rng)
  weighting = case.weigh(edit rng)
  for _ in 0..4 {
    stops = List.filled_by(5, _ => {
      if rng.chance(0.5) { rng.below(customers) } else { customers + rng.below(depots) }
    })

    check_round(weighting, case, stops)
  }
}

// A graph this small allows weights that are heavy enough to overflow.
test "with turns, so does a round of many laps on a tiny graph" (seed: u32) {
  var rng = random.new(seed)
  var case = any_turn_case(edit rng, max_side: 2)
  for _ in 0..4 {
    weighting = case.weigh(edit rng)
    lap = case.graph.any_stops(edit rng)
    check_round(weighting, case, List.filled_by(200, i => lap[i % lap.size]))
  }
}

test "with turns, a table agrees with a plain search" (seed: u32) {
  var rng = random.new(seed)
  var case = any_turn_case(edit rng, max_side: 7)
  weighting = case.weigh(edit rng)
  sources = List.filled_by(rng.below(20), _ => rng.below(case.graph.node_count))
  targets = List.filled_by(rng.below(30), _ => rng.below(case.graph.node_count))
  expected = sources.map(source => {
    distances = case.distances_from(source)
    targets.map(target => distances[target])
  })

  expect weighting.table(sources, targets) == expected
}

test "with turns, two weightings that are updated each agree with a plain search" (seed: u32) {
  var rng = random.new(seed)
  var first = any_turn_case(edit rng, max_side: 6)
  var weightings = List.filled(2, first.weigh(edit rng)), cases = [first, first]
  edges = first.graph.edges
  for _ in 0..min(8, first.listed.size) {
    own = rng.below(2)
    weights = List.filled_by(rng.below(3), _ => (rng.below(edges.size), any_weight(edit rng, 4)))
    costs = List.filled_by(1 + rng.below(3), _ => {
      (first.listed[rng.below(first.listed.size)], any_cost(edit rng, 4))
    })

    weightings[own].update(weights, costs)
    for (edge, weight) in weights { cases[own].graph.weights[edge] = weight }
    for (turn, cost) in costs { cases[own].costs[turn] = cost }
    for i, case in cases {
      check_routes(weightings[i], case, source: edges[costs[0].0.from].from)
    }
  }
}
