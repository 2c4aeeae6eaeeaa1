// Checks answers, times and memory on graphs with turns in which a few nodes have very many links.

import cch { Weight }
import random
import unix
import cch/turns { Turn, TurnWeighting }
import ../samples/depots
import ../samples/graphs
import ../samples/turning { TurnMap }

data WrongAnswer { stops: List<Int>, distance: Int? }
data TooSlow { call: Text, time: Duration }
data TooMuchMemory { bytes: Int }

fn main() {
  var rng = random.new(1)
  for (name, map) in [
    ("depots that share customers", shared_customers()),
    ("the same at random", depots.any_three(20_000, depots: 200, edit rng)),
    ("turns listed at one hub", listed_turns()),
    ("the same at random", depots.any_hub(10_000, ban_count: 30_000, edit rng)),
    ("five depots with the same customers", depots.all_linked(30_000, depots: 5)),
  ] {
    Console.print(name)
    check_speed(map, slack: 1, edit rng)
  }

  // Some of these take a good part of the limits, and the other scripts run beside this one.
  for _ in 0..10 { check_speed(any_map(edit rng), slack: 3, edit rng) }

  check_shared_customers()
  check_listed_turns()
  check_calls_at_depots()
}

// From a few depots to thousands, or from a few turns at a hub to many for each customer.
fn any_map(edit rng: random.Rng) -> TurnMap {
  (customers, count) = (rng.between(5000, 20_000), rng.between(3, 5) << rng.below(10))
  if rng.chance(0.6) {
    Console.print("{customers} customers and {count} depots")
    depots.any_three(customers, depots: count, edit rng)
  } else {
    Console.print("{customers} customers and {100 * count} turns")
    depots.any_hub(customers, ban_count: 100 * count, edit rng)
  }
}

fn shared_customers() -> TurnMap {
  sample = graphs.depots(20_000, 200, links_each: 3, (customer, i) => customer % [200, 199, 197][i])
  var map = TurnMap.of_sample(sample)
  for edit road in map.roads { road.weight = 1 + Int(min(road.from, road.to)) % 97 }
  map
}

fn check_shared_customers() {
  var map = shared_customers()
  hierarchy = map.hierarchy()
  var weighting = map.weighting(hierarchy)
  check(weighting, [1000, 19_999], 53)
  check(weighting, [1000, 5], 37)
  check(weighting, [5, 19_999], 30)
  check(weighting, List.filled_by(50, i => 1000 + 300 * i), 5079)

  // Customer 5 has three parallel links to one depot, and no other.
  check(weighting, [1000, 5, 19_999], none)
  map.u_turns = 10
  check(map.weighting(hierarchy), [1000, 5, 19_999], 77)

  leaving = hierarchy.edges().filter(edge => edge.from == 20_000)
  if leaving.size != 303 { panic("depot 0 has 303 exits") }
  weighting.update(leaving.map(edge => (edge.id, Weight.closed)), [])
  check(weighting, [1000, 0], none)
  check(weighting, [0, 1000], none)
  check(weighting, [1000, 19_999], 53)
}

fn listed_turns() -> TurnMap {
  bans = List.filled_by(30_000, i => {
    customer = i / 3
    (customer, [7 * customer + 1, 131 * customer + 2, 1009 * customer + 3][i % 3] % 10_000)
  })

  depots.hub(10_000, bans)
}

fn check_listed_turns() {
  var map = listed_turns()
  hierarchy = map.hierarchy()
  check(map.weighting(hierarchy), [0, 4], 2)
  check(map.weighting(hierarchy), [0, 1], none)

  map.u_turns = 1
  var weighting = map.weighting(hierarchy)
  check(weighting, [0, 1], 5)
  check(weighting, List.filled_by(50, i => i), 149)

  weighting.update([], [(Turn { from: 0, to: 10_000 + 1 }, :allowed(2))])
  check(weighting, [0, 1], 4)
  check(weighting, [0, 2], 5)
}

fn check_calls_at_depots() {
  var map = depots.all_linked(30_000, depots: 5)
  hierarchy = map.hierarchy()
  stops = List.filled_by(50, i => if i % 2 == 0 { i / 2 } else { 30_000 + i / 2 % 5 })
  weighting = map.weighting(hierarchy)
  in_time("round", 1s, () => check(weighting, stops, 49))
  check(weighting, [0, 30_000, 0], 4)

  map.u_turns = 1
  check(map.weighting(hierarchy), [0, 30_000, 0], 3)
}

fn check(weighting: TurnWeighting<Int, Int>, stops: [Int], expected: Int?) {
  var answers: List<Int?> = [weighting.route_via(stops)?.distance]
  if stops is [from, to] {
    answers.extend([weighting.distance(from, to), weighting.table([from], [to])[0][0]])
  }

  for distance in answers {
    if distance != expected { fail WrongAnswer { stops, distance } }
  }
}

// Times each call with turns banned and with costs, and with light weights and the heaviest.
// `slack` multiplies the times that are allowed.
fn check_speed(take map: TurnMap, slack: Int, edit rng: random.Rng) {
  hierarchy = in_time("prepare", 30s, () => map.hierarchy())
  for (limit, has_costs) in [(100, false), (100, true), (hierarchy.max_weight(), true)] {
    for edit road in map.roads { road.weight = rng.between(1, limit) }
    if has_costs {
      for turn in map.listed.keys() { map.listed[turn] = rng.below(limit) }
      map.u_turns = rng.below(limit)
    }

    var weighting = in_time("customize", 3s * slack, () => map.weighting(hierarchy))
    for size in [1, 100, 5000, map.roads.size] {
      weights = List.filled_by(size, _ => {
        (rng.below(map.roads.size), Weight.open(rng.between(1, limit)))
      })

      in_time("update", 3s * slack, () => weighting.update(weights, []))
    }

    // The first half of the roads lead from a customer to a depot.
    links = List.filled_by(50, _ => map.roads[rng.below(map.roads.size / 2)])
    for depot_share in [0.0, 0.5, 1.0] {
      stops = links.map(link => Int(if rng.chance(depot_share) { link.to } else { link.from }))
      route = in_time("round", 1s * slack, () => weighting.route_via(stops))
      if has_costs and route is none { fail WrongAnswer { stops, distance: none } }
    }
  }

  :ok(_, _, bytes) = Process.resource_usage() else panic("a process can read its own memory")
  if bytes > 2_000_000_000 { fail TooMuchMemory { bytes } }
}

fn in_time<T: Owned, E>(call: Str, limit: Duration, work: fn() -> T fails E) -> T {
  start = Clock.monotonic()
  answer = work()
  time = Clock.monotonic() - start
  if time > limit { fail TooSlow { call, time } }
  answer
}
