// Checks answers, times and memory on graphs with turns in which a few nodes have very many links.
// A script's build fits a large hierarchy ten times too slowly, so slow/depots.stet times that.

import cch { Weight }
import random
import cch/turns { BadTurnCost, Turn, TurnWeighting }
import ../checks/answers { check_answer, check_table }
import ../checks/limits { check_speed, in_time }
import ../samples/depots
import ../samples/graphs
import ../samples/maps { RoadMap }

data WrongSize { arc_count: Int }
data UpdateAccepted {}

fn main() {
  var rng = random.new(1)
  for (name, map) in [
    ("depots that share customers", shared_customers()),
    ("the same at random", depots.any_three(20_000, depots: 200, edit rng)),
    ("turns listed at one hub", listed_turns()),
    ("the same at random", depots.any_hub(10_000, ban_count: 30_000, edit rng)),
  ] {
    Console.print(name)
    check_speed(map, slack: 1, edit rng)
  }

  // At up to 40 bytes for each, this many arcs are within 2 GB.
  for _ in 0..10 {
    arc_count = depots.any_map(edit rng).turn_hierarchy().arc_count()
    if arc_count > 45_000_000 { fail WrongSize { arc_count } }
  }

  check_shared_customers()
  check_listed_turns()
  check_calls_at_depots()
}

fn shared_customers() -> RoadMap {
  sample = graphs.depots(20_000, 200, links_each: 3, (customer, i) => customer % [200, 199, 197][i])
  var map = RoadMap.of_sample(sample, u_turns: none)
  for edit road in map.roads { road.weight = 1 + depots.customer_of(road) % 97 }
  map
}

fn check_shared_customers() {
  var map = shared_customers()
  hierarchy = map.turn_hierarchy()
  var weighting = map.turn_weighting(hierarchy)
  check(weighting, [1000, 19_999], 53)
  check(weighting, [1000, 5], 37)
  check(weighting, [5, 19_999], 30)
  check(weighting, List.filled_by(50, i => 1000 + 300 * i), 5079)

  // Customer 5 has three parallel links to one depot, and no other.
  check(weighting, [1000, 5, 19_999], none)
  map.u_turns = 10
  check(map.turn_weighting(hierarchy), [1000, 5, 19_999], 77)

  leaving = hierarchy.edges().filter(edge => edge.from == 20_000)
  if leaving.size != 303 { panic("depot 0 has 303 exits") }
  weighting.update(leaving.map(edge => (edge.id, Weight.closed)), [])
  check(weighting, [1000, 0], none)
  check(weighting, [0, 1000], none)
  check(weighting, [1000, 19_999], 53)
}

fn listed_turns() -> RoadMap {
  bans = List.filled_by(30_000, i => {
    customer = i / 3
    (customer, [7 * customer + 1, 131 * customer + 2, 1009 * customer + 3][i % 3] % 10_000)
  })

  depots.hub(10_000, bans)
}

fn check_listed_turns() {
  var map = listed_turns()
  hierarchy = map.turn_hierarchy()
  if hierarchy.arc_count() > 0 { fail WrongSize { arc_count: hierarchy.arc_count() } }

  banned = map.turn_weighting(hierarchy)
  check(banned, [0, 4], 2)
  check(banned, [0, 1], none)
  check_tables_at_hub(banned)
  check_limit_at_hub(banned)

  map.u_turns = 1
  var weighting = map.turn_weighting(hierarchy)
  check(weighting, [0, 1], 5)
  check(weighting, List.filled_by(50, i => i), 149)

  weighting.update([], [(Turn { from: 0, to: 10_000 + 1 }, :allowed(2))])
  check(weighting, [0, 1], 4)
  check(weighting, [0, 2], 5)
}

fn check_tables_at_hub(banned: TurnWeighting<Int, Int>) {
  check_rows(banned, [0, 1, 2], [1, 0], [[none, 0], [0, 2], [2, 2]])
  check_rows(banned, [1, 0], [0, 1, 2], [[2, 0, 2], [0, none, none]])
  check_rows(banned, [0, 1], [], [[], []])
  check_rows(banned, [], [0, 1], [])
}

fn check_limit_at_hub(banned: TurnWeighting<Int, Int>) {
  (limit, turn) = (banned.hierarchy.max_weight(), Turn { from: 0, to: 10_000 + 1 })
  var live = copy banned
  live.update([], [(turn, :allowed(limit))])
  check(live, [0, 1], limit + 2)
  check(banned, [0, 1], none)

  var is_refused = false
  live.update([(0, :closed)], [(turn, :allowed(limit + 1))]) catch BadTurnCost(_) {
    is_refused = true
  }

  if not is_refused { fail UpdateAccepted {} }
  check(live, [0, 1], limit + 2)

  heaviest = banned.hierarchy.customize(_ => :open(limit), _ => :banned, :allowed(limit))
  check(heaviest, [0, 1], 5 * limit)
}

fn check_calls_at_depots() {
  var map = depots.all_linked(30_000, depots: 5)
  hierarchy = map.turn_hierarchy()
  if hierarchy.arc_count() == 0 { fail WrongSize { arc_count: 0 } }

  stops = List.filled_by(50, i => if i % 2 == 0 { i / 2 } else { 30_000 + i / 2 % 5 })
  weighting = map.turn_weighting(hierarchy)
  in_time("round", 1s, () => check(weighting, stops, 49))
  check(weighting, [0, 30_000, 0], 4)

  map.u_turns = 1
  check(map.turn_weighting(hierarchy), [0, 30_000, 0], 3)
}

fn check(weighting: TurnWeighting<Int, Int>, stops: [Int], expected: Int?) {
  check_answer("route_via", stops, weighting.route_via(stops)?.distance, expected)
  if stops is [from, to] {
    check_answer("distance", stops, weighting.distance(from, to), expected)
    check_rows(weighting, [from], [to], [[expected]])
  }
}

fn check_rows(
  weighting: TurnWeighting<Int, Int>,
  sources: [Int],
  targets: [Int],
  expected: [List<Int?>],
) {
  check_table(:with_turns(weighting), sources, targets, (row, column) => expected[row][column])
}
