// Times each call on the map of the planner's day, with every turn listed at one junction in ten, a
// few of those banned, and no unlisted U-turns. `turns 20` has a million nodes.

import graph { Network }
import random
import cch/turns { TurnWeighting }
import ../checks/answers { check_answer }
import ../samples/country { Country }
import ../samples/maps { RoadMap, turn_cost }
import ../samples/rounds { any_round }
import ./timing { timed }

const query_count = 1000

fn main() -> u8 {
  [word] = Env.args() else return usage()
  span = word.to_int() else return usage()
  if not 2 <= span <= 100 { return usage() }

  var map = RoadMap.of_country(Country(span), u_turns: none), rng = random.new(7)
  map.list_turns(0.1, edit rng)
  hierarchy = timed("prepare", 1, () => map.turn_hierarchy())
  Console.print("{map.node_count} nodes, {map.roads.size} edges, {map.listed.size} turns")
  Console.print("{hierarchy.arc_count()} arcs, weights up to {hierarchy.max_weight()}")
  var weighting = timed("customize", 1, () => map.turn_weighting(hierarchy))
  time_updates(edit weighting, edit map, edit rng)
  time_queries(weighting, map, edit rng)
  time_rounds(weighting, edit rng)
  0
}

fn time_updates(edit weighting: TurnWeighting<Int, Int>, edit map: RoadMap, edit rng: random.Rng) {
  listed = map.listed.keys()
  for (size, count) in [(1, 500), (5, 200), (100, 20), (5000, 2)] {
    timed("update of {size.with_noun("turn", "turns")}", count, () => {
      for _ in 0..count {
        chosen = List.filled_by(size, _ => listed[rng.below(listed.size)])
        for turn in chosen {
          map.listed[turn] = if rng.chance(0.5) { none } else { rng.below(10_000) }
        }

        weighting.update([], chosen.map(turn => (turn, turn_cost(map.listed[turn]))))
      }
    })

    timed("update of {size.with_noun("edge", "edges")}", count, () => {
      for _ in 0..count {
        chosen = List.filled_by(size, _ => rng.below(map.roads.size))
        for id in chosen {
          map.roads[id].weight = map.roads[id].weight.map(ms => 2 * ms)
        }

        weighting.update(chosen.map(id => (id, map.weight(id))), [])
      }
    })
  }
}

fn time_queries(weighting: TurnWeighting<Int, Int>, map: RoadMap, edit rng: random.Rng) {
  trips = List.filled_by(query_count, _ => (rng.below(map.node_count), rng.below(map.node_count)))
  distances =
    timed("distance", trips.size, () => trips.map(((from, to)) => weighting.distance(from, to)))
  lengths =
    timed("route", trips.size, () => trips.map(((from, to)) => weighting.route(from, to)?.distance))
  table = timed("table of {query_count} by {query_count}", 1, () => {
    weighting.table(trips.map(trip => trip.0), trips.map(trip => trip.1))
  })

  for i, expected in time_plain_search(map, trips[..20]) {
    ends = [trips[i].0, trips[i].1]
    check_answer("distance", ends, distances[i], expected)
    check_answer("route", ends, lengths[i], expected)
    check_answer("table", ends, table[i][i], expected)
  }
}

fn time_rounds(weighting: TurnWeighting<Int, Int>, edit rng: random.Rng) {
  node_count = weighting.hierarchy.node_count()
  rounds = List.filled_by(5, _ => {
    any_round(50, () => rng.below(node_count), stops => weighting.route_via(stops) is not none)
  })

  _ = timed("round of 50 stops", rounds.size, () => rounds.map(stops => weighting.route_via(stops)))
}

// Building the search's graph isn't timed, and it stops at its target.
fn time_plain_search(map: RoadMap, trips: [(Int, Int)]) -> List<Int?> {
  moves = map.moves()
  weights = moves.map(move => u32(move.weight else panic("no road is closed")))
  ends = moves.map(move => (Int(move.from), Int(move.to)))
  network = Network.from_edges(map.state_count(), ends) else panic("a sample fits")
  timed("Dijkstra to one node", trips.size, () => {
    trips.map(
      ((from, to)) => network.shortest_path(map.departure(from), map.arrival(to), weights)?.cost
    )
  })
}

fn usage() -> u8 {
  Log.line("usage: turns SPAN, where SPAN is from 2 to 100")
  2
}
