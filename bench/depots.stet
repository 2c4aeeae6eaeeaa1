// Times each call on a graph with turns that has depots or a hub. Listed turns and U-turns have
// costs, so that a dead end doesn't cut a round short.

import cch { Weight }
import random
import unix
import cch/turns { TurnWeighting }
import ../samples/country { Country }
import ../samples/depots
import ../samples/maps { RoadMap }
import ./timing { timed }

fn main() -> u8 {
  [shape, first, second] = Env.args() else return usage()
  (size, count) = (first.to_int() else return usage(), second.to_int() else return usage())
  if size < 2 or count < 1 { return usage() }

  var rng = random.new(7)
  var map = if shape == "three" {
    depots.any_three(size, count, edit rng)
  } else if shape == "all" {
    depots.all_linked(size, count)
  } else if shape == "hub" {
    depots.any_hub(size, count, edit rng)
  } else if shape == "country" {
    RoadMap.of_country(Country(size))
  } else {
    return usage()
  }

  if shape == "country" {
    depots.add_depots(edit map, count, links_each: 100, edit rng)
  } else {
    for edit road in map.roads { road.weight = rng.between(1, 1000) }
  }

  for turn in map.listed.keys() { map.listed[turn] = rng.below(1000) }
  map.u_turns = 1000

  hierarchy = timed("prepare", 1, () => map.turn_hierarchy())
  Console.print("{map.node_count} nodes, {map.roads.size} edges, {hierarchy.arc_count()} arcs")
  var weighting = timed("customize", 1, () => map.turn_weighting(hierarchy))
  weights = List.filled_by(100, _ => (rng.below(map.roads.size), Weight.open(rng.between(1, 1000))))
  timed("update of 100 edges", 1, () => weighting.update(weights, []))
  time_queries(weighting, depot_count: if shape == "hub" { 1 } else { count }, edit rng)
  if Process.resource_usage() is :ok(_, _, bytes) { Console.print("peak {bytes / 1_000_000} MB") }
  0
}

// The depots are the last nodes.
fn time_queries(weighting: TurnWeighting<Int, Int>, depot_count: Size, edit rng: random.Rng) {
  node_count = weighting.hierarchy.node_count()
  sources = List.filled_by(1000, _ => rng.below(node_count))
  targets = List.filled_by(1000, _ => rng.below(node_count))
  _ = timed("distance", 100, () => {
    List.filled_by(100, i => weighting.distance(sources[i], targets[i]))
  })

  _ = timed("table of 1000 by 1000", 1, () => weighting.table(sources, targets))
  calls = List.filled_by(50, i => {
    if i % 2 == 0 { sources[i] } else { node_count - 1 - rng.below(depot_count) }
  })

  for (name, stops) in [("round of 50 stops", sources[..50]), ("with 25 at depots", calls[..])] {
    if timed(name, 1, () => weighting.route_via(stops)) is none { Console.print("no route") }
  }
}

fn usage() -> u8 {
  Log.line("usage: depots three|all CUSTOMERS DEPOTS, hub CUSTOMERS TURNS or country SPAN DEPOTS")
  2
}
