// Checks that calls keep to the times and the memory in NOTES.md.

import cch { Weight }
import random
import unix
import ../samples/depots { customer_of, depot_of }
import ../samples/maps { RoadMap }

pub data NoRoute { stops: List<Int> }
pub data TooSlow { call: Text, time: Duration }
pub data TooMuchMemory { bytes: Int }

// Times each call on a map of depots and customers, with turns banned and with costs, and with
// light weights and the heaviest. `slack` multiplies the times that are allowed.
pub fn check_speed(take map: RoadMap, slack: Int, edit rng: random.Rng) {
  hierarchy = in_time("prepare", 30s, () => map.turn_hierarchy())
  for (limit, has_costs) in [(100, false), (100, true), (hierarchy.max_weight(), true)] {
    for edit road in map.roads { road.weight = rng.between(1, limit) }
    if has_costs {
      for turn in map.listed.keys() { map.listed[turn] = rng.below(limit) }
      map.u_turns = rng.below(limit)
    }

    var weighting = in_time("customize", 3s * slack, () => map.turn_weighting(hierarchy))
    for size in [1, 100, 5000, map.roads.size] {
      weights = List.filled_by(size, _ => {
        (rng.below(map.roads.size), Weight.open(rng.between(1, limit)))
      })

      in_time("update", 3s * slack, () => weighting.update(weights, []))
    }

    roads = List.filled_by(50, _ => map.roads[rng.below(map.roads.size)])
    for depot_share in [0.0, 0.5, 1.0] {
      stops =
        roads.map(road => if rng.chance(depot_share) { depot_of(road) } else { customer_of(road) })
      route = in_time("round", 1s * slack, () => weighting.route_via(stops))
      if has_costs and route is none { fail NoRoute { stops } }
    }
  }

  bytes = usage().peak_bytes
  if bytes > 2_000_000_000 { fail TooMuchMemory { bytes } }
}

// The other scripts compete for the cores. With those to itself, a call would take no longer than
// it does here, and no longer than all its threads' work together.
pub fn in_time<T: Owned, E>(call: Str, limit: Duration, work: fn() -> T fails E) -> T {
  (start, cpu_before) = (Clock.monotonic(), usage().cpu)
  answer = work()
  time = min(Clock.monotonic() - start, usage().cpu - cpu_before)
  if time > limit { fail TooSlow { call, time } }
  answer
}

data Usage { cpu: Duration, peak_bytes: Int }

fn usage() -> Usage {
  :ok(user, system, peak_bytes) = Process.resource_usage() else panic("a process has its usage")
  Usage { cpu: Duration.from_ms((user + system) / 1000), peak_bytes }
}
