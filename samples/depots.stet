// Made-up maps with turns, in which a few nodes have very many links. Customers are numbered from
// 0, and the depots follow them. U-turns are banned.

import random
import cch/turns { Turn }
import ./graphs
import ./maps { RoadMap }
import ./reference { Road }

// The two ends of a road between a customer and a depot, whichever way it leads.
pub fn customer_of(road: Road) -> Int { min(road.from, road.to) }

pub fn depot_of(road: Road) -> Int { max(road.from, road.to) }

// Each customer is linked to three depots at random.
pub fn any_three(customers: Size, depots: Size, edit rng: random.Rng) -> RoadMap {
  sample = graphs.depots(customers, depots, links_each: 3, (_, _) => rng.below(depots))
  RoadMap.of_sample(sample, u_turns: none)
}

// Each customer is linked to every depot.
pub fn all_linked(customers: Size, depots: Size) -> RoadMap {
  sample = graphs.depots(customers, depots, links_each: depots, (_, link) => link)
  RoadMap.of_sample(sample, u_turns: none)
}

// One depot, at which the turns between these pairs of customers are listed and banned.
pub fn hub(customers: Size, bans: [(Int, Int)]) -> RoadMap {
  var map = all_linked(customers, depots: 1)
  for (from, to) in bans { map.listed[Turn { from, to: customers + to }] = none }
  map
}

pub fn any_hub(customers: Size, ban_count: Size, edit rng: random.Rng) -> RoadMap {
  hub(customers, List.filled_by(ban_count, _ => (rng.below(customers), rng.below(customers))))
}

// From a few depots to thousands, or from a few turns at a hub to many for each customer.
pub fn any_map(edit rng: random.Rng) -> RoadMap {
  (customers, count) = (rng.between(5000, 20_000), rng.between(3, 5) << rng.below(10))
  if rng.chance(0.6) {
    any_three(customers, depots: count, edit rng)
  } else {
    any_hub(customers, ban_count: 100 * count, edit rng)
  }
}

// Adds depots to a map, and links each to some of its nodes at random, by roads of ten minutes.
pub fn add_depots(edit map: RoadMap, depots: Size, links_each: Size, edit rng: random.Rng) {
  for depot in map.node_count..map.node_count + depots {
    for _ in 0..links_each {
      road = Road { from: u32(depot), to: u32(rng.below(map.node_count)), weight: 600_000 }
      map.roads.extend([road, Road { ..road, from: road.to, to: road.from }])
    }
  }

  map.node_count += depots
}
