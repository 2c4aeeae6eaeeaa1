// Compares every kind of query with a proved search, on large graphs with turns. It also fails if a
// hierarchy has grown well past its usual size or been given up, or if threads disturb each other's
// weightings.

import parallel
import random
import cch/turns { TurnHierarchy, TurnWeighting }
import ../checks/answers {
  AnyWeighting, answers_from, check_pair, check_round, check_table, check_threads,
}
import ../checks/limits { in_time }
import ../samples/country { Country }
import ../samples/graphs
import ../samples/maps { RoadMap, any_cost, turn_cost }
import ../samples/reference { Road, distances_from }
import ../samples/rounds { any_round }

data TooManyArcs { arc_count: Int }
data NoArcs {}
data LowLimit { max_weight: Int }

// `map` has the weights and costs that the weighting should have.
data Trial { map: RoadMap, rng: random.Rng }

fn main() {
  var rng = random.new(1)
  for (name, sample, max_arcs) in [
    ("roads", graphs.roads(100, 100), 600_000),
    ("roads with a hub", graphs.with_hub(graphs.roads(60, 60), spacing: 20), 250_000),
    ("grid", graphs.grid(50, 50), 500_000),
    ("tangle", graphs.tangle(200, 600, edit rng), 220_000),
    // These two are searched instead.
    ("large tangle", graphs.tangle(2000, 6000, edit rng), 0),
    ("depots", graphs.depots(3000, 300, links_each: 3, (_, _) => rng.below(300)), 0),
  ] {
    Console.print(name)
    var trial = Trial.of(RoadMap.of_sample(sample), share: 0.3)
    hierarchy = trial.hierarchy(max_arcs)
    for limit in [1, 100_000, 1 << 27, hierarchy.max_weight()] {
      trial.run(hierarchy, limit, u_turns: none)
      trial.run(hierarchy, limit, u_turns: limit / 2)
    }

    common = trial.map.turn_weighting(hierarchy)
    check_threads(8, caller => follow_traffic(caller, trial.map, common))
  }

  Console.print("the planner's map")
  var trial = Trial.of(RoadMap.of_country(Country(20), u_turns: none), share: 0.27)
  if trial.map.listed.size < 1_000_000 { panic("the map has a million turns") }
  hierarchy = trial.hierarchy(max_arcs: 62_000_000)
  if hierarchy.max_weight() < 100_000_000_000 {
    fail LowLimit { max_weight: hierarchy.max_weight() }
  }

  var weighting = trial.map.turn_weighting(hierarchy)
  for _ in 0..30 { trial.update(edit weighting, count: 5, limit: 30_000) }
  trial.check(:with_turns(weighting), source_count: 2)
  trial.check_long_round(weighting)
}

fn Trial.of(take map: RoadMap, share: F64) -> Trial {
  var rng = random.new(2)
  map.list_turns(share, edit rng)
  Trial { map, rng }
}

fn Trial.hierarchy(self, max_arcs: Int) -> TurnHierarchy<Int, Int> {
  hierarchy = @map.turn_hierarchy()
  Console.print("{hierarchy.arc_count()} arcs")
  if hierarchy.arc_count() > max_arcs { fail TooManyArcs { arc_count: hierarchy.arc_count() } }
  if hierarchy.arc_count() == 0 and max_arcs > 0 { fail NoArcs {} }
  hierarchy
}

fn Trial.run(edit self, hierarchy: TurnHierarchy<Int, Int>, limit: Int, u_turns: Int?) {
  for edit road in @map.roads { road.weight = any_cost(edit @rng, limit, none_share: 0.01) }
  for turn in @map.listed.keys() {
    @map.listed[turn] = any_cost(edit @rng, limit, none_share: 0.3)
  }

  @map.u_turns = u_turns
  var weighting = @map.turn_weighting(hierarchy)
  @check(:with_turns(weighting), source_count: 3)

  // Small updates are followed arc by arc.
  for _ in 0..10 { @update(edit weighting, count: 1 + @rng.below(4), limit) }
  @check(:with_turns(weighting), source_count: 3)

  // A large one fits everything afresh, and a heavy one changes a narrow weighting to 64 bits.
  @update(edit weighting, count: 2000, limit)
  @update(edit weighting, count: 20, limit: hierarchy.max_weight())
  @check(:with_turns(weighting), source_count: 3)
}

fn Trial.update(edit self, edit weighting: TurnWeighting<Int, Int>, count: Size, limit: Int) {
  ids = List.filled_by(count, _ => @rng.below(@map.roads.size))
  chosen = List.filled_by(count, _ => copy @map.listed.key_at(@rng.below(@map.listed.size)))
  for id in ids {
    @map.roads[id].weight = any_cost(edit @rng, limit, none_share: 0.01)
  }

  for turn in chosen {
    @map.listed[turn] = any_cost(edit @rng, limit, none_share: 0.3)
  }

  weighting.update(
    ids.map(id => (id, @map.weight(id))),
    chosen.map(turn => (turn, turn_cost(@map.listed[turn]))),
  )
}

fn Trial.check(edit self, weighting: AnyWeighting, source_count: Size) {
  (nodes, moves) = (@map.nodes(), @map.moves())
  sources = List.filled_by(source_count, _ => @rng.below(nodes.size))
  rows = parallel.map(sources, source => {
    distances = distances_from(@map.departure(source), @map.state_count(), moves)
    nodes.map(node => if node == source { some(0) } else { distances[@map.arrival(node)] })
  })

  // A table to every node is swept, and one between a few is joined.
  few = List.filled_by(30, _ => @rng.below(nodes.size))
  for targets in [nodes, few] {
    check_table(weighting, sources, targets, (row, column) => rows[row][targets[column]])
  }

  for row, source in sources {
    for target in few {
      check_pair(weighting, @map, source, target, rows[row][target])
    }
  }

  // A sample's hub is its last node.
  for stops in [sources + sources[..1], [few[0], nodes.size - 1, few[1]][..]] {
    check_round(weighting, @map, stops, expected: @distance_via(stops, moves))
  }
}

// Searches once for each leg, from one more state that leads to where the leg before could end.
fn Trial.distance_via(self, stops: [Int], moves: [Road]) -> Int? {
  start = u32(@map.state_count())
  var openings: List<Road> = [Road { from: start, to: @map.departure(stops[0]), weight: 0 }]
  for i in 1..stops.size {
    if stops[i] == stops[i - 1] { continue }
    distances = distances_from(start, Int(start) + 1, moves + replace(edit openings, []))
    for id, road in @map.roads {
      if road.to == stops[i] {
        openings.push(Road { from: start, to: u32(id), weight: distances[id] })
      }
    }
  }

  openings.filter_map(opening => opening.weight).min()
}

// The plain search would take minutes for 50 stops, so this doesn't check that it's the shortest.
fn Trial.check_long_round(edit self, weighting: TurnWeighting<Int, Int>) {
  stops = any_round(
    50,
    () => @rng.below(@map.node_count),
    round => weighting.route_via(round) is not none,
  )
  route = in_time("round", 1s, () => weighting.route_via(stops))
  check_round(:with_turns(weighting), @map, stops, expected: route?.distance)
}

// Updates a copy of a weighting that other callers share, and queries both.
fn follow_traffic(caller: Int, map: RoadMap, common: TurnWeighting<Int, Int>) -> List<Int?> {
  var trial = Trial { map, rng: random.new(caller) }, own = copy common
  trial.update(edit own, count: 20, limit: 1000)
  targets = List.filled_by(30, _ => trial.rng.below(map.node_count))
  answers_from(:with_turns(own), caller, targets, stop_count: 3)
    + answers_from(:with_turns(common), caller, targets, stop_count: 3)
}
