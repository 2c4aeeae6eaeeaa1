// Compares every kind of query with a proved search, on graphs that are large enough for the work
// to be shared among threads. They have closed, one-way and parallel edges, and weights from 0 to
// the most that's allowed.

import cch { Hierarchy, Weighting }
import parallel
import random
import ../checks/answers { AnyWeighting, check_pair, check_round, check_table }
import ../samples/country { Country }
import ../samples/graphs { Sample }
import ../samples/maps { RoadMap, any_cost }
import ../samples/reference { Road, distances_from }

// `map` has the weights that the weighting should have.
data Trial { map: RoadMap, rng: random.Rng }

fn main() {
  var rng = random.new(1)

  // The first two limits keep costs narrow, with many ties or few. In the tree, the third keeps the
  // arcs narrow while the distances outgrow 32 bits. Elsewhere it makes some shortcuts wide.
  for (name, sample) in [
    ("roads", graphs.roads(280, 280)),
    ("grid", graphs.grid(140, 140)),
    ("strip", graphs.grid(6, 4000)),
    ("tree", graphs.tree(70_000)),
    ("tangle", graphs.tangle(1000, 3000, edit rng)),
  ] {
    var trial = Trial.of_sample(sample, seed: rng.below(1 << 30))
    hierarchy = trial.map.hierarchy()
    for limit in [2, 100_000, 1 << 27, hierarchy.max_weight()] {
      Console.print("{name}, with weights up to {limit}")
      trial.run(hierarchy, limit, source_count: 17)
    }
  }

  Console.print("the planner's map")
  var trial = Trial { map: RoadMap.of_country(Country(20)), rng: random.new(2) }
  trial.run(trial.map.hierarchy(), limit: 30_000, source_count: 2)
}

// A few links are one-way, and a few are doubled.
fn Trial.of_sample(sample: Sample, seed: Int) -> Trial {
  var map = RoadMap.of_sample(sample), rng = random.new(seed)
  map.repeat_roads(() => if rng.chance(0.95) { 1 } else { 2 * rng.below(2) })
  rng.shuffle(edit map.roads)
  Trial { map, rng }
}

fn Trial.run(edit self, hierarchy: Hierarchy<Int, Int>, limit: Int, source_count: Size) {
  for edit road in @map.roads { road.weight = any_cost(edit @rng, limit, none_share: 0.01) }
  var weighting = @map.weighting(hierarchy)
  @check(:plain(weighting), source_count)

  // Small updates are followed arc by arc.
  for _ in 0..30 { @update(edit weighting, count: 1 + @rng.below(8), limit) }
  @check(:plain(weighting), source_count: 2)

  // A large one fits everything afresh, and a heavy one changes a narrow weighting to 64 bits.
  @update(edit weighting, count: 5000, limit)
  @update(edit weighting, count: 20, limit: hierarchy.max_weight())
  @check(:plain(weighting), source_count: 2)
}

fn Trial.update(edit self, edit weighting: Weighting<Int, Int>, count: Size, limit: Int) {
  ids = List.filled_by(count, _ => @rng.below(@map.roads.size))
  for id in ids {
    @map.roads[id].weight = any_cost(edit @rng, limit, none_share: 0.01)
  }

  weighting.update(ids.map(id => (id, @map.weight(id))))
}

fn Trial.check(edit self, weighting: AnyWeighting, source_count: Size) {
  nodes = @map.nodes()
  sources = List.filled_by(source_count, _ => @rng.below(@map.node_count))
  rows = parallel.map(sources, source => distances_from(u32(source), @map.node_count, @map.roads))
  for i, source in sources {
    for _ in 0..40 {
      target = @rng.below(@map.node_count)
      check_pair(weighting, @map, source, target, rows[i][target])
    }
  }

  @check_any_round(weighting, sources, rows)

  // A table to every node is swept, and so is one from every node. Those between a few are joined.
  check_table(weighting, sources, nodes, (row, column) => rows[row][column])
  backward = @map.roads.map(road => Road { ..road, from: road.to, to: road.from })
  column = distances_from(u32(sources[0]), @map.node_count, backward)
  check_table(weighting, nodes, sources[..1], (row, _) => column[row])
  for (height, width) in [(1, 1), (5, 40), (40, 5), (230, 250), (250, 230)] {
    picks = List.filled_by(height, _ => @rng.below(source_count))
    targets = List.filled_by(width, _ => @rng.below(@map.node_count))
    check_table(
      weighting,
      picks.map(i => sources[i]),
      targets,
      (row, i) => rows[picks[row]][targets[i]],
    )
  }
}

// Draws 50 stops from among the sources, each of which has its distances in `rows`.
fn Trial.check_any_round(edit self, weighting: AnyWeighting, sources: [Int], rows: [List<Int?>]) {
  picks = List.filled_by(50, _ => @rng.below(sources.size))
  stops = picks.map(i => sources[i])
  legs = List.filled_by(stops.size - 1, i => rows[picks[i]][stops[i + 1]])
  expected: Int? = if legs.has(none) { none } else { legs.filter_map(leg => leg).sum() }
  check_round(weighting, @map, stops, expected)
}
