// Several threads make and update weightings of one hierarchy while they all query another. Each
// has to get the answers that it gets alone.

import cch { Weight, Weighting }
import parallel
import ../samples/graphs
import ../samples/maps { RoadMap }

data Interference {}

fn main() {
  hierarchy = RoadMap.of_sample(graphs.grid(100, 100)).hierarchy()
  common = hierarchy.customize(edge => :open(edge.id % 17))
  alone = List.filled_by(32, caller => answers(caller, common))
  if parallel.filled_by(32, caller => answers(caller, common)) != alone { fail Interference {} }
}

fn answers(caller: Int, common: Weighting<Int, Int>) -> List<Int?> {
  var own = common.hierarchy.customize(edge => :open(edge.id * (caller + 1) % 101))
  var copied = copy common
  closures = List.filled_by(20, i => (i * 1000 + caller, Weight.closed))
  own.update(closures)
  copied.update(closures)
  targets = List.filled_by(100, i => i * 100 + caller)
  answers_from(own, caller, targets)
    + answers_from(copied, caller, targets)
    + answers_from(common, caller, targets)
}

fn answers_from(weighting: Weighting<Int, Int>, source: Int, targets: [Int]) -> List<Int?> {
  targets.map(target => weighting.distance(source, target))
    + targets.map(target => weighting.route(source, target)?.edges.size)
    + weighting.table([source], targets)[0]
    + targets.chunks(10).map(stops => weighting.route_via(stops)?.distance)
}
