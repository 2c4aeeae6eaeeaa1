// Several threads make and update weightings of one hierarchy while they all query another. Each
// has to get the answers that it gets alone.

import cch { Weight, Weighting }
import ../checks/answers { answers_from, check_threads }
import ../samples/graphs
import ../samples/maps { RoadMap }

fn main() {
  hierarchy = RoadMap.of_sample(graphs.grid(100, 100)).hierarchy()
  common = hierarchy.customize(edge => :open(edge.id % 17))
  check_threads(32, caller => follow_traffic(caller, common))
}

fn follow_traffic(caller: Int, common: Weighting<Int, Int>) -> List<Int?> {
  var own = common.hierarchy.customize(edge => :open(edge.id * (caller + 1) % 101))
  var copied = copy common
  closures = List.filled_by(20, i => (i * 1000 + caller, Weight.closed))
  own.update(closures)
  copied.update(closures)
  targets = List.filled_by(100, i => i * 100 + caller)
  answers_from(:plain(own), caller, targets, stop_count: 10)
    + answers_from(:plain(copied), caller, targets, stop_count: 10)
    + answers_from(:plain(common), caller, targets, stop_count: 10)
}
