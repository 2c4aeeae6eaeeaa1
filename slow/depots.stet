// Checks times and memory on graphs with depots or a hub, of which some keep large hierarchies. It
// has to be optimized, so run `stet build slow/depots.stet -o tmp/slow` and then `tmp/slow`.

import random
import ../checks/limits { check_speed }
import ../samples/depots

fn main() {
  var rng = random.new(1)
  Console.print("five depots with the same customers")
  check_speed(depots.all_linked(30_000, depots: 5), slack: 1, edit rng)

  // The largest hierarchies that are kept come close to the limits.
  for _ in 0..20 {
    map = depots.any_map(edit rng)
    Console.print("{map.node_count} nodes, {map.roads.size} edges, {map.listed.size} turns")
    check_speed(map, slack: 3, edit rng)
  }
}
