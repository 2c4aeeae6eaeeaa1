// Dijkstra's search, which the package's answers are compared with. It shares no code with the
// package, and its own answers are proved, so a difference between them is the package's fault.

// A directed edge between numbered nodes. It has no weight if it's closed.
pub data Road { from: u32, to: u32, weight: Int? }

// Some roads in order, by their indexes.
pub spec data Walk { roads: List<Int> }

// Where a walk from `source` ends, and how long it is.
pub spec data Arrival { node: Int, length: Int }

// Returns none unless each road is open, and starts where the one before it ends.
pub spec fn arrival(roads: [Road], source: Int, walk: [Int]) -> Arrival? {
  last = walk.last() else return Arrival { node: source, length: 0 }
  before = try arrival(roads, source, walk[..walk.size - 1])
  road = try roads.get(last)
  if road.from != before.node { return none }
  Arrival { node: road.to, length: before.length + try road.weight }
}

// Returns the distance to each node, or none where no walk leads.
pub fn distances_from(source: u32, node_count: Size, roads: [Road]) -> List<Int?> {
  require source < node_count
  claim result.size == node_count

  // Each distance is the length of some walk.
  claim every node, known in result {
    if known is some(length) {
      any walk: Walk { arrives(roads, source, walk.roads, node, length) }
    }
  }

  // No walk is shorter, and none leads to a node that has no distance.
  claim every walk: Walk {
    if arrival(roads, source, walk.roads) is some(end) { is_within(result, end.node, end.length) }
  }

  var exits = List.filled(node_count, List<u32>())
  for index, road in roads { exits[road.from].push(u32(index)) }

  var distances = List<Int?>.filled(node_count, none), waiting = Heap<(Int, u32)>()
  spec var walks = range_list(0, node_count).map(_ => Walk { roads: [] })
  distances[source] = 0
  waiting.push((0, source), is_nearer)
  while waiting.pop(is_nearer) is some((distance, node)) {
    invariant distances.size == node_count and are_walked(roads, source, distances, walks)

    if distances[node] != distance { continue }
    for index in exits[node] {
      road = roads[index]
      offered = (distances[road.from] else continue) + (road.weight else continue)
      if distances[road.to] is some(known) and known <= offered { continue }
      distances[road.to] = offered
      spec walks[road.to] = Walk { roads: walks[road.from].roads + [Int(index)] }
      waiting.push((offered, road.to), is_nearer)
    }
  }

  if distances[source] != 0 or not is_settled(roads, distances) {
    panic("no road gives a shorter way")
  }

  prove every walk: Walk {
    if arrival(roads, source, walk.roads) is some(end) {
      is_within(distances, end.node, end.length)
    }
  } by {
    no_walk_is_shorter(roads, source, distances, walk.roads)
  }

  distances
}

fn is_nearer(a: (Int, u32), b: (Int, u32)) -> Bool { a.0 < b.0 }

fn is_settled(roads: [Road], distances: [Int?]) -> Bool {
  claim if result { has_no_shortcut(roads, distances) }

  for road in roads {
    offered = (distances[road.from] else continue) + (road.weight else continue)
    if not (distances[road.to] is some(known) and known <= offered) { return false }
  }

  true
}

spec fn arrives(roads: [Road], source: Int, walk: [Int], node: Int, length: Int) -> Bool {
  arrival(roads, source, walk) is some(end) and end.node == node and end.length == length
}

spec fn is_within(distances: [Int?], node: Int, length: Int) -> Bool {
  0 <= node < distances.size and distances[node] is some(known) and known <= length
}

spec fn are_walked(roads: [Road], source: Int, distances: [Int?], walks: [Walk]) -> Bool {
  walks.size == distances.size and every node, known in distances {
    if known is some(length) { arrives(roads, source, walks[node].roads, node, length) }
  }
}

spec fn has_no_shortcut(roads: [Road], distances: [Int?]) -> Bool {
  every road in roads {
    if road.from < distances.size
        and distances[road.from] is some(start)
        and road.weight is some(weight) {
      is_within(distances, road.to, start + weight)
    }
  }
}

proof fn no_walk_is_shorter(roads: [Road], source: Int, distances: [Int?], walk: [Int]) {
  require is_within(distances, source, 0) and has_no_shortcut(roads, distances)
  claim if arrival(roads, source, walk) is some(end) { is_within(distances, end.node, end.length) }

  if walk.size > 0 {
    no_walk_is_shorter(roads, source, distances, walk[..walk.size - 1])
  }
}
