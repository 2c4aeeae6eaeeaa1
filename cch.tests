fn road(from: Text, to: Text) -> Edge<Text, Text> { Edge { id: "{from}{to}", from, to } }

// Two ways from a to c, one way back, and an island.
fn town() -> Hierarchy<Text, Text> {
  Hierarchy.new(
    ["a", "b", "c", "z"],
    [road("a", "b"), road("b", "c"), road("a", "c"), road("c", "a")],
  )
}

fn usual(edge: Edge<Text, Text>) -> Weight {
  :open(if edge.id == "ac" { 5 } else { 2 })
}

test "a distance follows the edges' directions" {
  weighting = town().customize(usual)
  expect weighting.distance("a", "c") == 4
  expect weighting.distance("c", "b") == 4
  expect weighting.distance("a", "b") == 2
  expect weighting.distance("z", "z") == 0
  expect weighting.distance("a", "z") is none
}

test "a route is made of the user's own edges" {
  weighting = town().customize(usual)
  expect weighting.route("b", "a") == Route { distance: 4, edges: [road("b", "c"), road("c", "a")] }
  expect weighting.route("a", "a") == Route<Text, Text> { distance: 0, edges: [] }
  expect weighting.route("z", "a") is none
  expect weighting.route("a", "q") fails UnknownNode { node: "q" }
}

test "a route takes the cheapest open one of parallel edges" {
  hierarchy = Hierarchy<Int, Int>.new([0, 1], List.filled_by(4, id => Edge { id, from: 0, to: 1 }))
  weights: List<Weight> = [:open(9), :closed, :open(3), :open(4)]
  route = hierarchy.customize(edge => weights[edge.id]).route(0, 1)
  expect route == Route { distance: 3, edges: [Edge { id: 2, from: 0, to: 1 }] }
}

test "a table has a row for each source, and a column for each target" {
  weighting = town().customize(usual)
  expect weighting.table(["a", "z"], ["c", "z", "c"]) == [[4, none, 4], [none, 0, none]]
  expect weighting.table(["a", "b", "c"], ["b"]) == [[2], [0], [4]]
  expect weighting.table(["a", "b"], []) == [[], []]
  expect weighting.table([], ["a"]) == []
  expect weighting.table([], ["q"]) fails UnknownNode { node: "q" }
  expect weighting.table(["q"], ["a"]) fails UnknownNode { node: "q" }
}

test "weightings of one hierarchy don't affect each other" {
  hierarchy = town()
  before = hierarchy.customize(usual)
  after = hierarchy.customize(edge => if edge.id == "ab" { :closed } else { usual(edge) })
  expect after.distance("a", "c") == 5 and after.distance("a", "b") is none
  expect before.distance("a", "c") == 4 and before.distance("a", "b") == 2
}

test "an update changes one weighting, and not a copy of it or its sibling" {
  hierarchy = town()
  sibling = hierarchy.customize(usual)
  var live = hierarchy.customize(usual)
  snapshot = copy live
  live.update([("ab", :open(0)), ("ab", :closed), ("ca", :open(7))])
  expect live.table(["a", "c"], ["a", "b", "c"]) == [[0, none, 5], [7, none, 0]]
  expect snapshot.table(["a", "c"], ["a", "b", "c"]) == [[0, 2, 4], [2, 4, 0]]
  expect sibling.table(["a", "c"], ["a", "b", "c"]) == [[0, 2, 4], [2, 4, 0]]

  live.update([("ab", :open(1))])
  expect live.distance("a", "c") == 3
}

test "an update that's refused changes nothing" {
  var weighting = town().customize(usual)
  expect weighting.update([("ab", :closed), ("zz", :closed)]) fails UnknownEdge { edge: "zz" }
  expect weighting.update([("ab", :closed), ("bc", :open(-1))]) fails BadWeight { edge: "bc", .. }
  expect weighting.route("a", "c") == Route { distance: 4, edges: [road("a", "b"), road("b", "c")] }
}

test "a graph may be empty, and may list a node twice" {
  expect Hierarchy<Int, Int>.new([], []).customize(_ => :closed).hierarchy.arc_count() == 0
  expect Hierarchy<Int, Int>.new([7, 8, 7], []).node_count() == 2
}

test "unknown nodes and repeated edge ids are refused" {
  expect Hierarchy<Text, Text>.new(["a"], [road("a", "b")]) fails UnknownNode { node: "b" }
  expect Hierarchy<Text, Text>.new(["b"], [road("a", "b")]) fails UnknownNode { node: "a" }
  expect Hierarchy<Text, Text>.new(["a"], [road("a", "a"), road("a", "a")]) fails DuplicateEdge {
    edge: "aa",
  }

  weighting = town().customize(usual)
  expect weighting.distance("q", "a") fails UnknownNode { node: "q" }
  expect weighting.distance("a", "q") fails UnknownNode { node: "q" }
}

test "a weight outside the range is refused" {
  hierarchy = town()
  weight = each(-1, Int.min_value(), hierarchy.max_weight() + 1, Int.max_value())
  expect hierarchy.customize(edge => if edge.id == "bc" {
    :open(weight)
  } else {
    :closed
  }) fails BadWeight { edge: "bc", .. }
}

test "the heaviest weights add up exactly along the longest path" {
  count = each(2, 3, 50)
  edges = List.filled_by(count, id => Edge { id, from: id, to: (id + 1) % count })
  hierarchy = Hierarchy.new(List.filled_by(count, node => node), edges)
  weighting = hierarchy.customize(_ => :open(hierarchy.max_weight()))
  for from in 0..count {
    expect weighting.distance((from + 1) % count, from) == (count - 1) * hierarchy.max_weight()
  }
}

data NoReading {}

test "the weight function's own failure is passed on" {
  expect town().customize(edge => if edge.id == "ca" {
    fail NoReading {}
  } else {
    :open(1)
  }) fails NoReading {}
}

test "a refusal names what was wrong" {
  expect "{UnknownNode { node: 7 }}" == "the graph has no node 7"
  expect "{UnknownEdge { edge: 7 }}" == "the graph has no edge 7"
  expect "{DuplicateEdge { edge: 7 }}" == "two edges have the id 7"
  expect "{BadWeight { edge: 7, weight: -1, max_weight: 9 }}"
    == "edge 7 has the weight -1, which isn't from 0 to 9"
}

test "the check on a route rejects a gap and a wrong end" {
  expect is_connected<Text, Text>([road("a", "b"), road("b", "c")], "a", "c")
  expect not is_connected<Text, Text>([road("a", "b"), road("a", "c")], "a", "c")
  expect not is_connected<Text, Text>([road("b", "c")], "a", "c")
  expect not is_connected<Text, Text>([road("a", "b")], "a", "c")
  expect not is_connected<Text, Text>([], "a", "c")
}

test "a large graph is refused for its first repeated id, or else for its first unknown node" {
  count = 2 * min_parallel_count + 1
  var edges = List.filled_by(count, id => Edge { id, from: 0, to: 0 })
  (edges[5].to, edges[count - 1].from) = (7, 8)
  expect Hierarchy<Int, Int>.new([0], edges) fails UnknownNode { node: 7 }

  (edges[count - 2].id, edges[count - 1].id) = (3, 2)
  expect Hierarchy<Int, Int>.new([0], edges) fails DuplicateEdge { edge: 3 }
}

test "a long table is refused for its first unknown node" {
  var targets = List<Text>.filled(min_parallel_count, "c")
  weighting = town().customize(usual)
  expect weighting.table(["a"], targets) == [List<Int?>.filled(targets.size, 4)]

  (targets[9], targets[targets.size - 1]) = ("p", "q")
  expect weighting.table(["a"], targets) fails UnknownNode { node: "p" }
}
