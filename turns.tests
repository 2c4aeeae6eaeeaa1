import ./tests/block { block_edges, describe, nodes, roads, usual }

// A test that calls this runs once with a hierarchy, and once with a search.
pub fn prepare_each_way<Node: Key + Copy + Owned, Id: Key + Copy + Owned>(
  nodes: [Node],
  take edges: List<Edge<Node, Id>>,
  turns: [Turn<Id>],
) -> TurnHierarchy<Node, Id>
    fails DisconnectedTurn<Id> | DuplicateEdge<Id> | TooLarge | UnknownNode<Node> | UnknownTurnEdge<Id> {
  prepare(nodes, edges, turns, must_search: each(false, true))
}

fn turn(from: Str, to: Str) -> Turn<Text> { Turn { from, to } }

fn block(turns: [Turn<Text>]) -> TurnHierarchy<Text, Text> {
  TurnHierarchy.new(nodes("abcde"), roads(block_edges), turns)
}

fn weighted_block(straight_on: TurnCost, u_turns: TurnCost) -> TurnWeighting<Text, Text> {
  block([turn("ab", "bc")]).customize(usual, _ => straight_on, u_turns)
}

// Describes the route from a to c, which has to be as long as the distance.
fn a_to_c(weighting: TurnWeighting<Text, Text>) -> Text {
  route = weighting.route("a", "c")
  expect route?.distance == weighting.distance("a", "c")
  describe(route)
}

test "a turn is paid between edges, and not at the start or the end" {
  weighting = weighted_block(:allowed(4), u_turns: :banned)
  expect a_to_c(weighting) == "9 by [ab bc]"
  expect weighting.distance("a", "b") == 2 and weighting.distance("b", "c") == 3
  expect weighting.distance("b", "b") == 0 and weighting.distance("c", "a") is none
}

test "a banned turn is avoided by a U-turn, or else by going round the block" {
  expect a_to_c(weighted_block(:banned, u_turns: :allowed(1))) == "8 by [ab bd db bc]"
  expect a_to_c(weighted_block(:banned, u_turns: :banned)) == "10 by [ab bd de eb bc]"
}

test "a node's distance to itself is 0, with no edges, and in a table too" {
  weighting = weighted_block(:banned, u_turns: :banned)
  expect weighting.route("b", "b") == Route<Text, Text> { distance: 0, edges: [] }
  expect weighting.table(["a", "b"], ["c", "b"]) == [[10, 2], [3, 0]]
  expect weighting.table(["a", "b"], []) == [[], []] and weighting.table([], ["a"]) == []
}

test "a route is cut where it returns to its source or goes on from its target" {
  edges = roads("ab ba ac ca ad de ea af fe")
  expect trimmed<Text, Text>(edges, "a", "e") == roads("ad de")
}

test "the check on a route rejects a banned turn and a wrong sum" {
  (straight, back) = (roads("ab bc"), roads("bd db"))
  allowed = weighted_block(:allowed(4), u_turns: :allowed(1))
  banned = weighted_block(:banned, u_turns: :banned)
  for total in 0..12 {
    expect allowed.adds_up(straight, total) == (total == 9)
    expect allowed.adds_up(back, total) == (total == 3)
    expect not banned.adds_up(straight, total) and not banned.adds_up(back, total)
  }
}

test "an update changes edges and turns together, and only in its own weighting" {
  first = weighted_block(:allowed(4), u_turns: :banned)
  var live = copy first
  live.update([], [(turn("ab", "bc"), :banned)])
  expect a_to_c(live) == "10 by [ab bd de eb bc]" and a_to_c(first) == "9 by [ab bc]"
  expect live.table(["a", "b"], ["c", "b"]) == [[10, 2], [3, 0]]

  live.update([("de", :closed)], [])
  expect a_to_c(live) == "no route" and a_to_c(first) == "9 by [ab bc]"
  expect live.distance("a", "b") == 2 and live.distance("b", "c") == 3

  live.update(
    [("de", :open(1))],
    [(turn("ab", "bc"), :allowed(0)), (turn("ab", "bc"), :allowed(6))],
  )
  expect a_to_c(live) == "9 by [ab bd de eb bc]" and a_to_c(first) == "9 by [ab bc]"
  expect first.distance("a", "b") == 2 and first.distance("b", "c") == 3
}

test "an update that's refused changes neither edges nor turns" {
  var weighting = weighted_block(:allowed(4), u_turns: :banned)
  (listed, bad) = (turn("ab", "bc"), each(-1, weighting.hierarchy.max_weight() + 1))
  expect weighting.update([("ab", :closed)], [(turn("bd", "de"), :allowed(1))]) fails UnlistedTurn {
    turn: Turn { from: "bd", to: "de" },
  }

  expect a_to_c(weighting) == "9 by [ab bc]"

  expect weighting.update([("ab", :closed)], [(listed, :allowed(bad))]) fails BadTurnCost { .. }
  expect a_to_c(weighting) == "9 by [ab bc]"

  expect weighting.update([("bc", :open(bad))], [(listed, :banned)]) fails BadWeight { .. }
  expect a_to_c(weighting) == "9 by [ab bc]"

  expect weighting.update([("zz", :closed)], [(listed, :banned)]) fails UnknownEdge { edge: "zz" }
  expect weighting.update([], [(turn("ab", "zz"), :banned)]) fails UnlistedTurn { .. }
  expect a_to_c(weighting) == "9 by [ab bc]"
}

test "an update is refused for its edges before its turns" {
  var weighting = weighted_block(:allowed(4), u_turns: :banned)
  expect weighting.update(
    [("ab", :closed), ("zz", :open(1))],
    [(turn("bd", "de"), :allowed(1))],
  ) fails UnknownEdge { edge: "zz" }

  expect weighting.update([("ab", :open(-1))], [(turn("ab", "bc"), :allowed(-3))]) fails BadWeight {
    edge: "ab",
    ..,
  }

  expect a_to_c(weighting) == "9 by [ab bc]"
}

test "each turn is asked about once, in the order first listed" {
  hierarchy = block([turn("ab", "bc"), turn("bd", "db"), turn("ab", "bc")])
  var asked = List<Turn<Text>>()
  _ = hierarchy.customize(usual, listed => {
    asked.push(listed)
    :banned
  }, :banned)

  expect asked == [turn("ab", "bc"), turn("bd", "db")] and asked == hierarchy.turns()
}

fn block_with_listed_u_turn(cost: TurnCost, u_turns: TurnCost) -> TurnWeighting<Text, Text> {
  hierarchy = block([turn("ab", "bc"), turn("bd", "db"), turn("ab", "bc")])
  hierarchy.customize(usual, listed => if listed.from == "bd" { cost } else { :banned }, u_turns)
}

test "a listed U-turn has only its own cost or ban" {
  weighting = block_with_listed_u_turn(:allowed(2), u_turns: each(:banned, :allowed(1)))
  expect a_to_c(weighting) == "9 by [ab bd db bc]"
  expect a_to_c(block_with_listed_u_turn(:banned, u_turns: :allowed(0))) == "10 by [ab bd de eb bc]"
}

test "parallel edges have their own turns, and a loop is no U-turn" {
  edges = ["p", "q"].map(id => Edge<Text, Text> { id, from: "a", to: "b" }) + roads("bb bc")
  hierarchy = TurnHierarchy<Text, Text>.new(["a", "b", "c"], edges, [turn("p", "bc")])
  var weights = Map<Text, Weight>.of_pairs([
    ("p", :open(1)),
    ("q", :open(5)),
    ("bb", :open(2)),
    ("bc", :open(1)),
  ])
  expect a_to_c(hierarchy.customize(edge => weights[edge.id], _ => :banned, :banned))
    == "4 by [p bb bc]"

  weights["bb"] = :closed
  expect a_to_c(hierarchy.customize(edge => weights[edge.id], _ => :banned, :banned))
    == "6 by [q bc]"
}

test "a way round banned turns may take two loops at one node" {
  loops = ["p", "q"].map(id => Edge<Text, Text> { id, from: "c", to: "c" })
  bans = [turn("bc", "cd"), turn("bc", "q"), turn("p", "cd")]
  hierarchy = prepare_each_way(nodes("abcd"), roads("ab bc cd") + loops, bans)
  weighting = hierarchy.customize(_ => :open(1), _ => :banned, :banned)
  expect describe(weighting.route("a", "d")) == "5 by [ab bc p q cd]"
  expect weighting.distance("a", "d") == 5 and weighting.distance("b", "d") == 4
}

test "the list of turns may be empty, and so may the graph" {
  expect a_to_c(block([]).customize(usual, _ => :banned, :banned)) == "5 by [ab bc]"

  empty = TurnHierarchy<Int, Int>.new([], [], [])
  expect empty.customize(_ => :closed, _ => :banned, :banned).hierarchy.arc_count() == 0
  expect TurnHierarchy<Int, Int>.new([7, 8, 7], [], []).node_count() == 2
}

test "a turn is refused if an edge is unknown, or if its edges don't meet" {
  expect block([turn("ab", "de")]) fails DisconnectedTurn { turn: Turn { from: "ab", to: "de" } }
  expect block([turn("bc", "ab")]) fails DisconnectedTurn { turn: Turn { from: "bc", to: "ab" } }
  expect block([turn("ab", "zz")]) fails UnknownTurnEdge {
    turn: Turn { from: "ab", to: "zz" },
    edge: "zz",
  }

  expect block([turn("zz", "ab")]) fails UnknownTurnEdge { edge: "zz", .. }
}

test "an unknown node is refused before a turn whose edges don't meet" {
  turns = [turn("ab", "de")]
  expect TurnHierarchy.new(nodes("abcd"), roads(block_edges), turns) fails UnknownNode { node: "e" }
}

test "unknown nodes and repeated edge ids are refused" {
  expect TurnHierarchy<Text, Text>.new(["a"], roads("ab"), []) fails UnknownNode { node: "b" }
  expect TurnHierarchy<Text, Text>.new(["a"], roads("aa aa"), []) fails DuplicateEdge { edge: "aa" }

  weighting = weighted_block(:banned, u_turns: :banned)
  (from, to) = each(("q", "a"), ("a", "q"), ("q", "q"))
  expect weighting.distance(from, to) fails UnknownNode { node: "q" }
  expect weighting.route(from, to) fails UnknownNode { node: "q" }
  expect weighting.table([from], [to]) fails UnknownNode { node: "q" }
}

test "the heaviest weights and costs add up exactly" {
  hierarchy = block([turn("ab", "bc")])
  limit = hierarchy.max_weight()
  weighting = hierarchy.customize(
    edge => if edge.id == "de" { :closed } else { :open(limit) },
    _ => :banned,
    :allowed(limit),
  )

  expect a_to_c(weighting) == "{5 * limit} by [ab bd db bc]"
}

test "a cost outside the range is refused, and the refusal says which" {
  hierarchy = block([turn("ab", "bc")])
  cost = each(-1, Int.min_value(), hierarchy.max_weight() + 1, Int.max_value())
  expect hierarchy.customize(usual, _ => :banned, :allowed(cost)) fails BadUTurnCost { .. }
  expect hierarchy.customize(usual, _ => :allowed(cost), :banned) fails BadTurnCost {
    turn: Turn { from: "ab", to: "bc" },
    ..,
  }

  expect hierarchy.customize(_ => :open(cost), _ => :banned, :banned) fails BadWeight {
    edge: "ab",
    ..,
  }
}

fn negative_at_d(edge: Edge<Text, Text>) -> Weight {
  match edge.id {
    "bd" => :open(-2)
    "de" => :open(-4)
    else => usual(edge)
  }
}

test "the U-turn cost is refused first, and then the first bad weight" {
  hierarchy = block([turn("ab", "bc")])
  expect hierarchy.customize(negative_at_d, _ => :allowed(-3), :allowed(-1)) fails BadUTurnCost {
    cost: -1,
    ..,
  }

  expect hierarchy.customize(negative_at_d, _ => :allowed(-3), :banned) fails BadWeight {
    edge: "bd",
    weight: -2,
    ..,
  }
}

data NoReading {}
data NoSign {}

test "either function's own failure is passed on" {
  hierarchy = block([turn("ab", "bc")])
  expect hierarchy.customize(
    _ => fail NoReading {},
    _ => fail NoSign {},
    :banned,
  ) fails NoReading {}
  expect hierarchy.customize(usual, _ => fail NoSign {}, :banned) fails NoSign {}
}

test "a refusal names what was wrong" {
  named = Turn { from: 7, to: 8 }
  expect "{UnknownTurnEdge { turn: named, edge: 8 }}"
    == "the graph has no edge 8 for the turn (7, 8)"
  expect "{DisconnectedTurn { turn: named }}" == "the edges of the turn (7, 8) don't meet"
  expect "{UnlistedTurn { turn: named }}" == "the turn (7, 8) isn't listed"
  expect "{BadTurnCost { turn: named, cost: -1, max_weight: 9 }}"
    == "the turn (7, 8) has the cost -1, which isn't from 0 to 9"
  expect "{BadUTurnCost { cost: -1, max_weight: 9 }}"
    == "U-turns have the cost -1, which isn't from 0 to 9"
}
