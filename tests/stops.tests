// Examples of routes by way of stops, mostly on one small map.

import cch { Edge, Hierarchy, NoStops, Route, TooLong, UnknownNode, Weight, Weighting }
import cch/turns { Turn, TurnCost, TurnHierarchy, TurnWeighting, prepare_each_way }
import ./block { block_edges, describe, nodes, roads, usual }

// The block, with a way on from c.
fn town() -> List<Edge<Text, Text>> { roads("{block_edges} cf") }

fn without_turns() -> Weighting<Text, Text> {
  Hierarchy.new(nodes("abcdef"), town()).customize(usual)
}

fn via(weighting: Weighting<Text, Text>, stops: Str) -> Text {
  describe(weighting.route_via(nodes(stops)))
}

test "a route calls at its stops in order, and passing one early doesn't count" {
  weighting = without_turns()
  expect via(weighting, "adc") == "7 by [ab bd db bc]"
  expect via(weighting, "ac") == "5 by [ab bc]"
  expect via(weighting, "adec") == "10 by [ab bd de eb bc]"
  expect via(weighting, "aedc") == "12 by [ab bd de eb bd db bc]"
}

test "a round may end where it began, and a stop twice in a row counts as once" {
  weighting = without_turns()
  expect via(weighting, "beb") == "5 by [bd de eb]"
  expect via(weighting, "abbc") == "5 by [ab bc]"
  expect via(weighting, each("b", "bbb")) == "0 by []"
}

test "no stops are refused, and so is the first unknown one, even after one that's unreachable" {
  weighting = without_turns()
  expect via(weighting, "acd") == "no route"
  expect via(weighting, each("acdzy", "z")) fails UnknownNode { node: "z" }
  expect via(weighting, "") fails NoStops {}
}

test "a round follows the updates of its own weighting" {
  first = without_turns()
  var live = copy first
  live.update([("db", :closed)])
  expect via(live, "adc") == "10 by [ab bd de eb bc]"

  live.update([("de", :closed)])
  expect via(live, "adc") == "no route"
  expect via(first, "adc") == "7 by [ab bd db bc]"
}

test "a round is exact up to the largest Int, and refused past it unless it has no route" {
  var weighting = without_turns()
  weighting.update([("ab", :open(0)), ("bd", :open(Int.max_value() / 49)), ("db", :open(0))])
  stops = "a" + "bd".repeat(49)
  expect weighting.route_via(nodes(stops))?.distance == Int.max_value()

  weighting.update([("ab", :open(1))])
  expect via(weighting, stops) fails TooLong {}
  expect via(weighting, stops + "a") == "no route"
}

test "a refused round says what was wrong" {
  expect "{NoStops {}}" == "a route needs at least one stop"
  expect "{TooLong {}}" == "the route's distance is more than 9223372036854775807"
}

const straight_on = Turn<Text> { from: "ab", to: "bc" }

fn with_turns(u_turns: TurnCost) -> TurnWeighting<Text, Text> {
  hierarchy = TurnHierarchy.new(nodes("abcdef"), town(), [straight_on])
  hierarchy.customize(usual, _ => :allowed(4), u_turns)
}

fn turning_via(weighting: TurnWeighting<Text, Text>, stops: Str) -> Text {
  describe(weighting.route_via(nodes(stops)))
}

test "with turns, a round pays for its turns and obeys a new ban" {
  var weighting = with_turns(u_turns: :banned)
  expect turning_via(weighting, "acf") == "10 by [ab bc cf]"
  expect turning_via(weighting, "aec") == "10 by [ab bd de eb bc]"

  weighting.update([], [(straight_on, :banned)])
  expect turning_via(weighting, "acf") == "11 by [ab bd de eb bc cf]"
  expect turning_via(weighting, "beb") == "5 by [bd de eb]"
}

test "with turns, the same lists have no edges, have no route or are refused" {
  weighting = with_turns(u_turns: :banned)
  expect turning_via(weighting, each("b", "bb", "bbb")) == "0 by []"
  expect turning_via(weighting, "acd") == "no route"
  expect turning_via(weighting, each("acdzy", "z", "zy")) fails UnknownNode { node: "z" }
  expect turning_via(weighting, "") fails NoStops {}
}

test "the turn at a stop is paid, or banned, even if the stop is listed twice" {
  var weighting = with_turns(u_turns: :banned)
  stops = each("abc", "abbc", "aabcc")
  expect turning_via(weighting, stops) == "9 by [ab bc]"

  weighting.update([], [(straight_on, :banned)])
  expect turning_via(weighting, stops) == "10 by [ab bd de eb bc]"
}

test "turning back at a stop is a U-turn" {
  expect turning_via(with_turns(u_turns: :allowed(1)), "adc") == "8 by [ab bd db bc]"
  expect turning_via(with_turns(u_turns: :allowed(1)), "dbd") == "3 by [db bd]"

  var weighting = with_turns(u_turns: :banned)
  expect turning_via(weighting, "adc") == "10 by [ab bd de eb bc]"

  weighting.update([("de", :closed)], [])
  expect turning_via(weighting, "adc") == "no route"
}

fn with_loop(u_turns: TurnCost) -> TurnWeighting<Text, Text> {
  hierarchy = prepare_each_way(nodes("ab"), roads("ab ba bb"), [])
  weights = Map<Text, Int>.of_pairs([("ab", 2), ("ba", 3), ("bb", 4)])
  hierarchy.customize(edge => :open(weights[edge.id]), _ => :banned, u_turns)
}

test "a round turns back by a loop at its stop, unless a U-turn is cheaper" {
  expect turning_via(with_loop(u_turns: :allowed(3)), "aba") == "8 by [ab ba]"
  expect turning_via(with_loop(u_turns: :allowed(5)), "aba") == "9 by [ab bb ba]"

  var weighting = with_loop(u_turns: :banned)
  expect turning_via(weighting, "aba") == "9 by [ab bb ba]"

  weighting.update([("bb", :closed)], [])
  expect turning_via(weighting, "aba") == "no route"
}

test "with turns, a way that's dearer by nearly the largest Int is kept, in case it's needed" {
  // There's a free ring through 0 and 1, and a dear one. Only the dear one leads on to 2, and no
  // turn leads from one ring to the other.
  ends = [(0, 1), (1, 0), (0, 1), (1, 0), (1, 2)]
  edges = List.filled_by(ends.size, id => Edge { id, from: ends[id].0, to: ends[id].1 })
  bans = [(0, 3), (1, 2), (2, 1), (3, 0), (0, 4)].map(((from, to)) => Turn { from, to })
  var weighting = TurnHierarchy<Int, Int>.new([0, 1, 2], edges, bans).customize(
    edge => :open(if edge.id == 2 { Int.max_value() / 49 } else { 0 }),
    _ => :banned,
    u_turns: :allowed(0),
  )

  laps = List.filled_by(2 * 49, i => i % 2)
  expect weighting.route_via(laps + [2])?.distance == Int.max_value()
  expect weighting.route_via(laps + laps)?.distance == 0

  weighting.update([(4, :open(1))], [])
  expect weighting.route_via(laps + [2]) fails TooLong {}
  expect weighting.route_via(laps + [2, 0]) is none
}

// Node 0 is a depot with 40 customers. Node 41 leads to the first three, at a cost of 1, 2 and 9,
// and every other edge weighs 1. One turn at the depot is banned.
fn depot_with_ban(from: Int, to: Int, u_turns: TurnCost) -> TurnWeighting<Int, Int> {
  var ends: List<(Int, Int)> = [(41, 1), (41, 2), (41, 3)]
  for customer in 1..=40 { ends.extend([(customer, 0), (0, customer)]) }
  edges = List.filled_by(ends.size, id => Edge { id, from: ends[id].0, to: ends[id].1 })
  ban = Turn { from: 2 * from + 1, to: 2 * to + 2 }
  hierarchy = prepare_each_way(List.filled_by(42, node => node), edges, [ban])
  hierarchy.customize(edge => :open([1, 2, 9].get(edge.id) else 1), _ => :banned, u_turns)
}

test "a round may enter a depot by a dearer way, to turn back where its nearest way is banned" {
  weighting = depot_with_ban(from: 1, to: 2, u_turns: :allowed(1))
  expect weighting.route_via([41, 0, 2])?.distance == 2 + 1 + 1 + 1
}

test "it enters by its third way if the first would be a U-turn, and the second is banned" {
  weighting = depot_with_ban(from: 2, to: 1, u_turns: :banned)
  expect weighting.route_via([41, 0, 1])?.distance == 9 + 1 + 1
}

test "a round's first part shows which stop is a dead end, and a dear U-turn lets a van out" {
  stops = [41, 1, 0, 5, 6, 0]
  weighting = depot_with_ban(from: 1, to: 2, u_turns: :banned)
  for count in 1..=stops.size {
    expect (weighting.route_via(stops[..count]) is none) == (count > 4)
  }

  expect weighting.distance(5, 6) == 2
  turning = weighting.hierarchy.customize(_ => :open(1), _ => :banned, :allowed(1000))
  expect turning.route_via(stops)?.distance == 6 + 2 * 1000
}
