// Examples of routes by way of stops, all on one small map.

import cch { Edge, Hierarchy, NoStops, Route, TooLong, UnknownNode, Weight, Weighting }

fn nodes(letters: Str) -> List<Text> { letters.char_list().map(letter => "{letter}") }

// Each edge is named for its ends.
fn roads() -> List<Edge<Text, Text>> {
  ["ab", "bc", "bd", "db", "de", "eb", "cf"].map(id => Edge { id, from: id[..1], to: id[1..] })
}

table minutes(id: Str) -> Int {
  "bd" or "db" or "cf" => 1
  "bc"                 => 3
  else                 => 2
}

fn usual(edge: Edge<Text, Text>) -> Weight { :open(minutes(edge.id)) }

fn without_turns() -> Weighting<Text, Text> {
  Hierarchy.new(nodes("abcdef"), roads()).customize(usual)
}

fn describe(route: Route<Text, Text>?) -> Text {
  found = route else return "no route"
  "{found.distance} by [{found.edges.map(edge => edge.id).join(" ")}]"
}

fn via(weighting: Weighting<Text, Text>, stops: Str) -> Text {
  describe(weighting.route_via(nodes(stops)))
}

test "a route calls at its stops in order, and passing one early doesn't count" {
  weighting = without_turns()
  expect via(weighting, "adc") == "7 by [ab bd db bc]"
  expect via(weighting, "ac") == "5 by [ab bc]"
  expect via(weighting, "adec") == "10 by [ab bd de eb bc]"
  expect via(weighting, "aedc") == "12 by [ab bd de eb bd db bc]"
}

test "a round may end where it began, and a stop twice in a row counts as once" {
  weighting = without_turns()
  expect via(weighting, "beb") == "5 by [bd de eb]"
  expect via(weighting, "abbc") == "5 by [ab bc]"
  expect via(weighting, each("b", "bbb")) == "0 by []"
}

test "no stops are refused, and so is the first unknown one, even after one that's unreachable" {
  weighting = without_turns()
  expect via(weighting, "acd") == "no route"
  expect via(weighting, each("acdzy", "z")) fails UnknownNode { node: "z" }
  expect via(weighting, "") fails NoStops {}
}

test "a round follows the updates of its own weighting" {
  first = without_turns()
  var live = copy first
  live.update([("db", :closed)])
  expect via(live, "adc") == "10 by [ab bd de eb bc]"

  live.update([("de", :closed)])
  expect via(live, "adc") == "no route"
  expect via(first, "adc") == "7 by [ab bd db bc]"
}

test "a round is exact up to the largest Int, and refused past it unless it has no route" {
  var weighting = without_turns()
  weighting.update([("ab", :open(0)), ("bd", :open(Int.max_value() / 49)), ("db", :open(0))])
  stops = "a" + "bd".repeat(49)
  expect weighting.route_via(nodes(stops))?.distance == Int.max_value()

  weighting.update([("ab", :open(1))])
  expect via(weighting, stops) fails TooLong {}
  expect via(weighting, stops + "a") == "no route"
}

test "a refused round says what was wrong" {
  expect "{NoStops {}}" == "a route needs at least one stop"
  expect "{TooLong {}}" == "the route's distance is more than 9223372036854775807"
}
