// Small maps for examples. A node is one letter, and an edge is named for its ends.

import cch { Edge, Route, Weight }

// A way from a to c through b, where one can also turn back at d or go round by d and e.
pub const block_edges = "ab bc bd db de eb"

table minutes(id: Str) -> Int {
  "bd" or "db" or "cf" => 1
  "bc"                 => 3
  else                 => 2
}

pub fn usual(edge: Edge<Text, Text>) -> Weight { :open(minutes(edge.id)) }

pub fn nodes(letters: Str) -> List<Text> { letters.char_list().map(letter => "{letter}") }

pub fn roads(ids: Str) -> List<Edge<Text, Text>> {
  ids.words().map(id => Edge { id, from: id[..1], to: id[1..] })
}

pub fn describe(route: Route<Text, Text>?) -> Text {
  found = route else return "no route"
  "{found.distance} by [{found.edges.map(edge => edge.id).join(" ")}]"
}
