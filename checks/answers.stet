// Checks a weighting's answers against those that a plain search gave, with turns or without.

import cch { Edge, Route, TooLong, Weighting }
import parallel
import cch/turns { TurnWeighting }
import ../samples/maps { RoadMap }
import ../samples/rounds { calls_at }

pub data WrongAnswer { call: Text, nodes: List<Int>, found: Int?, expected: Int? }
pub data WrongRoute { call: Text, nodes: List<Int> }
pub data WrongTableSize {}
pub data NotRefused { nodes: List<Int> }
pub data Interference {}

pub type AnyWeighting = plain(read Weighting<Int, Int>) | with_turns(read TurnWeighting<Int, Int>)

pub fn check_answer(call: Str, nodes: [Int], found: Int?, expected: Int?) {
  if found != expected { fail WrongAnswer { call, nodes, found, expected } }
}

// Checks `distance` and `route`. `map` has the weights and costs that the weighting should have.
pub fn check_pair(weighting: AnyWeighting, map: RoadMap, from: Int, to: Int, expected: Int?) {
  check_answer("distance", [from, to], weighting.distance(from, to), expected)
  route = weighting.route(from, to)
  check_route("route", [from, to], route, map, expected)
  if route is some(found) and not weighting.is_direct(found.edges, from, to) {
    fail WrongRoute { call: "route", nodes: [from, to] }
  }
}

// Says whether some edges repeat nothing that this kind of weighting's `route` promises not to.
fn AnyWeighting.is_direct(self, edges: [Edge<Int, Int>], from: Int, to: Int) -> Bool {
  match self {
    :plain(_) => Set.of(edges.map(edge => edge.to) + [from]).size == edges.size + 1
    :with_turns(_) => {
      Set.of(edges.map(edge => edge.id)).size == edges.size
        and edges.all(edge => edge.to != from and edge.from != to)
    }
  }
}

pub fn check_round(weighting: AnyWeighting, map: RoadMap, stops: [Int], expected: Int?) {
  check_route("route_via", stops, weighting.route_via(stops), map, expected)
}

pub fn check_too_long(weighting: AnyWeighting, stops: [Int]) {
  _ = weighting.route_via(stops) catch TooLong(_) { return }
  fail NotRefused { nodes: stops }
}

// The route has to be of the expected length, call at the stops, be drivable and add up.
fn check_route(call: Str, stops: [Int], route: Route<Int, Int>?, map: RoadMap, expected: Int?) {
  check_answer(call, stops, route?.distance, expected)
  Route { distance, edges } = route else return
  if not calls_at(edges, stops) or map.length(edges) != distance {
    fail WrongRoute { call, nodes: stops }
  }
}

// `expected` is given a row and a column.
pub fn check_table(
  weighting: AnyWeighting,
  sources: [Int],
  targets: [Int],
  expected: fn(Int, Int) -> Int?,
) {
  rows = weighting.table(sources, targets)
  if rows.size != sources.size or rows.any(row => row.size != targets.size) {
    fail WrongTableSize {}
  }

  for row, source in sources {
    for column, target in targets {
      check_answer("table", [source, target], rows[row][column], expected(row, column))
    }
  }
}

// Returns answers of every kind, with a round by way of each `stop_count` of the targets.
pub fn answers_from(
  weighting: AnyWeighting,
  source: Int,
  targets: [Int],
  stop_count: Size,
) -> List<Int?> {
  targets.map(target => weighting.distance(source, target))
    + targets.map(target => weighting.route(source, target)?.edges.size)
    + weighting.table([source], targets)[0]
    + targets.chunks(stop_count).map(stops => weighting.route_via(stops)?.distance)
}

// Each caller has to get the same answers on a thread among the others as it gets alone.
pub fn check_threads<E>(caller_count: Size, answers: fn(Int) -> List<Int?> fails E) {
  alone = List.filled_by(caller_count, answers)
  if parallel.filled_by(caller_count, answers) != alone { fail Interference {} }
}

fn AnyWeighting.distance(self, from: Int, to: Int) -> Int? {
  match self {
    :plain(weighting) => weighting.distance(from, to)
    :with_turns(weighting) => weighting.distance(from, to)
  }
}

fn AnyWeighting.route(self, from: Int, to: Int) -> Route<Int, Int>? {
  match self {
    :plain(weighting) => weighting.route(from, to)
    :with_turns(weighting) => weighting.route(from, to)
  }
}

fn AnyWeighting.route_via(self, stops: [Int]) -> Route<Int, Int>? {
  match self {
    :plain(weighting) => weighting.route_via(stops)
    :with_turns(weighting) => weighting.route_via(stops)
  }
}

fn AnyWeighting.table(self, sources: [Int], targets: [Int]) -> List<List<Int?>> {
  match self {
    :plain(weighting) => weighting.table(sources, targets)
    :with_turns(weighting) => weighting.table(sources, targets)
  }
}
