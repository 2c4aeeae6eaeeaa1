// Chooses how a route by way of stops enters and leaves each of them, in a hierarchy.
//
// The turn at a stop counts like any other, so the shortest way there may be a poor start for what
// follows. This keeps the best way in by each of a stop's edges, and only chooses at the last stop.
// At a hub, it first leaves out the edges that can't matter.

part of turns

// A way from a point at one stop to a point at the next. `total` is the route's distance so far,
// and `after` says which of the ways into the earlier stop it follows.
data Leg { from: Spot, to: Spot, total: i128, after: Size }

// A point where a leg may begin.
data Opening { start: Start, after: Size }

// The edges at a stop that legs are found to: the ends of some entries, and then the starts of some
// exits.
data Gates { entries: List<u32>, exits: List<u32> = [] }

// At a stop with more entries than this, it pays to search once more, to choose among them.
const max_tried_entries = 32

// There have to be two nodes or more.
fn TurnWeighting.best_legs(self, points: Points, nodes: [u32]) -> Round? {
  graph = @hierarchy.graph
  (first, last) = (points.terminals[nodes[0]], points.terminals[nodes[nodes.size - 1]])
  var openings: List<Opening> = [
    Opening { start: Start { spot: first.departure, cost: 0 }, after: 0 },
  ]
  var choices = List<List<Leg?>>()
  for node in nodes[1..nodes.size - 1] {
    Gates { entries, exits } = try @gates_at(points, node, openings)
    targets = entries.map(edge => end_of(edge)) + exits.map(edge => start_of(edge))
    ways_in = @legs_to(targets.map(point => graph.spot(point)), openings)
    openings = @openings_at(entries, points.exits.row(node), ways_in)
    if openings.is_empty() { return none }
    choices.push(ways_in)
  }

  var legs: List<Leg> = [try @legs_to([last.arrival], openings)[0]]
  for ways_in in reverse choices {
    legs.push(ways_in[legs[legs.size - 1].after] else panic("a leg follows one that was found"))
  }

  Round { distance: Int.of(legs[0].total), legs: legs.map(leg => @edges_on(points, leg)) }
}

// A hub's nearest entry is the best way to every exit that it turns into for free. That leaves the
// other exits, and the entries from which they're U-turns. It returns none if no opening leads to
// the hub.
fn TurnWeighting.gates_at(self, points: Points, node: u32, openings: [Opening]) -> Gates? {
  entries = points.entries.row(node)
  if entries.size <= max_tried_entries { return Gates { entries } }

  edges = @hierarchy.graph.edges[..]
  leg = try @legs_to([points.terminals[node].arrival], openings)[0]
  nearest = @edges_on(points, leg).last() else panic("a leg has an edge")
  exits = points.exits.row(node).filter(exit => @cost_between(edges[nearest], edges[exit]) > 0)
  neighbors = Set.of(exits.map(exit => copy edges[exit].to))
  Gates {
    entries: entries.filter(entry => entry == nearest or neighbors.has(edges[entry].from)),
    exits,
  }
}

fn TurnWeighting.legs_to(self, targets: [Spot], openings: [Opening]) -> List<Leg?> {
  found = @metric.nearest(@hierarchy.graph.shape, openings.map(opening => opening.start), targets)
  List.filled_by(targets.size, i => found[i].map(nearest => {
    Opening { start, after } = openings[nearest.start]
    Leg { from: start.spot, to: targets[i], total: nearest.cost, after }
  }))
}

// `ways_in` has a leg, or none, for each of a stop's gates. The expansion has the turns that go on
// from its entries, apart from some U-turns that can only pay at a stop. So this makes the U-turns.
fn TurnWeighting.openings_at(self, entries: [u32], exits: [u32], ways_in: [Leg?]) -> List<Opening> {
  var openings = List<Opening>()
  for after, way in ways_in {
    leg = way else continue
    openings.push(Opening { start: Start { spot: leg.to, cost: leg.total }, after })
  }

  if @u_turn_cost == impassable { return openings }
  openings + @u_turns_at(entries, exits, openings.filter(opening => opening.after < entries.size))
}

// Returns the cheapest unlisted U-turn into each of a node's exits, from the ends of some entries.
fn TurnWeighting.u_turns_at(
  self,
  entries: [u32],
  exits: [u32],
  arrivals: [Opening],
) -> List<Opening> {
  graph = @hierarchy.graph
  edges = graph.edges[..]
  cheapest_first = arrivals.sorted_by(arrival => arrival.start.cost)
  by_origin = cheapest_first.group_by(arrival => copy edges[entries[arrival.after]].from)

  var openings = List<Opening>()
  for exit in exits {
    back = edges[exit]
    if back.from == back.to { continue }
    Opening { start, after } = (by_origin.get(back.to) else continue).first_where(arrival => {
      not graph.turns.has(Turn { from: edges[entries[arrival.after]].id, to: back.id })
    }) else continue

    turned = Start { spot: graph.spot(start_of(exit)), cost: start.cost + @u_turn_cost }
    openings.push(Opening { start: turned, after })
  }

  openings
}

// Every point is a junction.
fn Graph.spot(self, point: u32) -> Spot { junction_spot(@shape.tree, point) }

fn TurnWeighting.edges_on(self, points: Points, leg: Leg) -> List<u32> {
  graph = @hierarchy.graph
  path = @metric.path(graph.shape, leg.from, leg.to) else panic("a leg has a path")
  points.edges_in(path.spans, graph.edges.size)
}
