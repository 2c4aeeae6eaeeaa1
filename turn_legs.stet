// Chooses how a route by way of stops enters and leaves each of them, in a hierarchy.
//
// The turn at a stop counts like any other, so the shortest way there may be a poor start for what
// follows. This keeps the best way in by each of a stop's edges, and only chooses at the last stop.

part of turns

// A way from a point at one stop to a point at the next. `total` is the route's distance so far,
// and `after` says which of the ways into the earlier stop it follows.
data Leg { from: Spot, to: Spot, total: i128, after: Size }

// A point where a leg may begin.
data Opening { start: Start, after: Size }

// There have to be two nodes or more.
fn TurnWeighting.best_legs(self, points: Points, nodes: [u32]) -> Round? {
  graph = @hierarchy.graph
  (first, last) = (points.stops[nodes[0]], points.stops[nodes[nodes.size - 1]])
  var openings: List<Opening> = [
    Opening { start: Start { spot: first.departure, cost: 0 }, after: 0 },
  ]
  var choices = List<List<Leg?>>()
  for node in nodes[1..nodes.size - 1] {
    ways_in = @legs_to(points.entries.row(node).map(edge => graph.spot(end_of(edge))), openings)
    openings = @openings_at(points, node, ways_in)
    if openings.is_empty() { return none }
    choices.push(ways_in)
  }

  var legs: List<Leg> = [try @legs_to([last.arrival], openings)[0]]
  for ways_in in reverse choices {
    legs.push(ways_in[legs[legs.size - 1].after] else panic("a leg follows one that was found"))
  }

  Round { distance: Int.of(legs[0].total), legs: legs.map(leg => @edges_on(points, leg)) }
}

fn TurnWeighting.legs_to(self, targets: [Spot], openings: [Opening]) -> List<Leg?> {
  found = @metric.nearest(@hierarchy.graph.shape, openings.map(opening => opening.start), targets)
  List.filled_by(targets.size, i => found[i].map(nearest => {
    Opening { start, after } = openings[nearest.start]
    Leg { from: start.spot, to: targets[i], total: nearest.cost, after }
  }))
}

// `ways_in` has a leg, or none, for each of the node's entries. The expansion has the turns that go
// on from those, apart from some U-turns that can only pay at a stop. So this makes the U-turns.
fn TurnWeighting.openings_at(self, points: Points, node: u32, ways_in: [Leg?]) -> List<Opening> {
  var openings = List<Opening>()
  for after, way in ways_in {
    leg = way else continue
    openings.push(Opening { start: Start { spot: leg.to, cost: leg.total }, after })
  }

  if @u_turn_cost == impassable { openings } else { openings + @u_turns_at(points, node, openings) }
}

// Returns the cheapest unlisted U-turn into each of a node's exits, from the ends of its entries.
fn TurnWeighting.u_turns_at(self, points: Points, node: u32, arrivals: [Opening]) -> List<Opening> {
  graph = @hierarchy.graph
  (edges, entries) = (graph.edges[..], points.entries.row(node))
  cheapest_first = arrivals.sorted_by(arrival => arrival.start.cost)
  by_origin = cheapest_first.group_by(arrival => copy edges[entries[arrival.after]].from)

  var openings = List<Opening>()
  for exit in points.exits.row(node) {
    back = edges[exit]
    if back.from == back.to { continue }
    Opening { start, after } = (by_origin.get(back.to) else continue).first_where(arrival => {
      not graph.turns.has(Turn { from: edges[entries[arrival.after]].id, to: back.id })
    }) else continue

    turned = Start { spot: graph.spot(start_of(exit)), cost: start.cost + @u_turn_cost }
    openings.push(Opening { start: turned, after })
  }

  openings
}

// Every point is a junction.
fn Graph.spot(self, point: u32) -> Spot { junction_spot(@shape.tree, point) }

fn TurnWeighting.edges_on(self, points: Points, leg: Leg) -> List<u32> {
  graph = @hierarchy.graph
  path = @metric.path(graph.shape, leg.from, leg.to) else panic("a leg has a path")
  points.edges_in(path.spans, graph.edges.size)
}
