// Answers queries with turns from a hierarchy, whose nodes and edges are the points and moves of an
// Expansion. Its calls are those of engine/network.stet's search.

part of turns

data Points {
  terminals: List<Terminals>,
  // The indexes of the edges into and out of each node.
  entries: Rows<u32>,
  exits: Rows<u32>,
  // The move in each place.
  placed_moves: List<u32>,
}

// The spots where trips from a node begin, and where trips to it end.
data Terminals { departure: Spot, arrival: Spot }

// `tree` has contracted the expansion's points.
fn lay_out(take expansion: Expansion, take tree: Tree) -> (Shape, Points) {
  // The tree has every point, so each has to be a junction.
  streets = Streets(expansion.point_count, expansion.moves, max_length: 1)
  Layout { shape, spots, edges } = Layout(tree, streets, expansion.point_count)
  terminals = List.filled_by(expansion.exits.count(), node => Terminals {
    departure: spots[expansion.departure(node)],
    arrival: spots[expansion.arrival(node)],
  })

  Expansion { entries, exits, .. } = take expansion
  (shape, Points { terminals, entries, exits, placed_moves: edges })
}

fn Points.distance(self, prices: Prices, from: u32, to: u32) -> Int? {
  prices.metric.distance(prices.shape, @terminals[from].departure, @terminals[to].arrival)
}

fn Points.trip(self, prices: Prices, from: u32, to: u32) -> Trip? {
  @trip_between(prices, @terminals[from].departure, @terminals[to].arrival)
}

fn Points.trip_between(self, prices: Prices, from: Spot, to: Spot) -> Trip? {
  path = try prices.metric.path(prices.shape, from, to)
  var moves = List<u32>()
  for span in path.spans { moves.extend(@placed_moves[span.start..span.end]) }
  moves.retain(move => move < prices.edge_count)
  Trip { distance: path.distance, edges: moves }
}

fn Points.table(self, prices: Prices, sources: [u32], targets: [u32]) -> List<List<Int?>> {
  claim result.size == sources.size and every row in result { row.size == targets.size }

  var rows = prices.metric.table(
    prices.shape,
    sources.map(node => @terminals[node].departure),
    targets.map(node => @terminals[node].arrival),
  )

  // From a node to itself, the engine has found a round trip.
  for row, edit cells in rows {
    for column, target in targets {
      if sources[row] == target { cells[column] = 0 }
    }
  }

  rows
}

// The turn at a stop counts like any other, so the shortest way there may be a poor start for what
// follows. This keeps the best way in by each of a stop's edges, and only chooses at the last stop.
fn Points.round<Node: Key + Copy + Owned, Id: Key + Copy + Owned>(
  self,
  prices: Prices,
  graph: Graph<Node, Id>,
  stops: [u32],
) -> Round? {
  planner = Planner { points: self, prices, graph }
  legs = try planner.best_legs(stops)
  Round {
    distance: Int.of(legs[legs.size - 1].total),
    legs: legs.map(leg => planner.edges_on(leg)),
  }
}

// All that a round is planned from. The graph says which turns at a stop are listed, or U-turns.
data Planner<Node: Key + Copy + Owned, Id: Key + Copy + Owned> {
  points: read Points,
  prices: Prices,
  graph: read Graph<Node, Id>,
}

// A way from a point at one stop to a point at the next. `total` is the route's distance so far,
// and `after` is the index of the way into the earlier stop that it follows.
data Leg { from: Spot, to: Spot, total: i128, after: Size }

// Where a leg may end at a stop on the way: at the end of an edge into it, or after the turn there,
// at the start of an edge out.
type Gate = entry(u32) | exit(u32)

fn Gate.point(self) -> u32 {
  match self {
    :entry(edge) => end_of(edge)
    :exit(edge) => start_of(edge)
  }
}

// The best leg to one of a stop's gates.
data WayIn { gate: Gate, leg: Leg }

// A point where a leg may begin, and the index of the way in that leads to it.
data Opening { start: Start, after: Size }

// At a stop with more entries than this, it pays to search once more, to choose among them.
const max_tried_entries = 32

fn Planner.best_legs(self, stops: [u32]) -> List<Leg>? {
  (first, last) = (@points.terminals[stops[0]], @points.terminals[stops[stops.size - 1]])
  var openings: List<Opening> = [
    Opening { start: Start { spot: first.departure, cost: 0 }, after: 0 },
  ]
  var choices = List<List<WayIn>>()
  for stop in stops[1..stops.size - 1] {
    ways_in = @ways_to(try @gates_at(stop, openings), openings)
    if ways_in.is_empty() { return none }
    openings = @openings_at(stop, ways_in)
    choices.push(ways_in)
  }

  var legs: List<Leg> = [try @legs_to([last.arrival], openings)[0]]
  for ways_in in reverse choices { legs.push(ways_in[legs[legs.size - 1].after].leg) }
  legs.reversed()
}

// A small stop's gates are all its entries. A hub's nearest entry is the best way to every exit
// that it turns into for free. That leaves the other exits, and the entries from which they're
// U-turns. It returns none if no opening leads to the hub.
fn Planner.gates_at(self, stop: u32, openings: [Opening]) -> List<Gate>? {
  entries = @points.entries.row(stop)
  if entries.size <= max_tried_entries { return entries.map(entry => Gate.entry(entry)) }

  edges = @graph.edges[..]
  leg = try @legs_to([@points.terminals[stop].arrival], openings)[0]
  nearest = @edges_on(leg).last() else panic("a leg has an edge")
  exits = @points.exits.row(stop).filter(exit => @turn_cost(nearest, exit) > 0)
  neighbors = Set.of(exits.map(exit => copy edges[exit].to))
  useful = entries.filter(entry => entry == nearest or neighbors.has(edges[entry].from))
  useful.map(entry => Gate.entry(entry)) + exits.map(exit => Gate.exit(exit))
}

// It leaves out the gates that no opening leads to.
fn Planner.ways_to(self, gates: [Gate], openings: [Opening]) -> List<WayIn> {
  var ways_in = List<WayIn>()
  for i, found in @legs_to(gates.map(gate => @spot(gate.point())), openings) {
    if found is some(leg) { ways_in.push(WayIn { gate: gates[i], leg }) }
  }

  ways_in
}

fn Planner.legs_to(self, targets: [Spot], openings: [Opening]) -> List<Leg?> {
  found = @prices.metric.nearest(@prices.shape, openings.map(opening => opening.start), targets)
  List.filled_by(targets.size, i => found[i].map(nearest => {
    Opening { start, after } = openings[nearest.start]
    Leg { from: start.spot, to: targets[i], total: nearest.cost, after }
  }))
}

// The next leg may begin wherever a way in ends. The expansion has the turns that go on from there,
// apart from some U-turns that can only pay at a stop. So this makes the U-turns.
fn Planner.openings_at(self, stop: u32, ways_in: [WayIn]) -> List<Opening> {
  openings = List.filled_by(ways_in.size, after => {
    Opening { start: Start { spot: ways_in[after].leg.to, cost: ways_in[after].leg.total }, after }
  })

  if @prices.u_turn == impassable { openings } else { openings + @u_turns_at(stop, ways_in) }
}

// A way in that ends with an entry, and so still has its turn to make.
data Arrival { entry: u32, total: i128, after: Size }

// Returns the cheapest unlisted U-turn into each of a stop's exits.
fn Planner.u_turns_at(self, stop: u32, ways_in: [WayIn]) -> List<Opening> {
  var arrivals = List<Arrival>()
  for after, WayIn { gate, leg } in ways_in {
    if gate is :entry(entry) { arrivals.push(Arrival { entry, total: leg.total, after }) }
  }

  edges = @graph.edges[..]
  arrivals.sort_by(arrival => arrival.total)
  by_origin = arrivals.group_by(arrival => copy edges[arrival.entry].from)

  var openings = List<Opening>()
  for exit in @points.exits.row(stop) {
    back = edges[exit]
    if back.from == back.to { continue }
    from_there = by_origin.get(back.to) else continue
    best =
      from_there.first_where(arrival => @listed_turn(arrival.entry, exit) is none) else continue
    turned = Start { spot: @spot(start_of(exit)), cost: best.total + @prices.u_turn }
    openings.push(Opening { start: turned, after: best.after })
  }

  openings
}

fn Planner.listed_turn(self, entry: u32, exit: u32) -> Int? {
  @graph.turns.position(Turn { from: @graph.edges[entry].id, to: @graph.edges[exit].id })
}

// The check on a route has its own `cost_between`, so that it doesn't rest on what finds the route.
fn Planner.turn_cost(self, entry: u32, exit: u32) -> Wide {
  if @listed_turn(entry, exit) is some(turn) { return @prices.listed_cost(turn) }
  (first, second) = (@graph.edges[entry], @graph.edges[exit])
  if second.to == first.from and first.from != first.to { @prices.u_turn } else { 0 }
}

// Every point is a junction.
fn Planner.spot(self, point: u32) -> Spot { junction_spot(@prices.shape.tree, point) }

fn Planner.edges_on(self, leg: Leg) -> List<u32> {
  (@points.trip_between(@prices, leg.from, leg.to) else panic("a leg has a path")).edges
}
