// Searches a graph with turns edge by edge, for when it has no small hierarchy.
//
// This is Dijkstra's search, with a label for the end of each edge. Three things keep it quick:
// - Entries leave the queue cheapest first. So once one has turned into an exit for free, no later
//   one tries that exit, and a hub's work isn't the product of its entries and its exits.
// - Two entries from different neighbors, with no listed turns, lead to every exit for free. So no
//   dearer entry to their node is kept.
// - A small node that's reached from the queue is crossed at once, so a depot's customers needn't
//   wait in it.

import parallel
import ./costs { Wide, impassable }
import ./routing { Prices, Round, Trip }
import ./rows { Rows }

// `backward` is the same graph with every edge and turn reversed.
pub type Network { forward: Adjacency, backward: Adjacency }

// `ends` has each edge's nodes, and `turns` has distinct pairs of edges that meet.
pub fn Network.new(node_count: Size, ends: [(u32, u32)], turns: [(u32, u32)]) -> Network {
  Network {
    forward: Adjacency(node_count, ends, turns),
    backward: Adjacency(node_count, ends.map(((a, b)) => (b, a)), turns.map(((a, b)) => (b, a))),
  }
}

// Returns a shortest route by way of some nodes, or none if there's no such route. There have to be
// two or more, and none may be listed twice in a row.
pub fn Network.round(self, prices: Prices, stops: [u32]) -> Round? {
  weights = @forward.weights(prices)
  var choices = List<List<Way>>()
  for i in 1..stops.size {
    var search = Search(@forward, prices, weights)
    if choices.last() is some(ways_in) {
      for way in ways_in { search.resume(way.exits[0], way.total) }
    } else {
      search.depart(stops[0])
    }

    ways_in = search.ways_to(stops[i], is_last: i == stops.size - 1)
    if ways_in.is_empty() { return none }
    choices.push(ways_in)
  }

  // The way into the last stop says which was taken into the one before, and so on back.
  var legs = List<List<u32>>(), joint: u32? = none
  for i, ways_in in reverse choices {
    way = ways_in.first_where(each => joint is none or each.exits[0] == joint)
      else panic("a leg follows one that was found")
    var leg = copy way.exits
    if i > 0 { joint = leg.pop() }
    legs.push(leg.reversed().map(exit => @forward.exits[exit].edge))
  }

  legs.reverse()
  Round { distance: Int.of(choices[choices.size - 1][0].total), legs }
}

// Returns a shortest route between two different nodes.
pub fn Network.trip(self, prices: Prices, from: u32, to: u32) -> Trip? {
  Round { distance, legs } = try @round(prices, [from, to])
  Trip { distance: distance else panic("one leg can't overflow"), edges: legs[0] }
}

// Returns a row for each source, with its distance to each target. It takes a search for each node
// on the shorter side.
pub fn Network.table(self, prices: Prices, sources: [u32], targets: [u32]) -> List<List<Int?>> {
  claim result.size == sources.size and every row in result { row.size == targets.size }

  if sources.size <= targets.size { return @forward.table(prices, sources, targets) }
  columns = @backward.table(prices, targets, sources)
  List.filled_by(sources.size, row => List.filled_by(targets.size, column => columns[column][row]))
}

// A whole graph, in one direction. Its edges are in the order of the nodes that they leave, and
// then of those that they lead to. Here each is known by its position in that order, and is an
// *exit* of the node that it leaves and an *entry* of the one that it leads to.
data Adjacency {
  exits: List<Exit>,
  // Where each node's exits start. One more item says where the last node's end.
  firsts: List<u32>,
  // The edges into each node.
  entries: Rows<u32>,
  // The listed turns after each edge, in the order of their exits.
  listed: Rows<Listed>,
}

data Exit { edge: u32, from: u32, to: u32, has_listed_turn: Bool }

// A listed turn into an exit, and its index among the listed turns.
data Listed { exit: u32, index: u32 }

fn Adjacency.new(node_count: Size, ends: [(u32, u32)], turns: [(u32, u32)]) -> Adjacency {
  edges = List.filled_by(ends.size, edge => u32(edge)).sorted_by(edge => ends[edge])
  var positions = List.filled(ends.size, u32(0))
  for position, edge in edges { positions[edge] = u32(position) }

  var pairs = List.filled_by(turns.size, i => {
    (positions[turns[i].0], Listed { exit: positions[turns[i].1], index: u32(i) })
  })

  pairs.sort_by_int(pair => pair.1.exit)
  listed = Rows<Listed>.grouped(ends.size, pairs)
  exits = edges.map(edge => {
    (from, to) = ends[edge]
    Exit { edge, from, to, has_listed_turn: not listed.row(positions[edge]).is_empty() }
  })

  Adjacency {
    firsts: List.filled_by(node_count + 1, i => u32(exits.partition_point(exit => exit.from < i))),
    entries: Rows<u32>.grouped(node_count, List.filled_by(exits.size, i => (exits[i].to, u32(i)))),
    exits,
    listed,
  }
}

// A search would otherwise spend a third of its time looking these up.
fn Adjacency.weights(self, prices: Prices) -> List<Wide> {
  @exits.map(exit => prices.weight(exit.edge))
}

inline fn Adjacency.exits_of(self, node: u32) -> (u32, u32) { (@firsts[node], @firsts[node + 1]) }

// Returns the range of exits that would be U-turns after an entry.
fn Adjacency.ways_back(self, entry: u32) -> (u32, u32) {
  Exit { from, to, .. } = @exits[entry]
  (first, end) = @exits_of(to)
  if from == to { return (first, first) }
  own = @exits[first..end]
  (
    first + u32(own.partition_point(exit => exit.to < from)),
    first + u32(own.partition_point(exit => exit.to <= from)),
  )
}

inline fn Adjacency.listed_turn(self, entry: u32, exit: u32) -> u32? {
  if not @exits[entry].has_listed_turn { return none }
  turns = @listed.row(entry)
  turn = try turns.get(turns.partition_point(each => each.exit < exit))
  if turn.exit == exit { turn.index } else { none }
}

fn Adjacency.table(self, prices: Prices, sources: [u32], targets: [u32]) -> List<List<Int?>> {
  claim result.size == sources.size and every row in result { row.size == targets.size }

  weights = @weights(prices)
  parallel.map(sources, source => {
    var search = Search(self, prices, weights)
    search.depart(source)
    targets.map(target => {
      while search.step(below: search.nodes[target].nearest) {}
      total = search.nodes[target].nearest
      if total == unreached { none } else { some(Int(total)) }
    })
  })
}

// A round may be of any length. Every total that's more than an Int holds counts as this one.
const too_long: u64 = 1 << 63

const unreached = u64.max_value()

// The cost of a way to the end of an exit.
data Label { total: u64, exit: u32 }

fn is_cheaper(a: Label, b: Label) -> Bool { a.total < b.total }

// A way into a stop, with its exits from the last to the first. If it follows a way into an earlier
// stop, its first exit is that one's last.
data Way { total: u64, exits: List<u32> }

// What's known of the ways into a node. The cheapest costs `nearest`, and `origin` is the neighbor
// that it comes from, unless it has a listed turn. Every exit can be reached for `enough`.
data Arrivals { nearest: u64 = unreached, origin: u32? = none, enough: u64 = unreached }

// A node with more exits than this is never crossed at once.
const max_crossed_exits = 8

data Search {
  graph: read Adjacency,
  prices: Prices,
  weights: [Wide],
  queue: Heap<Label> = Heap(),
  nodes: List<Arrivals>,
  // The cheapest way yet to the end of each exit, and the exit before it. A way's first exit
  // follows itself.
  totals: List<u64>,
  befores: List<u32>,
  // The exits that no entry from the queue has offered a free turn, and the same for U-turns.
  without_free_turn: Untried,
  without_u_turn: Untried,
}

fn Search.new(graph: Adjacency, prices: Prices, weights: [Wide]) -> Search {
  Search {
    graph,
    prices,
    weights,
    nodes: List.filled(graph.entries.count(), Arrivals {}),
    totals: List.filled(graph.exits.size, unreached),
    befores: List.filled(graph.exits.size, u32(0)),
    without_free_turn: Untried(graph.exits.size),
    without_u_turn: Untried(graph.exits.size),
  }
}

fn Search.depart(edit self, node: u32) {
  @nodes[node] = Arrivals { nearest: 0, enough: 0 }
  (first, end) = @graph.exits_of(node)

  // A way's first exit follows itself, with nothing to pay for the turn.
  for exit in first..end { @offer(Label { total: 0, exit }, exit, turn_cost: 0) }
}

// Starts from the end of an exit, which has cost `total` to reach.
fn Search.resume(edit self, exit: u32, total: u64) {
  if @keep(exit, before: exit, total) { @queue.push(Label { total, exit }, is_cheaper) }
}

// Returns the ways into a stop that a shortest route may take. At the last, they all cost the same.
fn Search.ways_to(edit self, node: u32, is_last: Bool) -> List<Way> {
  while @step(below: @nodes[node].limit(is_last)) {}
  limit = min(@nodes[node].limit(is_last), too_long)
  @graph.entries.row(node).filter(entry => @totals[entry] <= limit).map(entry => {
    var exits: List<u32> = [entry], at = entry
    while @befores[at] != at {
      at = @befores[at]
      exits.push(at)
    }

    Way { total: @totals[entry], exits }
  })
}

fn Arrivals.limit(self, is_last: Bool) -> u64 {
  if is_last { @nearest } else { @enough }
}

// Goes on from the cheapest label in the queue, and returns false if there's none below a total.
fn Search.step(edit self, below: u64) -> Bool {
  if (@queue.peek()?.total else unreached) >= below { return false }
  entry = @queue.pop(is_cheaper) else panic("the queue has a label")
  node = @graph.exits[entry.exit].to
  if entry.total > min(@totals[entry.exit], @nodes[node].enough) { return true }

  @offer_listed_turns(entry)
  @offer_unlisted_turns(entry, node)
  @close_if_done(node, entry.total)
  true
}

inline fn Search.offer_listed_turns(edit self, entry: Label) {
  graph = @graph
  for turn in graph.listed.row(entry.exit) {
    @offer(entry, turn.exit, @prices.listed_cost(turn.index))
  }
}

// The ways back are one range of the node's exits, and those on either side of it are free.
inline fn Search.offer_unlisted_turns(edit self, entry: Label, node: u32) {
  (first, end) = @graph.exits_of(node)
  (first_back, end_back) = @graph.ways_back(entry.exit)
  @offer_untried(entry, first, first_back, are_u_turns: false)
  @offer_untried(entry, first_back, end_back, are_u_turns: true)
  @offer_untried(entry, end_back, end, are_u_turns: false)
}

// Offers the unlisted turn into each of a range of exits, unless a cheaper entry has offered that
// exit the same kind of turn.
inline fn Search.offer_untried(edit self, entry: Label, start: u32, end: u32, are_u_turns: Bool) {
  if start == end { return }

  // The range's unlisted turns are all of one kind, so they all cost the same.
  turn_cost = @unlisted_cost(entry.exit, start)
  var exit = start
  loop {
    edit untried = if are_u_turns { @without_u_turn } else { @without_free_turn }
    exit = untried.first_from(exit)
    if exit >= end { return }
    if @graph.listed_turn(entry.exit, exit) is none {
      untried.remove(exit)
      @offer(entry, exit, turn_cost)
    }

    exit += 1
  }
}

// Once each of a node's exits has been offered a free turn, no dearer way into it is of any use.
inline fn Search.close_if_done(edit self, node: u32, total: u64) {
  (first, end) = @graph.exits_of(node)
  if @without_free_turn.first_from(first) >= end { @nodes[node].enough = total }
}

// Offers a turn into an exit. If that leads to a small node, it also offers each turn there.
fn Search.offer(edit self, entry: Label, exit: u32, turn_cost: Wide) {
  label = @drive(entry, exit, turn_cost) else return
  (first, end) = @graph.exits_of(@graph.exits[exit].to)
  if end - first > max_crossed_exits { return @queue.push(label, is_cheaper) }

  for next in first..end {
    if @drive(label, next, @turn_cost(exit, next)) is some(onward) {
      @queue.push(onward, is_cheaper)
    }
  }
}

inline fn Search.turn_cost(self, entry: u32, exit: u32) -> Wide {
  unlisted = @unlisted_cost(entry, exit)
  if @graph.listed_turn(entry, exit) is some(turn) { @prices.listed_cost(turn) } else { unlisted }
}

inline fn Search.unlisted_cost(self, entry: u32, exit: u32) -> Wide {
  Exit { from, to, .. } = @graph.exits[entry]
  if @graph.exits[exit].to == from and from != to { @prices.u_turn } else { 0 }
}

// Turns into an exit and follows it. It returns the label at the end, if that way is worth keeping.
inline fn Search.drive(edit self, entry: Label, exit: u32, turn_cost: Wide) -> Label? {
  weight = @weights[exit]
  if turn_cost == impassable or weight == impassable { return none }
  total = min(entry.total + u64(turn_cost + weight), too_long)
  if @keep(exit, before: entry.exit, total) { Label { total, exit } } else { none }
}

// Records a way to the end of an exit, and returns false if it's no better than those that are
// known.
inline fn Search.keep(edit self, exit: u32, before: u32, total: u64) -> Bool {
  Exit { from, to, has_listed_turn, .. } = @graph.exits[exit]
  edit arrivals = @nodes[to]
  if total >= min(arrivals.enough, @totals[exit]) { return false }
  (@totals[exit], @befores[exit]) = (total, before)

  if not has_listed_turn and arrivals.origin is some(other) and other != from {
    arrivals.enough = max(total, arrivals.nearest)
  }

  if total < arrivals.nearest {
    (arrivals.nearest, arrivals.origin) = (total, if has_listed_turn { none } else { some(from) })
  }

  true
}

// A set of exits that only shrinks. One that's been removed has the length of a run of removed ones
// that starts there, and any other has 0.
data Untried { skips: List<u32> }

fn Untried.new(count: Size) -> Untried { Untried { skips: List.filled(count + 1, u32(0)) } }

inline fn Untried.remove(edit self, exit: u32) { @skips[exit] = 1 }

// Returns the first that's left from `start` on, or else the number that there were.
inline fn Untried.first_from(edit self, start: u32) -> u32 {
  var at = start
  while @skips[at] > 0 {
    @skips[at] += @skips[at + @skips[at]]
    at += @skips[at]
  }

  at
}
