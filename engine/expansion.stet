// Expands a graph with turns into one without, on which the rest of the engine works as usual.
//
// The expanded graph has *points* and *moves*. Each edge is a move from its own start point to its
// own end point, and each turn leads from the end of one edge to the start of the next. A node has
// one point that trips depart from and another where they arrive. No path passes through either, so
// none can use them to avoid a turn.
//
// A move for each turn would be far too many at a hub. So a hub's exits are the leaves of a binary
// tree of *forks*, and a few moves to those lead to any range of the exits.

import parallel
import ../order/dissection { dissection_order }
import ./rows { Rows, neighbor_rows }
import ./tree { Tree }

// A node with more exits than this is a hub.
const max_direct_exits = 8

// The first moves are the edges, in order. Next come the listed turns, in order, then the unlisted
// U-turns, and then the moves that are always free.
pub data Expansion {
  edge_count: Size,
  point_count: Size,
  moves: List<(u32, u32)>,
  first_free_move: Size,
  // The points, in the order in which to contract them.
  order: List<u32> = [],
  // The edges into and out of each node.
  entries: Rows<u32> = Rows(),
  exits: Rows<u32> = Rows(),
}

// `ends` has each edge's nodes, and `turns` has distinct pairs of edges that meet.
pub fn Expansion.new(node_count: Size, ends: [(u32, u32)], turns: [(u32, u32)]) -> Expansion {
  var expansion = Expansion {
    edge_count: ends.size,
    point_count: 2 * (ends.size + node_count),
    moves: List.filled_by(ends.size, edge => (start_of(edge), end_of(edge))),
    first_free_move: 0,
  }

  var has_listed_turn = List.filled(node_count, false)
  for (first, second) in turns {
    expansion.moves.push((end_of(first), start_of(second)))
    has_listed_turn[ends[first].1] = true
  }

  crossings = Crossings(node_count, ends)
  listed = crossings.exit_positions(turns)
  var free = List<(u32, u32)>()
  for node in 0..node_count {
    fan = Fan { exits: crossings.exits.row(node), first_fork: expansion.point_count }
    expansion.point_count += fan.add_forks(edit free)
    fan.add_range(expansion.departure(node), 0, fan.exits.size, edit free)

    for edge in crossings.entries.row(node) {
      (point, skipped) = (end_of(edge), listed.row(edge))
      (first_back, end_back) = crossings.ways_back(edge)
      free.push((point, expansion.arrival(node)))
      fan.add_unlisted(point, 0, first_back, skipped, edit free)
      fan.add_unlisted(point, end_back, fan.exits.size, skipped, edit free)

      // Going out and back can only pay if it avoids a listed turn. Any other turn that it avoids
      // is free, or is a U-turn of the same cost. It can also pay by reaching a stop, but
      // turn_points.stet makes those U-turns itself.
      if has_listed_turn[ends[edge].0] {
        fan.add_unlisted(point, first_back, end_back, skipped, edit expansion.moves)
      }
    }
  }

  expansion.first_free_move = expansion.moves.size
  expansion.moves.append(free)
  expansion.order = expansion.contraction_order(crossings)
  (expansion.entries, expansion.exits) = (take crossings.entries, take crossings.exits)
  expansion
}

pub fn start_of(edge: Int) -> u32 { u32(2 * edge) }

pub fn end_of(edge: Int) -> u32 { u32(2 * edge + 1) }

pub fn Expansion.departure(self, node: Int) -> u32 { u32(2 * (@edge_count + node)) }

pub fn Expansion.arrival(self, node: Int) -> u32 { u32(2 * (@edge_count + node) + 1) }

// Dissecting the points one by one takes twice as long as this, and gives slower queries. A small
// node's points go first, apart from its edges' ends, which that joins to each other. The rest are
// dissected in groups, each of which is known by its *leader*.
fn Expansion.contraction_order(self, crossings: Crossings) -> List<u32> {
  var leaders = List.filled_by(@point_count, point => u32(point))
  for edge in 0..@edge_count { leaders[end_of(edge)] = end_of(crossings.road_of(u32(edge))) }

  var order = List<u32>(), joined = List<(u32, u32)>(), around = List<u32>()
  for node in 0..crossings.exits.count() {
    if not crossings.is_small(node) { continue }
    for edge in crossings.exits.row(node) { order.push(start_of(edge)) }
    order.extend([@arrival(node), @departure(node)])

    around.clear()
    for edge in crossings.entries.row(node) { around.push_unique(leaders[end_of(edge)]) }
    for edge in crossings.exits.row(node) { around.push_unique(leaders[end_of(edge)]) }
    for i, leader in around {
      for other in around[..i] { joined.push((leader, other)) }
    }
  }

  var is_left = List.filled(@point_count, true), members = List<(u32, u32)>()
  for point in order { is_left[point] = false }
  for (from, to) in @moves {
    if is_left[from] and is_left[to] { joined.push((leaders[from], leaders[to])) }
  }

  for point, leader in leaders {
    if is_left[point] { members.push((leader, u32(point))) }
  }

  groups = Rows<u32>.grouped(@point_count, members)
  for leader in dissection_order(neighbor_rows(@point_count, joined)) {
    order.extend(groups.row(leader))
  }

  order
}

// The edges into and out of each node. Exits are in the order of the ranks of the nodes that they
// lead to.
data Crossings { ends: [(u32, u32)], ranks: List<u32>, entries: Rows<u32>, exits: Rows<u32> }

fn Crossings.new(node_count: Size, ends: [(u32, u32)]) -> Crossings {
  ranks = ranks_by_area(node_count, ends)
  var edges = List.filled_by(ends.size, edge => u32(edge))
  parallel.sort_by_int(edit edges, edge => ranks[ends[edge].1])
  Crossings {
    ends,
    ranks,
    entries: Rows<u32>.grouped(node_count, edges.map(edge => (ends[edge].1, edge))),
    exits: Rows<u32>.grouped(node_count, edges.map(edge => (ends[edge].0, edge))),
  }
}

// Forks that joined distant nodes would leave no small separators. So if there's a hub, the nodes
// are ranked as in a hierarchy without turns, where each area is one run of them.
fn ranks_by_area(node_count: Size, ends: [(u32, u32)]) -> List<u32> {
  var exit_counts = List.filled(node_count, 0)
  for (from, _) in ends { exit_counts[from] += 1 }
  if exit_counts.all(count => count <= max_direct_exits) {
    return List.filled_by(node_count, node => u32(node))
  }

  neighbors = neighbor_rows(node_count, ends)
  Tree(neighbors, dissection_order(neighbors)).numbers
}

// Returns, for each edge, where its turns are among the next node's exits, in ascending order.
fn Crossings.exit_positions(self, turns: [(u32, u32)]) -> Rows<u32> {
  var positions = List.filled(@ends.size, u32(0))
  for node in 0..@exits.count() {
    for position, edge in @exits.row(node) { positions[edge] = u32(position) }
  }

  var pairs = turns.map(((first, second)) => (first, positions[second]))
  pairs.sort_by_int(pair => pair.1)
  Rows<u32>.grouped(@ends.size, pairs)
}

// Returns the range of the next node's exits that would be U-turns after an edge.
fn Crossings.ways_back(self, edge: u32) -> (Int, Int) {
  (from, to) = @ends[edge]
  if from == to { return (0, 0) }
  exits = @exits.row(to)
  (
    exits.partition_point(exit => @ranks[@ends[exit].1] < @ranks[from]),
    exits.partition_point(exit => @ranks[@ends[exit].1] <= @ranks[from]),
  )
}

fn Crossings.is_small(self, node: Int) -> Bool {
  max(@entries.row(node).size, @exits.row(node).size) <= max_direct_exits
}

// Returns the same edge for both directions of a two-way road between small nodes.
fn Crossings.road_of(self, edge: u32) -> u32 {
  (from, to) = @ends[edge]
  (first_back, end_back) = @ways_back(edge)
  if first_back == end_back or not @is_small(from) or not @is_small(to) { return edge }
  min(edge, @exits.row(to)[first_back])
}

// A node's exits. A hub's tree is laid out as a heap is: the children of branch i are 2i and 2i +
// 1, the forks are the branches from 1, and the exits are those from `exits.size`.
data Fan { exits: [u32], first_fork: Size }

fn Fan.is_hub(self) -> Bool { @exits.size > max_direct_exits }

fn Fan.point(self, branch: Int) -> u32 {
  if branch < @exits.size {
    u32(@first_fork + branch - 1)
  } else {
    start_of(@exits[branch - @exits.size])
  }
}

// Returns how many forks there are.
fn Fan.add_forks(self, edit moves: List<(u32, u32)>) -> Size {
  if not @is_hub() { return 0 }
  for branch in 2..2 * @exits.size { moves.push((@point(branch / 2), @point(branch))) }
  @exits.size - 1
}

// Leads from a point to a range of the exits, apart from those at the `listed` positions.
fn Fan.add_unlisted(
  self,
  from: u32,
  start: Int,
  end: Int,
  listed: [u32],
  edit moves: List<(u32, u32)>,
) {
  var next = start
  for position in listed {
    if not start <= position < end { continue }
    @add_range(from, next, position, edit moves)
    next = position + 1
  }

  @add_range(from, next, end, edit moves)
}

fn Fan.add_range(self, from: u32, start: Int, end: Int, edit moves: List<(u32, u32)>) {
  if not @is_hub() {
    for exit in @exits[start..end] { moves.push((from, start_of(exit))) }
    return
  }

  var low = @exits.size + start, high = @exits.size + end
  while low < high {
    if low % 2 == 1 { moves.push((from, @point(low))) }
    if high % 2 == 1 { moves.push((from, @point(high - 1))) }
    (low, high) = ((low + 1) / 2, high / 2)
  }
}
