// Finds a distance by searching upward from both ends.
//
// Some shortest path always goes up arcs and then down arcs, and all that's above a node is in its
// block's ancestors. So a search needs no queue, and no memory beyond the fronts of those blocks.

import cpu/simd512
import ./costs { Cost, Wide, impassable }
import ./fit { Metric }
import ./shape { Shape, Span, Spot, Stub }
import ./tree { Direction, Tree }

// A block that a search has reached. Its front's labels begin at `first_label`.
data Visit { block: u32, first_label: Size }

// A label is the cost of the best path yet from the spot if the direction is `:up`, or else to it.
pub type Search {
  stubs: [Stub; 2],
  stub_costs: [Wide; 2],
  direction: Direction,
  visits: List<Visit>,
  labels: List<Wide>,
}

// `node` is the top of a shortest path, and the lowest one if there's a tie. It's none if that path
// stays on one street.
pub data Meeting { node: u32?, distance: Wide, forward: Search, backward: Search }

pub fn meet<C: Cost>(shape: Shape, metric: Metric<C>, from: Spot, to: Spot) -> Meeting? {
  tree = shape.tree
  var forward = Search(shape, metric, from, :up), backward = Search(shape, metric, to, :down)
  while forward.block() != backward.block() {
    // The later block can't be an ancestor of the earlier one.
    edit lower = if forward.block() > backward.block() { forward } else { backward }
    lower.relax(tree, metric, limit: impassable - 1)
    if not lower.climb(tree) { return none }
  }

  var distance: Wide = impassable, node: u32? = none
  if shape.direct_span(from, to) is some(span) { distance = metric.span_cost(span) }
  loop {
    // Whatever a label leads to, it must still be joined to one of the other side's. Ties are kept,
    // since a route needs the lowest of them.
    bound = min(min(distance, impassable - 1), least_sum(forward.front(), backward.front()))
    (least_forward, least_backward) = (least(forward.front()), least(backward.front()))
    if least_forward + least_backward > bound { break }
    forward.relax(tree, metric, limit: bound - least_backward)
    backward.relax(tree, metric, limit: bound - least_forward)

    block = tree.blocks[forward.block()]
    (ups, downs) = (forward.front(), backward.front())
    for position in reverse Int(block.boundary_size)..Int(block.front_size) {
      if ups[position] + downs[position] < distance {
        distance = ups[position] + downs[position]
        node = block.member_at(position)
      }
    }

    if not (forward.climb(tree) and backward.climb(tree)) { break }
  }

  if distance == impassable { return none }
  Meeting { node, distance, forward, backward }
}

fn Search.new<C: Cost>(
  shape: Shape,
  metric: Metric<C>,
  spot: Spot,
  direction: Direction,
) -> Search {
  stubs = shape.stubs(spot, direction)
  stub_costs = [metric.span_cost(stubs[0].span), metric.span_cost(stubs[1].span)]
  var labels = List<Wide>.filled(shape.tree.blocks[spot.block].front_size, impassable)
  for i, stub in stubs {
    labels[stub.position] = min(labels[stub.position], stub_costs[i])
  }

  Search {
    stubs,
    stub_costs,
    direction,
    visits: [Visit { block: spot.block, first_label: 0 }],
    labels,
  }
}

// Searches all the way to the root, with nothing left out.
pub fn Search.to_top<C: Cost>(
  shape: Shape,
  metric: Metric<C>,
  spot: Spot,
  direction: Direction,
) -> Search {
  tree = shape.tree
  var search = Search(shape, metric, spot, direction)
  loop {
    search.relax(tree, metric, limit: impassable - 1)
    if not search.climb(tree) { return search }
  }
}

// Returns the labels of a block's front, if that's the highest block that the search holds.
pub fn Search.front_if_at(self, block: u32) -> [Wide]? {
  if @visits.last()?.block == block { @front() } else { none }
}

// Forgets the highest block.
pub fn Search.descend(edit self) {
  @labels.truncate(@visit().first_label)
  @visits.pop()
}

fn Search.visit(self) -> Visit { @visits[@visits.size - 1] }

fn Search.block(self) -> u32 { @visit().block }

fn Search.front(self) -> [Wide] { @labels[@visit().first_label..] }

// Follows the arcs of the current block's members, apart from those whose labels are over `limit`.
simd fn Search.relax<C: Cost>(edit self, tree: Tree, metric: Metric<C>, limit: Int) {
  simd512.enable()
  block = tree.blocks[@block()]
  first_label = @visit().first_label
  edit front = @labels[first_label..]
  for position in reverse Int(block.boundary_size)..Int(block.front_size) {
    label = front[position]
    if label > limit { continue }
    row = metric.costs(block)[block.row_start(position, @direction)..][..position]
    for i in 0..position { front[i] = front[i].relaxed(label, row[i].widened()) }
  }
}

// Carries the boundary's labels into the parent's front. Returns false at a root.
fn Search.climb(edit self, tree: Tree) -> Bool {
  child = @visit()
  parent = tree.blocks[child.block].parent() else return false
  first_label = @labels.size
  @labels.grow_by(tree.blocks[parent].front_size, impassable)
  tree.each_position(tree.blocks[child.block], (index, position) => {
    @labels[first_label + position] = @labels[child.first_label + index]
  })

  @visits.push(Visit { block: parent, first_label })
  true
}

// Returns the nodes from `top` down to one of the search's stubs on a shortest path of arcs, and
// that stub's edges. Each node is the lowest that could come next.
pub fn Search.trace_back<C: Cost>(
  self,
  tree: Tree,
  metric: Metric<C>,
  top: u32,
) -> (List<u32>, Span) {
  var nodes: List<u32> = [top], node = top
  loop {
    home = tree.block_of[node]
    home_visit = @visits.find_where(visit => visit.block == home) else panic("the node was reached")
    label = @labels[@visits[home_visit].first_label + tree.position_of(node, tree.blocks[home])]
    for i, stub in @stubs {
      if @stub_costs[i] == label
          and tree.node_at(stub.position, tree.blocks[@visits[0].block]) == node {
        return (nodes, stub.span)
      }
    }

    node = @node_before(tree, metric, node, label, home_visit)
    nodes.push(node)
  }
}

fn Search.node_before<C: Cost>(
  self,
  tree: Tree,
  metric: Metric<C>,
  node: u32,
  label: Wide,
  home_visit: Int,
) -> u32 {
  for visit in @visits[..home_visit + 1] {
    block = tree.blocks[visit.block]
    column = tree.find_position(node, block) else continue
    for position in reverse max(Int(block.boundary_size), column + 1)..Int(block.front_size) {
      before = @labels[visit.first_label + position]
      if before <= label
          and before + metric.costs(block)[block.row_start(position, @direction) + column].widened()
            == label {
        return block.member_at(position)
      }
    }
  }

  panic("a label comes from a lower node's")
}

fn least(labels: [Wide]) -> Wide {
  var found: Wide = impassable
  for label in labels { found = min(found, label) }
  found
}

fn least_sum(firsts: [Wide], seconds: [Wide]) -> Wide {
  require firsts.size == seconds.size

  var found: Wide = impassable
  for i in 0..firsts.size { found = found.relaxed(firsts[i], seconds[i]) }
  found
}
