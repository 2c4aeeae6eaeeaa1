// Finds a distance by searching upward from both ends.
//
// Some shortest path always goes up arcs and then down arcs, and all that's above a node is in its
// block's ancestors. So a search needs no queue, and no memory beyond the fronts of those blocks.

import ./costs { Cost, impassable, relax_row, relaxed }
import ./tree { Direction, Tree }

// A block that a search has reached. Its front's labels begin at `first_label`.
pub data Visit { block: u32, first_label: Size }

// A label is the cost of the best path yet from `start` if the direction is `:up`, or else to it.
pub type Search {
  pub readonly start: u32,
  pub readonly direction: Direction,
  pub readonly visits: List<Visit>,
  pub readonly labels: List<Cost>,
}

// `node` is the top of a shortest path, and the lowest one if there's a tie.
pub data Meeting { node: u32, distance: Cost, forward: Search, backward: Search }

pub fn meet(tree: Tree, arc_costs: [Cost], from: u32, to: u32) -> Meeting? {
  var forward = Search(tree, from, :up), backward = Search(tree, to, :down)
  while forward.block() != backward.block() {
    // The later block can't be an ancestor of the earlier one.
    edit lower = if forward.block() > backward.block() { forward } else { backward }
    lower.relax(tree, arc_costs, limit: impassable - 1)
    if not lower.climb(tree) { return none }
  }

  var distance: Cost = impassable, node: u32 = 0
  loop {
    // Whatever a label leads to, it must still be joined to one of the other side's. Ties are kept,
    // since a route needs the lowest of them.
    bound = min(min(distance, impassable - 1), least_sum(forward.front(), backward.front()))
    (least_forward, least_backward) = (least(forward.front()), least(backward.front()))
    if least_forward + least_backward > bound { break }
    forward.relax(tree, arc_costs, limit: bound - least_backward)
    backward.relax(tree, arc_costs, limit: bound - least_forward)

    block = tree.blocks[forward.block()]
    (ups, downs) = (forward.front(), backward.front())
    for position in reverse Int(block.boundary_size)..Int(block.front_size) {
      if ups[position] + downs[position] < distance {
        distance = ups[position] + downs[position]
        node = tree.node_at(position, forward.block())
      }
    }

    if not (forward.climb(tree) and backward.climb(tree)) { break }
  }

  if distance == impassable { return none }
  Meeting { node, distance, forward, backward }
}

fn Search.new(tree: Tree, start: u32, direction: Direction) -> Search {
  index = tree.block_of[start]
  block = tree.blocks[index]
  var labels = List<Cost>.filled(block.front_size, impassable)
  labels[block.member_position(start)] = 0
  Search { start, direction, visits: [Visit { block: index, first_label: 0 }], labels }
}

fn Search.visit(self) -> Visit { @visits[@visits.size - 1] }

fn Search.block(self) -> u32 { @visit().block }

fn Search.front(self) -> [Cost] { @labels[@visit().first_label..] }

// Follows the arcs of the current block's members, apart from those whose labels are over `limit`.
fn Search.relax(edit self, tree: Tree, arc_costs: [Cost], limit: Int) {
  block = tree.blocks[@block()]
  first_label = @visit().first_label
  edit front = @labels[first_label..]
  for position in reverse Int(block.boundary_size)..Int(block.front_size) {
    label = front[position]
    if label > limit { continue }
    row = arc_costs[block.row_start(position, @direction)..][..position]
    relax_row(edit front[..position], label, row)
  }
}

// Carries the boundary's labels into the parent's front. Returns false at a root.
fn Search.climb(edit self, tree: Tree) -> Bool {
  child = @visit()
  parent = tree.blocks[child.block].parent else return false
  first_label = @labels.size
  @labels.grow_by(tree.blocks[parent].front_size, impassable)
  for index, position in tree.positions_in_parent.row(child.block) {
    @labels[first_label + position] = @labels[child.first_label + index]
  }

  @visits.push(Visit { block: parent, first_label })
  true
}

fn least(labels: [Cost]) -> Cost {
  var found: Cost = impassable
  for label in labels { found = min(found, label) }
  found
}

fn least_sum(firsts: [Cost], seconds: [Cost]) -> Cost {
  require firsts.size == seconds.size

  var found: Cost = impassable
  for i in 0..firsts.size { found = relaxed(found, firsts[i], seconds[i]) }
  found
}
