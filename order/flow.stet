// Looks for a better separator near a given one, by the method of maximum flow.
//
// The nodes far from the separator are *tied* to their sides. The smallest separator between those
// has as many nodes as there can be paths between them that share no node. More and more nodes are
// tied, which gives separators that are larger but better balanced.

import ./mesh { Mesh }
import ./split { Side, Split }

// How many hundredths of each side are tied, in turn.
const stages = [45, 70]

// Every node of the mesh has to weigh 1.
pub fn recut(take split: Split, mesh: Mesh) -> Split {
  by_distance = [outward(split, :left, mesh), outward(split, :right, mesh)]
  var flow = Flow(mesh.node_count()), best = split
  for hundredths in stages {
    for side, nodes in by_distance {
      flow.tie(nodes.last_items((nodes.size * hundredths).ceil_div(100)), side, mesh)
    }

    while flow.search(0, mesh) {}
    for side in 0..2 {
      if side == 1 { _ = flow.search(1, mesh) }
      found = Split.of(flow.sides(side))
      if found.is_balanced() and found.score() < best.score() { best = found }
    }
  }

  best
}

// Returns a side's nodes, from the nearest to the separator to the farthest.
fn outward(split: Split, side: Side, mesh: Mesh) -> List<u32> {
  var is_new = split.sides.map(each => each == side), found = copy split.separator, next = 0
  while found.get(next) is some(node) {
    for link in mesh.links.row(copy node) {
      if replace(edit is_new[link.node], false) { found.push(link.node) }
    }

    next += 1
  }

  found.remove_range(0, split.separator.size)
  found
}

const no_node = u32.max_value()

// A search enters a node, and leaves it, at most once each. A node that's tied counts as both.
const entered: u8 = 1
const left_behind: u8 = 2
const tied: [u8; 2] = [4 | entered | left_behind, 8 | entered | left_behind]

type Flow {
  // For a node on a path, its neighbor there on the way to each side.
  toward: [List<u32>; 2],
  ties: List<u8>,
  // Each side's tied nodes that have neighbors that aren't.
  shores: [List<u32>; 2] = [[], []],
  // What the last search saw.
  marks: List<u8> = [],
  trail: List<Crumb> = [],
}

// A search went from the end of the crumb `before` into `entry`, and can go on from `exit`. Those
// differ if it turned back along a path. `first` is the crumb that it set out by.
data Crumb { before: u32, entry: u32, exit: u32, first: u32 }

fn Flow.new(node_count: Size) -> Flow {
  none_yet = List.filled(node_count, no_node)
  Flow { toward: [none_yet, none_yet], ties: List.filled(node_count, u8(0)) }
}

fn Flow.tie(edit self, nodes: [u32], side: Int, mesh: Mesh) {
  fresh = nodes.filter(node => @ties[node] == 0)
  for node in fresh { @ties[node] = tied[side] }

  // A path needn't go out and come back to its side any more.
  for node in fresh {
    var on_path = @toward[side][node]
    while on_path != no_node and @ties[on_path] == 0 {
      @toward[1 - side][on_path] = no_node
      on_path = replace(edit @toward[side][on_path], no_node)
    }
  }

  @shores[side].extend(fresh)
  ties = @ties[..]
  @shores[side].retain(node => mesh.links.row(node).any(link => ties[link.node] == 0))
}

// Searches from one side, breadth first, and adds the paths to the other that it finds. Returns
// whether there were any.
fn Flow.search(edit self, side: Int, mesh: Mesh) -> Bool {
  @marks.clear()
  @marks.extend(@ties)
  @trail.clear()
  for node in @shores[side] {
    @trail.push(Crumb { before: no_node, entry: node, exit: node, first: no_node })
  }

  goal = tied[1 - side]
  var has_found = false, next: u32 = 0
  while next < @trail.size {
    Crumb { exit, first, .. } = copy @trail[next]
    if first == no_node or @trail[first].before != no_node {
      for link in mesh.links.row(exit) {
        if @marks[link.node] & entered == 0 {
          @enter(link.node, next, side)
        } else if @marks[link.node] == goal {
          @add_path(next, link.node, side)
          has_found = true
          break
        }
      }

      if @marks[exit] & entered == 0 { @enter(exit, next, side) }
    }

    next += 1
  }

  has_found
}

inline fn Flow.enter(edit self, node: u32, before: u32, side: Int) {
  @marks[node] |= entered
  exit = if @toward[side][node] == no_node { node } else { @toward[side][node] }
  if @marks[exit] & left_behind != 0 { return }
  @marks[exit] |= left_behind
  first = if @trail[before].first == no_node { u32(@trail.size) } else { @trail[before].first }
  @trail.push(Crumb { before, entry: node, exit, first })
}

// Adds the path that ends with a step from a crumb to `end`. The search then drops all else that
// set out the same way, since that has no `before`.
fn Flow.add_path(edit self, last: u32, end: u32, side: Int) {
  var at = last, node = end
  while at != no_node {
    crumb = copy @trail[at]
    is_turning_back = crumb.exit == node
    @toward[side][node] = if is_turning_back { no_node } else { crumb.exit }
    @toward[1 - side][crumb.exit] = if is_turning_back { no_node } else { node }
    (at, node) = (crumb.before, crumb.entry)
  }

  @trail[@trail[last].first].before = no_node
}

// Returns the split at the nodes where the last search, which was from `side`, was held up.
fn Flow.sides(self, side: Int) -> List<Side> {
  (own, other) = (Side.all[side], Side.all[1 - side])
  @marks.map(mark => {
    if mark == 0 or mark == tied[1 - side] {
      other
    } else if mark == entered {
      Side.separator
    } else {
      own
    }
  })
}
