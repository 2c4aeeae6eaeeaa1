// Searches from many junctions at once, each of which has already cost something to reach.
//
// It goes up through the blocks above the starts, and down through those above the targets. So its
// work grows with the sum of their numbers, where a table's grows with the product.

import ./costs { Cost }
import ./fit { Metric }
import ./shape { Spot }
import ./tree { Tree }

// The way to a start may be of any length, so its cost has more than 64 bits.
pub data Start { spot: Spot, cost: i128 }

// The cheapest way to a junction. `cost` includes that of its start, and `start` is that one's
// index.
pub data Nearest { cost: i128, start: Size }

// The labels of each block's front, by the block's index.
type Fronts = Map<u32, List<Nearest?>>

// Returns the cheapest way to each target, or none if no start leads there.
pub fn nearest_starts<C: Cost>(
  tree: Tree,
  metric: Metric<C>,
  starts: [Start],
  targets: [Spot],
) -> List<Nearest?> {
  (ups, downs) = (blocks_above(tree, starts.map(start => start.spot)), blocks_above(tree, targets))
  var fronts: Fronts = Map.of(
    ups + downs,
    index => (index, List<Nearest?>.filled(tree.blocks[index].front_size, none)),
  )
  for start, Start { spot, cost } in starts {
    offer(edit fronts[spot.block][spot.index], Nearest { cost, start }, C.zero)
  }

  for index in reverse ups { go_up(edit fronts, index, tree, metric) }
  for index in downs { go_down(edit fronts, index, tree, metric) }
  targets.map(spot => fronts[spot.block][spot.index])
}

// Returns the junctions' blocks and their ancestors, with parents before their children.
fn blocks_above(tree: Tree, junctions: [Spot]) -> List<u32> {
  var indexes = Set<u32>()
  for spot in junctions {
    if spot.steps > 0 { panic("the spot is a junction") }
    var next: u32? = spot.block
    while next is some(index) and indexes.put(index) { next = tree.blocks[index].parent() }
  }

  indexes.keys().sorted()
}

// Follows the arcs up from a block's members, and offers its boundary's labels to its parent.
fn go_up<C: Cost>(edit fronts: Fronts, index: u32, tree: Tree, metric: Metric<C>) {
  block = tree.blocks[index]
  edit front = fronts[index]
  for member in reverse Int(block.boundary_size)..front.size {
    label = front[member] else continue
    for above, cost in metric.costs(block)[block.row_start(member, :up)..][..member] {
      offer(edit front[above], label, cost)
    }
  }

  tree.each_position(block, (below, position) => {
    if fronts[index][below] is some(label) {
      offer(edit fronts[block.above][position], label, C.zero)
    }
  })
}

// Takes a block's boundary's labels from its parent, and follows the arcs down to its members.
fn go_down<C: Cost>(edit fronts: Fronts, index: u32, tree: Tree, metric: Metric<C>) {
  block = tree.blocks[index]
  tree.each_position(block, (below, position) => {
    fronts[index][below] = fronts[block.above][position]
  })

  edit front = fronts[index]
  for member in Int(block.boundary_size)..front.size {
    var best = front[member]
    for above, cost in metric.costs(block)[block.row_start(member, :down)..][..member] {
      if front[above] is some(label) { offer(edit best, label, cost) }
    }

    front[member] = best
  }
}

// Offers `best` a label, followed by an arc that costs `cost`.
inline fn offer<C: Cost>(edit best: Nearest?, label: Nearest, cost: C) {
  total = label.cost + cost.widened()
  if cost == C.closed or (best is some(known) and known.cost <= total) { return }
  best = Nearest { ..label, cost: total }
}
