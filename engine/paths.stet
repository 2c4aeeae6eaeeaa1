// Turns a shortest path of arcs into one of original edges.
//
// Every tie goes to a street, or else to the lowest node. That keeps a path from going
// around a cycle of zero weight: if two parts of it shared a node, cutting the cycle out would give
// a path as short whose top is lower. Other choices can make a path exponentially long.

import cpu/simd512
import ./costs { Cost, Holds, Overflow, Wide, impassable }
import ./fit { Metric, wide_costs }
import ./front { by_run }
import ./search { Hop, meet }
import ./shape { Shape, Span, Spot, places_in }
import ./tree { Tree }
import ./ways { cheapest_way }

pub data Path { distance: Int, spans: List<Span> }

// The edges in these places are open, and their costs add up to `total`.
pub spec fn costs_just(places: [Int], costs: [Wide], total: Int) -> Bool {
  (every place in places { 0 <= place < costs.size and costs[place] != impassable })
    and places.sum(place => costs.get(place) else 0) == total
}

pub fn shortest_path<L: Holds<C>, C: Cost>(
  shape: Shape,
  metric: Metric<C>,
  from: Spot,
  to: Spot,
) -> Path? fails Overflow {
  spec cheapest = cheapest_way(shape, metric, from, to)
  proved require metric.has_safe_arcs()
  claim if succeeds {
    result?.distance == if cheapest == impassable { none } else { some(cheapest) }
  }

  claim if succeeds and result is some(path) {
    costs_just(places_in(path.spans), wide_costs(metric.edge_costs), path.distance)
  }

  meeting = try meet<L, C>(shape, metric, from, to)
  var spans = List<Span>()
  if meeting.depth is some(depth) {
    (first, hops, last) = meeting.trace(depth, shape.tree, metric)
    runs = unpack(shape.tree, metric, hops)
    for run in runs { shape.runs.prefetch(run) }
    spans.reserve(runs.size + 2)
    spans.push(first)
    for run in runs { spans.push(shape.span(run)) }
    spans.push(last)
  } else {
    spans.push(shape.direct_span(from, to) else panic("the path stays on one street"))
  }

  for span in spans { metric.edge_costs.prefetch(span.start) }
  path = Path { distance: meeting.distance, spans }
  if not adds_up(path, metric.edge_costs) {
    panic("an unpacked path's edges are open, and add up to its distance")
  }

  path
}

// A stretch of a path, which is in a linked list of them.
data Stretch { from: u32, to: u32, via: u32, next: u32 }

// A stretch that's being split in two, at a member of `block`.
data Split { stretch: u32, block: u32 = 0, first_slot: Int = 0, second_slot: Int = 0 }

// Returns the runs that these arcs stand for.
//
// Nearly every read here misses the cache. So the stretches are split in rounds, and each step of a
// round asks for what the next will need, for all of them at once.
simd fn unpack<C: Cost>(tree: Tree, metric: Metric<C>, hops: [Hop]) -> List<u32> {
  simd512.enable()
  var stretches = List<Stretch>(), splits = List<Split>(), later = List<Split>()
  for i, Hop { from, to, via } in hops {
    if via < by_run { splits.push(Split { stretch: u32(i) }) }
    stretches.push(Stretch { from, to, via, next: u32(i + 1) })
  }

  while not splits.is_empty() {
    for edit split in splits {
      split.block = tree.block_of[stretches[split.stretch].via]
      tree.blocks.prefetch(split.block)
    }

    for split in splits { tree.prefetch_boundary(tree.blocks[split.block]) }

    for edit split in splits {
      (stretch, block) = (stretches[split.stretch], tree.blocks[split.block])
      member = block.member_position(stretch.via)
      split.first_slot = block.row_start(member, :down) + tree.position_of(stretch.from, block)
      split.second_slot = block.row_start(member, :up) + tree.position_of(stretch.to, block)
      metric.vias(block).prefetch(split.first_slot)
      metric.vias(block).prefetch(split.second_slot)
    }

    later.grow_to(2 * splits.size, Split { stretch: 0 })
    var count = 0
    for split in splits {
      whole = copy stretches[split.stretch]
      vias = metric.vias(tree.blocks[split.block])
      (first, second) = (vias[split.first_slot], vias[split.second_slot])
      added = u32(stretches.size)
      stretches[split.stretch] = Stretch { ..whole, to: whole.via, via: first, next: added }
      stretches.push(Stretch { ..whole, from: whole.via, via: second })
      for (stretch, via) in [(split.stretch, first), (added, second)] {
        later[count].stretch = stretch
        count += Int(via < by_run)
        tree.block_of.prefetch(if via < by_run { via } else { 0 })
      }
    }

    later.truncate(count)
    swap(edit splits, edit later)
  }

  var at: u32 = 0
  List.filled_by(stretches.size, _ => {
    run = stretches[at].via - by_run
    at = stretches[at].next
    run
  })
}

// Says whether a path's edges are open, and add up to its distance.
fn adds_up<C: Cost>(path: Path, edge_costs: [C]) -> Bool {
  spec costs = wide_costs(edge_costs)
  claim if result { costs_just(places_in(path.spans), costs, path.distance) }

  var remaining = path.distance
  for done, span in path.spans {
    invariant costs_just(places_in(path.spans[..done]), costs, path.distance - remaining)

    spec before = remaining
    for i, cost in edge_costs[span.start..span.end] {
      invariant costs_just(range_list(span.start, span.start + i), costs, before - remaining)

      if cost == C.closed or cost.widened() > remaining { return false }
      remaining -= cost.widened()
    }
  }

  remaining == 0
}
