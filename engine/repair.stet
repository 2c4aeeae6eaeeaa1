// Changes a few edges' weights, and recomputes only the arcs that depend on them.

import ./costs { Cost, impassable, relaxed }
import ./fit { Metric }
import ./shape { Arc, Leg, Shape }

pub data Change { edge: u32, cost: Cost }

// A step of repair takes several times as long as fitting one slot afresh.
pub fn usual_budget(shape: Shape) -> Int { shape.tree.slot_count() / 4 }

// Leaves the metric just as a fresh fit would. A change can spread to most of the hierarchy, so
// after `budget` steps this gives up on following it, and does fit everything afresh.
pub fn repair(edit metric: Metric, shape: Shape, changes: [Change], budget: Int) {
  claim is_applied(changes, old metric.edge_costs, metric.edge_costs)

  var stale = Heap<Arc>()
  for done, change in changes {
    invariant is_applied(changes[..done], old metric.edge_costs, metric.edge_costs)

    if replace(edit metric.edge_costs[change.edge], change.cost) == change.cost { continue }
    leg = shape.edges[change.edge]
    if leg.from != leg.to { stale.push(shape.arc(leg), is_lower) }
  }

  var steps = 0
  while stale.pop(is_lower) is some(arc) {
    if stale.peek() == arc { continue }
    if steps >= budget { return metric.refit(shape) }

    cost = recomputed(arc, metric, shape, edit steps)
    old_cost = replace(edit metric.arc_costs[arc.slot], cost)
    if cost != old_cost {
      steps += mark_dependents(arc, old_cost, metric, shape, edit stale)
    }
  }
}

// Each edge has the cost of its last change, or else the one that it had before.
pub spec fn is_applied(changes: [Change], before: [Cost], after: [Cost]) -> Bool {
  after.size == before.size
    and every i in 0..changes.size {
      changes[i].edge < after.size
        and (after[changes[i].edge] == changes[i].cost
          or any j in i + 1..changes.size { changes[j].edge == changes[i].edge })
    }
    and every edge in 0..after.size {
      after[edge] == before[edge] or any i in 0..changes.size { changes[i].edge == edge }
    }
}

// An arc depends only on arcs with lower ends, so each is recomputed once. Comparing the slots
// brings an arc's repeats together.
fn is_lower(a: Arc, b: Arc) -> Bool { (a.leg.lower_end(), a.slot) > (b.leg.lower_end(), b.slot) }

fn recomputed(arc: Arc, metric: Metric, shape: Shape, edit steps: Int) -> Cost {
  var cost: Cost = impassable
  if shape.cheapest_edge(arc, metric.edge_costs) is some(edge) { cost = metric.edge_costs[edge] }
  _ = shape.find_detour(arc.leg, detour => {
    cost = relaxed(cost, metric.arc_costs[detour.first_slot], metric.arc_costs[detour.second_slot])
    steps += 1
    false
  })

  steps += 1
  cost
}

// Marks the arcs whose best detour used to include `arc`, or now does. Returns how many it tried.
fn mark_dependents(
  arc: Arc,
  old_cost: Cost,
  metric: Metric,
  shape: Shape,
  edit stale: Heap<Arc>,
) -> Int {
  (tree, costs) = (shape.tree, metric.arc_costs)
  via = arc.leg.lower_end()
  block = tree.block_of[via]
  arc_count = tree.position_of(via, block)
  goes_up = arc.leg.from == via
  other_halves =
    costs[tree.blocks[block].row_start(arc_count, if goes_up { :down } else { :up })..][..arc_count]
  for position, other_half in other_halves {
    end = tree.node_at(position, block)
    leg = if goes_up {
      Leg { from: end, to: arc.leg.to }
    } else {
      Leg { from: arc.leg.from, to: end }
    }

    if other_half == impassable or leg.from == leg.to { continue }

    slot = tree.slot(leg.from, leg.to)
    if old_cost + other_half == costs[slot] or costs[arc.slot] + other_half < costs[slot] {
      stale.push(Arc { leg, slot }, is_lower)
    }
  }

  arc_count
}
