// Turns a shortest path of arcs into one of original edges.
//
// Every tie goes to an original edge, or else to the lowest node. That keeps a path from going
// around a cycle of zero weight: if two parts of it shared a node, cutting the cycle out would give
// a path as short whose top is lower. Other choices can make a path exponentially long.

import ./costs { Cost, impassable }
import ./fit { Metric }
import ./search { meet }
import ./shape { Arc, Leg, Shape }

pub data Path { distance: Cost, edges: List<u32> }

pub fn shortest_path(shape: Shape, metric: Metric, from: u32, to: u32) -> Path? {
  claim if result is some(path) { is_walk(path, shape.edges, metric.edge_costs, from, to) }

  meeting = try meet(shape.tree, metric, from, to)
  ascent = meeting.forward.trace_back(shape.tree, metric, meeting.node)
  descent = meeting.backward.trace_back(shape.tree, metric, meeting.node)
  nodes = ascent.reversed() + descent[1..]
  path = Path { distance: meeting.distance, edges: unpack(shape, metric, nodes) }
  if not is_walk(path, shape.edges, metric.edge_costs, from, to) {
    panic("an unpacked path is a walk of open edges that add up to its distance")
  }

  path
}

// Returns the original edges that the arcs between these nodes stand for.
fn unpack(shape: Shape, metric: Metric, nodes: [u32]) -> List<u32> {
  var edges = List<u32>(), pending = List<Arc>()
  for i in reverse 1..nodes.size {
    pending.push(shape.arc(Leg { from: nodes[i - 1], to: nodes[i] }))
  }

  while pending.pop() is some(arc) {
    cost = metric.costs(shape.tree.blocks[shape.tree.block_of[arc.leg.lower_end()]])[arc.slot]
    if shape.cheapest_edge(arc, metric.edge_costs) is some(edge)
        and metric.edge_costs[edge] == cost {
      edges.push(edge)
      continue
    }

    found = shape.find_detour(arc.leg, each => {
      costs = metric.parts[each.part].costs
      costs[each.first_slot] + costs[each.second_slot] == cost
    })

    detour = found else panic("an arc's cost comes from an edge or a detour")
    pending.push(Arc { leg: Leg { ..arc.leg, from: detour.via }, slot: detour.second_slot })
    pending.push(Arc { leg: Leg { ..arc.leg, to: detour.via }, slot: detour.first_slot })
  }

  edges
}

// Says whether a path's edges are open, lead from `from` to `to`, and add up to its distance.
fn is_walk(path: Path, legs: [Leg], edge_costs: [Cost], from: u32, to: u32) -> Bool {
  var node = from, remaining: Int = path.distance
  for edge in path.edges {
    cost = edge_costs[edge]
    if legs[edge].from != node or cost == impassable or cost > remaining { return false }
    node = legs[edge].to
    remaining -= cost
  }

  node == to and remaining == 0
}
