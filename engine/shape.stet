// A graph whose nodes and edges are numbers, with its hierarchy.

import ./costs { Cost }
import ./rows { Rows }
import ./tree { Block, Tree }

// A way from one to another of a Tree's node numbers.
pub data Leg { from: u32, to: u32 }

// An arc in one direction, with the slot for its cost.
pub data Arc { leg: Leg, slot: Int }

pub type Shape {
  pub readonly tree: Tree,
  pub readonly edges: List<Leg>,
  // The edges whose lower end is each node. Loops are left out, as no shortest path needs one.
  pub readonly edges_above: Rows<PlacedEdge>,
  // Where each node is in the boundaries below it, in the order of their blocks.
  places_below: Rows<Place>,
}

// An edge, and the slot of the arc that it runs along.
pub data PlacedEdge { edge: u32, slot: Size }

data Place { block: u32, position: u32 }

// A way from one end of an arc to the other, by two arcs that meet at a lower node.
pub data Detour { via: u32, part: u32, first_slot: Int, second_slot: Int }

// `ends` has the original graph's numbers, from which `tree` was made.
pub fn Shape.new(take tree: Tree, ends: [(u32, u32)]) -> Shape {
  edges = ends.map(((from, to)) => Leg { from: tree.numbers[from], to: tree.numbers[to] })
  var placed = List<(u32, PlacedEdge)>()
  for edge, leg in edges {
    if leg.from == leg.to { continue }
    placed.push(
      (leg.lower_end(), PlacedEdge { edge: u32(edge), slot: tree.slot(leg.from, leg.to) })
    )
  }

  var places = List<(u32, Place)>()
  for block in 0..tree.blocks.size {
    for position, node in tree.boundaries.row(block) {
      places.push((node, Place { block: u32(block), position: u32(position) }))
    }
  }

  edges_above = Rows<PlacedEdge>.grouped(tree.numbers.size, placed)
  places_below = Rows<Place>.grouped(tree.numbers.size, places)
  Shape { tree, edges, edges_above, places_below }
}

pub fn Shape.arc(self, leg: Leg) -> Arc { Arc { leg, slot: @tree.slot(leg.from, leg.to) } }

pub fn Leg.lower_end(self) -> u32 { max(@from, @to) }

// Returns the cheapest of the original edges that run along an arc, if there are any.
pub fn Shape.cheapest_edge(self, arc: Arc, edge_costs: [Cost]) -> u32? {
  var cheapest: u32? = none
  for placed in @edges_above.row(arc.leg.lower_end()) {
    if placed.slot != arc.slot { continue }
    edge = placed.edge
    if cheapest is some(other) and edge_costs[other] <= edge_costs[edge] { continue }
    cheapest = edge
  }

  cheapest
}

// Tries an arc's detours from the lowest up, and returns the first that's wanted.
pub fn Shape.find_detour(self, leg: Leg, is_wanted: fn(Detour) -> Bool) -> Detour? {
  // A hub is in very many boundaries, so the end that's in fewer is the one to go through.
  is_from_rarer = @places_below.row(leg.from).size <= @places_below.row(leg.to).size
  (rarer, other) = if is_from_rarer { (leg.from, leg.to) } else { (leg.to, leg.from) }
  others = @places_below.row(other)
  for place in reverse @places_below.row(rarer) {
    found = others.get(others.partition_point(each => each.block < place.block)) else continue
    if found.block != place.block { continue }
    (from, to) = if is_from_rarer { (place, found) } else { (found, place) }
    detour = find_in_block(@tree.blocks[place.block], from.position, to.position, is_wanted)
    if detour is not none { return detour }
  }

  own = @tree.block_of[leg.lower_end()]
  (from, to) = (@tree.position_of(leg.from, own), @tree.position_of(leg.to, own))
  find_in_block(@tree.blocks[own], from, to, is_wanted)
}

// Tries the detours through a block's members between two positions of its front.
fn find_in_block(block: Block, from: Int, to: Int, is_wanted: fn(Detour) -> Bool) -> Detour? {
  for position in reverse max(Int(block.boundary_size), max(from, to) + 1)..Int(block.front_size) {
    detour = Detour {
      via: block.member_at(position),
      part: block.part,
      first_slot: block.row_start(position, :down) + from,
      second_slot: block.row_start(position, :up) + to,
    }

    if is_wanted(detour) { return detour }
  }

  none
}
