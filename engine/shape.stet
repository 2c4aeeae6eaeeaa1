// A graph's streets, laid out along the hierarchy of its junctions.
//
// A *run* is one way along a street. Runs are in the order of the blocks that hold their lower
// ends, and each edge has a *place* in a list that follows the runs.

import parallel
import ./places { Places }
import ./rows { Rows }
import ./streets { Street, Streets }
import ./tree { Direction, Tree }

pub type Shape {
  pub readonly tree: Tree,
  // These two each have one more item, which says where the last real one ends.
  pub readonly runs: List<Run>,
  pub readonly first_runs: List<u32>,
  pub readonly places: Places,
}

// `from` and `to` are the positions of its ends in its block's front.
pub data Run { first_place: u32, from: u32, to: u32 }

// Where a node is. A junction has no `steps`, and `index` is its position in its block's front. A
// bend is that many edges along the run `index`, and the way back, if there is one, is the next
// run.
pub data Spot { block: u32 = 0, index: u32 = 0, steps: u8 = 0, is_two_way: Bool = false }

pub fn junction_spot(tree: Tree, junction: Int) -> Spot {
  number = tree.numbers[junction]
  block = tree.block_of[number]
  Spot { block, index: u32(tree.blocks[block].member_position(number)) }
}

// Spots are in this order by block, and then by street.
pub fn Spot.key(self) -> Int { (Int(@block) << 32) + @index }

// The edges in a range of places, each of which leads on to the next.
pub data Span { start: u32 = 0, end: u32 = 0 }

pub spec fn places_in(spans: [Span]) -> [Int] {
  spans.flat_map(span => range_list(span.start, span.end))
}

// A way between a spot and a position in its block's front.
pub data Stub { position: u32, span: Span }

// A shape, with each node's spot and the edge in each place.
pub data Layout { shape: Shape, spots: List<Spot>, edges: List<u32> }

// `tree` was made from the streets' junctions.
pub fn Layout.new(take tree: Tree, streets: Streets, node_count: Size) -> Layout {
  claim result.shape.places.edges == result.edges

  var sorted = parallel.map(streets.list, street => {
    Street { ..street, from: tree.numbers[street.from], to: tree.numbers[street.to] }
  })

  parallel.sort_by_int(edit sorted, street => max(street.from, street.to))

  var spots = List.filled(node_count, Spot {})
  for junction, node in streets.junctions { spots[node] = junction_spot(tree, junction) }

  var runs = List<Run>(), first_runs = List<u32>(), edges = List<u32>()
  runs.reserve_exact(sorted.sum(street => street.way_count()) + 1)
  edges.reserve_exact(sorted.sum(street => street.way_count() * street.length))
  for i, street in sorted {
    if sorted.get(i + 16) is some(later) { streets.prefetch(later) }
    index = tree.block_of[max(street.from, street.to)]
    block = tree.blocks[index]
    first_place = u32(edges.size)
    first_runs.grow_to(Int(index) + 1, u32(runs.size))

    for before, bend in streets.bends(street) {
      spots[bend] = Spot {
        block: index,
        index: u32(runs.size),
        steps: u8(before + 1),
        is_two_way: street.is_two_way,
      }
    }

    (from, to) =
      (u32(tree.position_of(street.from, block)), u32(tree.position_of(street.to, block)))
    runs.push(Run { first_place, from, to })
    if street.is_two_way {
      runs.push(Run { first_place: first_place + street.length, from: to, to: from })
    }

    edges.extend(streets.edges(street))
  }

  first_runs.grow_to(tree.blocks.size + 1, u32(runs.size))
  runs.push(Run { first_place: u32(edges.size), from: 0, to: 0 })
  Layout { shape: Shape { tree, runs, first_runs, places: Places(edges) }, spots, edges }
}

// A shape with no junctions, runs or arcs. Its metrics only hold `count` costs, in the order given.
pub fn Shape.for_costs(count: Size) -> Shape {
  Shape {
    tree: Tree(Rows(), order: []),
    runs: [Run { first_place: 0, from: 0, to: 0 }],
    first_runs: [0],
    places: Places(List.filled_by(count, index => u32(index))),
  }
}

pub fn Shape.span(self, run: Int) -> Span {
  Span { start: @runs[run].first_place, end: @runs[run + 1].first_place }
}

pub inline fn Shape.prefetch(self, spot: Spot) {
  // A block's nearest ancestors are usually among those just before it.
  for back in 0..12 by 2 { @tree.blocks.prefetch(Int(spot.block) - back) }
  if spot.steps > 0 { @runs.prefetch(spot.index) }
}

// Returns the block and the run that an edge's place belongs to.
pub fn Shape.run_at(self, place: u32) -> (Int, Int) {
  run = @runs.partition_point(each => each.first_place <= place) - 1
  (@first_runs.partition_point(first => first <= run) - 1, run)
}

// Returns the ways out of a spot if the direction is `:up`, or else the ways in. A spot that has
// only one has it twice.
pub fn Shape.stubs(self, spot: Spot, direction: Direction) -> [Stub; 2] {
  if spot.steps == 0 { return [Stub { position: spot.index, span: Span {} }; 2] }

  there = @stub(spot.index, spot.steps, direction)
  if not spot.is_two_way { return [there; 2] }
  whole = @span(spot.index)
  [there, @stub(spot.index + 1, whole.end - whole.start - spot.steps, direction)]
}

fn Shape.stub(self, run: u32, steps: u32, direction: Direction) -> Stub {
  whole = @span(run)
  match direction {
    :up => Stub { position: @runs[run].to, span: Span { ..whole, start: whole.start + steps } }
    :down => Stub { position: @runs[run].from, span: Span { ..whole, end: whole.start + steps } }
  }
}

// Returns the way from one bend to another that stays on their street, if they share one.
pub fn Shape.direct_span(self, from: Spot, to: Spot) -> Span? {
  if from.index != to.index or from.steps == 0 or to.steps == 0 { return none }
  if from.steps <= to.steps {
    start = @runs[from.index].first_place
    return Span { start: start + from.steps, end: start + to.steps }
  }

  if not from.is_two_way { return none }
  end = @span(from.index + 1).end
  Span { start: end - from.steps, end: end - to.steps }
}
