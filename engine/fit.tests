import random
import ./cases { any_costs, any_graph, fit, plain_costs }
import ./costs { Wide }
import ./rows { neighbor_rows }
import ./shape { Layout }
import ./streets { Streets }
import ./tree { Tree }

// Returns the cost of going from one node to another, which must be joined by an arc.
fn Metric.cost(self, tree: Tree, from: u32, to: u32) -> C {
  (lower, upper) = (max(from, to), min(from, to))
  block = tree.blocks[tree.block_of[lower]]
  row = block.row_start(block.member_position(lower), if from == lower { :up } else { :down })
  @costs(block)[row + tree.position_of(upper, block)]
}

test "each arc costs as much as the cheapest path below its ends" (seed: u32) {
  var rng = random.new(seed)
  graph = any_graph(edit rng)
  shape = graph.shape
  metric = fit(shape, any_costs(edit rng, graph.ends.size))
  tree = shape.tree
  junctions =
    List.filled_by(graph.spots.size, node => node).filter(node => graph.number(node) is not none)
  nodes = junctions.sorted_by(node => graph.number(node) else 0)
  for number, index in tree.block_of {
    (lower, block) = (u32(number), tree.blocks[index])
    expected = plain_costs(graph, metric.edge_costs, highest: number + 1)
    for position in 0..tree.position_of(lower, block) {
      upper = tree.node_at(position, block)
      expect metric.cost(tree, lower, upper) == expected[nodes[lower]][nodes[upper]]
      expect metric.cost(tree, upper, lower) == expected[nodes[upper]][nodes[lower]]
    }
  }
}

test "a tall tree is fitted, in one part or in many" {
  // A ring that's contracted in order is a tower of blocks. The larger one has more levels of parts
  // than a fit recurses through.
  count = each(192, 8 * max_job_depth)
  ends = List.filled_by(count, i => (u32(i), u32((i + 1) % count)))
  order = List.filled_by(count, i => u32(i))
  tree = Tree(neighbor_rows(count, ends), order, part_work: each(0, 1_000_000))
  shape = Layout(tree, Streets(count, ends, max_length: 1), count).shape
  expect fit(shape, List<Wide>.filled(count, 1)).cost(shape.tree, 0, 1) == count - 1
}
