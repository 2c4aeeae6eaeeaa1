import random
import ./cases { any_ends }

test "every edge and node is in one place, and each street's edges lead along it" (seed: u32) {
  var rng = random.new(seed)
  (node_count, ends) = any_ends(edit rng)
  max_length = u8(1 + rng.below(6))
  streets = Streets(node_count, ends, max_length)
  for street in streets.list {
    nodes = [streets.junctions[street.from]].list()
      + streets.bends(street)
      + [streets.junctions[street.to]]
    there = List.filled_by(street.length, i => (nodes[i], nodes[i + 1]))
    back = if street.is_two_way { there.reversed().map(((a, b)) => (b, a)) } else { [] }
    expect streets.edges(street).map(edge => ends[edge]) == there + back
    expect street.length <= max_length
  }

  edges = streets.list.flat_map(street => streets.edges(street).list())
  nodes = streets.junctions + streets.list.flat_map(street => streets.bends(street).list())
  expect edges.sorted() == List.filled_by(ends.size, edge => u32(edge))
  expect nodes.sorted() == List.filled_by(node_count, node => u32(node))
}

test "a one-way chain, a two-way chain and a ring are each one street" {
  expect Streets(4, [(2, 3), (0, 1), (1, 2)]).junctions == [0, 3]
  expect Streets(3, [(0, 1), (1, 2), (2, 1), (1, 0)]).junctions == [0, 2]
  expect Streets(3, [(0, 1), (1, 2), (2, 0)]).junctions == [0]
}

test "a node with a loop, parallel edges or a way that ends is a junction" {
  extra: (u32, u32) = each((1, 1), (0, 1), (2, 1))
  expect Streets(3, [(0, 1), (1, 2), extra]).junctions == [0, 1, 2]
}
