import ../samples/graphs

test "a tree is peeled away altogether" {
  peeling = peel(neighbor_rows(200, List.filled_by(200, node => (u32(node), u32(node / 3)))))
  expect peeling.core_nodes == [] and peeling.order.sorted() == List.filled_by(200, i => u32(i))
}

test "a chain becomes a link in the core" {
  // Five nodes that are all linked, but for 0 and 1, which are joined by way of 5 and 6.
  var links: List<(u32, u32)> = [(0, 5), (5, 6), (6, 1)]
  for a in 2..5 {
    for b in 0..a { links.push((u32(a), u32(b))) }
  }

  peeling = peel(neighbor_rows(7, links))
  expect peeling.order == [5, 6] and peeling.core_nodes == [0, 1, 2, 3, 4]
  expect peeling.core.row(0).sorted() == [1, 2, 3, 4]
}

test "a long strip isn't eaten from its ends" {
  strip = graphs.grid(3, 300)
  expect peel(neighbor_rows(strip.node_count, strip.links)).core_nodes.size > 300
}
