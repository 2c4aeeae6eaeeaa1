import random

test "each value ends up in its edge's place" {
  var edges = List.filled_by(each(0, 1, 9, 2 * bucket_size + 5), edge => u32(edge))
  var rng = random.new(1)
  rng.shuffle(edit edges)
  places = Places(edges)
  var values = List.filled(edges.size, u32(0))
  for edge in 0..edges.size { places.stage(edit values, edge, u32(edge)) }
  places.settle(edit values)
  expect values == edges
  expect every place in 0..edges.size { places.of(edges[place]) == place }
}
