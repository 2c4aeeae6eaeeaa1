import random
import ../engine/rows { neighbor_rows }

test "an order has every node once" (seed: u32) {
  var rng = random.new(seed)
  count = rng.below(200)
  edges =
    List.filled_by(rng.below(3 * count + 1), _ => (u32(rng.below(count)), u32(rng.below(count))))
  expect dissection_order(neighbor_rows(count, edges)).sorted()
    == List.filled_by(count, i => u32(i))
}

test "the middle of a path comes last, after the middles of its halves" {
  mesh = Mesh.of(neighbor_rows(7, List.filled_by(6, i => (u32(i), u32(i + 1)))))
  expect order_connected(Cell { mesh, nodes: List.filled_by(7, i => u32(i)) })
    == [0, 2, 1, 4, 6, 5, 3]
}
