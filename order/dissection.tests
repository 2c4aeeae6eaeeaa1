import random
import ../engine/rows { neighbor_rows }

test "an order has every node once" (seed: u32) {
  var rng = random.new(seed)
  count = rng.below(600)
  edges =
    List.filled_by(rng.below(3 * count + 1), _ => (u32(rng.below(count)), u32(rng.below(count))))
  expect dissection_order(neighbor_rows(count, edges)).sorted()
    == List.filled_by(count, i => u32(i))
}

test "the middle of a path comes last, after the middles of its halves" {
  count = 4 * max_greedy_nodes - 1
  core = neighbor_rows(count, List.filled_by(count - 1, i => (u32(i), u32(i + 1))))
  order =
    order_connected(Cell { mesh: Mesh.of(core), nodes: List.filled_by(count, i => u32(i)) }, core)
  expect order[count - 1] == count / 2
  expect order[count / 2 - 1] == count / 4 and order[count - 2] == count * 3 / 4
}
