import random
import ../engine/rows { neighbor_rows }
import ../samples/graphs
import ./meshes { any_connected_mesh, is_sound }

test "a split that's found through coarser meshes is sound" (seed: u32) {
  var rng = random.new(seed)
  mesh = any_connected_mesh(edit rng, 400)
  expect is_sound(bisect(mesh, rng.below(max_attempts)), mesh)
}

test "a long grid is cut straight across" {
  grid = graphs.grid(12, 90)
  expect bisect(Mesh.of(neighbor_rows(grid.node_count, grid.links))).separator.size == 12
}

test "a star is cut at its hub" {
  mesh = Mesh.of(neighbor_rows(300, List.filled_by(300, leaf => (u32(leaf), u32(150)))))
  expect bisect(mesh).separator == [150]
}

test "a mesh that's shrunk in big steps is cut soundly" {
  grid = graphs.grid(20, 90)
  mesh = Mesh.of(neighbor_rows(grid.node_count, grid.links))
  split = bisect(mesh, each(0..max_attempts))
  expect is_sound(split, mesh) and split.separator.size <= 22
}
