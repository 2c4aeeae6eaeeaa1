import random
import ../engine/rows { neighbor_rows }
import ../samples/graphs
import ./meshes { any_connected_mesh, is_sound }

test "a split that's been cut again is sound, and no worse" (seed: u32) {
  var rng = random.new(seed)
  mesh = any_connected_mesh(edit rng, 120)
  before = Split.grown(mesh, u32(rng.below(mesh.node_count())))
  after = recut(before, mesh)
  expect is_sound(after, mesh) and after.score() <= before.score()
}

test "a slanting cut through a grid is moved to its narrow waist" {
  grid = graphs.grid(30, 6)
  links = grid.links.filter(((a, b)) => a % 30 != 13 or b % 30 != 14 or a / 30 < 2)
  mesh = Mesh.of(neighbor_rows(grid.node_count, links))
  expect recut(Split.grown(mesh, 0), mesh).separator.size == 2
}
