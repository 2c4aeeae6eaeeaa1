import random
import ../engine/rows { neighbor_rows }
import ./meshes { any_connected_mesh, is_sound }

test "a split separates its sides and is balanced, and refining never makes it worse" (seed: u32) {
  var rng = random.new(seed)
  mesh = any_connected_mesh(edit rng, 60)
  var split = Split.grown(mesh, u32(rng.below(mesh.node_count())))
  expect is_sound(split, mesh)

  score = split.score()
  split.refine(mesh)
  expect is_sound(split, mesh) and split.score() <= score
  expect split.totals.list() == Side.all.map(side => split.sides.count(each => each == side))
}

test "refining finds the node that two cliques share" {
  var edges = List<(u32, u32)>()
  for a in 0..6 {
    for b in 0..a { edges.extend([(u32(a), u32(b)), (u32(a + 5), u32(b + 5))]) }
  }

  mesh = Mesh.of(neighbor_rows(11, edges))
  var split = Split.grown(mesh, u32(each(0..11)))
  split.refine(mesh)
  expect split.separator == [5]
}
