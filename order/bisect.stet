// Finds a small separator by the multilevel method: shrink the mesh, split what's left, and refine
// that split at each size on the way back.

import ./mesh { Mesh }
import ./split { Split }

pub const max_attempts = 4

pub type Attempt = Int where 0 <= it < max_attempts

// A mesh is shrunk to about this many nodes.
const coarsest_size = 64

// The mesh has to be connected, and to have a node. Each attempt shrinks it in a different way.
pub fn bisect(mesh: Mesh, attempt: Attempt = 0) -> Split {
  if mesh.node_count() <= coarsest_size { return best_grown(mesh) }

  // Heavier nodes would leave too few ways to balance the sides.
  coarser = mesh.coarsen(
    max_weight: 2 * mesh.total_weight() / coarsest_size,
    first: attempt * mesh.node_count() / max_attempts,
  )

  // Around a hub, most nodes find no partner, and more levels would only cost time.
  if 10 * coarser.mesh.node_count() > 9 * mesh.node_count() { return best_grown(mesh) }

  // allow(may-not-terminate): each level has at most nine tenths as many nodes as the last.
  var split = bisect(coarser.mesh, attempt).projected(coarser.merged_into)
  split.refine(mesh)
  split
}

// Tries a few seeds, and more for a mesh that stands for a larger graph.
fn best_grown(mesh: Mesh) -> Split {
  tries = 1 + u64(mesh.total_weight() / 32).bit_width()
  var best = refined_from(0, mesh)
  for attempt in 1..tries {
    split = refined_from(u32(attempt * mesh.node_count() / tries), mesh)
    if split.score() < best.score() { best = split }
  }

  best
}

fn refined_from(seed: u32, mesh: Mesh) -> Split {
  var split = Split.grown(mesh, seed)
  split.refine(mesh)
  split
}
