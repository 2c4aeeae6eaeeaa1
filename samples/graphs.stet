// Made-up graphs for the tests and the benchmark.

import random

// Each link stands for a two-way road.
pub data Sample { node_count: Size, links: List<(u32, u32)> }

// Returns the ends of each link's two edges, which have its own index, and that plus the number of
// links.
pub fn Sample.edge_ends(self) -> List<(u32, u32)> { @links + @links.map(((a, b)) => (b, a)) }

pub fn grid(width: Size, height: Size) -> Sample { thinned_grid(width, height, _ => true) }

// A grid that's cut by rivers. The longer a river is, the farther apart its bridges are. As in a
// real road network, a separator of n nodes then has about the cube root of n.
pub fn roads(width: Size, height: Size) -> Sample {
  var rng = random.new(1)
  thinned_grid(
    width,
    height,
    line => rng.chance(0.8 * 0.5.pow(F64(u64(line).trailing_zeros()) / 3.0)),
  )
}

// Each node is linked to the next, and the last to the first.
pub fn ring(node_count: Size) -> Sample { linked_by(node_count, node => (node + 1) % node_count) }

pub fn star(node_count: Size) -> Sample { linked_by(node_count, _ => 0) }

pub fn tree(node_count: Size) -> Sample {
  var rng = random.new(1)
  linked_by(node_count, node => rng.below(node + 1))
}

// Random links, which leave no small separators once there are a few for each node.
pub fn tangle(node_count: Size, link_count: Size, edit rng: random.Rng) -> Sample {
  links = List.filled_by(link_count, _ => (u32(rng.below(node_count)), u32(rng.below(node_count))))
  Sample { node_count, links }
}

// Adds a node that's linked to every `spacing`th one, which makes all distances in hops short.
pub fn with_hub(sample: Sample, spacing: Size) -> Sample {
  hub = u32(sample.node_count)
  spokes = List.filled_by(sample.node_count / spacing, i => (u32(i * spacing), hub))
  Sample { node_count: sample.node_count + 1, links: sample.links + spokes }
}

// The customers come first, and then the depots. `depot_of` is given a customer, and which of its
// links this is.
pub fn depots(
  customers: Size,
  depot_count: Size,
  links_each: Size,
  depot_of: fn(Int, Int) -> Int,
) -> Sample {
  links = List.filled_by(customers * links_each, i => {
    (u32(i / links_each), u32(customers + depot_of(i / links_each, i % links_each)))
  })

  Sample { node_count: customers + depot_count, links }
}

fn linked_by(node_count: Size, partner: fn(Int) -> Int) -> Sample {
  Sample { node_count, links: List.filled_by(node_count, node => (u32(node), u32(partner(node)))) }
}

// `is_kept` is given the number of the row or column that a link leads into.
fn thinned_grid(width: Size, height: Size, is_kept: fn(Int) -> Bool) -> Sample {
  var links = List<(u32, u32)>()
  for y in 0..height {
    for x in 0..width {
      node = y * width + x
      if x > 0 and is_kept(x) { links.push((u32(node - 1), u32(node))) }
      if y > 0 and is_kept(y) { links.push((u32(node - width), u32(node))) }
    }
  }

  Sample { node_count: width * height, links }
}
