// Made-up graphs for the tests and the benchmark.

import random

// Each link stands for a two-way road.
pub data Sample { node_count: Size, links: List<(u32, u32)> }

pub fn grid(width: Size, height: Size) -> Sample { thinned_grid(width, height, _ => true) }

// A grid that's cut by rivers. The longer a river is, the farther apart its bridges are. As in a
// real road network, a separator of n nodes then has about the cube root of n.
pub fn roads(width: Size, height: Size) -> Sample {
  var rng = random.new(1)
  thinned_grid(
    width,
    height,
    line => rng.chance(0.8 * 0.5.pow(F64(u64(line).trailing_zeros()) / 3.0)),
  )
}

// `is_kept` is given the number of the row or column that a link leads into.
fn thinned_grid(width: Size, height: Size, is_kept: fn(Int) -> Bool) -> Sample {
  var links = List<(u32, u32)>()
  for y in 0..height {
    for x in 0..width {
      node = y * width + x
      if x > 0 and is_kept(x) { links.push((u32(node - 1), u32(node))) }
      if y > 0 and is_kept(y) { links.push((u32(node - width), u32(node))) }
    }
  }

  Sample { node_count: width * height, links }
}
