// Times the package on a made-up square graph, as in `bench roads 1000` for a million nodes.

import ../samples/graphs
import ./measure { measure }

fn main() -> u8 {
  [kind, size] = Env.args() else return usage()
  side = size.to_int() else return usage()
  if not 1 <= side <= 10_000 { return usage() }
  match kind {
    "roads" => measure(graphs.roads(side, side))
    "grid" => measure(graphs.grid(side, side))
    else => return usage()
  }

  0
}

fn usage() -> u8 {
  Log.line("usage: bench roads|grid SIDE, where SIDE is from 1 to 10000")
  2
}
