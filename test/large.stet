// Runs every call on large graphs of awkward shapes, in optimized code and on real threads. It
// fails if an answer differs from Dijkstra's, or if a hierarchy has grown well past its usual size.

import random
import ../bench/measure { measure }
import ../samples/graphs

data TooManyArcs { name: Text, arc_count: Int }

fn main() {
  var rng = random.new(1)
  cases = [
    ("roads", graphs.roads(1000, 1000), 4_200_000),
    ("roads with a hub", graphs.with_hub(graphs.roads(300, 300), spacing: 7), 400_000),
    ("grid", graphs.grid(300, 300), 2_600_000),
    ("strip", graphs.grid(4, 10_000), 280_000),
    ("ring", graphs.ring(50_000), 100_000),
    ("star", graphs.star(200_000), 200_000),
    ("tree", graphs.tree(200_000), 260_000),
    ("tangle", graphs.tangle(2000, 6000, edit rng), 350_000),
  ]

  for (name, sample, max_arcs) in cases {
    Console.print("{name}:")
    arc_count = measure(sample)
    if arc_count > max_arcs { fail TooManyArcs { name, arc_count } }
  }
}
