import random
import ../samples/graphs

// Returns the kind of each way from a point to the start of `edge` that uses no other edge.
fn Expansion.ways(self, point: u32, edge: Int, turn_count: Size) -> List<Text> {
  if point == start_of(edge) { return ["free"] }

  var found = List<Text>()
  for move, (from, to) in @moves {
    if from != point or move < @edge_count { continue }
    for kind in @ways(to, edge, turn_count) {
      found.push(
        if move < @edge_count + turn_count {
          "turn {move - @edge_count}"
        } else if move < @first_free_move {
          "U-turn"
        } else {
          kind
        }
      )
    }
  }

  found
}

test "each turn has just one way, of its own kind, at a hub too" (seed: u32) {
  var rng = random.new(seed)
  node_count = 1 + rng.below(4)
  ends =
    List.filled_by(rng.below(30), _ => (u32(rng.below(node_count)), u32(rng.below(node_count))))
  var pairs = List<(u32, u32)>()
  for first in 0..ends.size {
    for second in 0..ends.size {
      if ends[first].1 == ends[second].0 { pairs.push((u32(first), u32(second))) }
    }
  }

  rng.shuffle(edit pairs)
  turns = pairs.first_items(rng.below(40))
  expansion = Expansion(node_count, ends, turns)
  for (first, second) in pairs {
    (from, via, to) = (ends[first].0, ends[first].1, ends[second].1)
    expected: List<Text> = if turns.find((first, second)) is some(index) {
      ["turn {index}"]
    } else if from != to or from == via {
      ["free"]
    } else if turns.any(turn => ends[turn.0].1 == from) {
      ["U-turn"]
    } else {
      []
    }

    expect expansion.ways(end_of(first), second, turns.size) == expected
  }
}

test "a hub has a few moves for each edge, even if they're parallel or each has a listed turn" {
  (spokes, leaves) = (1000, each(1, 1000))
  ends = List.filled_by(2 * spokes, edge => {
    leaf = u32(1 + edge / 2 % leaves)
    if edge % 2 == 0 { (leaf, u32(0)) } else { (u32(0), leaf) }
  })

  turns = List.filled_by(spokes, spoke => (u32(2 * spoke), u32(2 * (7 * spoke % spokes) + 1)))
  expect Expansion(1 + leaves, ends, turns).moves.size < 30 * ends.size
}

test "the order keeps a road map's hierarchy small, with a hub too, however its nodes are numbered" {
  roads = graphs.roads(50, 50)
  (sample, max_arcs) = each((roads, 130_000), (graphs.with_hub(roads, spacing: 3), 300_000))
  var numbers = List.filled_by(sample.node_count, node => u32(node)), rng = random.new(1)
  rng.shuffle(edit numbers)
  ends = sample.edge_ends().map(((a, b)) => (numbers[a], numbers[b]))
  expansion = Expansion(sample.node_count, ends, [])
  tree = Tree(neighbor_rows(expansion.point_count, expansion.moves), expansion.order)
  expect tree.arc_count() <= max_arcs
}
