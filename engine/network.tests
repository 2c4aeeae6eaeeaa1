import random
import cch/turns { TurnCost }
import ../samples/rounds { calls_at }
import ../tests/plain_turns { TurnCase, any_turn_case }
import ./shape { Layout, Shape }
import ./widths { Draft }

data Priced { network: Network, shape: Shape, metric: AnyMetric, u_turn: Wide }

// `costs` has the edges', and then the turns'.
fn Priced.new(take network: Network, costs: [Wide], u_turn: Wide) -> Priced {
  shape = Layout.bare(costs.size).shape
  var draft = Draft(shape)
  for link in 0..shape.places.count() { draft.add(link, costs[link]) }
  metric = draft.fitted()
  Priced { network, shape, metric, u_turn }
}

fn Priced.of(case: TurnCase) -> Priced {
  ends = case.graph.edges.map(edge => (u32(edge.from), u32(edge.to)))
  turns = case.costs.keys().map(turn => (u32(turn.from), u32(turn.to)))
  weights = case.graph.weights.map(weight => {
    wide(if weight is :open(amount) { :allowed(amount) } else { :banned })
  })

  costs = weights + case.costs.values().map(wide)
  Priced(Network(case.graph.node_count, ends, turns), costs, wide(case.u_turns))
}

fn wide(cost: TurnCost) -> Wide {
  if cost is :allowed(amount) { amount } else { impassable }
}

fn Priced.prices(self) -> Prices {
  Prices { metric: @metric, places: @shape.places, u_turn: @u_turn }
}

fn numbers(nodes: [Int]) -> List<u32> { nodes.map(node => u32(node)) }

test "a round agrees with a plain search, and its legs can be driven" (seed: u32) {
  var rng = random.new(seed)
  var case = any_turn_case(edit rng, max_side: 6)
  _ = case.weigh(edit rng)
  priced = Priced.of(case)
  for _ in 0..8 {
    var stops = case.graph.any_stops(edit rng)
    stops.dedup()
    if stops.size < 2 { continue }
    round = priced.network.round(priced.prices(), numbers(stops))
    expected = case.distance_via(stops)
    expect (round is none) == (expected is none)
    if round is some(found) and expected is some(total) {
      expect found.distance == Int.of(total)
      if found.distance is none { continue }
      edges = found.legs.reversed().flatten().map(edge => case.graph.edges[edge])
      expect calls_at(edges, stops) and case.length(edges) == found.distance
    }
  }
}

test "a table agrees with a plain search, whichever side is longer" (seed: u32) {
  var rng = random.new(seed)
  var case = any_turn_case(edit rng, max_side: 6)
  _ = case.weigh(edit rng)
  priced = Priced.of(case)
  sources = List.filled_by(rng.below(10), _ => rng.below(case.graph.node_count))
  targets = List.filled_by(rng.below(10), _ => rng.below(case.graph.node_count))
  expected = sources.map(source => {
    distances = case.distances_from(source)
    targets.map(target => distances[target])
  })

  expect priced.network.table(priced.prices(), numbers(sources), numbers(targets)) == expected
}

test "many parallel edges don't each try all the ways back" {
  // There's one more node, which can't be reached, so the search has to try every edge.
  ends = List.filled_by(200_000, edge => (u32(edge % 2), u32(1 - edge % 2)))
  costs = List<Wide>.filled(ends.size, 1)
  priced = Priced(Network(3, ends, []), costs, u_turn: each(1, impassable))
  expect priced.network.table(priced.prices(), [0], [1, 2]) == [[1, none]]
}
