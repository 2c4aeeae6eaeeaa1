// A made-up road map, as a delivery planner would load it: a city and some hundreds of towns, which
// are joined by country roads and a few motorways.

import cch { Edge }
import random

// An edge's id is its position in `edges`, and in `free_flow`, which has its time in milliseconds.
// Each of `towns` is the range of `nodes` that lie in it.
pub data Country {
  nodes: List<Int>,
  edges: List<Edge<Int, Int>>,
  free_flow: List<u32>,
  towns: List<(Int, Int)>,
}

// The towns stand in a square, `span` on a side, with the city in the middle. A span of 20 makes
// about a million nodes.
pub fn Country.new(span: Size) -> Country {
  var builder = Builder { rng: random.new(1) }, towns = List<Town>()
  middle = span / 2 * span + span / 2
  for index in 0..span * span {
    side = if index == middle {
      15 * span
    } else {
      15 + builder.rng.below(1000).pow(4) / 22_000_000_000
    }

    towns.push(builder.add_town(side))
  }

  for index, town in towns {
    (x, y) = (index % span, index / span)
    if x + 1 < span and builder.rng.chance(0.9) { builder.join(town, :east, towns[index + 1]) }
    if y + 1 < span and builder.rng.chance(0.9) { builder.join(town, :south, towns[index + span]) }
    if x + 1 < span and y + 1 < span and builder.rng.chance(0.3) {
      builder.join(town, :east, towns[index + span + 1])
    }

    if index != middle and (x - span / 2).abs() <= 2 and (y - span / 2).abs() <= 2 {
      if x < span / 2 or (x == span / 2 and y < span / 2) {
        builder.join(town, if x < span / 2 { :east } else { :south }, towns[middle])
      } else {
        builder.join(towns[middle], if x > span / 2 { :east } else { :south }, town)
      }
    }
  }

  for line in [span / 5, span / 2, span * 4 / 5] {
    builder.add_motorway(List.filled_by(span / 2, i => towns[line * span + 2 * i]), :south)
    builder.add_motorway(List.filled_by(span / 2, i => towns[2 * i * span + line]), :east)
  }

  Builder { rng: _, node_count, roads } = take builder
  var shuffled = roads, rng = random.new(2)
  rng.shuffle(edit shuffled)
  Country {
    nodes: List.filled_by(node_count, scattered),
    edges: List.filled_by(shuffled.size, id => {
      Edge { id, from: scattered(shuffled[id].from), to: scattered(shuffled[id].to) }
    }),
    free_flow: shuffled.map(road => road.ms),
    towns: towns.map(town => (town.first, town.end)),
  }
}

// Multiplying by an odd number gives each node an id of its own.
fn scattered(node: Int) -> Int {
  Int((u64(node + 1) *% 0x9e37_79b9_7f4a_7c15) & ((1 << 48) - 1))
}

data Road { from: u32, to: u32, ms: u32 }

// A town's junctions are a square, and are its first nodes.
data Town { first: Int, end: Int, side: Int }

type Heading = east | south

data Builder { rng: random.Rng, node_count: Size = 0, roads: List<Road> = [] }

// Every eighth street is a main one. Some of the others are missing, and some are one-way.
fn Builder.add_town(edit self, side: Int) -> Town {
  first = @node_count
  @node_count += side * side
  for y in 0..side {
    for x in 0..side {
      node = first + y * side + x
      if x > 0 { @add_street(node - 1, node, is_main: y % 8 == 4) }
      if y > 0 { @add_street(node - side, node, is_main: x % 8 == 4) }
    }
  }

  Town { first, end: @node_count, side }
}

fn Builder.add_street(edit self, a: Int, b: Int, is_main: Bool) {
  if not is_main and @rng.chance(0.17) { return }
  bends = [0, 0, 0, 0, 0, 1, 1, 2, 2, 4][@rng.below(10)]
  ms = if is_main { @rng.between(5000, 9000) } else { @rng.between(9000, 24_000) }
  is_two_way = is_main or @rng.chance(0.88)
  (from, to) = if @rng.chance(0.5) { (a, b) } else { (b, a) }
  @add_road(from, to, bends, ms, is_two_way)
}

fn Builder.join(edit self, from: Town, heading: Heading, to: Town) {
  (exit, entrance) = (@gate(from, heading, from.side - 1), @gate(to, heading, 0))
  @add_road(exit, entrance, @rng.between(20, 90), @rng.between(400_000, 900_000), true)
}

// Returns the place where one of the main streets with this heading crosses a line of the town.
fn Builder.gate(edit self, town: Town, heading: Heading, line: Int) -> Int {
  street = 4 + 8 * @rng.below((town.side + 3) / 8)
  town.first + if heading is :east { street * town.side + line } else { line * town.side + street }
}

// Each carriageway is one-way, and has ramps to each of the towns.
fn Builder.add_motorway(edit self, towns: [Town], ramps: Heading) {
  for i, town in towns {
    (there, back) = (@node_count, @node_count + 1)
    @node_count += 2
    gate = @gate(town, ramps, 0)
    for node in [there, back] {
      @add_road(node, gate, 6, 60_000, false)
      @add_road(gate, node, 6, 60_000, false)
    }

    if i + 1 == towns.size { break }
    bends = @rng.between(60, 120)
    next = @node_count + 2 * bends
    @add_road(there, next, bends, 700_000, false)
    @add_road(next + 1, back, bends, 700_000, false)
  }
}

fn Builder.add_road(edit self, from: Int, to: Int, bends: Int, ms: Int, is_two_way: Bool) {
  var last = from
  for bend in 0..=bends {
    next = if bend == bends { to } else { @node_count + bend }
    part = u32(ms * @rng.between(70, 130) / (100 * (bends + 1)))
    @roads.push(Road { from: u32(last), to: u32(next), ms: part })
    if is_two_way {
      @roads.push(Road { from: u32(next), to: u32(last), ms: part })
    }

    last = next
  }

  @node_count += bends
}
