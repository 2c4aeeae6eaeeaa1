# cch
Exact shortest paths in a graph whose shape is fixed and whose weights keep changing, such as a road map under live traffic or a network whose links fail. It uses customizable contraction hierarchies, which work in three stages:

1. **Prepare** the graph once, from its shape alone.
2. **Customize** it with a set of weights, as often as they change.
3. **Ask** for distances, routes and distance tables.

Add the package with `stet add PATH/TO/cch my/cch`, and then:

```stet
import my/cch { Edge, Hierarchy }

fn main() {
  places: List<Text> = ["depot", "market", "harbor"]
  roads: List<Edge<Text, Int>> = [
    Edge { id: 0, from: "depot", to: "market" },
    Edge { id: 1, from: "market", to: "harbor" },
    Edge { id: 2, from: "depot", to: "harbor" },
  ]

  hierarchy = Hierarchy.new(places, roads)

  minutes = [4, 3, 9]
  var traffic = hierarchy.customize(edge => :open(minutes[edge.id]))
  if traffic.route("depot", "harbor") is some(route) {
    Console.print("{route.distance} by {route.edges.map(edge => edge.id)}")  // 7 by [0, 1]
  }

  traffic.update([(1, :closed)])
  if traffic.distance("depot", "harbor") is some(time) { Console.print("{time}") }  // 9
  if traffic.distance("harbor", "depot") is none { Console.print("no way back") }
}
```

demo/main.stet is a small delivery planner to start from.

## Calls
Nodes and edge ids can be of any type that's a Map's key. Edges are directed, and may be loops or parallel.

| Call | What it does | Fails with |
|-|-|-|
| `Hierarchy.new(nodes, edges)` | Prepares a graph | `UnknownNode`, `DuplicateEdge`, or `TooLarge` past 2^31 nodes or edges |
| `hierarchy.customize(weigh)` | Returns a Weighting. `weigh` gives each edge `:open(weight)` or `:closed` | `BadWeight`, or what `weigh` fails with |
| `weighting.update(pairs)` | Gives new weights to some edges, as `(id, weight)` pairs | `UnknownEdge`, `BadWeight` |
| `weighting.distance(from, to)` | Returns the distance, or none if there's no path | `UnknownNode` |
| `weighting.route(from, to)` | Returns the distance and your edges in order, or none | `UnknownNode` |
| `weighting.table(sources, targets)` | Returns a row for each source, with a distance or none for each target | `UnknownNode` |

A hierarchy also has `node_count()`, `edges()`, `arc_count()` and `max_weight()`.

**Weights** are whole numbers from 0 to `max_weight()`, so scale fractions to a unit such as milliseconds. The limit is about 2^62 divided by the number of nodes, which is 4.6 trillion for a million. Within it no distance can overflow, and any other weight is refused.

**Weightings** are values. They share their hierarchy's memory, and changing one never affects another. A query only reads, so many threads can use one weighting at once.

## Speed
These times are from four cores with AVX-512. Preparing, customizing, large updates and tables use several cores, and on a busy machine took two or three times as long.

bench/day.stet is a delivery planner's day, on a made-up map of a city and 400 towns with 1.1 million nodes and 2.5 million edges. It has 30 rounds of traffic, and takes 13 s and 560 MB in all.

| Call | Time |
|-|-:|
| Prepare | 1.3 s |
| Customize | 52 ms |
| Update 1 to 100 edges | 3.5 ms |
| Update 5,000 edges | 33 ms |
| Distance within a town, and across the map | 0.005 ms, 0.018 ms |
| Route within a town, and across the map | 0.012 ms, 0.075 ms |
| Table of 100 by 100 within a town | 0.4 ms |
| Table of 1,000 by 1,000 across the map | 16 ms |

bench/main.stet has two other graphs of a million nodes, with random weights and random ends.

| | Roads cut by rivers | Full grid |
|-|-:|-:|
| Edges | 2.7 million | 4 million |
| Arcs, with shortcuts | 4 million | 32 million |
| Prepare | 1.7 s | 4 s |
| Customize | 47 ms | 1.3 s |
| Update 1 edge | 0.04 ms | 9 ms |
| Update 100 edges | 5 ms | 1.2 s |
| Distance | 0.03 ms | 1.5 ms |
| Route | 0.09 ms | 1.8 ms |
| Table of 1,000 by 1,000 | 20 ms | 240 ms |
| Table of 1 by every node | 260 ms | 430 ms |
| Plain Dijkstra, from 1 to every node | 240 ms | 290 ms |

To measure your own machine, run `stet build bench/day.stet -o tmp/day` and then `tmp/day 20 30`. Or run `stet build bench/main.stet -o tmp/bench`, and then `tmp/bench roads 1000` or `tmp/bench grid 1000`.

Answers are exact on any graph, but speed and memory depend on small separators. A random or social graph has arcs in proportion to the square of its nodes, and a plain search is faster there. Preparing such a graph is still cheap, so you can look at `arc_count()` before you customize.

A weighting takes up to 16 bytes for each arc and 4 for each edge, and more while it's being fitted. That's while its weights and shortcuts are below about 2^30, which is 12 days in milliseconds. Past that it changes by itself to 24 and 8 bytes, and is slower. A hierarchy holds your edges twice, so small ids for nodes and edges save memory.

## How it works
engine/ first finds the chains of nodes between junctions, and leaves them out of the hierarchy. order/ chooses the order in which to contract the junctions. It peels off nodes of low degree, and dissects the rest by multilevel vertex separators, which need no coordinates, and which maximum flows then shrink. engine/ groups the contracted nodes into a tree of dense blocks, so that fitting and searching are vector loops. Start with engine/tree.stet, and then engine/widths.stet, which leads to each kind of call.

## What's proved, and what's tested
Proved, for calls that return, and for the types of id and the weight functions that this project uses:
- `max_weight()` for every node adds up to less than 2^62.
- `update` succeeds exactly when all its edges are known and all its weights are in range. If it's refused, it changes nothing.
- After an `update`, each listed edge's place holds its last listed weight, and the other places keep theirs. That each edge has a place of its own, and that the shortcuts then follow those weights, is only tested.
- Two 32-bit costs that are closed, or below about 2^30, add up to what they would in 64 bits. That the engine changes to 64 bits wherever a cost is larger is only tested.

Checked on every call: a route's edges lead from the source to the target, and the weights in their places are open and add up to its distance. That those weights are your edges' is only tested.

Only tested:
- No weighting holds an open weight above `max_weight()`.
- Distances, routes and tables are the shortest, and unreachable targets are reported. They're compared with plain searches on small random graphs, with chains, ties, zero weights, weights near 2^30 and the largest weights, and distances are compared with Dijkstra's on graphs of up to a million nodes.
- A route visits no node twice.
- An update gives the same shortcuts as customizing afresh.
- Weightings don't affect each other, even on different threads.
- Hierarchies stay small on roads, grids, trees and graphs with hubs.
