# cch
Exact shortest paths in a graph whose shape is fixed and whose weights keep changing, such as a road map under live traffic or a network whose links fail. It uses customizable contraction hierarchies, which work in three stages:

1. **Prepare** the graph once, from its shape alone.
2. **Customize** it with a set of weights, as often as they change.
3. **Ask** for distances, routes and distance tables.

Add the package with `stet add PATH/TO/cch my/cch`, and then:

```stet
import my/cch { Edge, Hierarchy }

fn main() {
  places: List<Text> = ["depot", "market", "harbor"]
  roads: List<Edge<Text, Int>> = [
    Edge { id: 0, from: "depot", to: "market" },
    Edge { id: 1, from: "market", to: "harbor" },
    Edge { id: 2, from: "depot", to: "harbor" },
  ]

  hierarchy = Hierarchy.new(places, roads)

  minutes = [4, 3, 9]
  var traffic = hierarchy.customize(edge => :open(minutes[edge.id]))
  if traffic.route("depot", "harbor") is some(route) {
    Console.print("{route.distance} by {route.edges.map(edge => edge.id)}")  // 7 by [0, 1]
  }

  traffic.update([(1, :closed)])
  if traffic.distance("depot", "harbor") is some(time) { Console.print("{time}") }  // 9
  if traffic.distance("harbor", "depot") is none { Console.print("no way back") }
}
```

demo/main.stet is a small delivery planner to start from.

## Calls
Nodes and edge ids can be of any type that's a Map's key. Edges are directed, and may be loops or parallel.

| Call | What it does | Fails with |
|-|-|-|
| `Hierarchy.new(nodes, edges)` | Prepares a graph | `UnknownNode`, `DuplicateEdge`, or `TooLarge` past 2^31 nodes or edges |
| `hierarchy.customize(weigh)` | Returns a Weighting. `weigh` gives each edge `:open(weight)` or `:closed` | `BadWeight`, or what `weigh` fails with |
| `weighting.update(pairs)` | Gives new weights to some edges, as `(id, weight)` pairs | `UnknownEdge`, `BadWeight` |
| `weighting.distance(from, to)` | Returns the distance, or none if there's no path | `UnknownNode` |
| `weighting.route(from, to)` | Returns the distance and your edges in order, or none | `UnknownNode` |
| `weighting.table(sources, targets)` | Returns a row for each source, with a distance or none for each target | `UnknownNode` |

A hierarchy also has `node_count()`, `edges()`, `arc_count()` and `max_weight()`.

**Weights** are whole numbers from 0 to `max_weight()`, so scale fractions to a unit such as milliseconds. The limit is about 2^62 divided by the number of nodes, which is 4.6 trillion for a million. Within it no distance can overflow, and any other weight is refused.

**Weightings** are values. They share their hierarchy's memory, and changing one never affects another. A query only reads, so many threads can use one weighting at once.

## Speed
These times are for two made-up graphs of a million nodes, with random weights and random ends, on four cores with AVX-512. Preparing, customizing and tables use several cores, and on a busy machine took two or three times as long.

| | Roads cut by rivers | Full grid |
|-|-:|-:|
| Edges | 2.7 million | 4 million |
| Arcs, with shortcuts | 3.7 million | 33 million |
| Prepare | 1.7 s | 1.8 s |
| Customize | 70 ms | 1.1 s |
| Update 1 edge | 0.1 ms | 60 ms |
| Update 100 edges | 30 ms | 1.1 s |
| Distance | 0.03 ms | 1.8 ms |
| Route | 0.35 ms | 2.4 ms |
| Table of 1,000 by 1,000 | 40 ms | 1.1 s |
| Table of 1 by every node | 250 ms | 240 ms |
| Plain Dijkstra, from 1 to every node | 150 ms | 190 ms |

To measure your own machine, build the benchmark with `stet build bench/main.stet -o tmp/bench`, and run `tmp/bench roads 1000` or `tmp/bench grid 1000`.

Answers are exact on any graph, but speed and memory depend on small separators. A weighting takes 16 bytes for each arc and 8 for each edge, and more while it's being fitted. A random or social graph has arcs in proportion to the square of its nodes, and a plain search is faster there. Preparing such a graph is still cheap, so you can look at `arc_count()` before you customize.

## How it works
order/ chooses the order of contraction. It peels off nodes of low degree, and dissects the rest by multilevel vertex separators, which need no coordinates. engine/ groups the contracted nodes into a tree of dense blocks, so that fitting and searching are vector loops. Start with engine/tree.stet.

## What's proved, and what's tested
Proved, for calls that return, and for the types of id and the weight functions that this project uses:
- No weighting holds an open weight above `max_weight()`, and that much for every node adds up to less than 2^62.
- `update` succeeds exactly when all its edges are known and all its weights are in range. If it's refused, it changes nothing.
- After an `update`, each listed edge has its last listed weight, and the others keep theirs. That the shortcuts then follow those weights is only tested.

Checked on every call: a route's edges are open, lead from the source to the target, and add up to its distance. The check is on the package's own numbers for nodes and edges, and turning those back into yours is only tested.

Only tested:
- Distances, routes and tables are the shortest, and unreachable targets are reported. They're compared with plain searches on small random graphs, with ties, zero weights and the largest weights, and distances are compared with Dijkstra's on graphs of up to a million nodes.
- A route visits no node twice.
- An update gives the same shortcuts as customizing afresh.
- Weightings don't affect each other, even on different threads.
- Hierarchies stay small on roads, grids, trees and graphs with hubs.
