# cch
Exact shortest paths in a graph whose shape is fixed and whose weights keep changing, such as a road map under live traffic or a network whose links fail. It uses customizable contraction hierarchies, which work in three stages:

1. **Prepare** the graph once, from its shape alone.
2. **Customize** it with a set of weights, as often as they change.
3. **Ask** for distances, routes and distance tables.

Add the package with `stet add PATH/TO/cch my/cch`, and then:

```stet
import my/cch { Edge, Hierarchy }

fn main() {
  places: List<Text> = ["depot", "market", "harbor"]
  roads: List<Edge<Text, Int>> = [
    Edge { id: 0, from: "depot", to: "market" },
    Edge { id: 1, from: "market", to: "harbor" },
    Edge { id: 2, from: "depot", to: "harbor" },
  ]

  hierarchy = Hierarchy.new(places, roads)

  minutes = [4, 3, 9]
  var traffic = hierarchy.customize(edge => :open(minutes[edge.id]))
  if traffic.route("depot", "harbor") is some(route) {
    Console.print("{route.distance} by {route.edges.map(edge => edge.id)}")  // 7 by [0, 1]
  }

  traffic.update([(1, :closed)])
  if traffic.distance("depot", "harbor") is some(time) { Console.print("{time}") }  // 9
  if traffic.distance("harbor", "depot") is none { Console.print("no way back") }
}
```

demo/main.stet is a small delivery planner to start from. To obey turn bans and count turn costs, see [Turns](#turns).

## Calls
Nodes and edge ids can be of any type that's a Map's key. Edges are directed, and may be loops or parallel.

| Call | What it does | Fails with |
|-|-|-|
| `Hierarchy.new(nodes, edges)` | Prepares a graph | `UnknownNode`, `DuplicateEdge`, or `TooLarge` past 2^31 nodes or edges |
| `hierarchy.customize(weigh)` | Returns a Weighting. `weigh` gives each edge `:open(weight)` or `:closed` | `BadWeight`, or what `weigh` fails with |
| `weighting.update(pairs)` | Gives new weights to some edges, as `(id, weight)` pairs | `UnknownEdge`, `BadWeight` |
| `weighting.distance(from, to)` | Returns the distance, or none if there's no path | `UnknownNode` |
| `weighting.route(from, to)` | Returns the distance and your edges in order, or none | `UnknownNode` |
| `weighting.route_via(stops)` | Returns the shortest route that calls at these nodes in order, or none | `NoStops`, `UnknownNode`, `TooLong` |
| `weighting.table(sources, targets)` | Returns a row for each source, with a distance or none for each target | `UnknownNode` |

A hierarchy also has `node_count()`, `edges()`, `arc_count()` and `max_weight()`.

**Weights** are whole numbers from 0 to `max_weight()`, so scale fractions to a unit such as milliseconds. The limit is about 2^62 divided by the number of nodes, which is 4.6 trillion for a million. Within it no distance between two nodes can overflow, and any other weight is refused.

**Stops** are never reordered, and passing one before it's due doesn't count. A node may be listed again, so `traffic.route_via(["depot", "market", "harbor", "depot"])` asks for a whole round. The same node twice in a row counts as once, and a single stop gives 0 and no edges. The route may pass a node, or use an edge, more than once. An empty list is refused. So is one with an unknown node, even if an earlier stop can't be reached, and the refusal names the first. A round whose distance wouldn't fit in an Int is refused as `TooLong`, which takes weights near the limit or a vast number of stops.

**Weightings** are values. They share their hierarchy's memory, and changing one never affects another. A query only reads, so many threads can use one weighting at once.

## Speed
These times are from four cores with AVX-512. Preparing, customizing, large updates and tables use several cores, and on a busy machine took two or three times as long.

bench/day.stet is a delivery planner's day, on a made-up map of a city and 400 towns with 1.1 million nodes and 2.5 million edges. It has 30 rounds of traffic, and takes 13 s and 560 MB in all.

| Call | Time |
|-|-:|
| Prepare | 1.3 s |
| Customize | 52 ms |
| Update 1 to 100 edges | 3.5 ms |
| Update 5,000 edges | 33 ms |
| Distance within a town, and across the map | 0.005 ms, 0.018 ms |
| Route within a town, and across the map | 0.012 ms, 0.075 ms |
| Round of 50 stops across the map | 4 ms |
| Table of 100 by 100 within a town | 0.4 ms |
| Table of 1,000 by 1,000 across the map | 16 ms |

bench/main.stet has two other graphs of a million nodes, with random weights and random ends.

| | Roads cut by rivers | Full grid |
|-|-:|-:|
| Edges | 2.7 million | 4 million |
| Arcs, with shortcuts | 4 million | 32 million |
| Prepare | 1.7 s | 4 s |
| Customize | 47 ms | 1.3 s |
| Update 1 edge | 0.04 ms | 9 ms |
| Update 100 edges | 5 ms | 1.2 s |
| Distance | 0.03 ms | 1.5 ms |
| Route | 0.09 ms | 1.8 ms |
| Table of 1,000 by 1,000 | 20 ms | 240 ms |
| Table of 1 by every node | 260 ms | 430 ms |
| Plain Dijkstra, from 1 to every node | 240 ms | 290 ms |

To measure your own machine, run `stet build bench/day.stet -o tmp/day` and then `tmp/day 20 30`. Or run `stet build bench/main.stet -o tmp/bench`, and then `tmp/bench roads 1000` or `tmp/bench grid 1000`.

Answers are exact on any graph, but speed and memory depend on small separators. A random or social graph has arcs in proportion to the square of its nodes, and a plain search is faster there. Preparing such a graph takes far less than customizing it, so you can look at `arc_count()` first. But even the memory to prepare it grows with that square: with three random links for each node, 100,000 nodes take 0.5 GB and 400,000 take 6.5 GB.

An update whose effect spreads through much of the hierarchy gives up and fits everything afresh. On a full grid, even a few edges can then take five times as long as `customize`.

A weighting takes up to 16 bytes for each arc and 4 for each edge, and can take several times that while it's being fitted. That's while its weights and shortcuts are below about 2^30, which is 12 days in milliseconds. Past that it changes by itself to 24 and 8 bytes, and is slower. No update changes it back, so customize afresh once the weights have fallen. A hierarchy holds your edges twice, so small ids for nodes and edges save memory.

## Turns
A graph with turns has types of its own, in the module `turns`. A turn is two of your edge ids, where the second edge starts at the node where the first ends.

```stet
import my/cch { Edge }
import my/cch/turns { Turn, TurnHierarchy }

fn main() {
  places: List<Text> = ["A", "B", "C", "D"]
  roads: List<Edge<Text, Int>> = [
    Edge { id: 0, from: "A", to: "B" },
    Edge { id: 1, from: "B", to: "C" },
    Edge { id: 2, from: "B", to: "D" },
    Edge { id: 3, from: "D", to: "B" },
  ]

  left = Turn { from: 0, to: 1 }
  hierarchy = TurnHierarchy.new(places, roads, [left])

  minutes = [2, 3, 1, 1]
  var traffic =
    hierarchy.customize(edge => :open(minutes[edge.id]), _ => :allowed(1), u_turns: :allowed(4))
  if traffic.distance("A", "C") is some(time) { Console.print("{time}") }  // 6

  traffic.update([], [(left, :banned)])
  if traffic.route("A", "C") is some(route) {
    Console.print("{route.distance} by {route.edges.map(edge => edge.id)}")  // 11 by [0, 2, 3, 1]
  }
}
```

| Call | What it does | Also fails with |
|-|-|-|
| `TurnHierarchy.new(nodes, edges, turns)` | Prepares a graph. List each turn that may ever need a cost or a ban of its own | `UnknownTurnEdge`, `DisconnectedTurn` |
| `hierarchy.customize(weigh, price, u_turns)` | Returns a TurnWeighting. `price` gives each listed turn `:allowed(cost)` or `:banned`, and `u_turns` is one of those for all the unlisted U-turns | `BadTurnCost`, `BadUTurnCost`, or what `price` fails with |
| `weighting.update(weights, costs)` | Changes edges and listed turns together, as `(id, weight)` and `(turn, cost)` pairs | `UnlistedTurn`, `BadTurnCost` |

The other calls are the same as without turns, and `hierarchy.turns()` returns each listed turn once.

A **U-turn** is an edge from A to B followed by any edge from B to A, where A and B differ. A listed one has only its own cost or ban. Any other turn that isn't listed is free, and no turn is paid at the start or the end. A **route** from `route` may pass a node twice, but never uses an edge twice, returns to its source or goes on from its target.

In `route_via`, **the turn at a stop** on the way is paid, or banned, like any other. So a round can be longer than its legs' distances add up to, and may take a longer way into a stop for a better way out. With U-turns banned, a stop in a dead end leaves no route, and that happens to many real rounds.

**To find the stop at fault,** ask for the first part of the list, as in `traffic.route_via(stops[..count])`. Once a part has no route, no longer one has, so you can halve your way to the shortest that has none. Then ask for the `distance` between its last two stops. If there's none, the last can't be reached from the one before. Otherwise the fault is at the one before the last: a van that has called there can't turn to go on.

**To let a van out of a dead end,** give U-turns a high cost in place of a ban, as in `u_turns: :allowed(600_000)`. That only takes another `customize`, and the map needn't be prepared again. A van then turns around only where nothing else is cheaper, and the cost counts in the distance. To allow just one U-turn, list it when you prepare the map.

Weights and turn costs share one **limit**, `max_weight()`. It's 2^62 divided by two for each node and two or three for each edge, so over 480 billion for a million nodes and 2.5 million edges, however many turns are listed. `TooLarge` counts the expanded graph that's described below, which has four or five edges for each of a road map's.

These times are for the map of the planner's day, with every turn listed at one junction in ten. That's 384,000 turns, of which one in twenty is banned, as are all the unlisted U-turns. To measure them, run `stet build bench/turns.stet -o tmp/turns` and then `tmp/turns 20`.

| Call | Time |
|-|-:|
| Prepare | 9 s |
| Customize | 450 ms |
| Update 1, 5 and 100 turns | 0.07 ms, 0.3 ms, 11 ms |
| Update 1, 5 and 100 edges | 0.3 ms, 1.6 ms, 26 ms |
| Update 5,000 turns, and 5,000 edges | 0.4 s, 0.9 s |
| Distance across the map | 0.05 ms |
| Route across the map | 0.35 ms |
| Round of 50 stops across the map | 45 ms |
| Table of 1,000 by 1,000 across the map | 17 ms |
| Plain Dijkstra across the map, with the same turns | 630 ms |

So a distance is over 10,000 times as fast as the plain search, and a route nearly 2,000 times. The hierarchy takes **0.7 GB**, or 1.3 while it's being prepared, and each weighting or copy of one takes **1 GB**. There are 59 million arcs, which is 14 times as many as without turns. On a road map that hardly depends on how many are listed, so use a plain Hierarchy if you have none.

### Depots and hubs
With turns, a hierarchy grows far more where many depots share their customers, or thousands of turns are listed at one hub. If it would be too large for the number of edges, `TurnHierarchy.new` makes none, and **each query searches the edges instead.** `arc_count()` is then 0. The answers, the refusals and the limit on weights are the same, and customizing and updating take milliseconds. But a distance takes time in proportion to the edges, and a table takes that for each node on its shorter side.

A link is an edge each way. Here links and listed turns are drawn at random, every turn has a cost, and memory is the program's peak. To measure a row, run `stet build bench/depots.stet -o tmp/depots`, and then `tmp/depots` with the words in its first column.

| Graph | Arcs | Prepare | Customize | Update 100 edges | Distance | Table of 1,000 by 1,000 | Round of 50, and with 25 at depots | Memory |
|-|-:|-:|-:|-:|-:|-:|-:|-:|
| 20,000 customers, each linked to 3 of 200 depots (`three 20000 200`) | 0 | 1.3 s | 2 ms | 0.7 ms | 4 ms | 1 s | 0.2 s, 0.2 s | 0.2 GB |
| The same with 15 depots (`three 20000 15`) | 28 million | 2 s | 0.5 s | 0.2 s | 0.2 ms | 45 ms | 0.15 s, 0.2 s | 1.3 GB |
| 10,000 customers of one hub, with 30,000 turns listed (`hub 10000 30000`) | 0 | 0.4 s | 1 ms | 0.3 ms | 0.4 ms | 0.1 s | 45 ms, 30 ms | 0.1 GB |
| 30,000 customers, each linked to all of 5 depots (`all 30000 5`) | 26 million | 2.6 s | 0.2 s | 20 ms | 0.02 ms | 16 ms | 12 ms, 21 ms | 0.7 GB |

In the last of those, an update of thousands of edges, or of the best ways into a depot, takes up to 1.3 s.

**Two shapes still grow badly with turns.** One is a large road map with depots whose links reach far. Its arcs and times grow quickly with the depots, until it's searched instead, which is slow on a map of that size. The other is any large graph with no small separators, such as customers who share hundreds of depots, where each query's time grows with the whole graph.

| Graph | Arcs | Prepare | Customize | Update 100 edges | Distance | Table of 1,000 by 1,000 | Round of 50, and with 25 at depots | Memory |
|-|-:|-:|-:|-:|-:|-:|-:|-:|
| The planner's map with 100 depots, each linked to 100 random nodes (`country 20 100`) | 105 million | 9 s | 3 s | 3.5 s | 2 ms | 0.3 s | 2 s, 2.1 s | 4.7 GB |
| The same with 200 depots (`country 20 200`) | 212 million | 13 s | 24 s | 34 s | 22 ms | 2.7 s | 13 s, 19 s | 10.5 GB |
| The same with 300 depots (`country 20 300`) | 0 | 11 s | 30 ms | 15 ms | 0.4 s | 210 s | over 20 s, 24 s | 1.4 GB |
| 100,000 customers, each linked to 3 of 200 depots (`three 100000 200`) | 0 | 6 s | 7 ms | 3 ms | 30 ms | 6.4 s | 1.2 s, 1.1 s | 1.1 GB |

## How it works
engine/ first finds the chains of nodes between junctions, and leaves them out of the hierarchy. order/ chooses the order in which to contract the junctions. It peels off nodes of low degree, and dissects the rest by multilevel vertex separators, which need no coordinates, and which maximum flows then shrink. engine/ groups the contracted nodes into a tree of dense blocks, so that fitting and searching are vector loops. Start with engine/tree.stet, and then engine/widths.stet, which leads to each kind of call. engine/ways.stet is the plain version that the search is proved against.

With turns, engine/expansion.stet first makes a larger graph without any, in which each of your edges and each listed turn is an edge. The rest of the engine works on that as usual. For a route by way of stops, turn_legs.stet keeps the best way into each stop by each of its edges, and engine/nearest.stet searches on from all of those at once. At a hub it keeps only the few that can matter. turn_routers.stet decides whether the hierarchy is worth having, and if it isn't, engine/network.stet answers each query by Dijkstra's search.

## What's proved, and what's tested
The claims are in cch.stet, turns.stet and proved.stet, and terms.stet and turn_terms.stet define their words. They're about calls that return, so they don't rule out a panic. They're proved for the types of node and id and the weight functions that this project uses. To rely on one for your own, claim it on your function that makes the call. In a program that imports the package, the first `stet prove` takes about half a minute.

With turns and without, **it's only tested that an answer is the shortest in your graph,** and that a target that's called unreachable really is. The search through the hierarchy is proved, but not that the hierarchy and its shortcuts match your graph. The search of a graph that has no hierarchy is only tested.

Each route is checked against your own edges and turns before it's returned, so it can be driven and is never too short. `distance` and `table` make no such check, so it's only tested that they avoid closed edges and banned turns, and count every cost. To be sure that a distance can be driven, ask for its route.

### Without turns
**Proved:**
- `Hierarchy.new` succeeds exactly when the graph isn't too large, no edge id is repeated and every edge's ends are listed. A refusal names a real fault, and a hierarchy has just your nodes and edges.
- `customize` succeeds exactly when your function gives every edge a weight that's closed or in range, and each edge then has that weight. That's for a function with no side effects. For one that keeps a list of its calls, it's proved to be called once for each edge, in order.
- `update` succeeds exactly when all its edges are known and all its weights are in range. Each listed edge then has its last listed weight, and your other edges keep theirs. A refusal names a real fault, and changes nothing.
- No weighting holds an open weight that's negative or above `max_weight()`, even if the weight function has side effects. So no path with up to an edge for each node reaches 2^62.
- `distance`, `route` and `table` are refused exactly when one of their nodes is unknown, and the refusal names such a node. A table has a row for each source, and a cell for each target.
- `distance` and `route` always agree. They give the cost of the cheapest way through the hierarchy, which goes up its shortcuts and down them again, and none exactly when there's no such way. Neither stopping early nor working in 32 bits ever changes that answer.
- `route_via` refuses an empty list, and a list with an unknown stop, naming the first. Otherwise it adds up what `distance` gives from each stop to the next. It gives none exactly when one of those is none, and fails with `TooLong` exactly when their sum is more than an Int holds. So with two stops, the two calls agree.
- A weighting only stays in 32 bits while every edge and shortcut in it is closed or below about 2^30, after `customize` and after any update.

**Checked as it runs,** with a proof that the check is enough. A failed check panics.
- On every `route`: its edges are your own, they're open, they lead from the source to the target, and their weights add up to its distance.
- On every `route_via`, by that check of each leg: its edges are your own and they're open, they lead from the first stop to each of the others in order, they end at the last, and their weights add up to its distance.
- In `Hierarchy.new`: no two edges' weights are stored in the same place. What's proved above about your edges' weights rests on that.

**Only tested:**
- The hierarchy is built correctly, each node is joined to it and to the rest of its chain by the right edges, and `customize` and `update` give its shortcuts the right costs.
- A table's distances, including its change from 32 to 64 bits.
- A route from `route` visits no node twice.
- An update gives the same shortcuts as customizing afresh.
- Weightings don't affect each other on different threads. On one thread, that follows from their being values.
- Hierarchies stay small on roads, grids, trees and graphs with hubs.
- A table doesn't take the one of its two methods that's far more work, and what a fit keeps between its parts is in proportion to the arcs.

The tests compare distances, routes, rounds and tables with plain searches on small random graphs. Those have chains, ties, zero weights, the largest weights, and weights that are as high as 32 bits allow. test/exact.stet does the same on graphs of up to a million nodes, with closed, one-way, zero and the largest weights, before and after updates. The search that it compares them with, in samples/reference.stet, checks its own answer, and that answer is proved to be the shortest.

### With turns
**Proved:**
- `TurnHierarchy.new` only succeeds if no edge id is repeated, every edge's ends are listed and every turn is two known edges that meet. A refusal other than `TooLarge` names a real fault, and a hierarchy has just your nodes, edges and turns.
- `customize` succeeds exactly when every weight, every turn's cost and the U-turn cost is closed, banned or in range. The weighting then holds those values, and a refusal names one that's out of range. That's for functions with no side effects. A `price` that keeps a list of its calls is proved to be called once for each of `turns()`, in order.
- `update` succeeds exactly when its edges are known, its turns are listed and all its values are in range. Each then has its last entry, while the other edges and turns, and the U-turn cost, stay as they were. A refusal names a real fault, and changes nothing.
- `distance`, `route` and `table` are refused exactly when one of their nodes is unknown, and the refusal names such a node. A table has a row for each source, and a cell for each target.
- `distance` and `route` always agree. They give 0 from a node to itself. Otherwise, if the graph has a hierarchy, they give the cost of the cheapest way through it.
- `route_via` fails with `NoStops` exactly when it has none, and with `UnknownNode` exactly when a stop is unknown, naming the first. With two known stops it succeeds, and agrees with `distance`.

**Checked as it runs,** with a proof that the check is enough. A failed check panics.
- On every `route`: its edges are your own, they're open, and they lead from the source to the target without returning to the one or going on from the other. It makes no banned turn, and its weights and its turns' costs add up to its distance.
- On every `route_via`: its edges are your own and they're open, they lead from the first stop to each of the others in order, and they end at the last. It makes no banned turn, even at a stop, and its weights and its turns' costs add up to its distance.
- In `TurnHierarchy.new`: no two weights or listed turns' costs are stored in the same place.

**Only tested:**
- `TurnHierarchy.new` accepts a valid graph, and doesn't refuse it as `TooLarge`.
- The expanded graph and its hierarchy are right, and the search pays the U-turn cost that the weighting holds, or obeys that ban.
- Where there's no hierarchy, the search finds the shortest way, and obeys the costs and bans that the weighting holds.
- A table's distances, and that a route from `route` uses no edge twice.
- With one stop, or more than two, `route_via` finds the shortest route, gives none only when there's none, and is `TooLong` only when the shortest is.
- `turns()` is in the order first listed, and the limit is above 100 billion on the planner's map.
- Weightings don't affect each other on different threads, and hierarchies stay small on roads, with a hub too.
- Graphs with depots or a hub, of up to 30,000 customers, are quick and take under 2 GB. test/depots.stet and slow/depots.stet time them, with light weights and the heaviest.

The size at which a graph with turns becomes `TooLarge` is neither proved nor tested. The tests compare every kind of answer with a plain search that obeys turns, on small random graphs, each with a hierarchy and without. test/turns.stet compares them with the proved search, on graphs of up to a million nodes and a million turns. The rounds that it compares have up to four stops. For one of 50, it only checks that the route can be driven, adds up and takes under a second to find.
