# cch
This Stet package finds exact shortest paths in a graph whose shape is fixed and whose weights keep changing, such as a road map under live traffic or a network whose links fail. You **prepare** the graph once, **customize** it with weights as often as they change, and then **ask** for distances, routes and distance tables. It can also obey turn bans, and plan a route by way of stops. The method is called customizable contraction hierarchies.

Add the package to your project with `stet add PATH/TO/cch my/cch`. Then save this as src/main.stet, and run it with `stet run`.

```stet
import my/cch { Edge, Hierarchy }

fn main() {
  places: List<Text> = ["depot", "market", "harbor"]
  roads: List<Edge<Text, Int>> = [
    Edge { id: 0, from: "depot", to: "market" },
    Edge { id: 1, from: "market", to: "harbor" },
    Edge { id: 2, from: "depot", to: "harbor" },
  ]

  hierarchy = Hierarchy.new(places, roads)

  minutes = [4, 3, 9]
  var traffic = hierarchy.customize(edge => :open(minutes[edge.id]))
  if traffic.route("depot", "harbor") is some(route) {
    Console.print("{route.distance} by {route.edges.map(edge => edge.id)}")  // 7 by [0, 1]
  }

  traffic.update([(1, :closed)])
  if traffic.distance("depot", "harbor") is some(time) { Console.print("{time}") }  // 9
  if traffic.distance("harbor", "depot") is none { Console.print("no way back") }
}
```

demo/main.stet is a small delivery planner to start from.

## What's proved, and what's only tested
**It's only tested that an answer is the shortest in your graph,** and that a target that's called unreachable really is. The search through the hierarchy is proved, but not that the hierarchy and its shortcuts match your graph.

These things are **proved,** with turns and without:
- Preparing only succeeds on a valid graph, and the result has just your nodes, edges and turns. Without turns, every valid graph that isn't too large is accepted.
- `customize` and `update` succeed exactly when all their values are in range and all their edges and turns are known. The weighting then holds those values. An update changes no others, and a refused one changes nothing.
- A query is refused as `UnknownNode` exactly when one of its nodes is unknown. A refusal that names a node, an edge or a turn names one that's really at fault.
- `distance`, `route` and a `route_via` of two stops agree. Where there's a hierarchy, they give the cost of the cheapest way through it from one node to another.
- Without turns, `route_via` adds up what `distance` gives for its legs. It's refused as `TooLong` exactly when that sum doesn't fit in an Int.

**Every route is checked before it's returned,** and a failed check panics. The check is proved to ensure that the route is made of your own open edges, joins its ends, calls at its stops in order, makes no banned turn and adds up to its distance. `distance` and `table` make no such check, so to be sure that a distance can be driven, ask for its route. Preparing also checks, as it runs, that no two weights are stored in the same place.

The rest is **only tested.** That includes a table's distances, that a route repeats no node (or with turns no edge), that weightings don't disturb each other on threads, and speed and memory. With turns, it also includes that a valid graph is accepted, the search of a graph that has no hierarchy, and whether a longer round is the shortest, has no route or is too long. The tests compare answers with plain searches on small random graphs, and with a proved search on graphs of up to a million nodes, where rounds with turns have up to four stops. The size at which a graph with turns becomes `TooLarge` is neither proved nor tested.

The claims in cch.stet, turns.stet and proved.stet say all this exactly. They don't rule out a panic, and those on what `customize` accepts and stores assume that your functions have no side effects. They're proved for the types and functions that this project uses, so to rely on one for your own, claim it on your function that makes the call.

## Calls
Nodes and edge ids can be of any type that's a Map's key. Edges are directed, and may be loops or parallel. Each needs an id of its own, and its ends have to be among the nodes.

| Call | What it does | Fails with |
|-|-|-|
| `Hierarchy.new(nodes, edges)` | Prepares a graph | `UnknownNode`, `DuplicateEdge`, or `TooLarge` past 2^31 nodes or edges |
| `hierarchy.customize(weigh)` | Returns a Weighting. `weigh` gives each edge `:open(weight)` or `:closed` | `BadWeight`, or what `weigh` fails with |
| `weighting.update(pairs)` | Gives new weights to some edges, as `(id, weight)` pairs | `UnknownEdge`, `BadWeight` |
| `weighting.distance(from, to)` | Returns the distance, or none if there's no path | `UnknownNode` |
| `weighting.route(from, to)` | Returns the distance and your edges in order, or none | `UnknownNode` |
| `weighting.route_via(stops)` | Returns the shortest route that calls at these nodes in order, or none | `NoStops`, `UnknownNode`, `TooLong` |
| `weighting.table(sources, targets)` | Returns a row for each source, with a distance or none for each target | `UnknownNode` |

A hierarchy also has `node_count()`, `edges()`, `arc_count()` and `max_weight()`.

**Weights** are whole numbers from 0 to `max_weight()`, so scale fractions to a unit such as milliseconds. The limit is about 2^62 divided by the number of nodes, which is 4.6 trillion for a million. Within it, no distance between two nodes can overflow.

**Weightings** are values. They share their hierarchy's memory, and changing one never affects another. A query only reads, so many threads can use one weighting at once.

## Turns
A graph with turns has types of its own, in the module `turns`. A turn is two of your edge ids, where the second edge starts at the node where the first ends.

```stet
import my/cch { Edge }
import my/cch/turns { Turn, TurnHierarchy }

fn main() {
  places: List<Text> = ["A", "B", "C", "D"]
  roads: List<Edge<Text, Int>> = [
    Edge { id: 0, from: "A", to: "B" },
    Edge { id: 1, from: "B", to: "C" },
    Edge { id: 2, from: "B", to: "D" },
    Edge { id: 3, from: "D", to: "B" },
  ]

  left = Turn { from: 0, to: 1 }
  hierarchy = TurnHierarchy.new(places, roads, [left])

  minutes = [2, 3, 1, 1]
  var traffic =
    hierarchy.customize(edge => :open(minutes[edge.id]), _ => :allowed(1), u_turns: :allowed(4))
  if traffic.distance("A", "C") is some(time) { Console.print("{time}") }  // 6

  traffic.update([], [(left, :banned)])
  if traffic.route("A", "C") is some(route) {
    Console.print("{route.distance} by {route.edges.map(edge => edge.id)}")  // 11 by [0, 2, 3, 1]
  }
}
```

The queries are the same as without turns, but three calls take more:
- `TurnHierarchy.new(nodes, edges, turns)` takes each turn that may ever need a cost or a ban of its own, and `turns()` returns them. It refuses one as `UnknownTurnEdge`, or as `DisconnectedTurn` if its edges don't meet.
- `customize(weigh, price, u_turns)` asks `price` whether each listed turn is `:allowed(cost)` or `:banned`. `u_turns` is one of those for all the unlisted U-turns, and no update changes it. A cost that's out of range is a `BadTurnCost` or a `BadUTurnCost`.
- `update(weights, costs)` changes edges and listed turns together, and takes the turns as `(turn, cost)` pairs. It refuses any other turn as `UnlistedTurn`.

A **U-turn** is an edge from A to B followed by any edge from B to A, where A and B differ. A listed one has only its own cost or ban. Any other turn that isn't listed is free, and no turn is paid at the start or the end. A route from `route` may pass a node twice, but never uses an edge twice, returns to its source or goes on from its target.

Weights and all turn costs share one **limit**, `max_weight()`. It's over 480 billion for a million nodes and 2.5 million edges, however many turns are listed. `TooLarge` comes sooner too, since it counts four or five edges for each of a road map's.

## Stops
`route_via` never reorders its stops, and passing one before it's due doesn't count. A node may be listed again, so `traffic.route_via(["depot", "market", "harbor", "depot"])` asks for a whole round. The same node twice in a row counts as once, and a single stop gives 0 and no edges. The route may pass a node, or use an edge, more than once.

An empty list is refused. So is one with an unknown node, even if an earlier stop can't be reached, and the refusal names the first. A round whose shortest route wouldn't fit in an Int is refused as `TooLong`, which takes weights near the limit or a vast number of stops.

With turns, the turn at a stop on the way is paid, or banned, like any other. So a round can be longer than its legs' distances add up to, and may take a longer way into a stop for a better way out.

### Dead ends
With U-turns banned, a stop in a dead end leaves no route, and that happens to many real rounds.

**To find the stop at fault,** ask for the first part of the list, as in `traffic.route_via(stops[..count])`. Once a part has no route, no longer one has, so you can halve your way to the shortest that has none. Then ask for the `distance` between its last two stops. If there's none, the last can't be reached from the one before. Otherwise the fault is at the one before the last: a van that has called there can't turn to go on.

**To let a van out,** give U-turns a high cost in place of a ban, as in `u_turns: :allowed(600_000)`. That only takes another `customize`. A van then turns around only where nothing else is cheaper, and the cost counts in the distance. To allow just one U-turn, list it when you prepare the map.

## Times and sizes
These figures are from four cores with AVX-512, and a busy machine can take two or three times as long. They're for a delivery planner's made-up map, with 1.1 million nodes and 2.5 million edges. With turns, 384,000 are listed, and unlisted U-turns are banned.

| | Without turns | With turns |
|-|-:|-:|
| Prepare | 1.3 s | 9 s |
| Customize | 52 ms | 450 ms |
| Update up to 100 edges | 3.5 ms on average | 0.3 to 26 ms |
| Update 5,000 edges | 33 ms | 0.9 s |
| Distance across the map | 0.018 ms | 0.05 ms |
| Route across the map | 0.075 ms | 0.35 ms |
| Round of 50 stops | 4 ms | 45 ms |
| Table of 1,000 by 1,000 | 16 ms | 17 ms |
| Memory | 0.56 GB in all | 0.7 GB, and 1 GB for each weighting |

A plain search across that map takes 630 ms with turns. Turns make 14 times as many arcs, which are the hierarchy's edges and shortcuts, however few are listed. So use a plain Hierarchy if you have none.

A weighting takes up to 16 bytes for each arc and 4 for each edge, and several times that while it's being fitted. Once a weight or a shortcut passes about 2^30, which is 12 days in milliseconds, it takes 24 and 8 bytes and is slower. No update changes it back, so customize afresh once the weights have fallen. Small ids for nodes and edges also save memory.

To measure your own machine, run `stet build bench/day.stet -o tmp/day` and then `tmp/day 20 30`. With turns, build bench/turns.stet and give it `20`.

### Shapes that grow badly
Answers are exact on any graph, but speed and memory depend on small separators, which are a few nodes that cut the graph in two.

- **A random or social graph** has arcs in proportion to the square of its nodes, and a plain search is faster there. You can look at `arc_count()` before you customize, but even preparing 400,000 nodes with three random two-way links each takes 6.5 GB.
- **A full grid** of a million nodes takes 1.3 s to customize and 1.5 ms for a distance, as bench/main.stet shows with `grid 1000`. An update of a few edges can spread so far that it takes five times as long as `customize`.
- **With turns, depots and hubs** make a hierarchy grow far more. If it would be too large for the number of edges, `TurnHierarchy.new` makes none, and each query searches the edges instead. `arc_count()` is then 0, and the answers, the refusals and the limit on weights are the same. Customizing and updating take milliseconds, but a distance takes time in proportion to the edges, and a table takes that for each node on its shorter side.

The first three graphs below stay quick with turns. The others show the two shapes that don't: a large graph whose customers share hundreds of depots, and a large road map with depots whose links reach far. To measure a row, build bench/depots.stet and give it the words in the first column.

| Graph | Arcs | Prepare | Customize | Distance | Table of 1,000 by 1,000 | Round of 50 | Peak memory |
|-|-:|-:|-:|-:|-:|-:|-:|
| 20,000 customers, each linked to 3 of 200 depots (`three 20000 200`) | 0 | 1.3 s | 1 ms | 4 ms | 1 s | 0.2 s | 0.2 GB |
| 10,000 customers of one hub, with 30,000 turns listed (`hub 10000 30000`) | 0 | 0.4 s | 1 ms | 0.4 ms | 0.1 s | 45 ms | 0.1 GB |
| 30,000 customers, each linked to all of 5 depots (`all 30000 5`) | 26 million | 2.6 s | 0.2 s | 0.02 ms | 16 ms | 12 ms | 0.7 GB |
| 100,000 customers, each linked to 3 of 200 depots (`three 100000 200`) | 0 | 6 s | 7 ms | 30 ms | 6.4 s | 1.2 s | 1.1 GB |
| The planner's map with 100 depots, each linked to 100 random nodes (`country 20 100`) | 105 million | 9 s | 3 s | 2 ms | 0.3 s | 2 s | 4.7 GB |
| The same with 200 depots (`country 20 200`) | 212 million | 13 s | 24 s | 22 ms | 2.7 s | 13 s | 10.5 GB |
| The same with 300 depots (`country 20 300`) | 0 | 11 s | 30 ms | 0.4 s | 210 s | over 20 s | 1.4 GB |

On the planner's map with 100 or 200 depots, an update of 100 edges takes longer than customizing.

## How it works
engine/ first finds the chains of nodes between junctions, and leaves them out of the hierarchy. order/ chooses the order in which to contract the junctions, by nested dissection. engine/ then groups them into a tree of dense blocks, so that fitting and searching are vector loops. Start with engine/tree.stet, and then engine/widths.stet, which leads to each kind of call. engine/ways.stet is the plain version that the search is proved against.

With turns, engine/expansion.stet makes a larger graph that has none, and turn_routers.stet decides whether its hierarchy is worth having. If it is, turn_points.stet answers each query from it. If not, engine/network.stet answers by Dijkstra's search. AGENTS.md says where the tests are.
