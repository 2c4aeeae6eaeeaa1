# Reviews

## 2027-01-07, at 2e39484
I found no wrong answer and no panic. I found one bug, which is in speed and memory.

### Bug: turns listed at one hub make `customize` take minutes
**Input.** A star, such as a depot with a two-way link to each of `n` customers, and `k` random banned turns at its middle:

```stet
var rng = random.new(1)
edges = List.filled_by(2 * n, id => {
  if id < n { Edge { id, from: id, to: n } } else { Edge { id, from: n, to: id - n } }
})
bans = List.filled_by(k, _ => Turn { from: rng.below(n), to: n + rng.below(n) })
hierarchy = TurnHierarchy<Int, Int>.new(List.filled_by(n + 1, node => node), edges, bans)
weighting = hierarchy.customize(_ => :open(1), _ => :banned, :banned)
```

**What's right.** Seconds at most. The graph has 40,000 edges at most, and a separator of one node. README.md says that the number of arcs "hardly depends on how many are listed", and that turns multiply it by 70 for a star.

**What it did,** on four cores. The one distance that I asked for each time was right.

| `n` | `k` | Arcs | `customize` | Peak memory |
|-:|-:|-:|-:|-:|
| 20,000 | 0 | 1 million | 14 ms | 60 MB |
| 10,000 | 10,000 | 22 million | 5 s | 1.1 GB |
| 10,000 | 30,000 | 53 million | 22 s | 1.7 GB |
| 20,000 | 60,000 | 251 million | 327 s | 8 GB |

The last row has 12,000 times as many arcs as the star without turns. It takes a hub with thousands of links and thousands of listed turns: 1,000 bans among 10,000 customers cost 34 ms, and the planner's map isn't affected.

### For the owner to decide
- **With U-turns banned, many rounds have no route, though each of their legs has one.** This is NOTES.md's open question. On bench/turns.stet's map and bans, I drew 100 random rounds of 50 stops in which `distance` finds every leg. `route_via` gave none for 43 of them, and for none of 100 more once U-turns had a cost. The answer doesn't say which stop is at fault, and a table gives no warning. The benchmark and test/turns.stet only draw long rounds that have a route, so they don't show this. README.md's remedy, to list that U-turn, means preparing the map again.
- **With turns, a round of 50 stops takes over a second if many of them are hubs.** README.md gives the time for one such stop. With five depots that are each linked to 10,000 customers, a round with about half its stops at depots took 1.8 s. On the planner's map, the slowest of 200 rounds took 130 ms.

### What I tried
- About 210,000 random graphs, with turns and without, against a search of my own: grids, rings, trees, cliques, hubs, long chains, loops, parallel and one-way edges, and several islands. Weights were all zero, tied, around 2^29 and 2^30, and at the limit. I compared distances, routes, tables and rounds of up to 60 stops, before and after runs of updates and on earlier copies. I also checked `TooLong`, and that `route` repeats no node, or with turns no edge.
- The time and memory of each call on about 20 shapes with up to a million nodes, with turns and without, and tables of 1 by a million and 5,000 by 5,000 on the planner's map with turns.
- From a program that adds the package: README.md's two examples, empty graphs and tables, records and tuples as ids, U-turn costs out of range, `weigh` and `price` with different failures, and a claim of my own about `route_via`.
- README.md's list of what's proved, against the claims. In a scratch copy, making the search treat every unlisted U-turn as free left all of turns.stet's claims proved, though tests failed. README.md now says that this is only tested.

## 2027-01-07, second review, at 640f9c9
I found no wrong answer and no panic. I found one more bug in speed and memory. Unlike the one above, which is still open, it needs no listed turn and no very large hub.

### Bug: with turns, a hundred depots that share customers take gigabytes
**Input.** Each customer has a two-way link to three depots, chosen at random. No turn is listed.

```stet
var rng = random.new(1), edges = List<Edge<Int, Int>>()
for customer in 0..customers {
  for _ in 0..3 {
    depot = customers + rng.below(depots)
    edges.push(Edge { id: edges.size, from: customer, to: depot })
    edges.push(Edge { id: edges.size, from: depot, to: customer })
  }
}

nodes = List.filled_by(customers + depots, node => node)
hierarchy = TurnHierarchy<Int, Int>.new(nodes, edges, [])
weighting = hierarchy.customize(edge => :open(1 + edge.id % 97), _ => :banned, :banned)
round = weighting.route_via(List.filled_by(50, i => i * 7))
```

**What's right.** About a second, and about a gigabyte at most. SPEC.md says that speed and memory depend on small separators, and the depots are one: without them, no two customers are joined. These graphs have 300,000 edges at most, while the planner's map has 2.5 million and takes 0.8 s and 1 GB to customize with turns. The most that README.md warns of is 170 times the arcs, "for five depots that are each linked to 10,000 customers".

**What it did,** on four cores. The first row is there for comparison. In each, the 50 distances that I asked for were right.

| Customers | Depots | Arcs, without turns and with | `customize`, without and with | The round | Peak memory |
|-:|-:|-:|-:|-:|-:|
| 50,000 | 5 | 122,000 and 31 million | 7 ms and 0.4 s | no route | 0.9 GB |
| 10,000 | 100 | 35,000 and 50 million | 3 ms and 4 s | 1.5 s | 2.8 GB |
| 10,000 | 500 | 148,000 and 147 million | 10 ms and 44 s | 12 s | 6.4 GB |
| 20,000 | 200 | 80,000 and 197 million | 6 ms and 25 s | 6 s | 10.5 GB |
| 50,000 | 100 | 153,000 and 340 million | 13 ms and 32 s | 4 s | 19 GB |

So turns multiply the arcs by 1,000 to 2,500 once there are a hundred depots. With 100,000 customers and 200 depots there are 1.4 billion, which I didn't try to customize, as the machine has 24 GB. `arc_count()` does show the danger beforehand.

It shows on the planner's map too. I added 100 depots, each linked both ways to 100 random nodes, which is under 1% more edges. With turns, none of them listed, `customize` took 8 s, an update of 100 edges 10 s, and a round of 50 random stops 3.4 s. Without turns, those took 69 ms, 17 ms and 3 ms. The ticket asks for well under a second on the map as it is, and that holds.

It takes links that reach far. Where each of 20,000 customers is linked to the nearest three of 196 depots, turns multiply the arcs by 200, and `customize` takes 0.2 s.

### What I tried
- Large graphs against the proved search: 37 without turns and 20 with. They included a network simulator's shapes (fat trees, leaf and spine, redundant tiers, bundles of parallel links), k-trees, trees of cliques, long strips, one-way hubs, thousands of loops at a node, and shuffled rings and chains with lengths around 64 and 128. I compared distances, routes and tables after updates of 1 to 1,000 edges and turns, and timed each call. On some, the weights were also equal, zero, high enough to need 64 bits, or at the limit. Without turns, none took more than 2 s to prepare or 0.2 s to customize or update.
- The planner's map with every turn listed at every junction, which is 3.8 million. It has 60 million arcs, as README.md leads one to expect, and its answers were right.
- A build with `--no-avx512`. Its answers were right, and the planner's day gave the same sum in 12 s against 10.5. The tests in tests/ also pass with `--js` and with `--wasm`.
- One graph under different names: odd and empty texts, optionals, variants, lists, i128s, and Ints that are extreme or differ only in their high bits. The answers were the same, with turns and without. So they were in four tasks at once, in `tasks.isolated`, and in a task that had been canceled.

I didn't reach `TooLarge`, which needs more memory than this machine has.
