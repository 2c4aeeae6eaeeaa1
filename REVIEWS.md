# Reviews

## 2027-01-07, at 2e39484
I found no wrong answer and no panic. I found one bug, which is in speed and memory.

### Bug: turns listed at one hub make `customize` take minutes
**Input.** A star, such as a depot with a two-way link to each of `n` customers, and `k` random banned turns at its middle:

```stet
var rng = random.new(1)
edges = List.filled_by(2 * n, id => {
  if id < n { Edge { id, from: id, to: n } } else { Edge { id, from: n, to: id - n } }
})
bans = List.filled_by(k, _ => Turn { from: rng.below(n), to: n + rng.below(n) })
hierarchy = TurnHierarchy<Int, Int>.new(List.filled_by(n + 1, node => node), edges, bans)
weighting = hierarchy.customize(_ => :open(1), _ => :banned, :banned)
```

**What's right.** Seconds at most. The graph has 40,000 edges at most, and a separator of one node. README.md says that the number of arcs "hardly depends on how many are listed", and that turns multiply it by 70 for a star.

**What it did,** on four cores. The one distance that I asked for each time was right.

| `n` | `k` | Arcs | `customize` | Peak memory |
|-:|-:|-:|-:|-:|
| 20,000 | 0 | 1 million | 14 ms | 60 MB |
| 10,000 | 10,000 | 22 million | 5 s | 1.1 GB |
| 10,000 | 30,000 | 53 million | 22 s | 1.7 GB |
| 20,000 | 60,000 | 251 million | 327 s | 8 GB |

The last row has 12,000 times as many arcs as the star without turns. It takes a hub with thousands of links and thousands of listed turns: 1,000 bans among 10,000 customers cost 34 ms, and the planner's map isn't affected.

### For the owner to decide
- **With U-turns banned, many rounds have no route, though each of their legs has one.** This is NOTES.md's open question. On bench/turns.stet's map and bans, I drew 100 random rounds of 50 stops in which `distance` finds every leg. `route_via` gave none for 43 of them, and for none of 100 more once U-turns had a cost. The answer doesn't say which stop is at fault, and a table gives no warning. The benchmark and test/turns.stet only draw long rounds that have a route, so they don't show this. README.md's remedy, to list that U-turn, means preparing the map again.
- **With turns, a round of 50 stops takes over a second if many of them are hubs.** README.md gives the time for one such stop. With five depots that are each linked to 10,000 customers, a round with about half its stops at depots took 1.8 s. On the planner's map, the slowest of 200 rounds took 130 ms.

### What I tried
- About 210,000 random graphs, with turns and without, against a search of my own: grids, rings, trees, cliques, hubs, long chains, loops, parallel and one-way edges, and several islands. Weights were all zero, tied, around 2^29 and 2^30, and at the limit. I compared distances, routes, tables and rounds of up to 60 stops, before and after runs of updates and on earlier copies. I also checked `TooLong`, and that `route` repeats no node, or with turns no edge.
- The time and memory of each call on about 20 shapes with up to a million nodes, with turns and without, and tables of 1 by a million and 5,000 by 5,000 on the planner's map with turns.
- From a program that adds the package: README.md's two examples, empty graphs and tables, records and tuples as ids, U-turn costs out of range, `weigh` and `price` with different failures, and a claim of my own about `route_via`.
- README.md's list of what's proved, against the claims. In a scratch copy, making the search treat every unlisted U-turn as free left all of turns.stet's claims proved, though tests failed. README.md now says that this is only tested.
