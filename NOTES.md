# Notes

## Open questions
None.

## Rules that must always hold
1. A distance, alone or in a table, is the one that a plain shortest-path search finds under the same weights and turns, on any graph.
2. I'm told that a target is unreachable exactly when every way to it has a closed edge or a banned turn.
3. A route is a connected run of my own open edges, from my source to my target. It makes no banned turn, and its edges' weights and its turns' costs add up to its distance.
4. Making or changing one weighting never changes another's answers.
5. A weight or a turn's cost that is negative, or large enough to overflow a distance, is refused. It never gives a wrong answer.
6. A refused update changes neither edges nor turns.
7. A route by way of stops starts at the first, reaches every one in the order given, and ends at the last. It's the shortest that does, and rule 3 holds for the whole of it.
8. With two stops, its distance, or "unreachable", is the same as `distance` gives between them.

## Other rules
- A node that's listed twice is one node. An edge id that's used twice is refused.
- An edge's ends have to be among the listed nodes.
- Preparing takes no limit on arcs.
- A node's distance to itself is 0, and that route has no edges.
- Among routes of equal length, which one is returned isn't promised.
- A table may list a node more than once, and either of its sides may be empty.
- If an update lists an edge or a turn twice, the later entry counts.
- `customize` calls the weight function once for each edge, in the order that the edges were given.

With turns:
- A turn that's listed twice is one turn. One with an unknown edge, or whose edges don't meet, is refused by name.
- `customize` checks the U-turn cost, then asks about the edges, and then asks once about each turn, in the order first listed. It stops at the first fault.
- A U-turn is an edge from A to B followed by any edge from B to A, where A and B differ. A listed one has only its own cost or ban. The others share one, which only `customize` sets. Every other unlisted turn is free.
- An update checks its edges before its turns. It refuses an unlisted turn by name, and a turn with an unknown edge counts as unlisted.
- Weights, turn costs and the U-turn cost share one limit. It's at least 100 billion for a million nodes, 2.5 million edges and a million turns.
- A graph whose hierarchy would be too large for its number of edges is searched instead, and is never refused for that. Its `arc_count()` is 0, and its answers, its refusals and its limit on weights are the same either way.
- No turn is paid at the start or the end of a route.
- A route from `route` may pass a node twice. It never uses an edge twice, returns to its source or goes on from its target.
- These three graphs, whether drawn at random or not, are prepared in seconds and take under 2 GB with one weighting. With any weights, costs and bans, customizing or any update takes at most 3 s, and a round of 50 stops about a second, even if it keeps calling at depots:
  - 20,000 customers that are each linked to three of 200 depots
  - 10,000 customers of one hub, at which 30,000 turns are listed
  - five depots that are each linked to the same 30,000 customers

By way of stops:
- The turn at a stop is paid, or banned, like any other. So a round can be longer than its legs' distances add up to, and with U-turns banned, a stop in a dead end leaves no route.
- Passing a stop before it's due doesn't count as calling there. The route may pass any node, or use an edge, more than once.
- A node may be listed more than once, and twice in a row counts as once. A single stop gives 0 and no edges.
- An empty list is refused. So is one with an unknown node, even if an earlier stop can't be reached, and the refusal names the first such node.
- The limit on weights can't keep a round from overflowing. So one whose shortest route is longer than an Int holds is refused. One with no route is unreachable, however long its legs.
