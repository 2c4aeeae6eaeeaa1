# Notes

## Open questions
- Should `Hierarchy.new` take a limit on arcs, and refuse a graph that passes it? The spec lets memory depend on small separators, so today it has none. A random graph of a million nodes would need some 40 GB, and so can run out of memory before `arc_count()` can be read.

## Rules that must always hold
1. A distance, alone or in a table, is the one that a plain shortest-path search finds under the same weights, on any graph.
2. I'm told that a target is unreachable exactly when no open edges lead to it.
3. A route is a connected run of my own open edges, from my source to my target, whose weights add up to its distance.
4. Making or changing one weighting never changes another's answers.
5. A weight that is negative, or large enough to overflow a distance, is refused. It never gives a wrong answer, and the refusal changes nothing.

## Other rules
- A node that's listed twice is one node. An edge id that's used twice is refused.
- An edge's ends have to be among the listed nodes.
- A node's distance to itself is 0, and that route has no edges.
- Among routes of equal length, which one is returned isn't promised.
- A table may list a node more than once, and either of its sides may be empty.
- If an update lists an edge twice, the later weight counts.
- `customize` calls the weight function once for each edge, in the order that the edges were given.
