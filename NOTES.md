# Notes

## Rules that must always hold
1. A distance, alone or in a table, is the one that a plain shortest-path search finds under the same weights and turns, on any graph. A target is unreachable exactly when every way to it has a closed edge or a banned turn.
2. A route is a connected run of the user's own open edges, from the source to the target. It makes no banned turn, and its edges' weights and its turns' costs add up to its distance.
3. A route by way of stops is the shortest such route that starts at the first, reaches every one in the order given, and ends at the last. With two stops, it has the distance that `distance` gives, or is unreachable if that is.
4. Making or changing one weighting never changes another's answers.
5. A weight or a turn's cost that is negative, or large enough to overflow a distance, is refused. It never gives a wrong answer.
6. A refused update changes neither edges nor turns.

## Other rules
- A node or a turn that's listed twice when a graph is prepared counts as one. If an update lists an edge or a turn twice, the later entry counts.
- Preparing takes no limit on arcs, and no graph is refused for needing too many.
- A node's distance to itself is 0, and that route has no edges.
- Among routes of equal length, which one is returned isn't promised.
- A table may list a node more than once, and either of its sides may be empty.
- A round that has no route is unreachable, and never `TooLong`, however long its legs.
- `customize` checks the U-turn cost, then asks once about each edge, in the order given, and then once about each turn, in the order first listed. It stops at the first fault.
- Preparing and updating check the edges before the turns, and a refusal names the turn at fault. In an update, a turn with an unknown edge counts as unlisted.
- The limit on weights and costs is at least 100 billion for a million nodes, 2.5 million edges and a million turns.
- With turns, these three graphs, whether drawn at random or not, are prepared in seconds and take under 2 GB with one weighting. With any weights, costs and bans, customizing or any update takes at most 3 s, and a round of 50 stops about a second, even if it keeps calling at depots:
  - 20,000 customers that are each linked to three of 200 depots
  - 10,000 customers of one hub, at which 30,000 turns are listed
  - five depots that are each linked to the same 30,000 customers
