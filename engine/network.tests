import ./shape { Shape }
import ./widths { Draft }

// tests/exact_turns.tests compares this search's answers with a plain one's.

test "many parallel edges don't each try all the ways back" {
  ends = List.filled_by(200_000, edge => (u32(edge % 2), u32(1 - edge % 2)))
  shape = Shape.for_costs(ends.size)
  var draft = Draft(shape)
  for edge in 0..shape.places.count() { draft.add(edge, 1) }
  metric = draft.fitted()
  prices = Prices(metric, shape, ends.size, u_turn: each(1, impassable))

  // Node 2 can't be reached, so the search has to try every edge.
  expect Network(3, ends, []).table(prices, [0], [1, 2]) == [[1, none]]
}
