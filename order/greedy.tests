import ../engine/rows { neighbor_rows }

test "a node that has neighbors outside the cell waits for those that don't" {
  // The path 0, 1, 2 is the cell, and 0 has more neighbors outside it than a set has bits.
  links = List.filled_by(each(3, 400), i => (u32(0), u32(i + 3))) + [(0, 1), (1, 2)]
  expect greedy_order([0, 1, 2], neighbor_rows(links.size + 1, links)) == [2, 1, 0]
}

test "a ring isn't eaten from one place" {
  links = List.filled_by(8, i => (u32(i), u32((i + 1) % 8)))
  expect greedy_order(List.filled_by(8, i => u32(i)), neighbor_rows(8, links))[..4] == [0, 2, 4, 6]
}
