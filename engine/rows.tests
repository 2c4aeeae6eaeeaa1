test "grouping keeps the order within a row, and empty rows" {
  rows = Rows<Int>.grouped(4, [(2, 7), (0, 9), (2, 5)])
  expect List.filled_by(rows.count(), i => rows.row(i).list()) == [[9], [], [7, 5], []]
}

test "neighbors have no directions, loops or repeats" {
  rows = neighbor_rows(3, [(2, 0), (0, 2), (1, 1), (1, 0), (2, 0)])
  expect List.filled_by(rows.count(), i => rows.row(i).list()) == [[2, 1], [0], [0]]
}
