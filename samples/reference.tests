test "the search follows open roads in their direction, and takes the cheaper way" {
  roads = [
    Road { from: 0, to: 2, weight: 9 },
    Road { from: 0, to: 1, weight: 0 },
    Road { from: 1, to: 2, weight: 5 },
    Road { from: 2, to: 3, weight: none },
    Road { from: 4, to: 0, weight: 1 },
  ]

  expect distances_from(0, 5, roads) == [0, 0, 5, none, none]
}
