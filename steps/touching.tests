test "a link works both ways, and repeats and loops are ignored" {
  expect find_neighbors(4, [(2, 0), (0, 1), (1, 0), (3, 3)], []) == [[1, 2], [0], [0], []]
}

test "a barrier cuts every link across it, whichever way the link is written" {
  river = Barrier { one_side: [0, 1], other_side: [2, 3] }
  links = [(0, 1), (0, 2), (3, 1), (2, 3), (1, 4), (4, 3)]
  expect find_neighbors(5, links, [river]) == [[1], [0, 4], [3], [2, 4], [1, 3]]
}

test "the sides of two different barriers still touch" {
  barriers = [
    Barrier { one_side: [0], other_side: [2] },
    Barrier { one_side: [3], other_side: [1] },
  ]
  expect find_neighbors(4, [(0, 1)], barriers) == [[1], [0], [], []]
}
