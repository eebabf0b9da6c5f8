test "each entry counts once if it crosses, and a link to the item itself never does" {
  // Item 0 links to itself and twice to 1, item 1 links back and to 2, and item 2 has no links.
  graph = Graph {
    offsets: [0, 3, 5, 5],
    neighbors: [0, 1, 1, 0, 2],
    weights: [1, 20, 300, 4_000, 50_000],
    sizes: [1, 1, 1],
  }

  expect count_crossing(graph, [4, 4, 4]) == 0
  expect count_crossing(graph, [0, 1, 1]) == 4_320
  expect count_crossing(graph, [0, 0, 1]) == 50_000
  expect count_crossing(graph, [0, 1, 0]) == 54_320
}

test "a rack may be exactly full" {
  expect count_loads([3, 4, 5], [2, 0, 2], 3) == [4, 0, 8]
  expect find_overfull_rack([3, 4, 5], [4, 0, 8], [2, 0, 2]) is none
  expect find_overfull_rack([3, 4, 5], [4, 0, 7], [2, 0, 2]) == 2
}

test "a swap moves both items" { expect count_moved([3, 4, 5], [0, 1, 2], [1, 0, 2]) == 7 }

test "one rack's room doesn't offset another's excess, nor its surplus another's shortfall" {
  // The loads are 4, 0 and 8.
  expect count_excess([3, 4, 5], [3, 9, 6], [2, 0, 2]) == 3
  expect count_shortfall([3, 4, 5], [5, 2, 1], [2, 0, 2]) == 3
  expect count_shortfall([3, 4, 5], [], [2, 0, 2]) == 0
}
