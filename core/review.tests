// Three items in a row, whose first link is the heavier.
const row = Graph { offsets: [0, 1, 2, 2], neighbors: [1, 2], weights: [5, 3], sizes: [2, 2, 2] }
const roomy = Limits { capacities: [4, 4], pinned: [0, 0, 0], move_budget: 6 }

test "a better placement is written and reported" {
  var placement: List<u32> = [0, 1, 1]
  report = adopt_if_better(row, roomy, edit placement, [0, 0, 1])
  expect report == Report { crossing_before: 5, crossing_after: 3, moved_size: 2 }
  expect placement == [0, 0, 1]
}

test "a placement that's as good, worse or missing changes nothing" {
  proposals: List<List<u32>?> = [[1, 0, 0], [0, 1, 0], none]
  for proposal in proposals {
    var placement: List<u32> = [0, 1, 1]
    report = adopt_if_better(row, roomy, edit placement, proposal)
    expect report == Report { crossing_before: 5, crossing_after: 5, moved_size: 0 }
    expect placement == [0, 1, 1]
  }
}

test "an overfull rack is refused if relieving it would add traffic" {
  var placement: List<u32> = [1, 1, 1]
  expect adopt_if_better(row, roomy, edit placement, [1, 1, 0]) fails :over_capacity(1)
  expect placement == [1, 1, 1]
}
