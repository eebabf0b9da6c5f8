import /tests/model { Job }

// Items 1 to 3 have size 2, and would gain 8, 6 and 2 by joining item 0.
fn rate(move_budget: Int, racks: [u32], relief_size: Int = 0) -> F64 {
  star = Job.new([(1, 0, 8), (2, 0, 6), (3, 0, 2)], [0, 1, 1, 1], [9, 9])
  job = Job { ..star, sizes: [2, 2, 2, 2], pinned: [1, 0, 0, 0], move_budget }
  items = job.finest()
  var layout = Layout.new(items, job.constraints(), racks)
  going_rate(edit layout, move_budget, relief_size)
}

test "the first move that the budget can't cover sets the rate" {
  expect rate(2, [0, 1, 1, 1]) == 3.0
  expect rate(5, [0, 1, 1, 1]) == 1.0
  expect rate(6, [0, 1, 1, 1]) == 0.0
}

test "an item that has moved has to compete to stay" { expect rate(2, [0, 1, 1, 0]) == 3.0 }

test "the budget that has gone on relief isn't for sale" {
  expect rate(4, [0, 1, 1, 0]) == 1.0
  expect rate(4, [0, 1, 1, 0], relief_size: 2) == 3.0
}

test "a follower only bids for a full rack if it would gain more than another loses by leaving" {
  (weight, rate) = each((8, 0.0), (9, 0.0), (10, 10.0))
  star = Job.new([(1, 0, 9), (2, 0, weight), (3, 0, weight)], [0, 0, 1, 1], [2, 9])
  job = Job { ..star, pinned: [1, 0, 0, 0], move_budget: 1 }
  items = job.finest()
  var layout = Layout.new(items, job.constraints(), job.placement)
  expect going_rate(edit layout, job.move_budget) == rate
}
