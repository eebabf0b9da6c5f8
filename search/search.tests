import /tests/jobs { Job }

test "fitting the racks outranks traffic, which outranks the budget" {
  plain = Candidate { racks: [], excess: 1, crossing: 5, unspent: 5 }
  winner = each(
    Candidate { ..plain, excess: 0, crossing: 99, unspent: 0 },
    Candidate { ..plain, crossing: 4, unspent: 0 },
    Candidate { ..plain, unspent: 6 },
  )

  expect better(plain, winner) == winner and better(winner, plain) == winner
}

fn adjusted(job: Job) -> List<u32> {
  items = job.finest()
  var adjuster = Search.new(job.graph(), job.limits(), random.new(0))
  adjuster.adjust(items, job.placement).racks
}

test "adjusting makes the smaller of two moves that gain the same, even with budget to spare" {
  job = Job.new([(0, 1, 5)], [0, 1], [20, 20])
  expect adjusted(Job { ..job, sizes: [3, 4] }) == [1, 1]
  expect adjusted(Job { ..job, sizes: [4, 3] }) == [0, 0]
}

test "adjusting spends what's left of the budget on moves below the going rate" {
  // Item 2 misses out, and sets a rate that item 3 can't meet.
  star = Job.new([(1, 0, 30), (2, 0, 27), (3, 0, 1)], [0, 1, 1, 1], [99, 99])
  job = Job { ..star, sizes: [1, 3, 3, 1], pinned: [1, 0, 0, 0], move_budget: 4 }
  expect adjusted(job) == [0, 0, 1, 0]
}
