import /tests/model { Job }
import /tests/random_jobs { random_job }

fn adjusted(job: Job) -> List<u32> {
  items = job.finest()
  var adjuster = Search.new(job.graph(), job.constraints(), random.new(0))
  adjuster.adjust(items, job.placement).racks
}

test "adjusting makes the smaller of two moves that gain the same, even with budget to spare" {
  job = Job.new([(0, 1, 5)], [0, 1], [20, 20])
  expect adjusted(Job { ..job, sizes: [3, 4] }) == [1, 1]
  expect adjusted(Job { ..job, sizes: [4, 3] }) == [0, 0]
}

test "adjusting spends what's left of the budget on moves below the going rate" {
  // Item 2 misses out, and sets a rate that item 3 can't meet.
  star = Job.new([(1, 0, 30), (2, 0, 27), (3, 0, 1)], [0, 1, 1, 1], [99, 99])
  job = Job { ..star, sizes: [1, 3, 3, 1], pinned: [1, 0, 0, 0], move_budget: 4 }
  expect adjusted(job) == [0, 0, 1, 0]
}

test "a proposal is never worse than the seed's two candidates, and polishing may beat both" {
  var polished = 0
  for seed in 0..u64(200) {
    job = random_job(Int(seed), 40)
    items = job.finest()
    var adjuster = Search.new(job.graph(), job.constraints(), Stream.adjusting.rng_for(seed))
    var rebuilder = Search.new(job.graph(), job.constraints(), Stream.rebuilding.rng_for(seed))
    unpolished = better(
      by_search_limits(job.graph(), adjuster.adjust(items, job.placement)),
      by_search_limits(job.graph(), rebuilder.rebuild(items, job.placement)),
    )

    proposal = propose(job.graph(), job.limits(), job.placement, Options { seed })
    crossing = job.crossing(proposal else panic("a job that fits always has a proposal"))
    expect crossing <= unpolished.crossing
    polished += Int(crossing < unpolished.crossing)
  }

  expect polished > 0
}
