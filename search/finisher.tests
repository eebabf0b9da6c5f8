import random
import /tests/model { Job }
import /tests/random_jobs { lopsided_job, wild_job, with_floors }

fn finished(job: Job, goal: Goal = :best_balance) -> List<u32> {
  racks = finish(job.rules(), job.placement, goal)
  expect job.allows(racks)
  expect racks == job.placement or job.imbalance(racks) < job.imbalance(job.placement)
  racks
}

test "no helpful move is left" (seed: Int) {
  for job in [lopsided_job(seed, 12, 9), with_floors(wild_job(seed, 12), seed)] {
    expect job.missed_move(finished(job)) is none
  }
}

test "a helpful move is noticed exactly if trying each move finds any" (seed: Int) {
  for job in [lopsided_job(seed, 12, 9), with_floors(wild_job(seed, 12), seed)] {
    for racks in [job.placement, finished(job)] {
      expect has_helpful_move(job.rules(), racks) == (job.missed_move(racks) is not none)
    }
  }
}

test "excess gets the budget before shortfall does" {
  job = Job { ..Job.new([], [0, 1, 1], [9, 1, 9]), floors: [0, 0, 2], move_budget: 1 }
  expect finished(job) == [0, 2, 1]
  expect finished(Job { ..job, move_budget: 2 }) == [2, 2, 1]
  expect finished(Job { ..job, move_budget: 2 }, :less_excess) == [0, 2, 1]
}

test "an item that has moved can move again, though the budget is spent" {
  job = Job { ..Job.new([], [0], [0, 1, 1]), floors: [0, 0, 1], move_budget: 1 }
  expect finish(job.rules(), [1], :best_balance) == [2]
}

test "a rack that was overfull may be again, by no more than it was, if that lessens the excess" {
  // Item 0 leaves rack 0 with room for 4, and then item 2, of size 5, takes its place.
  job = Job { ..Job.new([], [0, 0, 1], [10, 0, 6]), sizes: [6, 6, 5], pinned: [0, 1, 0] }
  expect finished(job) == [2, 0, 0]
}

test "stripping leaves no needless move and no helpful one, whatever has moved" (seed: Int) {
  var rng = random.new(seed)
  for job in [lopsided_job(seed, 12, 9), with_floors(wild_job(seed, 12), seed)] {
    var racks = copy job.placement
    for _ in 0..50 {
      var tried = copy racks
      tried[rng.below(12)] = u32(rng.below(job.capacities.size))
      if job.allows(tried) { racks = tried }
    }

    bare = strip(job.rules(), racks)
    expect job.allows(bare) and job.imbalance(bare) <= job.imbalance(racks)
    expect job.needless_move(bare) is none and job.missed_move(bare) is none
  }
}

test "the budget that a needless move gives back goes on more relief" {
  job = Job { ..Job.new([], [0, 1], [0, 1, 1]), move_budget: 1 }
  expect strip(job.rules(), [0, 2]) == [2, 1]
}
