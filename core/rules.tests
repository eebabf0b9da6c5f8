import random
import /tests/model { Job }
import /tests/random_jobs { lopsided_job }

test "the check catches each broken limit" {
  sizes: List<Int> = [2, 2, 2]
  before: List<u32> = [0, 1, 1]
  roomy = Limits { capacities: [4, 4], pinned: [0, 0, 0], move_budget: 6 }
  expect keeps_limits(sizes, Limits { ..roomy, move_budget: 2 }, before, [0, 0, 1])
  expect not keeps_limits(sizes, Limits { ..roomy, move_budget: 1 }, before, [0, 0, 1])
  expect not keeps_limits(sizes, Limits { ..roomy, pinned: [0, 9, 0] }, before, [0, 0, 1])
  expect not keeps_limits(sizes, roomy, before, [1, 1, 1])
  expect not keeps_limits(sizes, roomy, before, [0, 0, 2])
  expect not keeps_limits(sizes, roomy, before, [0, 0])
}

test "only a rack that started over capacity may stay over it, or drop below its floor" {
  job = Job { ..Job.new([], [0, 0, 0, 1, 1], [2, 4, 1]), floors: [2, 2, 1] }
  expect job.rules().are_kept_by([0, 0, 0, 1, 1])
  expect job.rules().are_kept_by([0, 1, 1, 1, 1])
  expect not job.rules().are_kept_by([0, 0, 0, 1, 2])
  expect not job.rules().are_kept_by([0, 2, 2, 1, 1])
  expect not job.rules().are_kept_by([0, 0, 0, 1, 3])
  expect not job.rules().are_kept_by([0, 0, 0, 1])
}

test "the check agrees with the plain model" (seed: Int) {
  job = lopsided_job(seed, 8, 4)
  var rng = random.new(seed), racks = copy job.placement
  for _ in 0..4 {
    racks[rng.below(8)] = u32(rng.below(job.capacities.size))
    expect job.rules().are_kept_by(racks) == job.allows(racks)
  }
}

test "a retired rack may only hold the data that it started with" {
  job = Job { ..Job.new([], [0, 1, 1], [0, 9]), sizes: [2, 1, 0] }
  expect job.rules().are_kept_by([0, 1, 0])
  expect not job.rules().are_kept_by([1, 0, 1])
}
