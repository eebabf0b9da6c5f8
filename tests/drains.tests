// How `rebalance` empties retired racks, which are those of capacity 0.

import random
import /search/search { Options }
import ./calls { Call, rebalanced }
import ./jobs { scattered_row, splitting_drain }
import ./model { Job }
import ./random_jobs { retiring_job, with_floors }

// Returns whether the job fits largest first, and so had to be drained in full.
fn expect_drained_if_it_fits(job: Job, options: Options) -> Bool {
  placement = rebalanced(job, options)
  expect job.fits(placement) or not job.fits_largest_first()
  job.fits_largest_first()
}

test "a drain may add traffic, where improve refuses" {
  job = splitting_drain()
  expect rebalanced(job) == [1, 2, 1, 2]
  expect job.standing(job.placement) == (2, 0, 4) and job.standing([1, 2, 1, 2]) == (0, 0, 10)
  expect job.moved([1, 2, 1, 2]) == 2 and job.loads([1, 2, 1, 2]) == [0, 2, 2]
  expect Call.improve.refusal_of(job) == :over_capacity(0)
}

test "a drain may take two nights" {
  job = Job { ..splitting_drain(), move_budget: 1 }
  expect rebalanced(job) == [1, 0, 1, 2] and job.standing([1, 0, 1, 2]) == (1, 0, 11)
  expect rebalanced(Job { ..job, placement: [1, 0, 1, 2] }) == [1, 2, 1, 2]
}

test "two retired racks are drained and a new one is filled, in one call" {
  job = Job {
    ..Job.new([], [0, 1], [0, 0, 3, 9]),
    sizes: [3, 2],
    floors: [0, 0, 3, 0],
    move_budget: 5,
  }

  expect rebalanced(job, Options { least_gain: each(0, Int.max_value()) }) == [2, 3]
  expect job.imbalance(job.placement) == (5, 3) and job.imbalance([2, 3]) == (0, 0)
  expect job.moved([2, 3]) == 5 and job.loads([2, 3]) == [0, 0, 3, 2]
}

test "a drain doesn't give a large item's only room to small ones" {
  options = Options { least_gain: each(0, Int.max_value()) }
  pair = Job { ..Job.new([], [0, 0], [0, 2, 1]), sizes: [1, 2], move_budget: 3 }
  expect rebalanced(pair, options) == [2, 1]

  var crowd = Job { ..Job.new([], List.filled(100, u32(0)), [0, 100, 99, 99]), move_budget: 200 }
  crowd.add_item(100, 0, [])
  drained = rebalanced(crowd, options)
  expect drained[100] == 1 and crowd.imbalance(drained) == (0, 0) and crowd.moved(drained) == 200
}

test "a drain that fits largest first is finished in one call, whatever the least gain" (
  seed: Int,
  item_count: u8,
  search_seed: u64,
) {
  job = retiring_job(seed, item_count)
  for least_gain in [0, 1, Int.max_value()] {
    _ = expect_drained_if_it_fits(job, Options { seed: search_seed, least_gain })
    _ = expect_drained_if_it_fits(with_floors(job, seed), Options { seed: search_seed, least_gain })
  }
}

test "each of a thousand small drains that fit largest first is finished" {
  options = Options { least_gain: each(0, Int.max_value()) }
  var fitting = 0
  for seed in 0..1_200 {
    fitting += Int(expect_drained_if_it_fits(retiring_job(seed, 2 + seed % 16), options))
  }

  expect fitting >= 1_000
}

// Pairs of items of size 10 fill two racks exactly. Pairs of size 1 could take that room, but have
// racks of their own. Partners aren't numbered together.
test "a drain that makes room for large items still keeps linked items together" (seed: u64) {
  pair_count = each(2, 20)
  var job = Job.new([], [], [0, 10 * pair_count, 10 * pair_count] + List.filled(3 * pair_count, 8))
  for (size, count) in [(1, 10 * pair_count), (10, pair_count)] {
    first = job.sizes.size
    for _ in 0..count { job.add_item(size, 0, []) }
    for at in 0..count { job.add_item(size, 0, [(first + at, size * size)]) }
  }

  expect job.standing(rebalanced(job, Options { seed, least_gain: Int.max_value() })) == (0, 0, 0)
}

// Packing by size alone would cut two thirds of them.
test "a drain with no room to spare cuts at most a tenth of a row's links" {
  var rng = random.new(each(0..4))
  var job = Job.new(scattered_row(3_000), List.filled(3_000, u32(0)), List.filled(9, 0))
  for item in 0..3_000 {
    job.sizes[item] = 1 + rng.below(1 << rng.below(6))
    job.capacities[1 + item % 8] += job.sizes[item]
  }

  drained = rebalanced(job, Options { least_gain: Int.max_value() })
  expect job.fits(drained) and job.crossing(drained) <= 300
}

test "no data goes to a retired rack, though a trade with it would save traffic" {
  job = Job { ..Job.new([(2, 0, 1)], [1, 0, 0], [0, 1]), move_budget: 3 }
  expect rebalanced(job) == [1, 0, 0] and job.standing(job.placement) == (2, 0, 1)
}

test "a retired rack may keep items of size 0, or be given them" {
  job = Job { ..Job.new([(0, 1, 1)], [0, 1, 0], [0, 5]), sizes: [0, 0, 1], pinned: [1, 0, 0] }
  expect rebalanced(job) == [0, 0, 1] and job.standing([0, 0, 1]) == (0, 0, 0)
}

// Sixteen cliques of 20 are dealt out to racks that they fill exactly.
test "a retired rack that can't be drained doesn't stop the others from trading" (seed: Int) {
  var rng = random.new(seed), job = Job.new([], [], [0] + List.filled(15, 20))
  for item in 0..320 {
    job.add_item(1, u32(item % 16), List.filled_by(item % 20, at => (item - 1 - at, 1)))
  }

  rng.shuffle(edit job.placement)

  // The 20 that are stuck can cut 19 links each, and so can as many that have to fill in for them.
  expect job.crossing(job.placement) > 2_600 and job.crossing(rebalanced(job)) <= 2 * 20 * 19
}

test "a pinned item holds nobody on a retired rack" {
  star = Job.new([(1, 0, 9), (2, 0, 9)], [0, 0, 1], [0, 1, 1])
  job = Job { ..star, pinned: [1, 0, 0], move_budget: 3 }
  expect rebalanced(job, Options { least_gain: each(0, Int.max_value()) }) == [0, 2, 1]
  expect job.standing(job.placement) == (2, 0, 9) and job.standing([0, 2, 1]) == (1, 0, 18)
  expect job.moved([0, 2, 1]) == 1 and job.loads([0, 2, 1]) == [1, 1, 1]
}
