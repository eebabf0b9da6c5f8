// How `rebalance` weighs excess, shortfall and traffic, and how close it gets to the best balance.

import random
import /search/search { Options }
import ./calls { Call, rebalanced }
import ./jobs { even_row, row_and_new_rack, scattered_row }
import ./model { Job }
import ./random_jobs { lopsided_job, wild_job, with_floors }

// Of the small jobs that can be bettered, returns how many there are, how many get the least excess
// and shortfall, and how many also get the least crossing weight.
fn score_on_small_jobs(max_size: Int) -> (Int, Int, Int) {
  var total = 0, balanced = 0, solved = 0
  for seed in 0..600 {
    job = lopsided_job(seed, 6, max_size)
    best = job.best_standing()
    if best == job.standing(job.placement) { continue }
    found = job.standing(rebalanced(job))
    total += 1
    balanced += Int((found.0, found.1) == (best.0, best.1))
    solved += Int(found == best)
  }

  (total, balanced, solved)
}

test "capacity outranks a floor, and no rack is sacrificed" {
  job = Job {
    ..Job.new([], [0, 0], [10, 10]),
    sizes: [6, 6],
    pinned: [1, 0],
    floors: [8, 0],
    move_budget: 6,
  }

  expect rebalanced(job) == [0, 1]
  expect job.standing([0, 0]) == (2, 0, 0) and job.standing([0, 1]) == (0, 2, 0)
  expect rebalanced(Job { ..job, capacities: [10, 5] }) == [0, 0]
}

test "relief comes before traffic, and a stuck rack blocks nothing" {
  job = Job {
    ..Job.new([(0, 1, 5), (0, 3, 2), (2, 3, 100)], [0, 0, 1, 2], [1, 1, 3]),
    pinned: [0, 1, 0, 1],
    move_budget: 1,
  }

  expect job.standing(job.placement) == (1, 0, 102)
  expect rebalanced(job) == [2, 0, 1, 2] and job.standing([2, 0, 1, 2]) == (0, 0, 105)
  expect rebalanced(Job { ..job, move_budget: 2 }) == [2, 0, 2, 2]
  expect job.standing([2, 0, 2, 2]) == (0, 0, 5)
  expect rebalanced(Job { ..job, pinned: [1, 1, 0, 1] }) == [0, 0, 2, 2]
  expect job.standing([0, 0, 2, 2]) == (1, 0, 2) and job.loads([0, 0, 2, 2]) == [2, 0, 2]
}

test "large items get the budget that they need to leave, before a floor or traffic does" {
  // Rack 0 is over by 1, but its items have size 100. Rack 2's small items could fill rack 3.
  var job = Job { ..Job.new([], [], [199, 100, 60, 60]), floors: [0, 0, 0, 50], move_budget: 102 }
  for _ in 0..2 { job.add_item(100, 0, [(0, 1)]) }
  for at in 0..60 { job.add_item(1, 2, [(2 + at / 2, 5)]) }
  expect job.imbalance(rebalanced(job)) == (0, 48)
}

test "a stuck rack doesn't make the others spend more of the budget than they need" {
  job = Job {
    ..Job.new([], [0, 1, 1, 2, 2], [0, 10, 10, 99]),
    sizes: [100, 9, 2, 9, 2],
    move_budget: 10,
  }

  expect rebalanced(job) == [0, 1, 3, 2, 3]
}

test "with no budget, a rack stays overfull, but an item of size 0 still moves for a gain" {
  job = Job { ..Job.new([(1, 2, 4)], [0, 0, 1], [1, 5]), sizes: [2, 0, 1], move_budget: 0 }
  expect rebalanced(job) == [0, 1, 1] and job.moved([0, 1, 1]) == 0
  expect job.standing(job.placement) == (1, 0, 4) and job.standing([0, 1, 1]) == (1, 0, 0)
  expect rebalanced(job, Options { least_gain: 5 }) == job.placement
  expect Call.improve.refusal_of(job) == :over_capacity(0)
}

test "of two placements that are as good, it takes the one that moves less" (seed: u64) {
  options = Options { seed }
  outgrown = Job { ..Job.new([], [0, 0, 0], [15, 20]), sizes: [9, 2, 5] }
  expect rebalanced(outgrown, options) == [0, 1, 0]
  expect rebalanced(Job { ..outgrown, capacities: [20, 20], floors: [0, 1] }, options) == [0, 1, 0]

  unlinked = Job { ..Job.new([], List.filled(200, u32(0)), [999, 999]), floors: [0, 3] }
  expect unlinked.moved(rebalanced(unlinked, options)) == 3
}

test "floors may add up to more than all the data" {
  job = Job { ..row_and_new_rack(), floors: [6, 6] }
  expect rebalanced(job) == job.placement and job.standing(job.placement) == (0, 6, 0)
}

test "a new rack is filled, and stays so" (seed: u64) {
  job = row_and_new_rack()
  filled = rebalanced(job, Options { seed })
  expect filled == [0, 0, 0, 0, 1, 1]
  expect job.standing(job.placement) == (0, 2, 0) and job.standing(filled) == (0, 0, 1)
  expect rebalanced(Job { ..job, placement: filled }, Options { seed }) == filled
}

test "linked items fill a rack together" {
  placement = List.filled_by(90_000, item => u32(item / 30_000))
  job = Job {
    ..Job.new(even_row(90_000), placement, List.filled(4, 30_000)),
    floors: List.filled(4, 22_000),
    move_budget: 22_000,
  }

  filled = rebalanced(job)
  expect job.standing(placement) == (0, 22_000, 2) and job.standing(filled) <= (0, 0, 40)
  expect job.moved(filled) == 22_000 and job.loads(filled)[3] == 22_000
}

// With such sizes, the budget's last few units decide which placement is the most balanced.
test "linked items of unlike sizes move together too, when the budget runs out" {
  var rng = random.new(each(0..4))

  // A row of items, which aren't numbered in order, has to leave one rack or fill the other.
  var job = Job.new(scattered_row(3_000), List.filled(3_000, u32(0)), [each(0, 1 << 40), 1 << 40])
  job.sizes = job.sizes.map(_ => 1_000 + rng.below(1_000))
  if job.capacities[0] > 0 { job.floors = [0, job.sizes.sum()] }
  job.move_budget = job.sizes.sum() / 3
  moved = rebalanced(job)
  expect job.crossing(moved) <= 40 and job.moved(moved) > job.move_budget - 2_000
}

test "small jobs with items of size 1 all get the best balance, and most the least traffic too" {
  (total, balanced, solved) = score_on_small_jobs(1)
  expect total > 300 and balanced == total and solved * 100 >= total * 85
}

test "three in four small jobs with unlike sizes get the best balance" {
  (total, balanced, solved) = score_on_small_jobs(9)
  expect total > 300 and balanced * 4 >= total * 3 and solved * 3 >= total * 2
}

test "the least imbalance is what trying every placement finds" (seed: Int) {
  job = lopsided_job(seed, 5, 1)
  (excess, shortfall, _) = job.best_standing()
  expect job.least_imbalance() == (excess, shortfall)
}

test "larger jobs with items of size 1 get the least excess, and then the least shortfall" (
  seed: Int,
  item_count: u8,
  search_seed: u64,
) {
  var many_racks = wild_job(seed, item_count)
  many_racks.sizes = List.filled(item_count, 1)
  var rng = random.new(seed)
  many_racks.capacities = many_racks.capacities.map(_ => rng.below(item_count / 4 + 2))
  many_racks.move_budget = rng.below(item_count + 1)

  for job in [lopsided_job(seed, item_count, 1), with_floors(many_racks, seed)] {
    expect job.imbalance(rebalanced(job, Options { seed: search_seed })) == job.least_imbalance()
  }
}
