// Which migrations the least gain holds back, and the relief that goes ahead in spite of it.

import random
import /search/search { Options }
import ./calls { Call, improved, rebalanced }
import ./jobs { even_row, heavy_pair, row_and_new_rack, split_pairs, splitting_drain }
import ./model { Job }
import ./random_jobs { lopsided_job, random_job, wild_job, with_floors }

// Tries least gains on both sides of what the call gains without one.
fn expect_least_gain_applied(job: Job, options: Options) {
  found = rebalanced(job, options)
  gained = job.crossing(job.placement) - job.crossing(found)
  if gained > 0 {
    expect rebalanced(job, Options { ..options, least_gain: gained }) == found
  }

  if gained == Int.max_value() { return }

  for least_gain in [max(gained + 1, 1), Int.max_value()] {
    placement = rebalanced(job, Options { ..options, least_gain })
    if job.missed_move(job.placement) is none {
      expect placement == job.placement
    } else {
      expect job.imbalance(placement) < job.imbalance(job.placement)
    }
  }
}

test "a gain below the least gain moves nothing, and small moves may add up to enough" {
  (call, job) = (each(Call.all), split_pairs())
  expect call.result_for(job, Options { least_gain: 11 }) == [0, 1, 0, 1]
  expect call.result_for(job, Options { least_gain: each(10, 8, 0) }) == [0, 0, 0, 0]
  expect call.result_for(job) == [0, 0, 0, 0]
  expect job.crossing(job.placement) == 10 and job.moved([0, 0, 0, 0]) == 2
}

test "only the gain that the budget buys, or the floors allow, counts" {
  (call, job): (Call, Job) = each(
    (:improve, Job { ..split_pairs(), move_budget: 1 }),
    (:rebalance, Job { ..split_pairs(), move_budget: 1 }),
    (:rebalance, Job { ..split_pairs(), floors: [1, 1] }),
  )

  expect call.result_for(job, Options { least_gain: 8 }) == [0, 1, 0, 1]
  expect job.standing([0, 1, 0, 1]) == (0, 0, 10) and job.loads([0, 1, 0, 1]) == [2, 2]
  expect call.result_for(job, Options { least_gain: 7 }) == [0, 0, 0, 1]
  expect job.standing([0, 0, 0, 1]) == (0, 0, 3) and job.loads([0, 0, 0, 1]) == [3, 1]
}

test "the comparison with the least gain is exact" {
  call = each(Call.all)
  expect call.result_for(heavy_pair(), Options { least_gain: (1 << 62) + 1 }) == [0, 0]
  least_gain = each((1 << 62) + 2, Int.max_value())
  expect call.result_for(heavy_pair(), Options { least_gain }) == [0, 1]
}

test "an overfull job that gains too little is refused, and not reported as fitting" {
  job = Job.new([(0, 2, 5)], [0, 0, 1], [1, 2])
  expect improved(job, Options { least_gain: 5 }) == [1, 0, 1]
  expect Call.improve.refusal_of(job, Options { least_gain: 6 }) == :over_capacity(0)
}

test "the least gain takes or leaves the placement that's found after all the cycles" (
  seed: Int,
  item_count: u8,
  search_seed: u64,
  cycles: u8,
) {
  options = Options { seed: search_seed, extra_cycles: cycles % 3 }
  for job in [random_job(seed, item_count), wild_job(seed, item_count)] {
    if not job.fits(job.placement) { continue }
    found = improved(job, options)
    gained = job.crossing(job.placement) - job.crossing(found)
    expect improved(job, Options { ..options, least_gain: gained }) == found
    if gained < Int.max_value() {
      expect improved(job, Options { ..options, least_gain: gained + 1 }) == job.placement
    }
  }
}

test "the least gain takes or leaves what's found after all the cycles, unless relief is due" (
  seed: Int,
  item_count: u8,
  search_seed: u64,
  cycles: u8,
) {
  options = Options { seed: search_seed, extra_cycles: cycles % 3 }
  expect_least_gain_applied(random_job(seed, item_count % 41), options)
  expect_least_gain_applied(lopsided_job(seed, item_count % 41, 9), options)
  expect_least_gain_applied(with_floors(wild_job(seed, item_count % 41), seed), options)
}

test "a rack that can't be cured is no reason to move data for a small gain" {
  var job = split_pairs()
  job.capacities.push(0)
  job.add_item(1, 2, [])
  job.pinned[4] = 1
  expect rebalanced(job, Options { least_gain: 10 }) == [0, 0, 0, 0, 2]
  expect rebalanced(job, Options { least_gain: 11 }) == job.placement
}

test "relief that no single move can begin is held to the least gain" {
  // Item 0 only fits on rack 1 once item 1 has left it, which gains 3.
  job = Job { ..Job.new([(1, 2, 3)], [0, 1, 2], [0, 5, 2]), sizes: [5, 1, 1], pinned: [0, 0, 1] }

  expect job.missed_move(job.placement) is none
  expect rebalanced(job, Options { least_gain: each(0, 3) }) == [1, 2, 2]
  expect rebalanced(job, Options { least_gain: 4 }) == job.placement
}

test "no least gain stops a drain or the filling of a new rack" {
  options = Options { least_gain: each(0, 1, Int.max_value()) }
  expect rebalanced(splitting_drain(), options) == [1, 2, 1, 2]
  expect rebalanced(row_and_new_rack(), options) == [0, 0, 0, 0, 1, 1]
}

test "if no gain is enough, items of size 1 get the best balance, and only move for relief" (
  seed: Int,
  item_count: u8,
) {
  job = lopsided_job(seed, item_count, 1)
  placement = rebalanced(job, Options { least_gain: Int.max_value() })
  expect job.imbalance(placement) == job.least_imbalance()

  loads = job.loads(job.placement)
  for item, to in placement {
    from = job.placement[item]
    expect to == from or loads[from] > job.capacities[from] or loads[to] < job.floors[to]
  }
}

test "a shortfall of 1 is cured by one move, whatever the least gain" {
  options = Options { least_gain: each(1, Int.max_value()) }
  var row = Job.new(even_row(100_000), List.filled(100_000, u32(0)), [100_000, 100_000])
  (row.pinned[0], row.floors, row.move_budget) = (1, [0, 1], 100_000)
  filled = rebalanced(row, options)
  expect row.moved(filled) == 1
  expect filled[99_999] == 1 and row.standing(filled) == (0, 0, 1)

  unlinked = Job { ..Job.new([], row.placement, row.capacities), floors: [0, 1] }
  expect unlinked.moved(rebalanced(unlinked, options)) == 1
}

test "small items stay on an overfull rack if a large one's leaving cures it" {
  (small_count, large_size, room) = each((1, 3, 6), (1_000, 1_001, 5_000))
  var job = Job.new([], List.filled(small_count, u32(0)), [small_count, room])
  job.add_item(large_size, 0, [])
  placement = rebalanced(job, Options { least_gain: 1 })
  expect job.moved(placement) == large_size and placement[small_count] == 1
  expect job.imbalance(placement) == (0, 0)
}

test "if one move is all that's needed, it's the one that adds the least traffic" (seed: Int) {
  var rng = random.new(seed), job = Job.new([], [], [200, 200])
  for _ in 0..200 {
    job.add_item(1, 0, List.filled_by(3, _ => (rng.below(200), 1 + rng.below(9))))
  }

  if each(true, false) { job.floors = [0, 1] } else { job.capacities[0] = 199 }

  costs = List.filled_by(200, item => job.crossing(List.filled_by(200, at => u32(Int(at == item)))))
  expect job.crossing(rebalanced(job, Options { least_gain: Int.max_value() })) == costs.min()
}

test "moves for traffic only go along with relief if they earn the least gain" {
  // Item 0 has to leave rack 0, which changes the crossing weight by 5 - `pull`. Item 2 can gain 4.
  (pull, enough) = each((2, 4), (8, 7))
  job = Job {
    ..Job.new([(0, 1, 5), (0, 3, pull), (2, 3, 4)], [0, 0, 1, 2], [1, 1, 3]),
    pinned: [0, 1, 0, 1],
  }

  expect rebalanced(job, Options { least_gain: enough }) == [2, 0, 2, 2]
  expect rebalanced(job, Options { least_gain: enough + 1 }) == [2, 0, 1, 2]
}

test "a partner only goes along with a needed move if that earns the least gain" {
  job = Job { ..Job.new([(0, 1, 5), (2, 3, 5)], [0, 0, 0, 0], [4, 4]), floors: [0, 1] }
  (least_gain, moved, crossing) = each((6, 1, 5), (5, 2, 0))
  placement = rebalanced(job, Options { least_gain })
  expect job.moved(placement) == moved and job.standing(placement) == (0, 0, crossing)
}

// No gain is enough for the largest least gain, unless the weights add up to just that.
test "relief alone moves no item that could have stayed, and other moves have to earn their place" (
  seed: Int,
  item_count: u8,
  search_seed: u64,
) {
  never_enough = Options { seed: search_seed, least_gain: Int.max_value() }
  for job in [lopsided_job(seed, item_count, 9), with_floors(wild_job(seed, item_count), seed)] {
    bare = rebalanced(job, never_enough)
    (before, after) = (job.crossing(job.placement), job.crossing(bare))
    if after == 0 and job.weights.sum() == Int.max_value() { continue }
    expect job.needless_move(bare) is none

    found = rebalanced(job, Options { seed: search_seed })
    gained = max(before, after) - job.crossing(found)
    if gained < Int.max_value() {
      expect rebalanced(job, Options { ..never_enough, least_gain: max(gained + 1, 1) }) == bare
    }

    if gained > 0 and job.imbalance(found) <= job.imbalance(bare) {
      expect rebalanced(job, Options { ..never_enough, least_gain: gained }) == found
    }
  }
}

test "an item of size 0 has to earn its move too" {
  job = Job { ..Job.new([(0, 1, 5)], [0, 0], [0, 5]), sizes: [1, 0], move_budget: 1 }
  expect job.standing(job.placement) == (1, 0, 0)
  expect rebalanced(job, Options { least_gain: 6 }) == [1, 0] and job.standing([1, 0]) == (0, 0, 5)
  expect rebalanced(job, Options { least_gain: 5 }) == [1, 1] and job.standing([1, 1]) == (0, 0, 0)
  expect job.moved([1, 0]) == 1 and job.moved([1, 1]) == 1
}
