import random
import /racksplit
import /search/search { Options }
import ./calls { Call, improved, rebalanced }
import ./jobs { even_row, row_and_new_rack, scattered_row, split_pairs, splitting_drain }
import ./model { Job }
import ./random_jobs { lopsided_job, random_job, retiring_job, wild_job, with_floors }

test "the rules hold for any job" (seed: Int, item_count: u8, search_seed: u64, again: Bool) {
  options = Options { seed: search_seed, extra_cycles: u32(Int(again)) }
  _ = rebalanced(lopsided_job(seed, item_count, 9), options)
  _ = rebalanced(with_floors(wild_job(seed, item_count), seed), options)
}

test "the rules hold for thousands of small jobs, and some that are split into batches" {
  for seed in 0..1_500 {
    _ = rebalanced(lopsided_job(seed, seed % 12, 9))
    _ = rebalanced(with_floors(wild_job(seed, seed % 12), seed))
  }

  for seed in 0..6 { _ = rebalanced(with_floors(wild_job(seed, 1_500), seed)) }
}

test "there may be no items or no racks" {
  expect rebalanced(Job.new([], [], [])) == []
  expect rebalanced(Job { ..Job.new([], [], [0, 5]), floors: [0, 5] }) == []
}

test "capacity outranks a floor, and no rack is sacrificed" {
  job = Job {
    ..Job.new([], [0, 0], [10, 10]),
    sizes: [6, 6],
    pinned: [1, 0],
    floors: [8, 0],
    move_budget: 6,
  }

  expect rebalanced(job) == [0, 1]
  expect job.standing([0, 0]) == (2, 0, 0) and job.standing([0, 1]) == (0, 2, 0)
  expect rebalanced(Job { ..job, capacities: [10, 5] }) == [0, 0]
}

test "bad floors are refused before anything is written, and so is any other flaw" {
  job = row_and_new_rack()
  half = 1 << 62
  (bad, message): (Job, Str) = each(
    (Job { ..job, floors: [2] }, "floors must be empty, or as long as capacities"),
    (Job { ..job, floors: [2, -1] }, "floors[1] is negative"),
    (Job { ..job, floors: [2, 7] }, "floors[1] is more than its rack's capacity"),
    (
      Job { ..job, capacities: [half, half], floors: [half, half] },
      "floors[1] takes the total past 2^63 - 1",
    ),
    (Job { ..job, move_budget: -1 }, "move_budget is negative"),
  )

  refusal = Call.rebalance.refusal_of(bad)
  expect refusal is :malformed(_) and racksplit.describe(refusal) == message
}

test "floors may add up to more than all the data" {
  job = Job { ..row_and_new_rack(), floors: [6, 6] }
  expect rebalanced(job) == job.placement and job.standing(job.placement) == (0, 6, 0)
}

test "relief comes before traffic, and a stuck rack blocks nothing" {
  job = Job {
    ..Job.new([(0, 1, 5), (0, 3, 2), (2, 3, 100)], [0, 0, 1, 2], [1, 1, 3]),
    pinned: [0, 1, 0, 1],
    move_budget: 1,
  }

  expect job.standing(job.placement) == (1, 0, 102)
  expect rebalanced(job) == [2, 0, 1, 2] and job.standing([2, 0, 1, 2]) == (0, 0, 105)
  expect rebalanced(Job { ..job, move_budget: 2 }) == [2, 0, 2, 2]
  expect job.standing([2, 0, 2, 2]) == (0, 0, 5)
  expect rebalanced(Job { ..job, pinned: [1, 1, 0, 1] }) == [0, 0, 2, 2]
  expect job.standing([0, 0, 2, 2]) == (1, 0, 2) and job.loads([0, 0, 2, 2]) == [2, 0, 2]
}

test "with no floors and a placement that fits, it's the placement that improve gives" (
  seed: Int,
  item_count: u8,
  search_seed: u64,
  cycles: u8,
) {
  options = Options { seed: search_seed, extra_cycles: cycles % 3 }
  for job in [random_job(seed, item_count), wild_job(seed, item_count)] {
    if not job.fits(job.placement) { continue }
    expected = improved(job, options)
    expect rebalanced(job, options) == expected
    expect rebalanced(Job { ..job, floors: job.capacities.map(_ => 0) }, options) == expected
  }
}

test "extra cycles never make the result worse, and each makes it better for some jobs" {
  runs = List.filled_by(150, seed => {
    job = lopsided_job(seed, 30, 9)
    List.filled_by(3, extra => {
      placement = rebalanced(job, Options { seed: u64(seed), extra_cycles: u32(extra) })
      (job.standing(placement), job.moved(placement))
    })
  })

  expect runs.all(results => results.reversed().is_sorted())
  expect runs.any(results => results[1].0 < results[0].0)
  expect runs.any(results => results[2].0 < results[1].0)
}

test "a drain may add traffic, where improve refuses" {
  job = splitting_drain()
  expect rebalanced(job) == [1, 2, 1, 2]
  expect job.standing(job.placement) == (2, 0, 4) and job.standing([1, 2, 1, 2]) == (0, 0, 10)
  expect job.moved([1, 2, 1, 2]) == 2 and job.loads([1, 2, 1, 2]) == [0, 2, 2]
  expect Call.improve.refusal_of(job) == :over_capacity(0)
}

test "a drain may take two nights" {
  job = Job { ..splitting_drain(), move_budget: 1 }
  expect rebalanced(job) == [1, 0, 1, 2] and job.standing([1, 0, 1, 2]) == (1, 0, 11)
  expect rebalanced(Job { ..job, placement: [1, 0, 1, 2] }) == [1, 2, 1, 2]
}

test "a new rack is filled, and stays so" (seed: u64) {
  job = row_and_new_rack()
  filled = rebalanced(job, Options { seed })
  expect filled == [0, 0, 0, 0, 1, 1]
  expect job.standing(job.placement) == (0, 2, 0) and job.standing(filled) == (0, 0, 1)
  expect rebalanced(Job { ..job, placement: filled }, Options { seed }) == filled
}

test "linked items fill a rack together" {
  placement = List.filled_by(90_000, item => u32(item / 30_000))
  job = Job {
    ..Job.new(even_row(90_000), placement, List.filled(4, 30_000)),
    floors: List.filled(4, 22_000),
    move_budget: 22_000,
  }

  filled = rebalanced(job)
  expect job.standing(placement) == (0, 22_000, 2) and job.standing(filled) <= (0, 0, 40)
  expect job.moved(filled) == 22_000 and job.loads(filled)[3] == 22_000
}

// With such sizes, the budget's last few units decide which placement is the most balanced.
test "linked items of unlike sizes move together too, when the budget runs out" {
  var rng = random.new(each(0..4))

  // A row of items, which aren't numbered in order, has to leave one rack or fill the other.
  var job = Job.new(scattered_row(3_000), List.filled(3_000, u32(0)), [each(0, 1 << 40), 1 << 40])
  job.sizes = job.sizes.map(_ => 1_000 + rng.below(1_000))
  if job.capacities[0] > 0 { job.floors = [0, job.sizes.sum()] }
  job.move_budget = job.sizes.sum() / 3
  moved = rebalanced(job)
  expect job.crossing(moved) <= 40 and job.moved(moved) > job.move_budget - 2_000
}

// Of the small jobs that can be bettered, returns how many there are, how many get the least excess
// and shortfall, and how many also get the least crossing weight.
fn score_on_small_jobs(max_size: Int) -> (Int, Int, Int) {
  var total = 0, balanced = 0, solved = 0
  for seed in 0..600 {
    job = lopsided_job(seed, 6, max_size)
    best = job.best_standing()
    if best == job.standing(job.placement) { continue }
    found = job.standing(rebalanced(job))
    total += 1
    balanced += Int((found.0, found.1) == (best.0, best.1))
    solved += Int(found == best)
  }

  (total, balanced, solved)
}

test "small jobs with items of size 1 all get the best balance, and most the least traffic too" {
  (total, balanced, solved) = score_on_small_jobs(1)
  expect total > 300 and balanced == total and solved * 100 >= total * 85
}

test "three in four small jobs with unlike sizes get the best balance" {
  (total, balanced, solved) = score_on_small_jobs(9)
  expect total > 300 and balanced * 4 >= total * 3 and solved * 3 >= total * 2
}

test "the least imbalance is what trying every placement finds" (seed: Int) {
  job = lopsided_job(seed, 5, 1)
  (excess, shortfall, _) = job.best_standing()
  expect job.least_imbalance() == (excess, shortfall)
}

test "larger jobs with items of size 1 get the least excess, and then the least shortfall" (
  seed: Int,
  item_count: u8,
  search_seed: u64,
) {
  var many_racks = wild_job(seed, item_count)
  many_racks.sizes = List.filled(item_count, 1)
  var rng = random.new(seed)
  many_racks.capacities = many_racks.capacities.map(_ => rng.below(item_count / 4 + 2))
  many_racks.move_budget = rng.below(item_count + 1)

  for job in [lopsided_job(seed, item_count, 1), with_floors(many_racks, seed)] {
    expect job.imbalance(rebalanced(job, Options { seed: search_seed })) == job.least_imbalance()
  }
}

test "large items get the budget that they need to leave, before a floor or traffic does" {
  // Rack 0 is over by 1, but its items have size 100. Rack 2's small items could fill rack 3.
  var job = Job { ..Job.new([], [], [199, 100, 60, 60]), floors: [0, 0, 0, 50], move_budget: 102 }
  for _ in 0..2 { job.add_item(100, 0, [(0, 1)]) }
  for at in 0..60 { job.add_item(1, 2, [(2 + at / 2, 5)]) }
  expect job.imbalance(rebalanced(job)) == (0, 48)
}

test "of two placements that are as good, it takes the one that moves less" (seed: u64) {
  options = Options { seed }
  outgrown = Job { ..Job.new([], [0, 0, 0], [15, 20]), sizes: [9, 2, 5] }
  expect rebalanced(outgrown, options) == [0, 1, 0]
  expect rebalanced(Job { ..outgrown, capacities: [20, 20], floors: [0, 1] }, options) == [0, 1, 0]

  unlinked = Job { ..Job.new([], List.filled(200, u32(0)), [999, 999]), floors: [0, 3] }
  expect unlinked.moved(rebalanced(unlinked, options)) == 3
}

test "a stuck rack doesn't make the others spend more of the budget than they need" {
  job = Job {
    ..Job.new([], [0, 1, 1, 2, 2], [0, 10, 10, 99]),
    sizes: [100, 9, 2, 9, 2],
    move_budget: 10,
  }

  expect rebalanced(job) == [0, 1, 3, 2, 3]
}

test "no least gain stops a drain or the filling of a new rack" {
  options = Options { least_gain: each(0, 1, Int.max_value()) }
  expect rebalanced(splitting_drain(), options) == [1, 2, 1, 2]
  expect rebalanced(row_and_new_rack(), options) == [0, 0, 0, 0, 1, 1]
}

test "moves for traffic only go along with relief if they earn the least gain" {
  // Item 0 has to leave rack 0, which changes the crossing weight by 5 - `pull`. Item 2 can gain 4.
  (pull, enough) = each((2, 4), (8, 7))
  job = Job {
    ..Job.new([(0, 1, 5), (0, 3, pull), (2, 3, 4)], [0, 0, 1, 2], [1, 1, 3]),
    pinned: [0, 1, 0, 1],
  }

  expect rebalanced(job, Options { least_gain: enough }) == [2, 0, 2, 2]
  expect rebalanced(job, Options { least_gain: enough + 1 }) == [2, 0, 1, 2]
}

test "a rack that can't be cured is no reason to move data for a small gain" {
  var job = split_pairs()
  job.capacities.push(0)
  job.add_item(1, 2, [])
  job.pinned[4] = 1
  expect rebalanced(job, Options { least_gain: 10 }) == [0, 0, 0, 0, 2]
  expect rebalanced(job, Options { least_gain: 11 }) == job.placement
}

test "relief that no single move can begin is held to the least gain" {
  // Item 0 only fits on rack 1 once item 1 has left it, which gains 3.
  job = Job { ..Job.new([(1, 2, 3)], [0, 1, 2], [0, 5, 2]), sizes: [5, 1, 1], pinned: [0, 0, 1] }

  expect job.missed_move(job.placement) is none
  expect rebalanced(job, Options { least_gain: each(0, 3) }) == [1, 2, 2]
  expect rebalanced(job, Options { least_gain: 4 }) == job.placement
}

// Tries least gains on both sides of what the call gains without one.
fn expect_least_gain_applied(job: Job, options: Options) {
  found = rebalanced(job, options)
  gained = job.crossing(job.placement) - job.crossing(found)
  if gained > 0 {
    expect rebalanced(job, Options { ..options, least_gain: gained }) == found
  }

  if gained == Int.max_value() { return }

  for least_gain in [max(gained + 1, 1), Int.max_value()] {
    placement = rebalanced(job, Options { ..options, least_gain })
    if job.missed_move(job.placement) is none {
      expect placement == job.placement
    } else {
      expect job.imbalance(placement) < job.imbalance(job.placement)
    }
  }
}

test "the least gain takes or leaves what's found after all the cycles, unless relief is due" (
  seed: Int,
  item_count: u8,
  search_seed: u64,
  cycles: u8,
) {
  options = Options { seed: search_seed, extra_cycles: cycles % 3 }
  expect_least_gain_applied(random_job(seed, item_count % 41), options)
  expect_least_gain_applied(lopsided_job(seed, item_count % 41, 9), options)
  expect_least_gain_applied(with_floors(wild_job(seed, item_count % 41), seed), options)
}

test "if no gain is enough, items of size 1 get the best balance, and only move for relief" (
  seed: Int,
  item_count: u8,
) {
  job = lopsided_job(seed, item_count, 1)
  placement = rebalanced(job, Options { least_gain: Int.max_value() })
  expect job.imbalance(placement) == job.least_imbalance()

  loads = job.loads(job.placement)
  for item, to in placement {
    from = job.placement[item]
    expect to == from or loads[from] > job.capacities[from] or loads[to] < job.floors[to]
  }
}

test "a shortfall of 1 is cured by one move, whatever the least gain" {
  options = Options { least_gain: each(1, Int.max_value()) }
  var row = Job.new(even_row(100_000), List.filled(100_000, u32(0)), [100_000, 100_000])
  (row.pinned[0], row.floors, row.move_budget) = (1, [0, 1], 100_000)
  filled = rebalanced(row, options)
  expect row.moved(filled) == 1
  expect filled[99_999] == 1 and row.standing(filled) == (0, 0, 1)

  unlinked = Job { ..Job.new([], row.placement, row.capacities), floors: [0, 1] }
  expect unlinked.moved(rebalanced(unlinked, options)) == 1
}

test "a partner only goes along with a needed move if that earns the least gain" {
  job = Job { ..Job.new([(0, 1, 5), (2, 3, 5)], [0, 0, 0, 0], [4, 4]), floors: [0, 1] }
  (least_gain, moved, crossing) = each((6, 1, 5), (5, 2, 0))
  placement = rebalanced(job, Options { least_gain })
  expect job.moved(placement) == moved and job.standing(placement) == (0, 0, crossing)
}

test "small items stay on an overfull rack if a large one's leaving cures it" {
  (small_count, large_size, room) = each((1, 3, 6), (1_000, 1_001, 5_000))
  var job = Job.new([], List.filled(small_count, u32(0)), [small_count, room])
  job.add_item(large_size, 0, [])
  placement = rebalanced(job, Options { least_gain: 1 })
  expect job.moved(placement) == large_size and placement[small_count] == 1
  expect job.imbalance(placement) == (0, 0)
}

// No gain is enough for the largest least gain, unless the weights add up to just that.
test "relief alone moves no item that could have stayed, and other moves have to earn their place" (
  seed: Int,
  item_count: u8,
  search_seed: u64,
) {
  never_enough = Options { seed: search_seed, least_gain: Int.max_value() }
  for job in [lopsided_job(seed, item_count, 9), with_floors(wild_job(seed, item_count), seed)] {
    bare = rebalanced(job, never_enough)
    (before, after) = (job.crossing(job.placement), job.crossing(bare))
    if after == 0 and job.weights.sum() == Int.max_value() { continue }
    expect job.needless_move(bare) is none

    found = rebalanced(job, Options { seed: search_seed })
    gained = max(before, after) - job.crossing(found)
    if gained < Int.max_value() {
      expect rebalanced(job, Options { ..never_enough, least_gain: max(gained + 1, 1) }) == bare
    }

    if gained > 0 and job.imbalance(found) <= job.imbalance(bare) {
      expect rebalanced(job, Options { ..never_enough, least_gain: gained }) == found
    }
  }
}

test "if one move is all that's needed, it's the one that adds the least traffic" (seed: Int) {
  var rng = random.new(seed), job = Job.new([], [], [200, 200])
  for _ in 0..200 {
    job.add_item(1, 0, List.filled_by(3, _ => (rng.below(200), 1 + rng.below(9))))
  }

  if each(true, false) { job.floors = [0, 1] } else { job.capacities[0] = 199 }

  costs = List.filled_by(200, item => job.crossing(List.filled_by(200, at => u32(Int(at == item)))))
  expect job.crossing(rebalanced(job, Options { least_gain: Int.max_value() })) == costs.min()
}

test "a drain doesn't give a large item's only room to small ones" {
  options = Options { least_gain: each(0, Int.max_value()) }
  pair = Job { ..Job.new([], [0, 0], [0, 2, 1]), sizes: [1, 2], move_budget: 3 }
  expect rebalanced(pair, options) == [2, 1]

  var crowd = Job { ..Job.new([], List.filled(100, u32(0)), [0, 100, 99, 99]), move_budget: 200 }
  crowd.add_item(100, 0, [])
  drained = rebalanced(crowd, options)
  expect drained[100] == 1 and crowd.imbalance(drained) == (0, 0) and crowd.moved(drained) == 200
}

// Returns whether the job fits largest first, and so had to be drained in full.
fn expect_drained_if_it_fits(job: Job, options: Options) -> Bool {
  placement = rebalanced(job, options)
  expect job.fits(placement) or not job.fits_largest_first()
  job.fits_largest_first()
}

test "a drain that fits largest first is finished in one call, whatever the least gain" (
  seed: Int,
  item_count: u8,
  search_seed: u64,
) {
  job = retiring_job(seed, item_count)
  for least_gain in [0, 1, Int.max_value()] {
    _ = expect_drained_if_it_fits(job, Options { seed: search_seed, least_gain })
    _ = expect_drained_if_it_fits(with_floors(job, seed), Options { seed: search_seed, least_gain })
  }
}

test "each of a thousand small drains that fit largest first is finished" {
  options = Options { least_gain: each(0, Int.max_value()) }
  var fitting = 0
  for seed in 0..1_200 {
    fitting += Int(expect_drained_if_it_fits(retiring_job(seed, 2 + seed % 16), options))
  }

  expect fitting >= 1_000
}

// Pairs of items of size 10 fill two racks exactly. Pairs of size 1 could take that room, but have
// racks of their own. Partners aren't numbered together.
test "a drain that makes room for large items still keeps linked items together" (seed: u64) {
  pair_count = each(2, 20)
  var job = Job.new([], [], [0, 10 * pair_count, 10 * pair_count] + List.filled(3 * pair_count, 8))
  for (size, count) in [(1, 10 * pair_count), (10, pair_count)] {
    first = job.sizes.size
    for _ in 0..count { job.add_item(size, 0, []) }
    for at in 0..count { job.add_item(size, 0, [(first + at, size * size)]) }
  }

  expect job.standing(rebalanced(job, Options { seed, least_gain: Int.max_value() })) == (0, 0, 0)
}

// Packing by size alone would cut two thirds of them.
test "a drain with no room to spare cuts at most a tenth of a row's links" {
  var rng = random.new(each(0..4))
  var job = Job.new(scattered_row(3_000), List.filled(3_000, u32(0)), List.filled(9, 0))
  for item in 0..3_000 {
    job.sizes[item] = 1 + rng.below(1 << rng.below(6))
    job.capacities[1 + item % 8] += job.sizes[item]
  }

  drained = rebalanced(job, Options { least_gain: Int.max_value() })
  expect job.fits(drained) and job.crossing(drained) <= 300
}

test "no data goes to a retired rack, though a trade with it would save traffic" {
  job = Job { ..Job.new([(2, 0, 1)], [1, 0, 0], [0, 1]), move_budget: 3 }
  expect rebalanced(job) == [1, 0, 0] and job.standing(job.placement) == (2, 0, 1)
}

test "a retired rack may keep items of size 0, or be given them" {
  job = Job { ..Job.new([(0, 1, 1)], [0, 1, 0], [0, 5]), sizes: [0, 0, 1], pinned: [1, 0, 0] }
  expect rebalanced(job) == [0, 0, 1] and job.standing([0, 0, 1]) == (0, 0, 0)
}

// Sixteen cliques of 20 are dealt out to racks that they fill exactly.
test "a retired rack that can't be drained doesn't stop the others from trading" (seed: Int) {
  var rng = random.new(seed), job = Job.new([], [], [0] + List.filled(15, 20))
  for item in 0..320 {
    job.add_item(1, u32(item % 16), List.filled_by(item % 20, at => (item - 1 - at, 1)))
  }

  rng.shuffle(edit job.placement)

  // The 20 that are stuck can cut 19 links each, and so can as many that have to fill in for them.
  expect job.crossing(job.placement) > 2_600 and job.crossing(rebalanced(job)) <= 2 * 20 * 19
}
