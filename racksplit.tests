// Both calls keep their rules on any job, however odd. Each other subject has a file in tests/.

import random
import ./tests/calls { improved, rebalanced }
import ./tests/model { Edge, Job }
import ./tests/random_jobs { lopsided_job, random_job, wild_job, with_floors }

// Only a rack that was over capacity already may lead to a refusal.
fn expect_fair_treatment(job: Job, options: Options) {
  _ = improved(job, options) catch refusal {
    expect refusal is :over_capacity(rack) and job.rooms(job.placement)[rack] < 0
  }
}

test "improve's rules hold for any job whose placement fits" (seed: Int, item_count: u8) {
  _ = improved(random_job(seed, item_count))
}

test "improve's rules hold for odd jobs too" (
  seed: Int,
  item_count: u8,
  search_seed: u64,
  again: Bool,
) {
  options = Options { seed: search_seed, extra_cycles: u32(Int(again)) }
  expect_fair_treatment(wild_job(seed, item_count), options)
}

test "improve's rules hold for thousands of small odd jobs, and some that are split into batches" {
  for seed in 0..3_000 { expect_fair_treatment(wild_job(seed, seed % 12), Options {}) }
  for seed in 0..12 { expect_fair_treatment(wild_job(seed, 1_500), Options {}) }
}

test "improve's rules hold when the totals are close to the largest Int" (seed: Int) {
  job = random_job(seed, 12)
  weight_scale = Int.max_value() / max(job.weights.sum(), 1)
  total_size = max(job.sizes.sum(), 1)
  size_scale = Int.max_value() / total_size
  _ = improved(Job {
    ..job,
    weights: job.weights.map(weight => weight * weight_scale),
    sizes: job.sizes.map(size => size * size_scale),
    capacities: job.capacities.map(capacity => min(capacity, total_size) * size_scale),
    move_budget: job.move_budget * size_scale,
  })
}

test "rebalance's rules hold for any job" (
  seed: Int,
  item_count: u8,
  search_seed: u64,
  again: Bool,
) {
  options = Options { seed: search_seed, extra_cycles: u32(Int(again)) }
  _ = rebalanced(lopsided_job(seed, item_count, 9), options)
  _ = rebalanced(with_floors(wild_job(seed, item_count), seed), options)
}

test "rebalance's rules hold for thousands of small jobs, and some that are split into batches" {
  for seed in 0..1_500 {
    _ = rebalanced(lopsided_job(seed, seed % 12, 9))
    _ = rebalanced(with_floors(wild_job(seed, seed % 12), seed))
  }

  for seed in 0..6 { _ = rebalanced(with_floors(wild_job(seed, 1_500), seed)) }
}

test "with no floors and a placement that fits, rebalance gives what improve does" (
  seed: Int,
  item_count: u8,
  search_seed: u64,
  cycles: u8,
) {
  options = Options { seed: search_seed, extra_cycles: cycles % 3 }
  for job in [random_job(seed, item_count), wild_job(seed, item_count)] {
    if not job.fits(job.placement) { continue }
    expected = improved(job, options)
    expect rebalanced(job, options) == expected
    expect rebalanced(Job { ..job, floors: job.capacities.map(_ => 0) }, options) == expected
  }
}

test "improve accepts no items, no racks or no links" {
  expect improved(Job.new([], [], [])) == []
  expect improved(Job.new([], [], [0, 5])) == []
  expect improved(Job.new([], [1, 0], [9, 9])) == [1, 0]
}

test "rebalance accepts no items or no racks" {
  expect rebalanced(Job.new([], [], [])) == []
  expect rebalanced(Job { ..Job.new([], [], [0, 5]), floors: [0, 5] }) == []
}

test "links of weight 0 and links to the item itself have no effect" (seed: Int) {
  job = random_job(seed, 30)
  var rng = random.new(seed), edges = List<Edge>()
  for item in 0..30 {
    edges += [(item, item, 1_000), (item, rng.below(30), 0)]
    for at in job.offsets[item]..job.offsets[item + 1] {
      edges.push((item, job.neighbors[at], job.weights[at]))
    }
  }

  noisy = Job.new(edges, job.placement, job.capacities)
  same = Job { ..noisy, sizes: job.sizes, pinned: job.pinned, move_budget: job.move_budget }
  expect improved(same) == improved(job)
}

test "a loss that the search's rounding shows as a gain isn't adopted" {
  // Item 0's link to item 1 rounds down by 3, so its links to rack 1 look 2 heavier and not 1
  // lighter.
  heavy = 1 << 40
  job = Job.new([(0, 1, heavy + 3), (0, 2, heavy), (0, 3, 2)], [0, 0, 1, 1], [9, 9])
  expect improved(Job { ..job, pinned: [0, 1, 1, 1] }) == [0, 0, 1, 1]
}
