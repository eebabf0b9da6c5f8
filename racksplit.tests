import random
import ./tests/calls { Call, improved }
import ./tests/jobs { add_followers, add_hub, clique, dealt_grid, followed_hub, heavy_pair }
import ./tests/jobs { split_pairs }
import ./tests/model { Edge, Job }
import ./tests/random_jobs { overfull_job, random_job, relievable_job, wild_job, with_followers }

test "the rules hold for any job whose placement fits" (seed: Int, item_count: u8) {
  _ = improved(random_job(seed, item_count))
}

// Only a rack that was over capacity already may lead to a refusal.
fn expect_fair_treatment(job: Job, options: Options) {
  _ = improved(job, options) catch refusal {
    expect refusal is :over_capacity(rack) and job.rooms(job.placement)[rack] < 0
  }
}

test "the rules hold for odd jobs too" (seed: Int, item_count: u8, search_seed: u64, again: Bool) {
  options = Options { seed: search_seed, extra_cycles: u32(Int(again)) }
  expect_fair_treatment(wild_job(seed, item_count), options)
}

test "the rules hold for thousands of small odd jobs, and some that are split into batches" {
  for seed in 0..3_000 { expect_fair_treatment(wild_job(seed, seed % 12), Options {}) }
  for seed in 0..12 { expect_fair_treatment(wild_job(seed, 1_500), Options {}) }
}

test "links of weight 0 and links to the item itself have no effect" (seed: Int) {
  job = random_job(seed, 30)
  var rng = random.new(seed), edges = List<Edge>()
  for item in 0..30 {
    edges += [(item, item, 1_000), (item, rng.below(30), 0)]
    for at in job.offsets[item]..job.offsets[item + 1] {
      edges.push((item, job.neighbors[at], job.weights[at]))
    }
  }

  noisy = Job.new(edges, job.placement, job.capacities)
  same = Job { ..noisy, sizes: job.sizes, pinned: job.pinned, move_budget: job.move_budget }
  expect improved(same) == improved(job)
}

test "there may be no items, no racks or no links" {
  expect improved(Job.new([], [], [])) == []
  expect improved(Job.new([], [], [0, 5])) == []
  expect improved(Job.new([], [1, 0], [9, 9])) == [1, 0]
}

test "an item moves to a pinned neighbor" {
  job = Job.new([(0, 1, 1)], [0, 1], [2, 2])
  expect improved(Job { ..job, pinned: [1, 0] }) == [0, 0]
  expect improved(Job { ..job, pinned: [0, 255] }) == [1, 1]
  expect improved(Job { ..job, pinned: [1, 1] }) == [0, 1]
}

test "the whole budget can be used, and an item of size 0 needs none" {
  job = Job { ..Job.new([(0, 1, 1)], [0, 1], [20, 20]), sizes: [7, 9] }
  expect improved(Job { ..job, move_budget: 7 }) == [1, 1]
  expect improved(Job { ..job, move_budget: 6 }) == [0, 1]
  expect improved(Job { ..job, sizes: [7, 0], move_budget: 0 }) == [0, 0]
}

test "malformed arrays are refused before anything is written" {
  job = Job.new([(0, 1, 1), (1, 2, 1)], [0, 1], [2, 2])
  expect Call.improve.refusal_of(job) == :malformed(:unknown_neighbor(1))
}

test "a tight group moves as one, though each of its items would lose by going first" {
  job = Job.new(clique(0, 8) + [(0, 8, 1)], [0, 0, 0, 0, 0, 0, 0, 0, 1], [8, 20])
  expect improved(job).all(rack => rack == 1)
}

test "items trade places between full racks, if the budget covers both" {
  job = Job { ..Job.new([(0, 2, 5), (1, 3, 5)], [0, 0, 1, 1], [2, 2]), pinned: [1, 0, 0, 1] }
  expect improved(Job { ..job, move_budget: 2 }) == [0, 1, 0, 1]
  expect improved(Job { ..job, move_budget: 1 }) == [0, 0, 1, 1]
}

test "items go round a ring of three full racks" {
  job = Job.new([(3, 1, 5), (4, 2, 5), (5, 0, 5)], [0, 1, 2, 0, 1, 2], [2, 2, 2])
  expect improved(Job { ..job, pinned: [1, 1, 1, 0, 0, 0], move_budget: 3 }) == [0, 1, 2, 1, 2, 0]
}

test "an overfull rack is relieved if the crossing weight falls overall" {
  // Splitting items 0 and 1 costs 2, and joining items 2 and 3 saves 3.
  job = Job.new([(0, 1, 2), (2, 3, 3)], [0, 0, 1, 2], [1, 3, 1])
  expect job.crossing(improved(job)) == 2
}

test "an overfull job either ends within every limit or is refused" (seed: Int, shortfall: u8) {
  var job = random_job(seed, 20)
  job.capacities[0] = max(job.capacities[0] - shortfall % 16, 0)
  _ = improved(job) catch refusal {
    expect refusal == :over_capacity(0) and job.rooms(job.placement)[0] < 0
  }
}

// Ten cliques of 2 to 6 items have a rack each, which holds just that clique. Some items have
// strayed to the first rack, and the budget is just enough to send them back.
test "strays are always sent home from an overfull rack, with no room or budget to spare" (
  seed: Int,
) {
  var rng = random.new(seed), edges = List<Edge>(), homes = List<u32>(), placement = List<u32>()
  capacities = List.filled_by(10, _ => 2 + rng.below(5))
  for rack, size in capacities {
    edges += clique(homes.size, homes.size + size)
    strays = 1 + rng.below(size / 2)
    homes.grow_by(size, u32(rack))
    placement.grow_by(strays, 0)
    placement.grow_by(size - strays, u32(rack))
  }

  job = Job.new(edges, placement, capacities)
  expect improved(Job { ..job, move_budget: job.moved(homes) }) == homes
}

test "relieving a rack doesn't go over the budget" {
  job = Job.new([(0, 2, 5)], [0, 0, 1], [1, 2])
  expect improved(Job { ..job, move_budget: 1 }) == [1, 0, 1]
  expect improved(Job { ..job, move_budget: 0 }) fails :over_capacity(0)
}

test "an overfull rack gets the budget that it needs, before traffic does" {
  // Rack 0 is over by 1, but its two items have size 100, and only rack 3 can take one. Five
  // strays of size 1 would each gain by joining item 2, and the budget covers two of them too.
  edges = [(0, 1, 1)] + List.filled_by(5, stray => (3 + stray, 2, 5))
  var job = Job.new(edges, [0, 0, 1] + List.filled(5, u32(2)), [199, 405, 5, 100])
  (job.sizes[0], job.sizes[1], job.sizes[2]) = (100, 100, 400)
  job.move_budget = 102
  expect job.crossing(improved(job)) == 1 + 3 * 5
}

test "overfull racks are always relieved if there's ample room and budget, and traffic to save" (
  seed: Int,
  items_per_rack: u8,
  search_seed: u64,
) {
  _ = improved(relievable_job(seed, items_per_rack), Options { seed: search_seed })
}

test "none of a thousand small jobs that are easy to relieve is refused" {
  var refused = 0
  for seed in 0..1_000 {
    _ = improved(relievable_job(seed, 1 + seed % 20)) catch _ { refused += 1 }
  }

  expect refused == 0
}

test "a small budget goes to the moves that gain the most for their size" {
  // Item 1 gains the most, but the same budget moves items 2 to 4.
  star = Job.new([(1, 0, 10), (2, 0, 6), (3, 0, 6), (4, 0, 6)], [0, 1, 1, 1, 1], [99, 99])
  job = Job { ..star, sizes: [1, 3, 1, 1, 1], pinned: [1, 0, 0, 0, 0], move_budget: 3 }
  expect improved(job) == [0, 1, 0, 0, 0]
}

test "communities that are scattered over full racks are brought together" (seed: Int) {
  // Four cliques of 12 are joined in a ring by four light links.
  var edges = List<Edge>(), placement = List.filled_by(48, item => u32(item % 4))
  for first in 0..48 by 12 {
    edges += clique(first, first + 12) + [(first, (first + 13) % 48, 1)]
  }

  var rng = random.new(seed)
  rng.shuffle(edit placement)

  job = Job.new(edges, placement, [12, 12, 12, 12])
  expect job.crossing(improved(job)) == 4
}

// Returns the crossing weight after 0, 1 and 2 extra cycles.
fn crossings_by_cycles(job: Job, seed: u64) -> List<Int> {
  List.filled_by(3, extra => job.crossing(improved(job, Options {
    seed,
    extra_cycles: u32(extra),
  })))
}

test "extra cycles never make the result worse" (seed: u32) {
  expect crossings_by_cycles(random_job(seed, 40), seed).reversed().is_sorted()
}

test "each extra cycle finds less crossing weight for some jobs" {
  runs = List.filled_by(100, seed => crossings_by_cycles(random_job(seed, 40), 0))
  expect runs.any(crossings => crossings[1] < crossings[0])
  expect runs.any(crossings => crossings[2] < crossings[1])
}

test "an extra cycle that finds no less crossing weight never moves more, and may move less" {
  var moved_less = 0
  for seed in 0..200 {
    job = random_job(seed, 20)
    (plain, longer) = (improved(job), improved(job, Options { extra_cycles: 1 }))
    if job.crossing(longer) < job.crossing(plain) { continue }
    expect job.moved(longer) <= job.moved(plain)
    moved_less += Int(job.moved(longer) < job.moved(plain))
  }

  expect moved_less > 0
}

test "of two moves that gain the same, the smaller is made" (seed: u64) {
  job = Job.new([(0, 1, 5)], [0, 1], [20, 20])
  expect improved(Job { ..job, sizes: [3, 4] }, Options { seed }) == [1, 1]
  expect improved(Job { ..job, sizes: [4, 3] }, Options { seed }) == [0, 0]
}

test "less crossing weight wins, however much more data it moves" {
  // The budget covers item 1 or item 2, whose link is just a little heavier.
  star = Job.new([(1, 0, 100), (2, 0, 101)], [0, 1, 1], [9_999, 9_999])
  job = Job { ..star, sizes: [1, 1, 1_000], pinned: [1, 0, 0], move_budget: 1_000 }
  expect improved(job) == [0, 1, 0]
}

test "nine in ten of the small jobs that can be improved get the best placement there is" {
  var improvable = 0, solved = 0
  for seed in 0..400 {
    job = random_job(seed, 6)
    least = job.least_crossing()
    if least == job.crossing(job.placement) { continue }
    improvable += 1
    solved += Int(job.crossing(improved(job)) == least)
  }

  expect improvable > 100 and solved * 10 >= improvable * 9
}

test "19 in 20 of the small overfull jobs that can be relieved are, and the rest are refused" {
  var relievable = 0, relieved = 0, solved = 0
  for seed in 0..1_500 {
    job = overfull_job(seed, 6)
    if job.fits(job.placement) { continue }

    least = job.least_crossing()
    relievable += Int(least < job.crossing(job.placement))
    placement = improved(job) catch refusal {
      expect refusal is :over_capacity(rack) and job.rooms(job.placement)[rack] < 0
      continue
    }

    relieved += 1
    solved += Int(job.crossing(placement) == least)
  }

  expect relievable > 150 and relieved * 20 >= relievable * 19 and solved * 10 >= relievable * 9
}

test "the rules hold when the totals are close to the largest Int" (seed: Int) {
  job = random_job(seed, 12)
  weight_scale = Int.max_value() / max(job.weights.sum(), 1)
  total_size = max(job.sizes.sum(), 1)
  size_scale = Int.max_value() / total_size
  _ = improved(Job {
    ..job,
    weights: job.weights.map(weight => weight * weight_scale),
    sizes: job.sizes.map(size => size * size_scale),
    capacities: job.capacities.map(capacity => min(capacity, total_size) * size_scale),
    move_budget: job.move_budget * size_scale,
  })
}

test "a loss that the search's rounding shows as a gain isn't adopted" {
  // Item 0's link to item 1 rounds down by 3, so its links to rack 1 look 2 heavier and not 1
  // lighter.
  heavy = 1 << 40
  job = Job.new([(0, 1, heavy + 3), (0, 2, heavy), (0, 3, 2)], [0, 0, 1, 1], [9, 9])
  expect improved(Job { ..job, pinned: [0, 1, 1, 1] }) == [0, 0, 1, 1]
}

test "data that has nothing to gain stays where it is, whatever the budget" {
  job = Job.new(clique(0, 4) + clique(4, 8), [0, 0, 0, 1, 1, 1, 1, 1, 2], [99, 99, 99])
  expect improved(job) == [0, 0, 0, 0, 1, 1, 1, 1, 2]
}

test "a gain below the least gain moves nothing, and small moves may add up to enough" {
  (call, job) = (each(Call.all), split_pairs())
  expect call.result_for(job, Options { least_gain: 11 }) == [0, 1, 0, 1]
  expect call.result_for(job, Options { least_gain: each(10, 8, 0) }) == [0, 0, 0, 0]
  expect call.result_for(job) == [0, 0, 0, 0]
  expect job.crossing(job.placement) == 10 and job.moved([0, 0, 0, 0]) == 2
}

test "only the gain that the budget buys, or the floors allow, counts" {
  (call, job): (Call, Job) = each(
    (:improve, Job { ..split_pairs(), move_budget: 1 }),
    (:rebalance, Job { ..split_pairs(), move_budget: 1 }),
    (:rebalance, Job { ..split_pairs(), floors: [1, 1] }),
  )

  expect call.result_for(job, Options { least_gain: 8 }) == [0, 1, 0, 1]
  expect job.standing([0, 1, 0, 1]) == (0, 0, 10) and job.loads([0, 1, 0, 1]) == [2, 2]
  expect call.result_for(job, Options { least_gain: 7 }) == [0, 0, 0, 1]
  expect job.standing([0, 0, 0, 1]) == (0, 0, 3) and job.loads([0, 0, 0, 1]) == [3, 1]
}

test "the comparison with the least gain is exact" {
  call = each(Call.all)
  expect call.result_for(heavy_pair(), Options { least_gain: (1 << 62) + 1 }) == [0, 0]
  least_gain = each((1 << 62) + 2, Int.max_value())
  expect call.result_for(heavy_pair(), Options { least_gain }) == [0, 1]
}

test "a negative least gain is malformed" {
  options = Options { least_gain: each(-1, Int.min_value()) }
  expect each(Call.all).refusal_of(split_pairs(), options) == :malformed(:negative_least_gain)
}

test "an overfull job that gains too little is refused, and not reported as fitting" {
  job = Job.new([(0, 2, 5)], [0, 0, 1], [1, 2])
  expect improved(job, Options { least_gain: 5 }) == [1, 0, 1]
  expect Call.improve.refusal_of(job, Options { least_gain: 6 }) == :over_capacity(0)
}

test "the least gain takes or leaves the placement that's found after all the cycles" (
  seed: Int,
  item_count: u8,
  search_seed: u64,
  cycles: u8,
) {
  options = Options { seed: search_seed, extra_cycles: cycles % 3 }
  for job in [random_job(seed, item_count), wild_job(seed, item_count)] {
    if not job.fits(job.placement) { continue }
    found = improved(job, options)
    gained = job.crossing(job.placement) - job.crossing(found)
    expect improved(job, Options { ..options, least_gain: gained }) == found
    if gained < Int.max_value() {
      expect improved(job, Options { ..options, least_gain: gained + 1 }) == job.placement
    }
  }
}

test "a refusal's message names the rack, or the array and the entry" {
  (flaw, start): (input.Flaw, Str) = each(
    (:offsets_length, "offsets must"),
    (:weights_length, "weights must"),
    (:pinned_length, "pinned must"),
    (:placement_length, "placement must"),
    (:too_many_items, "there are more than 4294967295 items"),
    (:too_many_racks, "there are more than 4294967295 racks"),
    (:bad_offset(7), "offsets[7] "),
    (:unknown_neighbor(7), "neighbors[7] "),
    (:unknown_rack(7), "placement[7] "),
    (:bad_weight(7), "weights[7] "),
    (:bad_size(7), "sizes[7] "),
    (:negative_capacity(7), "capacities[7] "),
    (:negative_budget, "move_budget "),
    (:floors_length, "floors must"),
    (:negative_floor(7), "floors[7] is negative"),
    (:floor_over_capacity(7), "floors[7] is more than its rack's capacity"),
    (:floors_too_large(7), "floors[7] takes the total past"),
    (:negative_least_gain, "least_gain "),
  )

  expect describe(:malformed(flaw)).starts_with(start)
  expect describe(:over_capacity(7)).starts_with("rack 7 is over its capacity")
}

test "followers of a pinned item don't stop groups from joining it" {
  (job, crossing, moved) =
    each((followed_hub(1, 2, 7), 2, 2), (followed_hub(1_000, 10, 20_000), 10_000, 10_000))
  placement = each(Call.all).result_for(job)
  expect job.crossing(job.placement) == crossing and job.moved(placement) == moved
  expect placement.all(rack => rack == 0)
}

test "followers on a rack of their own don't spoil a grid's placement" {
  var job = dealt_grid(216, 64, 750)
  hub = add_hub(edit job, 1)
  add_followers(edit job, 200_000, hub, [(hub, 1)])
  expect job.crossing(job.placement) == 92_880 and job.crossing(improved(job)) <= 4_000
}

test "followers that can't gain leave groups the whole of a tight budget" {
  seed = each(0..30)
  groups = Job { ..followed_hub(40, 2 + seed % 9, 0), move_budget: 20 * (2 + seed % 9) }
  job = with_followers(groups, seed)
  expect job.crossing(job.placement) - job.crossing(improved(job)) == job.move_budget
}

// The followers change the order in which nodes pair, so the result may be another one.
test "followers that can't gain leave a grid's placement about as good" {
  grid = dealt_grid(64, 16, 264)
  job = with_followers(grid, each(0..30))
  placement = improved(job)
  expect placement[4_096..] == job.placement[4_096..]
  expect 10 * grid.crossing(placement[..4_096]) <= 13 * grid.crossing(improved(grid))
}
