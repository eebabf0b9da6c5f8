// What `improve` does with a rack that starts over its capacity.

import random
import /search/search { Options }
import ./calls { improved }
import ./jobs { clique }
import ./model { Edge, Job }
import ./random_jobs { overfull_job, random_job, relievable_job }

test "an overfull rack is relieved if the crossing weight falls overall" {
  // Splitting items 0 and 1 costs 2, and joining items 2 and 3 saves 3.
  job = Job.new([(0, 1, 2), (2, 3, 3)], [0, 0, 1, 2], [1, 3, 1])
  expect job.crossing(improved(job)) == 2
}

test "an overfull job either ends within every limit or is refused" (seed: Int, shortfall: u8) {
  var job = random_job(seed, 20)
  job.capacities[0] = max(job.capacities[0] - shortfall % 16, 0)
  _ = improved(job) catch refusal {
    expect refusal == :over_capacity(0) and job.rooms(job.placement)[0] < 0
  }
}

test "relieving a rack doesn't go over the budget" {
  job = Job.new([(0, 2, 5)], [0, 0, 1], [1, 2])
  expect improved(Job { ..job, move_budget: 1 }) == [1, 0, 1]
  expect improved(Job { ..job, move_budget: 0 }) fails :over_capacity(0)
}

test "an overfull rack gets the budget that it needs, before traffic does" {
  // Rack 0 is over by 1, but its two items have size 100, and only rack 3 can take one. Five
  // strays of size 1 would each gain by joining item 2, and the budget covers two of them too.
  edges = [(0, 1, 1)] + List.filled_by(5, stray => (3 + stray, 2, 5))
  var job = Job.new(edges, [0, 0, 1] + List.filled(5, u32(2)), [199, 405, 5, 100])
  (job.sizes[0], job.sizes[1], job.sizes[2]) = (100, 100, 400)
  job.move_budget = 102
  expect job.crossing(improved(job)) == 1 + 3 * 5
}

// Ten cliques of 2 to 6 items have a rack each, which holds just that clique. Some items have
// strayed to the first rack, and the budget is just enough to send them back.
test "strays are always sent home from an overfull rack, with no room or budget to spare" (
  seed: Int,
) {
  var rng = random.new(seed), edges = List<Edge>(), homes = List<u32>(), placement = List<u32>()
  capacities = List.filled_by(10, _ => 2 + rng.below(5))
  for rack, size in capacities {
    edges += clique(homes.size, homes.size + size)
    strays = 1 + rng.below(size / 2)
    homes.grow_by(size, u32(rack))
    placement.grow_by(strays, 0)
    placement.grow_by(size - strays, u32(rack))
  }

  job = Job.new(edges, placement, capacities)
  expect improved(Job { ..job, move_budget: job.moved(homes) }) == homes
}

test "overfull racks are always relieved if there's ample room and budget, and traffic to save" (
  seed: Int,
  items_per_rack: u8,
  search_seed: u64,
) {
  _ = improved(relievable_job(seed, items_per_rack), Options { seed: search_seed })
}

test "none of a thousand small jobs that are easy to relieve is refused" {
  var refused = 0
  for seed in 0..1_000 {
    _ = improved(relievable_job(seed, 1 + seed % 20)) catch _ { refused += 1 }
  }

  expect refused == 0
}

test "19 in 20 of the small overfull jobs that can be relieved are, and the rest are refused" {
  var relievable = 0, relieved = 0, solved = 0
  for seed in 0..1_500 {
    job = overfull_job(seed, 6)
    if job.fits(job.placement) { continue }

    least = job.least_crossing()
    relievable += Int(least < job.crossing(job.placement))
    placement = improved(job) catch refusal {
      expect refusal is :over_capacity(rack) and job.rooms(job.placement)[rack] < 0
      continue
    }

    relieved += 1
    solved += Int(job.crossing(placement) == least)
  }

  expect relievable > 150 and relieved * 20 >= relievable * 19 and solved * 10 >= relievable * 9
}
