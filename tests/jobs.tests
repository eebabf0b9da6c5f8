// Builds the inputs that the tests use.

import random { Rng }
import ./model { Job }

// Two pairs are each split between the racks. Joining the first gains 7, and the second 3.
pub fn split_pairs() -> Job {
  job = Job.new([(0, 1, 7), (2, 3, 3)], [0, 1, 0, 1], [4, 4])
  Job { ..job, pinned: [1, 0, 1, 0], move_budget: 2 }
}

// One pair is split, and the weight of its link is 2^62 + 1, which no float can hold.
pub fn heavy_pair() -> Job {
  Job { ..Job.new([(0, 1, (1 << 62) + 1)], [0, 1], [2, 2]), pinned: [1, 0], move_budget: 1 }
}

// Item 0 is pinned on rack 0, and every other item has a light link to it. The groups are tightly
// linked and on rack 1, and the followers are on rack 0. There's room and budget for everything.
pub fn followed_hub(group_count: Int, group_size: Int, follower_count: Int) -> Job {
  item_count = 1 + group_count * group_size + follower_count
  var job = Job { ..Job.new([], [0], [item_count, item_count]), pinned: [1] }
  job.move_budget = item_count
  for _ in 0..group_count {
    first = job.sizes.size
    for at in 0..group_size {
      job.add_item(1, 1, [(0, 1)] + List.filled_by(at, other => (first + other, 5)))
    }
  }

  for _ in 0..follower_count { job.add_item(1, 0, [(0, 1)]) }
  job
}

// A job with uneven sizes and weights, repeated links and some pins. Its placement fits, though
// often with no room to spare, and its budget may be anything up to the total size.
pub fn random_job(seed: Int, item_count: Size) -> Job {
  var rng = random.new(seed)
  rack_count = 1 + rng.below(4)
  edges = List.filled_by(item_count * rng.below(4), _ => {
    (rng.below(item_count), rng.below(item_count), rng.below(10))
  })

  placement = List.filled_by(item_count, _ => u32(rng.below(rack_count)))
  sizes = List.filled_by(item_count, _ => rng.below(5))
  var capacities = List.filled_by(rack_count, _ => rng.below(2) * rng.below(8))
  for item, rack in placement { capacities[rack] += sizes[item] }

  pinned = List.filled_by(item_count, _ => u8(Int(rng.chance(0.15))))
  move_budget = rng.below(sizes.sum() + 1)
  Job { ..Job.new(edges, placement, capacities), sizes, pinned, move_budget }
}

// The same, but rack 0 and a fifth of the others are a little over capacity, unless they're empty.
pub fn overfull_job(seed: Int, item_count: Size) -> Job {
  var job = random_job(seed, item_count), rng = random.stream(u64.wrap(seed), 1)
  for rack, room in job.rooms(job.placement) {
    if rack == 0 or rng.chance(0.2) {
      job.capacities[rack] = max(job.capacities[rack] - room - 1 - rng.below(3), 0)
    }
  }

  job
}

// A job that's well formed, but may be odd in any way: hubs, more racks than items, numbers from 0
// to the largest Int side by side, nearly everything pinned, or racks that are far over capacity.
pub fn wild_job(seed: Int, item_count: Size) -> Job {
  var rng = random.new(seed)
  rack_count = 1 + rng.below(1 << rng.below(7))
  used_racks = 1 + rng.below(rack_count)
  hub_count = 1 + rng.below(max(item_count >> rng.below(6), 1))
  edges = wild_amounts(item_count * rng.below(6), edit rng)
    .map(weight => { (rng.below(item_count), rng.below(hub_count), weight) })

  placement = List.filled_by(item_count, _ => u32(rng.below(used_racks)))
  pin_chance = [0.0, 0.1, 0.9][rng.below(3)]
  var job = Job {
    ..Job.new(edges, placement, List.filled(rack_count, 0)),
    sizes: wild_amounts(item_count, edit rng),
    pinned: List.filled_by(item_count, _ => u8(Int(rng.chance(pin_chance)) << rng.below(8))),
  }

  total_size = job.sizes.sum()
  shrink_chance = [0.0, 0.0, 0.3][rng.below(3)]
  job.capacities = job.rooms(placement).map(room => {
    load = -room
    if rng.chance(shrink_chance) { return load - wild_share(load, edit rng) }
    load.saturating_add(wild_share([total_size, Int.max_value()][rng.below(2)], edit rng))
  })

  job.move_budget = wild_share([total_size, Int.max_value()][rng.below(2)], edit rng)
  job
}

// Gives the job floors that may be met already, be within reach or not, or fill a rack exactly.
pub fn with_floors(take job: Job, seed: Int) -> Job {
  var rng = random.stream(u64.wrap(seed), 2), allowance = Int.max_value(), floors = List<Int>()
  for rack, load in job.loads(job.placement) {
    wanted =
      wild_share([load, load.saturating_add(5), job.capacities[rack]][rng.below(3)], edit rng)
    floors.push(min(min(wanted, job.capacities[rack]), allowance))
    allowance -= floors[rack]
  }

  Job { ..job, floors }
}

// A job whose capacities and floors have nothing to do with its placement.
pub fn lopsided_job(seed: Int, item_count: Size, max_size: Int) -> Job {
  var job = random_job(seed, item_count), rng = random.stream(u64.wrap(seed), 3)
  job.sizes = job.sizes.map(_ => 1 + rng.below(max_size))
  rack_count = job.capacities.size + rng.below(2)
  job.capacities = List.filled_by(rack_count, _ => rng.below(3 * job.sizes.sum() / rack_count + 1))
  job.floors = job.capacities.map(capacity => rng.below(capacity + 1) >> rng.below(2))
  job.move_budget = rng.below(job.sizes.sum() + 1)
  job
}

// A job whose only overfull racks are retired, with nothing pinned on them and enough budget to
// empty them. Each of their items has room set aside on some other rack, often with none to spare.
pub fn retiring_job(seed: Int, item_count: Size) -> Job {
  var job = random_job(seed, item_count), rng = random.stream(u64.wrap(seed), 4)
  (retired_count, other_count) = (1 + rng.below(2), 1 + rng.below(12))
  (size_bits, slack) = (1 + rng.below(1 << rng.below(6)), 1 + rng.below(2) * rng.below(9))
  job.capacities =
    List.filled(retired_count, 0) + List.filled_by(other_count, _ => rng.below(slack))
  job.move_budget = rng.below(2) * rng.below(1 << size_bits)
  for item in 0..item_count {
    (size, rack) = (rng.below(2 << rng.below(size_bits)), retired_count + rng.below(other_count))
    (job.sizes[item], job.placement[item]) = (size, u32(rack))
    job.capacities[rack] += size
    if rng.chance(0.6) {
      (job.placement[item], job.pinned[item]) = (u32(rng.below(retired_count)), 0)
      job.move_budget += size
    }
  }

  job
}

// Returns amounts of very different sizes, which may add up to the largest Int.
fn wild_amounts(count: Size, edit rng: Rng) -> List<Int> {
  most = [1, 9, 1 << 25, Int.max_value() / max(count, 1)][rng.below(4)]
  var amounts = List.filled_by(count, _ => wild_share(most, edit rng))
  if count > 0 and rng.chance(0.2) {
    rest = Int.max_value() - amounts.sum()
    amounts[rng.below(count)] += rest
  }

  amounts
}

fn wild_share(whole: Int, edit rng: Rng) -> Int {
  match rng.below(4) {
    0 => 0
    1 => whole
    2 => whole >> rng.below(63)
    else => rng.below(max(whole, 1))
  }
}
