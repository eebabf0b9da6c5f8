// Draws jobs from a seed.

import random { Rng }
import ./jobs { add_followers, add_hub }
import ./model { Job }

// A job with uneven sizes and weights, repeated links and some pins. Its placement fits, though
// often with no room to spare, and its budget may be anything up to the total size.
pub fn random_job(seed: Int, item_count: Size) -> Job {
  var rng = random.new(seed)
  rack_count = 1 + rng.below(4)
  edges = List.filled_by(item_count * rng.below(4), _ => {
    (rng.below(item_count), rng.below(item_count), rng.below(10))
  })

  placement = List.filled_by(item_count, _ => u32(rng.below(rack_count)))
  sizes = List.filled_by(item_count, _ => rng.below(5))
  var capacities = List.filled_by(rack_count, _ => rng.below(2) * rng.below(8))
  for item, rack in placement { capacities[rack] += sizes[item] }

  pinned = List.filled_by(item_count, _ => u8(Int(rng.chance(0.15))))
  move_budget = rng.below(sizes.sum() + 1)
  Job { ..Job.new(edges, placement, capacities), sizes, pinned, move_budget }
}

// The same, but rack 0 and a fifth of the others are a little over capacity, unless they're empty.
pub fn overfull_job(seed: Int, item_count: Size) -> Job {
  var job = random_job(seed, item_count), rng = random.stream(u64.wrap(seed), 1)
  for rack, room in job.rooms(job.placement) {
    if rack == 0 or rng.chance(0.2) {
      job.capacities[rack] = max(job.capacities[rack] - room - 1 - rng.below(3), 0)
    }
  }

  job
}

// Some racks of large, linked items are over capacity. A spare rack and the budget can take each
// one's excess and its largest item on top, whichever items leave, and a little more. Small strays
// compete for both, and any one of them gains more than the relief could lose. So a placement
// exists that fits and has less crossing weight.
pub fn relievable_job(seed: Int, items_per_rack: Size) -> Job {
  var rng = random.new(seed), job = Job.new([], [], []), ample = 0
  for rack in 0..u32(1 + rng.below(4)) {
    first = job.sizes.size
    least_size = 1 + rng.below(30)
    for at in 0..items_per_rack {
      links = List.filled_by(3, _ => (first + rng.below(at + 1), 1 + rng.below(9)))
      job.add_item(least_size + rng.below(least_size), rack, links)
    }

    sizes = job.sizes[first..]
    excess = 1 + rng.below(max(sizes.sum() >> rng.below(8), 1))
    job.capacities.push(max(sizes.sum() - excess, 0))
    ample += excess + (sizes.max() else 0)
  }

  anchor = job.sizes.size
  spare_rack = u32(job.capacities.size)
  job.add_item(0, spare_rack, [])
  job.pinned[anchor] = 1

  stray_count = 1 + rng.below(200)
  stray_weight = job.weights.sum() + 2
  for at in 0..stray_count {
    job.add_item(1, spare_rack + 1, [(anchor, stray_weight), (anchor + 1 + at / 2 * 2, 1)])
  }

  job.capacities += [ample + 1 + rng.below(1 << rng.below(8)), stray_count]
  job.move_budget = ample + 1 + rng.below(1 << rng.below(8))
  job
}

// A job whose capacities and floors have nothing to do with its placement.
pub fn lopsided_job(seed: Int, item_count: Size, max_size: Int) -> Job {
  var job = random_job(seed, item_count), rng = random.stream(u64.wrap(seed), 3)
  job.sizes = job.sizes.map(_ => 1 + rng.below(max_size))
  rack_count = job.capacities.size + rng.below(2)
  job.capacities = List.filled_by(rack_count, _ => rng.below(3 * job.sizes.sum() / rack_count + 1))
  job.floors = job.capacities.map(capacity => rng.below(capacity + 1) >> rng.below(2))
  job.move_budget = rng.below(job.sizes.sum() + 1)
  job
}

// A job whose only overfull racks are retired, with nothing pinned on them and enough budget to
// empty them. Each of their items has room set aside on some other rack, often with none to spare.
pub fn retiring_job(seed: Int, item_count: Size) -> Job {
  var job = random_job(seed, item_count), rng = random.stream(u64.wrap(seed), 4)
  (retired_count, other_count) = (1 + rng.below(2), 1 + rng.below(12))
  (size_bits, slack) = (1 + rng.below(1 << rng.below(6)), 1 + rng.below(2) * rng.below(9))
  job.capacities =
    List.filled(retired_count, 0) + List.filled_by(other_count, _ => rng.below(slack))
  job.move_budget = rng.below(2) * rng.below(1 << size_bits)
  for item in 0..item_count {
    (size, rack) = (rng.below(2 << rng.below(size_bits)), retired_count + rng.below(other_count))
    (job.sizes[item], job.placement[item]) = (size, u32(rack))
    job.capacities[rack] += size
    if rng.chance(0.6) {
      (job.placement[item], job.pinned[item]) = (u32(rng.below(retired_count)), 0)
      job.move_budget += size
    }
  }

  job
}

// Some of 8,000 items are linked in a path or at random. The rest are a mix of items with no links,
// with links that can't cross, in pairs of their own, or linked only to a pinned item.
pub fn partly_idle_job(seed: Int) -> Job {
  var rng = random.new(seed), job = Job.new([], [], List.filled(1 + rng.below(4), 24_000))
  busy_count = 8_000 >> rng.below(8)
  is_path = rng.chance(0.5)
  idle_kinds = 1 + rng.below(4)
  for item in 0..8_000 {
    links: List<(Int, Int)> = if item < busy_count {
      [(if is_path { max(item - 1, 0) } else { rng.below(busy_count) }, 1)]
    } else {
      match item / 2 % idle_kinds {
        0 => []
        1 => [(item, 1), (0, 0)]
        2 => [(item ^ 1, 1)]
        else => [(0, 1)]
      }
    }

    job.add_item(rng.below(4), u32(item * job.capacities.size / 8_000), links)
  }

  job.pinned[0] = 1
  job
}

// A job that's well formed, but may be odd in any way: hubs, more racks than items, numbers from 0
// to the largest Int side by side, nearly everything pinned, or racks that are far over capacity.
pub fn wild_job(seed: Int, item_count: Size) -> Job {
  var rng = random.new(seed)
  rack_count = 1 + rng.below(1 << rng.below(7))
  used_racks = 1 + rng.below(rack_count)
  hub_count = 1 + rng.below(max(item_count >> rng.below(6), 1))
  edges = wild_amounts(item_count * rng.below(6), edit rng)
    .map(weight => { (rng.below(item_count), rng.below(hub_count), weight) })

  placement = List.filled_by(item_count, _ => u32(rng.below(used_racks)))
  pin_chance = [0.0, 0.1, 0.9][rng.below(3)]
  var job = Job {
    ..Job.new(edges, placement, List.filled(rack_count, 0)),
    sizes: wild_amounts(item_count, edit rng),
    pinned: List.filled_by(item_count, _ => u8(Int(rng.chance(pin_chance)) << rng.below(8))),
  }

  total_size = job.sizes.sum()
  shrink_chance = [0.0, 0.0, 0.3][rng.below(3)]
  job.capacities = job.rooms(placement).map(room => {
    load = -room
    if rng.chance(shrink_chance) { return load - wild_share(load, edit rng) }
    load.saturating_add(wild_share([total_size, Int.max_value()][rng.below(2)], edit rng))
  })

  job.move_budget = wild_share([total_size, Int.max_value()][rng.below(2)], edit rng)
  job
}

// Gives the job floors that may be met already, be within reach or not, or fill a rack exactly.
pub fn with_floors(take job: Job, seed: Int) -> Job {
  var rng = random.stream(u64.wrap(seed), 2), allowance = Int.max_value(), floors = List<Int>()
  for rack, load in job.loads(job.placement) {
    wanted =
      wild_share([load, load.saturating_add(5), job.capacities[rack]][rng.below(3)], edit rng)
    floors.push(min(min(wanted, job.capacities[rack]), allowance))
    allowance -= floors[rack]
  }

  Job { ..job, floors }
}

// Adds followers on full racks of their own, none of which can gain by moving. They may be with
// their hub, be torn between two, or be kept from it by the hub's own size or its other followers.
pub fn with_followers(take start: Job, seed: Int) -> Job {
  var job = start, rng = random.new(seed)
  for _ in 0..1 + rng.below(3) {
    (count, weight) = (1 + rng.below(8_000), 1 + rng.below(99))
    (near, far) = (add_hub(edit job, 1), add_hub(edit job, 1 + rng.below(2) * count))
    links: List<(Int, Int)> = match rng.below(3) {
      0 => [(near, weight)]
      1 => [(near, weight), (far, weight)]
      else => [(far, weight)]
    }

    add_followers(edit job, count, near, links)
    add_followers(edit job, rng.below(2) * count, far, [(far, weight)])
  }

  job
}

// Returns amounts of very different sizes, which may add up to the largest Int.
fn wild_amounts(count: Size, edit rng: Rng) -> List<Int> {
  most = [1, 9, 1 << 25, Int.max_value() / max(count, 1)][rng.below(4)]
  var amounts = List.filled_by(count, _ => wild_share(most, edit rng))
  if count > 0 and rng.chance(0.2) {
    rest = Int.max_value() - amounts.sum()
    amounts[rng.below(count)] += rest
  }

  amounts
}

fn wild_share(whole: Int, edit rng: Rng) -> Int {
  match rng.below(4) {
    0 => 0
    1 => whole
    2 => whole >> rng.below(63)
    else => rng.below(max(whole, 1))
  }
}
