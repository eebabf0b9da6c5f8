// Builds by hand the links and the jobs that the tests use.

import ./model { Edge, Job }

// Returns links from each item to the next, with these weights.
pub fn row(weights: [Int]) -> List<Edge> {
  List.filled_by(weights.size, item => (item, item + 1, weights[item]))
}

// Returns the links of a row of that many items. Each has weight 1.
pub fn even_row(item_count: Size) -> List<Edge> { row(List.filled(item_count - 1, 1)) }

// The same, but neighbors are numbered 7 apart, so the count mustn't be a multiple of 7.
pub fn scattered_row(item_count: Size) -> List<Edge> {
  even_row(item_count).map(((a, b, weight)) => (a * 7 % item_count, b * 7 % item_count, weight))
}

// Returns links between every two of the items in `first..end`.
pub fn clique(first: Int, end: Int) -> List<Edge> {
  var edges = List<Edge>()
  for a in first..end {
    for b in first..a { edges.push((a, b, 10)) }
  }

  edges
}

// Two pairs are each split between the racks. Joining the first gains 7, and the second 3.
pub fn split_pairs() -> Job {
  job = Job.new([(0, 1, 7), (2, 3, 3)], [0, 1, 0, 1], [4, 4])
  Job { ..job, pinned: [1, 0, 1, 0], move_budget: 2 }
}

// One pair is split, and the weight of its link is 2^62 + 1, which no float can hold.
pub fn heavy_pair() -> Job {
  Job { ..Job.new([(0, 1, (1 << 62) + 1)], [0, 1], [2, 2]), pinned: [1, 0], move_budget: 1 }
}

// Six items in a row on rack 0, and an empty rack.
pub fn row_and_new_rack() -> Job {
  job = Job.new(row([5, 5, 5, 1, 5]), List.filled(6, u32(0)), [6, 6])
  Job { ..job, floors: [2, 2], move_budget: 2 }
}

// Rack 0 is retired. Its two items are linked, but have to go to different racks.
pub fn splitting_drain() -> Job {
  job = Job.new([(0, 1, 10), (0, 2, 3), (1, 3, 1)], [0, 0, 1, 2], [0, 2, 2])
  Job { ..job, pinned: [0, 0, 1, 1], move_budget: 2 }
}

// Each item is linked to the one on its right and the one below. They're dealt out to the racks.
pub fn dealt_grid(side: Int, rack_count: Int, capacity: Int) -> Job {
  var job = Job.new([], [], List.filled(rack_count, capacity))
  for item in 0..side * side {
    var links = List<(Int, Int)>()
    if item % side + 1 < side { links.push((item + 1, 1)) }
    if item / side + 1 < side { links.push((item + side, 1)) }
    job.add_item(1, u32(item % rack_count), links)
  }

  job
}

// Item 0 is pinned on rack 0, and every other item has a light link to it. The groups are tightly
// linked and on rack 1, and the followers are on rack 0. There's room and budget for everything.
pub fn followed_hub(group_count: Int, group_size: Int, follower_count: Int) -> Job {
  item_count = 1 + group_count * group_size + follower_count
  var job = Job { ..Job.new([], [0], [item_count, item_count]), pinned: [1] }
  job.move_budget = item_count
  for _ in 0..group_count {
    first = job.sizes.size
    for at in 0..group_size {
      job.add_item(1, 1, [(0, 1)] + List.filled_by(at, other => (first + other, 5)))
    }
  }

  for _ in 0..follower_count { job.add_item(1, 0, [(0, 1)]) }
  job
}

// Adds a rack that a pinned item fills, and returns that item.
pub fn add_hub(edit job: Job, size: Int) -> Int {
  job.add_item(size, u32(job.capacities.size), [])
  job.capacities.push(size)
  job.pinned[job.sizes.size - 1] = 1
  job.sizes.size - 1
}

// Adds items of size 1 to a hub's rack, and just enough capacity for them.
pub fn add_followers(edit job: Job, count: Int, hub: Int, links: [(Int, Int)]) {
  rack = job.placement[hub]
  for _ in 0..count { job.add_item(1, rack, links) }
  job.capacities[rack] += count
}
