// How little traffic `improve` leaves, and which data it moves for that.

import random
import /search/search { Options }
import ./calls { improved }
import ./jobs { clique }
import ./model { Edge, Job }
import ./random_jobs { random_job }

test "an item moves to a pinned neighbor" {
  job = Job.new([(0, 1, 1)], [0, 1], [2, 2])
  expect improved(Job { ..job, pinned: [1, 0] }) == [0, 0]
  expect improved(Job { ..job, pinned: [0, 255] }) == [1, 1]
  expect improved(Job { ..job, pinned: [1, 1] }) == [0, 1]
}

test "a tight group moves as one, though each of its items would lose by going first" {
  job = Job.new(clique(0, 8) + [(0, 8, 1)], [0, 0, 0, 0, 0, 0, 0, 0, 1], [8, 20])
  expect improved(job).all(rack => rack == 1)
}

test "items trade places between full racks, if the budget covers both" {
  job = Job { ..Job.new([(0, 2, 5), (1, 3, 5)], [0, 0, 1, 1], [2, 2]), pinned: [1, 0, 0, 1] }
  expect improved(Job { ..job, move_budget: 2 }) == [0, 1, 0, 1]
  expect improved(Job { ..job, move_budget: 1 }) == [0, 0, 1, 1]
}

test "items go round a ring of three full racks" {
  job = Job.new([(3, 1, 5), (4, 2, 5), (5, 0, 5)], [0, 1, 2, 0, 1, 2], [2, 2, 2])
  expect improved(Job { ..job, pinned: [1, 1, 1, 0, 0, 0], move_budget: 3 }) == [0, 1, 2, 1, 2, 0]
}

test "communities that are scattered over full racks are brought together" (seed: Int) {
  // Four cliques of 12 are joined in a ring by four light links.
  var edges = List<Edge>(), placement = List.filled_by(48, item => u32(item % 4))
  for first in 0..48 by 12 {
    edges += clique(first, first + 12) + [(first, (first + 13) % 48, 1)]
  }

  var rng = random.new(seed)
  rng.shuffle(edit placement)

  job = Job.new(edges, placement, [12, 12, 12, 12])
  expect job.crossing(improved(job)) == 4
}

test "nine in ten of the small jobs that can be improved get the best placement there is" {
  var improvable = 0, solved = 0
  for seed in 0..400 {
    job = random_job(seed, 6)
    least = job.least_crossing()
    if least == job.crossing(job.placement) { continue }
    improvable += 1
    solved += Int(job.crossing(improved(job)) == least)
  }

  expect improvable > 100 and solved * 10 >= improvable * 9
}

test "the whole budget can be used, and an item of size 0 needs none" {
  job = Job { ..Job.new([(0, 1, 1)], [0, 1], [20, 20]), sizes: [7, 9] }
  expect improved(Job { ..job, move_budget: 7 }) == [1, 1]
  expect improved(Job { ..job, move_budget: 6 }) == [0, 1]
  expect improved(Job { ..job, sizes: [7, 0], move_budget: 0 }) == [0, 0]
}

test "a small budget goes to the moves that gain the most for their size" {
  // Item 1 gains the most, but the same budget moves items 2 to 4.
  star = Job.new([(1, 0, 10), (2, 0, 6), (3, 0, 6), (4, 0, 6)], [0, 1, 1, 1, 1], [99, 99])
  job = Job { ..star, sizes: [1, 3, 1, 1, 1], pinned: [1, 0, 0, 0, 0], move_budget: 3 }
  expect improved(job) == [0, 1, 0, 0, 0]
}

test "of two moves that gain the same, the smaller is made" (seed: u64) {
  job = Job.new([(0, 1, 5)], [0, 1], [20, 20])
  expect improved(Job { ..job, sizes: [3, 4] }, Options { seed }) == [1, 1]
  expect improved(Job { ..job, sizes: [4, 3] }, Options { seed }) == [0, 0]
}

test "less crossing weight wins, however much more data it moves" {
  // The budget covers item 1 or item 2, whose link is just a little heavier.
  star = Job.new([(1, 0, 100), (2, 0, 101)], [0, 1, 1], [9_999, 9_999])
  job = Job { ..star, sizes: [1, 1, 1_000], pinned: [1, 0, 0], move_budget: 1_000 }
  expect improved(job) == [0, 1, 0]
}

test "data that has nothing to gain stays where it is, whatever the budget" {
  job = Job.new(clique(0, 4) + clique(4, 8), [0, 0, 0, 1, 1, 1, 1, 1, 2], [99, 99, 99])
  expect improved(job) == [0, 0, 0, 0, 1, 1, 1, 1, 2]
}

test "an item of size 0 may go to a retired rack" {
  job = Job {
    ..Job.new([(0, 1, 1)], [0, 1], [0, 5]),
    sizes: [0, 0],
    pinned: [1, 0],
    move_budget: 0,
  }

  expect improved(job) == [0, 0]
  expect job.crossing(job.placement) == 1 and job.crossing([0, 0]) == 0 and job.moved([0, 0]) == 0
}
