// Followers are items that are linked only to pinned ones. They mustn't hold the others back.

import ./calls { Call, improved }
import ./jobs { add_followers, add_hub, dealt_grid, followed_hub }
import ./model { Job }
import ./random_jobs { with_followers }

test "followers of a pinned item don't stop groups from joining it" {
  (job, crossing, moved) =
    each((followed_hub(1, 2, 7), 2, 2), (followed_hub(1_000, 10, 20_000), 10_000, 10_000))
  placement = each(Call.all).result_for(job)
  expect job.crossing(job.placement) == crossing and job.moved(placement) == moved
  expect placement.all(rack => rack == 0)
}

test "followers on a rack of their own don't spoil a grid's placement" {
  var job = dealt_grid(216, 64, 750)
  hub = add_hub(edit job, 1)
  add_followers(edit job, 200_000, hub, [(hub, 1)])
  expect job.crossing(job.placement) == 92_880 and job.crossing(improved(job)) <= 4_000
}

test "followers that can't gain leave groups the whole of a tight budget" {
  seed = each(0..30)
  groups = Job { ..followed_hub(40, 2 + seed % 9, 0), move_budget: 20 * (2 + seed % 9) }
  job = with_followers(groups, seed)
  expect job.crossing(job.placement) - job.crossing(improved(job)) == job.move_budget
}

// The followers change the order in which nodes pair, so the result may be another one.
test "followers that can't gain leave a grid's placement about as good" {
  grid = dealt_grid(64, 16, 264)
  job = with_followers(grid, each(0..30))
  placement = improved(job)
  expect placement[4_096..] == job.placement[4_096..]
  expect 10 * grid.crossing(placement[..4_096]) <= 13 * grid.crossing(improved(grid))
}
