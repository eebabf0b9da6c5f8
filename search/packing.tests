import /tests/model { Job }
import /tests/random_jobs { retiring_job }

test "with no wishes, it packs exactly the jobs that the plain model does" (
  seed: Int,
  item_count: u8,
) {
  job = retiring_job(seed, item_count)
  packed = pack(job.rules(), job.placement)
  expect (packed is not none) == job.fits_largest_first()
  if packed is some(racks) { expect job.fits(racks) and job.allows(racks) }
}

test "an item gets its wish, unless a larger one has taken the room" {
  job = Job { ..Job.new([], [0, 0, 0], [0, 3, 1, 2]), sizes: [1, 1, 3] }
  expect pack(job.rules(), [3, 1, 0]) == [3, 2, 1]
}

test "pinned items and those of size 0 stay, and the budget has to cover the rest" {
  job = Job { ..Job.new([], [0, 0, 0], [0, 9]), sizes: [0, 1, 2], pinned: [0, 1, 0] }
  expect pack(Job { ..job, move_budget: 2 }.rules(), job.placement) == [0, 0, 1]
  expect pack(Job { ..job, move_budget: 1 }.rules(), job.placement) is none
}
