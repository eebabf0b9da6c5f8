import /tests/model { Job }
import /tests/random_jobs { random_job }

fn climbed(job: Job, terms: Terms = Terms { price: 0.0 }) -> List<u32> {
  items = job.finest()
  var layout = Layout.new(items, job.constraints(), job.placement)
  climb(edit layout, terms)
  layout.racks
}

test "a climb takes a loss on the way to a larger gain" {
  // Items 0 and 1 hold each other back, but gain if they both join item 2.
  job = Job.new([(0, 1, 5), (0, 2, 4), (1, 2, 4)], [0, 0, 1], [2, 3])
  expect climbed(job) == [1, 1, 1]
  expect climbed(Job { ..job, move_budget: 1 }) == [0, 0, 1]
}

test "a move has to be worth its price" {
  job = Job { ..Job.new([(0, 1, 10)], [0, 1], [8, 8]), sizes: [4, 4], pinned: [0, 1] }
  expect climbed(job, Terms { price: 2.0 }) == [1, 1]
  expect climbed(job, Terms { price: 3.0 }) == [0, 1]
}

test "a climb keeps the limits, and only moves anything for a gain" (seed: Int) {
  job = random_job(seed, 30)
  racks = climbed(job)
  expect job.rooms(racks).all(room => room >= 0) and job.moved(racks) <= job.move_budget
  expect racks == job.placement or job.crossing(racks) < job.crossing(job.placement)
}

test "a climb only takes a rack below its floor if the rack has leeway" {
  job = Job { ..Job.new([(0, 1, 5)], [0, 1], [2, 2]), pinned: [0, 1], floors: [1, 0] }
  expect climbed(job) == [0, 1]
  expect climbed(job, Terms { price: 0.0, leeways: [0.0, none] }) == [1, 1]
}
