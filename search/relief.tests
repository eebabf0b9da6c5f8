import /tests/model { Job }
import /tests/random_jobs { lopsided_job, wild_job, with_floors }

test "mending makes no rack worse, so its work is never thrown away" (seed: Int, item_count: u8) {
  fault: Fault = each(:excess, :shortfall)
  for job in [lopsided_job(seed, item_count, 9), with_floors(wild_job(seed, item_count), seed)] {
    var mender = Search.new(job.graph(), job.constraints(), random.new(seed))
    expect job.allows(mender.mend_level(job.finest(), job.placement, fault))
  }
}

test "mended racks are only used if they keep the rules and are more balanced" {
  job = Job.new([], [0, 0, 0], [1, 1, 0])
  expect keep_if_helpful(job.rules(), [0, 0, 1], job.placement) == [0, 0, 1]
  expect keep_if_helpful(job.rules(), [0, 1, 2], job.placement) == [0, 0, 0]
  expect keep_if_helpful(job.rules(), [0, 1, 0], [0, 0, 1]) == [0, 0, 1]
}

test "a change is harmful if it breaks a rule or loses balance, and neutral if it's only as good" {
  job = Job.new([], [0, 0, 0], [1, 1, 0])
  expect effect_of(job.rules(), [0, 0, 1], job.placement) == :helpful
  expect effect_of(job.rules(), [0, 1, 0], [0, 0, 1]) == :neutral
  expect effect_of(job.rules(), job.placement, [0, 0, 1]) == :harmful
  expect effect_of(job.rules(), [0, 1, 2], job.placement) == :harmful
}
