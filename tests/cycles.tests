// What extra cycles add to a search.

import /search/search { Options }
import ./calls { improved, rebalanced }
import ./model { Job }
import ./random_jobs { lopsided_job, random_job }

// Returns the crossing weight after 0, 1 and 2 extra cycles.
fn crossings_by_cycles(job: Job, seed: u64) -> List<Int> {
  List.filled_by(3, extra => job.crossing(improved(job, Options {
    seed,
    extra_cycles: u32(extra),
  })))
}

test "extra cycles never make the result worse" (seed: u32) {
  expect crossings_by_cycles(random_job(seed, 40), seed).reversed().is_sorted()
}

test "each extra cycle finds less crossing weight for some jobs" {
  runs = List.filled_by(100, seed => crossings_by_cycles(random_job(seed, 40), 0))
  expect runs.any(crossings => crossings[1] < crossings[0])
  expect runs.any(crossings => crossings[2] < crossings[1])
}

test "an extra cycle that finds no less crossing weight never moves more, and may move less" {
  var moved_less = 0
  for seed in 0..200 {
    job = random_job(seed, 20)
    (plain, longer) = (improved(job), improved(job, Options { extra_cycles: 1 }))
    if job.crossing(longer) < job.crossing(plain) { continue }
    expect job.moved(longer) <= job.moved(plain)
    moved_less += Int(job.moved(longer) < job.moved(plain))
  }

  expect moved_less > 0
}

test "extra cycles never make a rebalance worse, and each makes it better for some jobs" {
  runs = List.filled_by(150, seed => {
    job = lopsided_job(seed, 30, 9)
    List.filled_by(3, extra => {
      placement = rebalanced(job, Options { seed: u64(seed), extra_cycles: u32(extra) })
      (job.standing(placement), job.moved(placement))
    })
  })

  expect runs.all(results => results.reversed().is_sorted())
  expect runs.any(results => results[1].0 < results[0].0)
  expect runs.any(results => results[2].0 < results[1].0)
}
