// Calls the library, and checks what it does against the plain model.

import /core/review { Refusal }
import /racksplit
import /search/search { Options }
import ./model { Job }

// The model takes too long to look for a missed move in a larger job.
const max_items_to_try_every_move = 40

// Improves the job's placement, checks every rule against the plain model, and returns the result.
pub fn improved(job: Job, options: Options = Options {}) -> List<u32> {
  var placement = job.placement
  report = racksplit.improve(job.graph(), job.limits(), edit placement, options)

  expect job.fits(placement) and job.keeps_pins_and_budget(placement)
  expect report.moved_size == job.moved(placement)
  expect report.crossing_before == job.crossing(job.placement)
  expect report.crossing_after == job.crossing(placement)
  expect placement == job.placement or report.crossing_after < report.crossing_before
  expect placement == job.placement
    or report.crossing_before - report.crossing_after >= options.least_gain
  placement
}

// Does the same with `rebalance`. It leaves out two rules, which have tests of their own: that
// relief makes only the moves it needs, and that a drain which fits is finished.
pub fn rebalanced(job: Job, options: Options = Options {}) -> List<u32> {
  var placement = job.placement
  report = racksplit.rebalance(job.graph(), job.limits(), job.floors, edit placement, options)

  expect job.allows(placement)
  expect placement == job.placement or job.standing(placement) < job.standing(job.placement)
  expect (report.excess_before, report.shortfall_before, report.crossing_before)
    == job.standing(job.placement)
  expect (report.excess_after, report.shortfall_after, report.crossing_after)
    == job.standing(placement)
  expect report.moved_size == job.moved(placement) and report.loads == job.loads(placement)

  is_small = placement.size <= max_items_to_try_every_move
  if is_small { expect job.missed_move(placement) is none }

  // Only relief that was due can excuse a migration that gains too little.
  gain = report.crossing_before - report.crossing_after
  if placement != job.placement and options.least_gain > max(gain, 0) {
    expect job.imbalance(placement) < job.imbalance(job.placement)
    if is_small { expect job.missed_move(job.placement) is not none }
  }

  placement
}

// For a test that holds of both calls.
pub type Call = improve | rebalance

pub fn Call.result_for(self, job: Job, options: Options = Options {}) -> List<u32> {
  match self {
    :improve => improved(job, options)
    :rebalance => rebalanced(job, options)
  }
}

// Checks that the job is refused and its placement is left alone, and returns the refusal.
pub fn Call.refusal_of(self, job: Job, options: Options = Options {}) -> Refusal {
  var placement = copy job.placement
  {
    match self {
      :improve => _ = racksplit.improve(job.graph(), job.limits(), edit placement, options)
      :rebalance =>
        _ = racksplit.rebalance(job.graph(), job.limits(), job.floors, edit placement, options)
    }
  } catch refusal {
    expect placement == job.placement
    return refusal
  }

  panic("it should have been refused")
}
