// What the calls refuse, and what they say.

import /core/input { Flaw }
import /racksplit { describe }
import /search/search { Options }
import ./calls { Call, rebalanced }
import ./jobs { row_and_new_rack, split_pairs }
import ./model { Job }

test "malformed arrays are refused before anything is written" {
  job = Job.new([(0, 1, 1), (1, 2, 1)], [0, 1], [2, 2])
  expect Call.improve.refusal_of(job) == :malformed(:unknown_neighbor(1))
}

test "bad floors are refused before anything is written, and so is any other flaw" {
  job = row_and_new_rack()
  half = 1 << 62
  (bad, message): (Job, Str) = each(
    (Job { ..job, floors: [2] }, "floors must be empty, or as long as capacities"),
    (Job { ..job, floors: [2, -1] }, "floors[1] is negative"),
    (Job { ..job, floors: [2, 7] }, "floors[1] is more than its rack's capacity"),
    (
      Job { ..job, capacities: [half, half], floors: [half, half] },
      "floors[1] takes the total past 2^63 - 1",
    ),
    (Job { ..job, move_budget: -1 }, "move_budget is negative"),
  )

  refusal = Call.rebalance.refusal_of(bad)
  expect refusal is :malformed(_) and describe(refusal) == message
}

test "a negative least gain is malformed" {
  options = Options { least_gain: each(-1, Int.min_value()) }
  expect each(Call.all).refusal_of(split_pairs(), options) == :malformed(:negative_least_gain)
}

test "a refusal's message names the rack, or the array and the entry" {
  (flaw, start): (Flaw, Str) = each(
    (:offsets_length, "offsets must"),
    (:weights_length, "weights must"),
    (:pinned_length, "pinned must"),
    (:placement_length, "placement must"),
    (:too_many_items, "there are more than 4294967295 items"),
    (:too_many_racks, "there are more than 4294967295 racks"),
    (:bad_offset(7), "offsets[7] "),
    (:unknown_neighbor(7), "neighbors[7] "),
    (:unknown_rack(7), "placement[7] "),
    (:bad_weight(7), "weights[7] "),
    (:bad_size(7), "sizes[7] "),
    (:negative_capacity(7), "capacities[7] "),
    (:negative_budget, "move_budget "),
    (:floors_length, "floors must"),
    (:negative_floor(7), "floors[7] is negative"),
    (:floor_over_capacity(7), "floors[7] is more than its rack's capacity"),
    (:floors_too_large(7), "floors[7] takes the total past"),
    (:negative_least_gain, "least_gain "),
  )

  expect describe(:malformed(flaw)).starts_with(start)
  expect describe(:over_capacity(7)).starts_with("rack 7 is over its capacity")
}

test "of several flaws, the arrays' is named first, and then the floors'" {
  job = Job { ..Job.new([], [0, 2], [1, 1]), floors: [2, 0], move_budget: 2 }
  (bad, message): (Job, Str) = each(
    (job, "placement[1] isn't a rack"),
    (Job { ..job, placement: [0, 1] }, "floors[0] is more than its rack's capacity"),
    (Job { ..job, placement: [0, 1], floors: [1, 0] }, "least_gain is negative"),
  )

  expect describe(Call.rebalance.refusal_of(bad, Options { least_gain: -1 })) == message
}

test "of several overfull racks, the first is named" {
  job = Job { ..Job.new([], [0, 1, 2], [1, 2, 2]), sizes: [1, 3, 9], move_budget: 13 }
  expect Call.improve.refusal_of(job) == :over_capacity(1)
  expect rebalanced(job) == job.placement and job.imbalance(job.placement) == (8, 0)
}
