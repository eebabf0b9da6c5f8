// Splits a weighted graph across racks, so that less traffic crosses between them.

must only panic explicitly

import ./core/input { Graph, Limits, are_floors, is_well_formed }
import ./core/recount { crossing_weight, fits, gain, load, moved_size }
import ./core/review { BalanceReport, Refusal, Report }
import ./core/rules { Rules, keeps_pins, spares_retired_racks }
import ./search/search { Options }

// Looks for a placement with less crossing weight, and overwrites `placement` if it finds one that
// gains at least the least gain. `placement` has each item's rack, as a position in the capacities.
export fn improve(
  graph: Graph,
  limits: Limits,
  edit placement: [u32],
  options: Options = Options {},
) -> Report fails Refusal {
  // **Capacity.** Every item is on a real rack, and no rack holds more than it may.
  claim if succeeds {
    every rack in placement { rack < limits.capacities.size }
  }

  claim if succeeds { fits(graph.sizes, limits.capacities, placement) }

  // **Pins.**
  claim keeps_pins(limits.pinned, old placement, placement)

  // **Budget.**
  claim if succeeds {
    moved_size(graph.sizes, old placement, placement) <= limits.move_budget
  }

  // **Exact report.**
  claim if succeeds {
    result.crossing_before == crossing_weight(graph, old placement)
      and result.crossing_after == crossing_weight(graph, placement)
      and result.moved_size == moved_size(graph.sizes, old placement, placement)
  }

  // **Only better.**
  claim placement == old placement
    or crossing_weight(graph, placement) < crossing_weight(graph, old placement)
  claim if fails { placement == old placement }

  // **Least gain.**
  claim placement == old placement or gain(graph, old placement, placement) >= options.least_gain

  // **Fair refusal.**
  claim (fails :malformed(_))
    == (not is_well_formed(graph, limits, old placement) or options.least_gain < 0)
  claim if fails :over_capacity(rack) {
    rack < limits.capacities.size and load(graph.sizes, placement, rack) > limits.capacities[rack]
  }

  claim if is_well_formed(graph, limits, old placement)
      and options.least_gain >= 0
      and fits(graph.sizes, limits.capacities, old placement) {
    succeeds
  }

  // **Always an answer.** Whatever the input, it ends in a report or a refusal, given enough
  // memory and stack.
  claim never panics except ["deep recursion"]
  claim terminates

  if input.find_flaw(graph, limits, placement) is some(flaw) { fail :malformed(flaw) }
  if options.least_gain < 0 { fail :malformed(:negative_least_gain) }
  proposal = search.propose(graph, limits, placement, options)
  review.adopt_if_better(graph, limits, edit placement, proposal, options.least_gain)
}

// Looks for a placement with less excess over the capacities, then less shortfall below the floors,
// and then less crossing weight, and overwrites `placement` if it finds one. `floors` has the least
// load that's wanted on each rack, or is empty if they're all 0. The least gain holds back a
// migration as in `improve`, but never a single move that would lessen the excess or the shortfall.
export fn rebalance(
  graph: Graph,
  limits: Limits,
  floors: [Int],
  edit placement: [u32],
  options: Options = Options {},
) -> BalanceReport fails Refusal {
  spec rules = Rules { sizes: graph.sizes, limits, floors, start: old placement }

  // **No rack gets worse,** and every item is on a real one.
  claim if succeeds {
    rules.spare_every_rack(placement) and every rack in placement { rack < limits.capacities.size }
  }

  // **Pins.**
  claim keeps_pins(limits.pinned, old placement, placement)

  // **Budget.**
  claim if succeeds {
    moved_size(graph.sizes, old placement, placement) <= limits.move_budget
  }

  // **Retired racks.**
  claim spares_retired_racks(graph.sizes, limits.capacities, old placement, placement)

  // **Exact report.**
  claim if succeeds { result.is_exact(graph, rules, placement) }

  // **Only better.**
  claim placement == old placement or rules.is_better(graph, placement, old placement)
  claim if fails { placement == old placement }

  // **Least gain.**
  claim rules.is_worthwhile(graph, placement, options.least_gain)

  // **Nothing left undone.**
  claim if succeeds { rules.leave_no_helpful_move(placement) }

  // **Fair refusal.**
  claim succeeds
    == (is_well_formed(graph, limits, old placement)
      and are_floors(floors, limits.capacities)
      and options.least_gain >= 0)
  claim fails == (fails :malformed(_))

  // **Always an answer.**
  claim never panics except ["deep recursion"]
  claim terminates

  if input.find_flaw(graph, limits, placement) is some(flaw) { fail :malformed(flaw) }
  if input.find_flaw_in_floors(floors, limits.capacities) is some(flaw) { fail :malformed(flaw) }
  if options.least_gain < 0 { fail :malformed(:negative_least_gain) }
  given = Rules { sizes: graph.sizes, limits, floors, start: placement }
  proposal = search.propose_rebalanced(graph, given, options)
  review.adopt_rebalanced(graph, limits, floors, edit placement, proposal)
}

// Puts a refusal into words.
export fn describe(refusal: Refusal) -> Text {
  claim never panics

  refusal.text()
}
