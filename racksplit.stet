// Splits a weighted graph across racks, so that less traffic crosses between them.

must only panic explicitly

import ./core/input { Graph, Limits, is_well_formed }
import ./core/recount { crossing_weight, fits, load, moved_size }
import ./core/review { Refusal, Report, keeps_pins }
import ./search/search { Options }

// Looks for a placement with less crossing weight, and overwrites `placement` if it finds one.
// `placement` has each item's rack, as a position in the capacities.
export fn improve(
  graph: Graph,
  limits: Limits,
  edit placement: [u32],
  options: Options = Options {},
) -> Report fails Refusal {
  // **Capacity.** Every item is on a real rack, and no rack holds more than it may.
  claim if succeeds {
    every rack in placement { rack < limits.capacities.size }
  }

  claim if succeeds { fits(graph.sizes, limits.capacities, placement) }

  // **Pins.**
  claim keeps_pins(limits.pinned, old placement, placement)

  // **Budget.**
  claim if succeeds {
    moved_size(graph.sizes, old placement, placement) <= limits.move_budget
  }

  // **Exact report.**
  claim if succeeds {
    result.crossing_before == crossing_weight(graph, old placement)
      and result.crossing_after == crossing_weight(graph, placement)
      and result.moved_size == moved_size(graph.sizes, old placement, placement)
  }

  // **Only better.**
  claim placement == old placement
    or crossing_weight(graph, placement) < crossing_weight(graph, old placement)
  claim if fails { placement == old placement }

  // **Fair refusal.**
  claim (fails :malformed(_)) == not is_well_formed(graph, limits, old placement)
  claim if fails :over_capacity(rack) {
    rack < limits.capacities.size and load(graph.sizes, placement, rack) > limits.capacities[rack]
  }

  claim if is_well_formed(graph, limits, old placement)
      and fits(graph.sizes, limits.capacities, old placement) {
    succeeds
  }

  // **Always an answer.** Whatever the input, it ends in a report or a refusal, given enough
  // memory and stack.
  claim never panics except ["deep recursion"]
  claim terminates

  if input.find_flaw(graph, limits, placement) is some(flaw) { fail :malformed(flaw) }
  proposal = search.propose(graph, limits, placement, options)
  review.adopt_if_better(graph, limits, edit placement, proposal)
}

// Puts a refusal into words.
export fn describe(refusal: Refusal) -> Text {
  claim never panics

  refusal.text()
}
