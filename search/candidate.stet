// Measures the placements that the search finds, and compares them.

import /core/input { Graph, is_graph }
import /core/recount { fits, moved_size }
import /core/rules { Rules }
import ./layout { Layout }

// A placement of the items that keeps the pins and the budget, but may overfill racks or leave them
// short. Two can only be compared if they were measured against the same limits.
pub data Candidate { racks: List<u32>, excess: Int, shortfall: Int, crossing: Int, unspent: Int }

// Measures against the layout's limits, which `rebalance` may have eased.
pub fn by_search_limits(graph: Graph, found: Layout) -> Candidate {
  proved require is_graph(graph) and found.racks.size == graph.sizes.size
  claim result.racks == found.racks
    and result.crossing == recount.crossing_weight(graph, found.racks)
  claim result.excess == found.excess and result.shortfall == found.shortfall
  claim (result.excess == 0) == fits(found.level.sizes, found.capacities, found.racks)
  claim result.unspent == found.budget - found.level.moved_size(found.racks)

  crossing = recount.count_crossing(graph, found.racks)
  Candidate {
    racks: found.racks,
    excess: found.excess,
    shortfall: found.shortfall,
    crossing,
    unspent: found.unspent,
  }
}

// Measures against the capacities and the floors that the planner passed in.
pub fn by_planner_limits(graph: Graph, rules: Rules, take racks: List<u32>) -> Candidate {
  proved require is_graph(graph) and rules.sizes == graph.sizes
  proved require rules.are_well_formed() and rules.allow(racks)
  claim result.racks == old racks and is_measured_by(result, graph, rules)

  (excess, shortfall) = rules.count_imbalance(racks)
  Candidate {
    excess,
    shortfall,
    crossing: recount.count_crossing(graph, racks),
    unspent: rules.limits.move_budget - recount.count_moved(rules.sizes, rules.start, racks),
    racks,
  }
}

pub spec fn is_measured_by(candidate: Candidate, graph: Graph, rules: Rules) -> Bool {
  candidate.excess == rules.excess_of(candidate.racks)
    and candidate.shortfall == rules.shortfall_of(candidate.racks)
    and 0 <= candidate.crossing == recount.crossing_weight(graph, candidate.racks)
    and candidate.unspent
      == rules.limits.move_budget - moved_size(rules.sizes, rules.start, candidate.racks)
}

// Fitting the racks comes first, then filling them, then less traffic, and then moving less data.
pub fn better(take a: Candidate, take b: Candidate) -> Candidate {
  claim result == if is_no_worse(a, b) { a } else { b }
  claim is_no_worse(result, a) and is_no_worse(result, b)

  is_b_ahead =
    (b.excess, b.shortfall, b.crossing, a.unspent) < (a.excess, a.shortfall, a.crossing, b.unspent)
  if is_b_ahead { b } else { a }
}

pub spec fn is_no_worse(a: Candidate, b: Candidate) -> Bool {
  if a.excess != b.excess { return a.excess < b.excess }
  if a.shortfall != b.shortfall { return a.shortfall < b.shortfall }
  if a.crossing != b.crossing { return a.crossing < b.crossing }
  a.unspent >= b.unspent
}
