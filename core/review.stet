// Decides whether a proposed placement replaces the planner's. This is the only code that writes to
// the planner's array, and it trusts nothing that the search says.

import ./input { Graph, Limits, Flaw, are_floors, is_graph, is_well_formed }
import ./recount { crossing_weight, gain, load, moved_size }
import ./rules { Rules, keeps_limits }

pub data Report {
  // The total weight of the links between racks, for the placement that was passed in.
  crossing_before: Int,
  // The same for the placement as it is now. It's lower exactly if the placement was overwritten.
  crossing_after: Int,
  // The total size of the items that now have another rack.
  moved_size: Int,
}

// Each figure is for the placement that was passed in, or for the placement as it is now.
pub data BalanceReport {
  // The total weight of the links between racks.
  crossing_before: Int,
  crossing_after: Int,
  // The total load above the racks' capacities.
  excess_before: Int,
  excess_after: Int,
  // The total load that's missing below the racks' floors.
  shortfall_before: Int,
  shortfall_after: Int,
  // The total size of the items that now have another rack.
  moved_size: Int,
  // The total size of the items that each rack now has.
  loads: List<Int>,
}

pub spec fn BalanceReport.is_exact(self, graph: Graph, rules: Rules, after: [u32]) -> Bool {
  @crossing_before == crossing_weight(graph, rules.start)
    and @crossing_after == crossing_weight(graph, after)
    and @excess_before == rules.excess_of(rules.start)
    and @excess_after == rules.excess_of(after)
    and @shortfall_before == rules.shortfall_of(rules.start)
    and @shortfall_after == rules.shortfall_of(after)
    and @moved_size == moved_size(rules.sizes, rules.start, after)
    and @loads.size == rules.limits.capacities.size
    and every rack, held in @loads { held == load(rules.sizes, after, rack) }
}

pub type Refusal =
  | malformed(Flaw)
  // This rack was over its capacity already, and no placement was found that keeps every limit and
  // also has less crossing weight, by at least the least gain.
  | over_capacity(Size)

pub Refusal is Shown {
  fn text(self) -> Text {
    match self {
      :malformed(flaw) => flaw.text()
      :over_capacity(rack) => "rack {rack} is over its capacity, and no better placement was found"
    }
  }
}

// The search may find nothing, or nothing better. It's proved not to break a limit, but that's
// checked again here, so that the planner's safety doesn't rest on so long a proof.
pub fn adopt_if_better(
  graph: Graph,
  limits: Limits,
  edit placement: [u32],
  proposal: List<u32>?,
  least_gain: Int = 0,
) -> Report fails Refusal {
  proved require is_well_formed(graph, limits, placement)

  // A better placement that gains enough is never thrown away.
  claim if proposal is some(proposed)
      and crossing_weight(graph, proposed) < crossing_weight(graph, old placement)
      and gain(graph, old placement, proposed) >= least_gain {
    succeeds and placement == proposed
  }

  crossing_before = recount.count_crossing(graph, placement)
  if proposal is some(proposed) {
    if not keeps_limits(graph.sizes, limits, placement, proposed) {
      panic("the search proposed a placement that breaks a limit")
    }

    crossing_after = recount.count_crossing(graph, proposed)
    if crossing_after < crossing_before and crossing_before - crossing_after >= least_gain {
      moved = recount.count_moved(graph.sizes, placement, proposed)
      placement.copy_from(proposed)
      return Report { crossing_before, crossing_after, moved_size: moved }
    }
  }

  if recount.find_overfull_rack(graph.sizes, limits.capacities, placement) is some(rack) {
    fail :over_capacity(rack)
  }

  Report { crossing_before, crossing_after: crossing_before, moved_size: 0 }
}

// The search is proved to propose the same placement or a better one that the rules allow, but
// that's checked again here too. The report is ready first, so that nothing can fail after the
// write.
pub fn adopt_rebalanced(
  graph: Graph,
  limits: Limits,
  floors: [Int],
  edit placement: [u32],
  proposal: [u32],
) -> BalanceReport {
  proved require is_well_formed(graph, limits, placement) and are_floors(floors, limits.capacities)
  claim placement == proposal

  rules = Rules { sizes: graph.sizes, limits, floors, start: placement }
  if not rules.are_kept_by(proposal) { panic("the search proposed a placement that breaks a rule") }

  report = report_on(graph, rules, proposal)
  before = (report.excess_before, report.shortfall_before, report.crossing_before)
  after = (report.excess_after, report.shortfall_after, report.crossing_after)
  if after < before {
    placement.copy_from(proposal)
  } else if proposal != placement {
    panic("the search proposed a placement that's no better")
  }

  report
}

fn report_on(graph: Graph, rules: Rules, after: [u32]) -> BalanceReport {
  proved require is_graph(graph) and rules.sizes == graph.sizes
  proved require rules.are_well_formed() and rules.allow(after)
  claim result.is_exact(graph, rules, after)

  (sizes, capacities) = (rules.sizes, rules.limits.capacities)
  BalanceReport {
    crossing_before: recount.count_crossing(graph, rules.start),
    crossing_after: recount.count_crossing(graph, after),
    excess_before: recount.count_excess(sizes, capacities, rules.start),
    excess_after: recount.count_excess(sizes, capacities, after),
    shortfall_before: recount.count_shortfall(sizes, rules.floors, rules.start),
    shortfall_after: recount.count_shortfall(sizes, rules.floors, after),
    moved_size: recount.count_moved(sizes, rules.start, after),
    loads: recount.count_loads(sizes, after, capacities.size),
  }
}
