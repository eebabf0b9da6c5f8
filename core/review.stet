// Decides whether a proposed placement replaces the planner's. This is the only code that writes to
// the planner's array, and it trusts nothing that the search says.

import ./input { Graph, Limits, Flaw, can_be_totaled, is_placement, is_well_formed }
import ./recount { crossing_weight, fits, load, moved_size }

pub data Report {
  // The total weight of the links between racks, for the placement that was passed in.
  crossing_before: Int,
  // The same for the placement as it is now. It's lower exactly if the placement was overwritten.
  crossing_after: Int,
  // The total size of the items that now have another rack.
  moved_size: Int,
}

pub type Refusal =
  | malformed(Flaw)
  // This rack was over its capacity already, and no placement was found that keeps every limit and
  // also has less crossing weight.
  | over_capacity(Size)

pub Refusal is Shown {
  fn text(self) -> Text {
    match self {
      :malformed(flaw) => flaw.text()
      :over_capacity(rack) => "rack {rack} is over its capacity, and no better placement was found"
    }
  }
}

pub spec fn keeps_pins(pinned: [u8], before: [u32], after: [u32]) -> Bool {
  every item in 0..pinned.size { pinned[item] == 0 or after.get(item) == before.get(item) }
}

pub spec fn is_within_limits(sizes: [Int], limits: Limits, before: [u32], after: [u32]) -> Bool {
  is_placement(after, before.size, limits.capacities.size)
    and keeps_pins(limits.pinned, before, after)
    and fits(sizes, limits.capacities, after)
    and moved_size(sizes, before, after) <= limits.move_budget
}

// The search may find nothing, or nothing better. It's proved not to break a limit, but that's
// checked again here, so that the planner's safety doesn't rest on so long a proof.
pub fn adopt_if_better(
  graph: Graph,
  limits: Limits,
  edit placement: [u32],
  proposal: List<u32>?,
) -> Report fails Refusal {
  proved require is_well_formed(graph, limits, placement)

  // A better placement is never thrown away.
  claim if proposal is some(proposed)
      and crossing_weight(graph, proposed) < crossing_weight(graph, old placement) {
    succeeds and placement == proposed
  }

  crossing_before = recount.count_crossing(graph, placement)
  if proposal is some(proposed) {
    if not keeps_limits(graph.sizes, limits, placement, proposed) {
      panic("the search proposed a placement that breaks a limit")
    }

    crossing_after = recount.count_crossing(graph, proposed)
    if crossing_after < crossing_before {
      moved = recount.count_moved(graph.sizes, placement, proposed)
      placement.copy_from(proposed)
      return Report { crossing_before, crossing_after, moved_size: moved }
    }
  }

  if recount.find_overfull_rack(graph.sizes, limits.capacities, placement) is some(rack) {
    fail :over_capacity(rack)
  }

  Report { crossing_before, crossing_after: crossing_before, moved_size: 0 }
}

fn keeps_limits(sizes: [Int], limits: Limits, before: [u32], after: [u32]) -> Bool {
  proved require can_be_totaled(sizes) and before.size == sizes.size == limits.pinned.size
  claim result == is_within_limits(sizes, limits, before, after)

  if after.size != before.size or after.any(rack => rack >= limits.capacities.size) { return false }
  for item, pin in limits.pinned {
    if pin != 0 and after[item] != before[item] { return false }
  }

  recount.find_overfull_rack(sizes, limits.capacities, after) is none
    and recount.count_moved(sizes, before, after) <= limits.move_budget
}
