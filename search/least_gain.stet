// Holds back a rebalance that gains too little, all but the bare relief that the racks need.

part of search

// Returns what the search found, unless it gains too little. Then nothing moves, unless that would
// leave a helpful move undone. In that case bare relief goes ahead, and any other moves have to
// earn the least gain on top of it.
fn apply_least_gain(
  graph: Graph,
  items: Level,
  rules: Rules,
  take found: Candidate,
  relieved: [u32],
  least_gain: Int,
) -> List<u32> {
  proved require is_level_for(items, graph, rules) and is_proposable(found, graph, rules)
  proved require is_relief(rules, relieved, rules.start) and rules.leave_no_helpful_move(relieved)
  proved require not rules.is_more_balanced(relieved, found.racks)
  claim is_acceptable(graph, rules, result) and rules.leave_no_helpful_move(result)
  claim rules.is_worthwhile(graph, result, least_gain)

  // What gains enough is never thrown away.
  claim if least_gain == 0 or gain(graph, rules.start, old found.racks) >= least_gain {
    result == old found.racks
  }

  // If relief is due, none of it is given up.
  claim rules.leave_no_helpful_move(rules.start) or not rules.is_more_balanced(relieved, result)

  // A least gain of 0 is none at all, since relief may add traffic.
  if least_gain == 0 { return found.racks }
  if recount.count_crossing(graph, rules.start) - found.crossing >= least_gain {
    return found.racks
  }

  if not finisher.has_helpful_move(rules, rules.start) { return copy rules.start }

  bare = bare_relief(graph, items, rules, relieved)
  is_as_balanced = (found.excess, found.shortfall) <= (bare.excess, bare.shortfall)
  if is_as_balanced and bare.crossing - found.crossing >= least_gain {
    found.racks
  } else {
    bare.racks
  }
}

// Relief moves whole groups, which suits a large fault. But what's left of a group once it's been
// stripped may be a poor choice for a small one, so this also tries moving an item at a time.
fn bare_relief(graph: Graph, items: Level, rules: Rules, relieved: [u32]) -> Candidate {
  proved require is_level_for(items, graph, rules) and rules.allow(relieved)
  claim is_measured_by(result, graph, rules) and rules.is_bare_relief(result.racks)
  claim not rules.is_more_balanced(relieved, result.racks)

  (grouped, single) = parallel.both_complete(
    () => stripped(graph, items, rules, relieved),
    () => stripped(graph, items, rules, relieve_singly(graph, items, rules)),
  )

  // It mustn't scatter the groups just because it happens to use the last of the budget better.
  is_as_balanced = (single.excess, single.shortfall) == (grouped.excess, grouped.shortfall)
  if is_as_balanced { better(grouped, single) } else { grouped }
}

fn relieve_singly(graph: Graph, items: Level, rules: Rules) -> List<u32> {
  proved require is_level_for(items, graph, rules)
  claim rules.allow(result)

  terms = Terms { price: token_price_for(graph) }
  var mended = Layout.new(items, planners_constraints(rules), rules.start)
  repair.mend(edit mended, terms, :excess)
  repair.mend(edit mended, terms, :shortfall)
  finisher.finish(rules, keep_if_helpful(rules, mended.racks, rules.start), :best_balance)
}

// Takes back every move that the balance doesn't need, in two passes. One item's going home can
// make another's move needed, so the order matters. The first pass goes by traffic, and so peels a
// group from its edge, but may miss some. The second goes by number, and is proved to miss none.
fn stripped(graph: Graph, items: Level, rules: Rules, racks: [u32]) -> Candidate {
  proved require is_level_for(items, graph, rules) and rules.allow(racks)
  claim is_measured_by(result, graph, rules) and rules.is_bare_relief(result.racks)
  claim not rules.is_more_balanced(racks, result.racks)

  var trimmed = Layout.new(items, planners_constraints(rules), racks)
  repair.send_home_by_traffic(edit trimmed)
  kept = if effect_of(rules, trimmed.racks, racks) == :harmful { copy racks } else { trimmed.racks }
  by_planner_limits(graph, rules, finisher.strip(rules, kept))
}
