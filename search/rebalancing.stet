// Looks for a better balanced placement. Relief comes first. The search for less traffic then works
// within limits that are drawn around the relieved loads, so it can't give any of the relief back.

part of search

pub fn propose_rebalanced(graph: Graph, rules: Rules, options: Options) -> List<u32> {
  proved require is_well_formed(graph, rules.limits, rules.start)
  proved require rules.are_well_formed() and rules.sizes == graph.sizes
  claim is_acceptable(graph, rules, result) and rules.leave_no_helpful_move(result)

  items = level.finest(graph, rules.limits, rules.start)
  relieved = finisher.finish(rules, rules.start, :best_balance)
  var best = rank(graph, rules, relieved)

  // These limits can be met, so a rack that can't be cured holds back none of the budget.
  (capacities, floors) = limits_around(rules, relieved)
  limits = Limits { ..rules.limits, capacities }
  var adjuster = Search.new(graph, limits, random.stream(options.seed, 0), floors)
  var rebuilder = Search.new(graph, limits, random.stream(options.seed, 1), floors)
  var leader = Candidate { ..best, excess: 0, shortfall: 0 }

  for _ in 0..1 + Int(options.extra_cycles) {
    leader = cycle(graph, items, edit adjuster, edit rebuilder, leader)

    // Its moves may have made room for more relief.
    if rules.are_kept_by(leader.racks) {
      best = better(best, rank(graph, rules, finisher.finish(rules, leader.racks, :best_balance)))
    }
  }

  best.racks
}

// Returns the capacities and the floors, each eased just enough for this placement to meet it.
fn limits_around(rules: Rules, racks: [u32]) -> (List<Int>, List<Int>) {
  proved require rules.are_well_formed() and rules.allow(racks)
  claim result.0.size == rules.limits.capacities.size
  claim are_limits(result.0, rules.limits.move_budget) and are_floors(result.1, result.0)

  capacities = rules.limits.capacities
  loads = recount.count_loads(rules.sizes, racks, capacities.size)
  (
    List.filled_by(capacities.size, rack => max(capacities[rack], loads[rack])),
    List.filled_by(rules.floors.size, rack => min(rules.floors[rack], loads[rack])),
  )
}

// Measures a placement against the planner's own limits.
fn rank(graph: Graph, rules: Rules, take racks: List<u32>) -> Candidate {
  proved require is_graph(graph) and rules.sizes == graph.sizes
  proved require rules.are_well_formed() and rules.allow(racks)
  claim result.racks == old racks and is_ranked(result, graph, rules)

  Candidate {
    excess: recount.count_excess(rules.sizes, rules.limits.capacities, racks),
    shortfall: recount.count_shortfall(rules.sizes, rules.floors, racks),
    crossing: recount.count_crossing(graph, racks),
    unspent: rules.limits.move_budget - recount.count_moved(rules.sizes, rules.start, racks),
    racks,
  }
}

spec fn is_acceptable(graph: Graph, rules: Rules, racks: [u32]) -> Bool {
  rules.allow(racks) and (racks == rules.start or rules.is_better(graph, racks, rules.start))
}

spec fn is_ranked(candidate: Candidate, graph: Graph, rules: Rules) -> Bool {
  candidate.excess == rules.excess_of(candidate.racks)
    and candidate.shortfall == rules.shortfall_of(candidate.racks)
    and candidate.crossing == recount.crossing_weight(graph, candidate.racks)
    and candidate.unspent
      == rules.limits.move_budget - moved_size(rules.sizes, rules.start, candidate.racks)
}
