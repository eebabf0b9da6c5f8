// Looks for a better balanced placement, in three steps: relief (relief.stet), the search for less
// traffic, and the least gain (least_gain.stet).

part of search

pub fn propose_rebalanced(graph: Graph, rules: Rules, options: Options) -> List<u32> {
  proved require is_well_formed(graph, rules.limits, rules.start)
  proved require rules.are_well_formed() and rules.sizes == graph.sizes
  claim is_acceptable(graph, rules, result) and rules.leave_no_helpful_move(result)
  claim rules.is_worthwhile(graph, result, options.least_gain)

  items = level.finest(graph, rules.limits, rules.start)
  relieved = drain_and_fill(graph, items, rules, options.seed)
  found = lessen_traffic(graph, items, rules, relieved, options)
  apply_least_gain(graph, items, rules, found, relieved, options.least_gain)
}

// Spends the rest of the budget on traffic. It works within limits that are drawn around the
// relieved loads, so it can't give any of the relief back.
fn lessen_traffic(
  graph: Graph,
  items: Level,
  rules: Rules,
  relieved: [u32],
  options: Options,
) -> Candidate {
  proved require is_level_for(items, graph, rules)
  proved require is_relief(rules, relieved, rules.start) and rules.leave_no_helpful_move(relieved)
  claim is_proposable(result, graph, rules) and not rules.is_more_balanced(relieved, result.racks)

  // These limits can be met, so a rack that can't be cured holds back none of the budget.
  (capacities, floors) = limits_around(rules, relieved)
  limits = Limits { ..rules.limits, capacities }
  is_closed = List.filled_by(capacities.size, rack => {
    rules.limits.capacities[rack] == 0 and capacities[rack] > 0
  })

  constraints = Constraints { limits, floors, closed: ClosedRacks { flags: is_closed } }
  var best = by_planner_limits(graph, rules, relieved)
  prove 0 <= moved_size(rules.sizes, rules.start, relieved) <= limits.move_budget
  relief_size = limits.move_budget - best.unspent
  var team = Team.new(graph, constraints, relief_size, options.seed)
  proof rules_carry_over(items, graph, rules, relieved)

  var leader = Candidate { ..best, excess: 0, shortfall: 0 }
  for _ in 0..1 + Int(options.extra_cycles) {
    // The leader keeps to the eased limits, and the best placement to the planner's.
    invariant is_sound(leader, items, limits) and is_proposable(best, graph, rules)

    leader = team.cycle(graph, items, leader)
    best = finish_and_compare(graph, rules, best, leader.racks)
  }

  best
}

// Returns the better of the candidate and the placement, once that's been finished, since its moves
// may have made room for more relief.
fn finish_and_compare(graph: Graph, rules: Rules, take best: Candidate, racks: [u32]) -> Candidate {
  proved require is_graph(graph) and rules.sizes == graph.sizes and rules.are_well_formed()
  proved require is_proposable(best, graph, rules)
  claim is_proposable(result, graph, rules) and is_no_worse(result, old best)

  if not rules.are_kept_by(racks) { return best }
  finished = by_planner_limits(graph, rules, finisher.finish(rules, racks, :best_balance))
  prove moved_size(rules.sizes, rules.start, rules.start) == 0
  prove moved_size(rules.sizes, rules.start, finished.racks) >= 0
  better(best, finished)
}
