// The terms that carry the limits from the planner's arrays to each level, and back.

part of search

spec fn Search.can_work_on(self, level: Level) -> Bool {
  level.is_valid() and level.rack_count == @constraints.limits.capacities.size
}

spec fn Team.works_within(self, limits: Limits) -> Bool {
  identical(@adjuster.constraints.limits, limits)
    and identical(@rebuilder.constraints.limits, limits)
}

// Each node is one of the graph's items.
spec fn is_finest(items: Level, graph: Graph) -> Bool {
  items.sizes == graph.sizes
    and every item in 0..items.sizes.size { items.homes_of(item).size == 1 }
}

// The placement keeps the pins and the budget.
spec fn Search.allows(self, level: Level, racks: [u32]) -> Bool {
  level.admits(racks) and level.moved_size(racks) <= @constraints.limits.move_budget
}

spec fn is_solvent_on(layout: Layout, level: Level, limits: Limits) -> Bool {
  identical(layout.level, level)
    and layout.capacities == limits.capacities
    and layout.budget == limits.move_budget
    and layout.is_solvent()
}

spec fn is_sound(candidate: Candidate, items: Level, limits: Limits) -> Bool {
  items.admits(candidate.racks)
    and items.moved_size(candidate.racks) <= limits.move_budget
    and (candidate.excess != 0 or fits(items.sizes, limits.capacities, candidate.racks))
}

// On the finest level, the search and the recount agree on how much has moved.
proof fn moves_match(items: Level, placement: [u32], racks: [u32]) {
  require placement.size == racks.size == items.sizes.size
  require every item, rack in placement {
    items.homes_of(item) == [Home { rack, size: items.sizes[item] }]
  }

  claim items.moved_size(racks) == moved_size(items.sizes, placement, racks)

  prove every item in 0..racks.size {
    items.size_away(item, racks.get(item) else 0)
      == size_if_moved(items.sizes, placement, racks, item)
  }
}

spec fn is_acceptable(graph: Graph, rules: Rules, racks: [u32]) -> Bool {
  rules.allow(racks) and (racks == rules.start or rules.is_better(graph, racks, rules.start))
}

spec fn is_relief(rules: Rules, after: [u32], before: [u32]) -> Bool {
  rules.allow(after) and (after == before or rules.is_more_balanced(after, before))
}

// The level is the finest one of the job that the rules are for.
spec fn is_level_for(items: Level, graph: Graph, rules: Rules) -> Bool {
  is_graph(graph)
    and rules.are_well_formed()
    and items.is_valid()
    and items.sizes == rules.sizes == graph.sizes
    and items.rack_count == rules.limits.capacities.size
    and every item, rack in rules.start {
      items.homes_of(item) == [Home { rack, size: items.sizes[item] }]
        and items.is_pinned[item] == (rules.limits.pinned[item] != 0)
    }
}

spec fn is_proposable(candidate: Candidate, graph: Graph, rules: Rules) -> Bool {
  is_measured_by(candidate, graph, rules)
    and is_acceptable(graph, rules, candidate.racks)
    and rules.leave_no_helpful_move(candidate.racks)
}

proof fn rules_carry_over(items: Level, graph: Graph, rules: Rules, racks: [u32]) {
  require is_level_for(items, graph, rules), racks == rules.start or rules.allow(racks)
  claim rules.allow(racks) and items.admits(racks) and is_finest(items, graph)
  claim items.moved_size(racks) == moved_size(rules.sizes, rules.start, racks)
  claim items.moved_size(racks) <= rules.limits.move_budget
  claim racks != rules.start or items.moved_size(racks) == 0

  moves_match(items, rules.start, racks)
}
