// Looks for a better balanced placement. Relief comes first. The search for less traffic then works
// within limits that are drawn around the relieved loads, so it can't give any of the relief back.

part of search

// A drain that strands items is tried again at most this often, since each try takes as long.
const max_redrains = 3

pub fn propose_rebalanced(graph: Graph, rules: Rules, options: Options) -> List<u32> {
  proved require is_well_formed(graph, rules.limits, rules.start)
  proved require rules.are_well_formed() and rules.sizes == graph.sizes
  claim is_acceptable(graph, rules, result) and rules.leave_no_helpful_move(result)
  claim rules.is_worthwhile(graph, result, options.least_gain)

  items = level.finest(graph, rules.limits, rules.start)
  drained = drain_fully(graph, items, rules, Stream.draining.rng_for(options.seed))
  relieved = fill(graph, items, rules, drained, Stream.filling.rng_for(options.seed))
  var best = by_planner_limits(graph, rules, relieved)

  // These limits can be met, so a rack that can't be cured holds back none of the budget.
  (capacities, floors) = limits_around(rules, relieved)
  limits = Limits { ..rules.limits, capacities }
  is_closed = List.filled_by(capacities.size, rack => {
    rules.limits.capacities[rack] == 0 and capacities[rack] > 0
  })

  constraints = Constraints { limits, floors, closed: ClosedRacks { flags: is_closed } }
  prove 0 <= moved_size(rules.sizes, rules.start, relieved) <= limits.move_budget
  relief_size = limits.move_budget - best.unspent
  var team = Team.new(graph, constraints, relief_size, options.seed)
  proof rules_carry_over(items, graph, rules, relieved)
  var leader = Candidate { ..best, excess: 0, shortfall: 0 }

  for _ in 0..1 + Int(options.extra_cycles) {
    // The leader keeps to the eased limits, and the best placement to the planner's.
    invariant team.works_within(limits)
    invariant is_sound(leader, items, limits) and is_proposable(best, graph, rules)
    invariant not rules.is_more_balanced(relieved, best.racks)

    leader = team.cycle(graph, items, leader)
    best = finish_and_compare(graph, rules, best, leader.racks)
  }

  apply_least_gain(graph, items, rules, best, relieved, options.least_gain)
}

// Returns what the search found, unless it gains too little. Then nothing moves, unless that would
// leave a helpful move undone. In that case bare relief goes ahead, and any other moves have to
// earn the least gain on top of it.
fn apply_least_gain(
  graph: Graph,
  items: Level,
  rules: Rules,
  take found: Candidate,
  relieved: [u32],
  least_gain: Int,
) -> List<u32> {
  proved require is_level_for(items, graph, rules) and is_proposable(found, graph, rules)
  proved require is_relief(rules, relieved, rules.start) and rules.leave_no_helpful_move(relieved)
  proved require not rules.is_more_balanced(relieved, found.racks)
  claim is_acceptable(graph, rules, result) and rules.leave_no_helpful_move(result)
  claim rules.is_worthwhile(graph, result, least_gain)

  // What gains enough is never thrown away.
  claim if least_gain == 0 or gain(graph, rules.start, old found.racks) >= least_gain {
    result == old found.racks
  }

  // If relief is due, none of it is given up.
  claim rules.leave_no_helpful_move(rules.start) or not rules.is_more_balanced(relieved, result)

  // A least gain of 0 is none at all, since relief may add traffic.
  if least_gain == 0 { return found.racks }
  if recount.count_crossing(graph, rules.start) - found.crossing >= least_gain {
    return found.racks
  }

  if not finisher.has_helpful_move(rules, rules.start) { return copy rules.start }

  bare = bare_relief(graph, items, rules, relieved)
  is_as_balanced = (found.excess, found.shortfall) <= (bare.excess, bare.shortfall)
  if is_as_balanced and bare.crossing - found.crossing >= least_gain {
    found.racks
  } else {
    bare.racks
  }
}

// Relief moves whole groups, which suits a large fault. But what's left of a group once it's been
// stripped may be a poor choice for a small one, so this also tries moving an item at a time.
fn bare_relief(graph: Graph, items: Level, rules: Rules, relieved: [u32]) -> Candidate {
  proved require is_level_for(items, graph, rules) and rules.allow(relieved)
  claim is_measured_by(result, graph, rules) and rules.is_bare_relief(result.racks)
  claim not rules.is_more_balanced(relieved, result.racks)

  (grouped, single) = parallel.both_complete(
    () => stripped(graph, items, rules, relieved),
    () => stripped(graph, items, rules, relieve_singly(graph, items, rules)),
  )

  // It mustn't scatter the groups just because it happens to use the last of the budget better.
  is_as_balanced = (single.excess, single.shortfall) == (grouped.excess, grouped.shortfall)
  if is_as_balanced { better(grouped, single) } else { grouped }
}

fn relieve_singly(graph: Graph, items: Level, rules: Rules) -> List<u32> {
  proved require is_level_for(items, graph, rules)
  claim rules.allow(result)

  terms = Terms { price: token_price_for(graph) }
  var mended = Layout.new(items, planners_constraints(rules), rules.start)
  repair.mend(edit mended, terms, :excess)
  repair.mend(edit mended, terms, :shortfall)
  finisher.finish(rules, checked(rules, mended.racks, rules.start), :best_balance)
}

// Takes back every move that the balance doesn't need.
fn stripped(graph: Graph, items: Level, rules: Rules, racks: [u32]) -> Candidate {
  proved require is_level_for(items, graph, rules) and rules.allow(racks)
  claim is_measured_by(result, graph, rules) and rules.is_bare_relief(result.racks)
  claim not rules.is_more_balanced(racks, result.racks)

  var trimmed = Layout.new(items, planners_constraints(rules), racks)
  repair.take_back_spare_moves(edit trimmed)
  kept = if is_as_good(rules, trimmed.racks, racks) { trimmed.racks } else { copy racks }
  by_planner_limits(graph, rules, finisher.strip(rules, kept))
}

// The layout's moves aren't proved to keep the rules or the balance.
fn is_as_good(rules: Rules, after: [u32], before: [u32]) -> Bool {
  proved require rules.are_well_formed() and rules.allow(before)
  claim result == (rules.allow(after) and not rules.is_more_balanced(before, after))

  rules.are_kept_by(after) and rules.count_imbalance(after) <= rules.count_imbalance(before)
}

// Returns the better of the candidate and the placement, once that's been finished, since its moves
// may have made room for more relief.
fn finish_and_compare(graph: Graph, rules: Rules, take best: Candidate, racks: [u32]) -> Candidate {
  proved require is_graph(graph) and rules.sizes == graph.sizes and rules.are_well_formed()
  proved require is_proposable(best, graph, rules)
  claim is_proposable(result, graph, rules) and is_no_worse(result, old best)

  if not rules.are_kept_by(racks) { return best }
  finished = by_planner_limits(graph, rules, finisher.finish(rules, racks, :best_balance))
  prove moved_size(rules.sizes, rules.start, rules.start) == 0
  prove moved_size(rules.sizes, rules.start, finished.racks) >= 0
  better(best, finished)
}

// A drain may give a large item's only room to small ones, and so strand it on a retired rack. If
// packing by size would strand nothing, this looks for a way to do as well that keeps linked items
// together.
fn drain_fully(graph: Graph, items: Level, rules: Rules, rng: Rng) -> List<u32> {
  proved require is_level_for(items, graph, rules)
  claim is_relief(rules, result, rules.start)

  var drained = drain(graph, items, rules, rules.start, rng)
  if packing.stranded(rules, drained).is_empty() { return drained }
  packed = packing.pack(rules, rules.start) else return drained

  var best = better_drain(graph, rules, drained, packed)
  for _ in 0..max_redrains {
    (smallest, _) = packing.stranded(rules, drained).min() else break

    // Where room is tight, it's best to keep the drain's choices for all but its smallest items.
    if packing.pack(rules, drained) is some(squeezed) {
      best = better_drain(graph, rules, best, squeezed)
    }

    // Where it isn't, it's best to start again, and let the large items choose first.
    drained = drain(graph, items, rules, drain_large(graph, rules, smallest, rng), rng)
    best = better_drain(graph, rules, best, drained)
  }

  best
}

// Drains the items of at least that size, while the rest stay where they are.
fn drain_large(graph: Graph, rules: Rules, least_size: Int, rng: Rng) -> List<u32> {
  proved require is_graph(graph) and rules.sizes == graph.sizes and rules.are_well_formed()
  claim rules.allow(result)

  pinned = List.filled_by(rules.sizes.size, item => {
    if rules.sizes[item] < least_size { 1 } else { rules.limits.pinned[item] }
  })

  held = Rules { ..rules, limits: Limits { ..rules.limits, pinned } }
  items = level.finest(graph, held.limits, held.start)
  drained = drain(graph, items, held, held.start, rng)
  packing.pack(held, drained) else packing.pack(held, held.start) else drained
}

// Shortfall isn't compared, since filling comes later.
fn better_drain(graph: Graph, rules: Rules, best: [u32], other: [u32]) -> List<u32> {
  proved require is_graph(graph) and rules.sizes == graph.sizes and rules.are_well_formed()
  proved require is_relief(rules, best, rules.start) and rules.allow(other)
  claim is_relief(rules, result, rules.start)

  (a, b) = (
    by_planner_limits(graph, rules, best),
    by_planner_limits(graph, rules, checked(rules, other, rules.start)),
  )
  if (b.excess, b.crossing) < (a.excess, a.crossing) { b.racks } else { a.racks }
}

// Takes as much off the overfull racks as it can.
fn drain(graph: Graph, items: Level, rules: Rules, racks: [u32], take rng: Rng) -> List<u32> {
  proved require is_level_for(items, graph, rules) and rules.allow(racks)
  claim is_relief(rules, result, racks)

  excess = recount.count_excess(rules.sizes, rules.limits.capacities, racks)
  proof rules_carry_over(items, graph, rules, racks)
  if excess == 0 { return copy racks }

  // With no more budget than the excess, a group can only leave if it's all excess. So it can't
  // take the room or the budget that another rack's items need.
  spent = recount.count_moved(rules.sizes, rules.start, racks)
  move_budget = spent + min(rules.limits.move_budget - spent, excess)
  frugal = Limits { ..rules.limits, move_budget }
  var drainer = Search.new(graph, Constraints.all_open(frugal, rules.floors), rng)
  in_groups = drainer.mend_level(items, racks, :excess)
  drained = Search.new(graph, planners_constraints(rules), drainer.rng).relieve(items, in_groups)
  finisher.finish(rules, checked(rules, drained, racks), :less_excess)
}

// Brings the racks as close to their floors as it can.
fn fill(graph: Graph, items: Level, rules: Rules, drained: [u32], take rng: Rng) -> List<u32> {
  proved require is_level_for(items, graph, rules) and rules.allow(drained)
  claim is_relief(rules, result, drained) and rules.leave_no_helpful_move(result)

  if recount.count_shortfall(rules.sizes, rules.floors, drained) == 0 {
    return finisher.finish(rules, drained, :best_balance)
  }

  // What excess is left can't be cured, so it mustn't hold back any of the budget.
  (capacities, _) = limits_around(rules, drained)

  // A retired rack needn't be closed, since it has no floor and so is never filled.
  eased = Constraints.all_open(Limits { ..rules.limits, capacities }, rules.floors)
  var filler = Search.new(graph, eased, rng)
  proof rules_carry_over(items, graph, rules, drained)
  filled = filler.mend_level(items, drained, :shortfall)
  finisher.finish(rules, checked(rules, filled, drained), :best_balance)
}

// Mending isn't proved to make no rack worse, so this falls back on the placement from before it.
fn checked(rules: Rules, mended: [u32], before: [u32]) -> List<u32> {
  proved require rules.are_well_formed() and rules.allow(before)
  claim is_relief(rules, result, before)

  is_usable =
    rules.are_kept_by(mended) and rules.count_imbalance(mended) < rules.count_imbalance(before)
  if is_usable { copy mended } else { copy before }
}

// Coarsens within each rack, and mends what it can on each level on the way back, so that linked
// items move together.
fn Search.mend_level(edit self, fine: Level, racks: [u32], fault: Fault) -> List<u32> {
  proved require @can_work_on(fine) and @allows(fine, racks)
  claim @allows(fine, result) and identical(@constraints, old @constraints)
  claim terminates
  decreases fine.node_count()

  expanded = if coarsen.coarsen(fine, racks, @max_group_size, edit @rng) is some(coarser) {
    coarse = @mend_level(coarser.level, coarser.zones, fault)
    prove expands_well(coarser.level, coarser.parents, fine, coarse)
    coarsen.expand(coarser.parents, coarse)
  } else {
    copy racks
  }

  var mended = Layout.new(fine, @constraints, expanded)
  repair.mend(edit mended, Terms { price: @token_price }, fault)
  mended.racks
}

// No rack needs to be closed, since a retired one has no room while its capacity is 0.
fn planners_constraints(rules: Rules) -> Constraints {
  Constraints.all_open(rules.limits, rules.floors)
}

// Returns the capacities and the floors, each eased just enough for this placement to meet it.
fn limits_around(rules: Rules, racks: [u32]) -> (List<Int>, List<Int>) {
  proved require rules.are_well_formed() and rules.allow(racks)
  claim result.0.size == rules.limits.capacities.size and fits(rules.sizes, result.0, racks)
  claim are_limits(result.0, rules.limits.move_budget) and are_floors(result.1, result.0)

  capacities = rules.limits.capacities
  loads = recount.count_loads(rules.sizes, racks, capacities.size)
  floors = List.filled_by(rules.floors.size, rack => min(rules.floors[rack], loads[rack]))

  // Lowering the floors can't make their total overflow.
  prove every rack, floor in floors { 0 <= floor <= rules.floors[rack] }
  prove floors.sum() <= rules.floors.sum()
  (List.filled_by(capacities.size, rack => max(capacities[rack], loads[rack])), floors)
}
