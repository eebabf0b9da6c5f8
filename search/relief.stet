// Drains the racks that are over capacity, and then fills those that are under their floors.

part of search

// A drain that strands items is tried again at most this often, since each try takes as long.
const max_redrains = 3

fn drain_and_fill(graph: Graph, items: Level, rules: Rules, seed: u64) -> List<u32> {
  proved require is_level_for(items, graph, rules)
  claim is_relief(rules, result, rules.start) and rules.leave_no_helpful_move(result)

  drained = drain_fully(graph, items, rules, Stream.draining.rng_for(seed))
  fill(graph, items, rules, drained, Stream.filling.rng_for(seed))
}

// A drain may give a large item's only room to small ones, and so strand it on a retired rack. If
// packing by size would strand nothing, this looks for a way to do as well that keeps linked items
// together.
fn drain_fully(graph: Graph, items: Level, rules: Rules, rng: Rng) -> List<u32> {
  proved require is_level_for(items, graph, rules)
  claim is_relief(rules, result, rules.start)

  var drained = drain(graph, items, rules, rules.start, rng)
  if packing.stranded(rules, drained).is_empty() { return drained }
  packed = packing.pack(rules, rules.start) else return drained

  var best = better_drain(graph, rules, drained, packed)
  for _ in 0..max_redrains {
    (smallest, _) = packing.stranded(rules, drained).min() else break

    // Where room is tight, it's best to keep the drain's choices for all but its smallest items.
    if packing.pack(rules, drained) is some(squeezed) {
      best = better_drain(graph, rules, best, squeezed)
    }

    // Where it isn't, it's best to start again, and let the large items choose first.
    drained = drain(graph, items, rules, drain_large(graph, rules, smallest, rng), rng)
    best = better_drain(graph, rules, best, drained)
  }

  best
}

// Drains the items of at least that size, while the rest stay where they are.
fn drain_large(graph: Graph, rules: Rules, least_size: Int, rng: Rng) -> List<u32> {
  proved require is_graph(graph) and rules.sizes == graph.sizes and rules.are_well_formed()
  claim rules.allow(result)

  pinned = List.filled_by(rules.sizes.size, item => {
    if rules.sizes[item] < least_size { 1 } else { rules.limits.pinned[item] }
  })

  held = Rules { ..rules, limits: Limits { ..rules.limits, pinned } }
  items = level.finest(graph, held.limits, held.start)
  drained = drain(graph, items, held, held.start, rng)
  packing.pack(held, drained) else packing.pack(held, held.start) else drained
}

// Shortfall isn't compared, since filling comes later.
fn better_drain(graph: Graph, rules: Rules, best: [u32], other: [u32]) -> List<u32> {
  proved require is_graph(graph) and rules.sizes == graph.sizes and rules.are_well_formed()
  proved require is_relief(rules, best, rules.start) and rules.allow(other)
  claim is_relief(rules, result, rules.start)

  a = by_planner_limits(graph, rules, best)
  b = by_planner_limits(graph, rules, keep_if_helpful(rules, other, rules.start))
  if (b.excess, b.crossing) < (a.excess, a.crossing) { b.racks } else { a.racks }
}

// Takes as much off the overfull racks as it can.
fn drain(graph: Graph, items: Level, rules: Rules, racks: [u32], take rng: Rng) -> List<u32> {
  proved require is_level_for(items, graph, rules) and rules.allow(racks)
  claim is_relief(rules, result, racks)

  excess = recount.count_excess(rules.sizes, rules.limits.capacities, racks)
  proof rules_carry_over(items, graph, rules, racks)
  if excess == 0 { return copy racks }

  // With no more budget than the excess, a group can only leave if it's all excess. So it can't
  // take the room or the budget that another rack's items need.
  spent = recount.count_moved(rules.sizes, rules.start, racks)
  move_budget = spent + min(rules.limits.move_budget - spent, excess)
  frugal = Limits { ..rules.limits, move_budget }
  var drainer = Search.new(graph, Constraints.all_open(frugal, rules.floors), rng)
  in_groups = drainer.mend_level(items, racks, :excess)
  drained = Search.new(graph, planners_constraints(rules), drainer.rng).relieve(items, in_groups)
  finisher.finish(rules, keep_if_helpful(rules, drained, racks), :less_excess)
}

// Brings the racks as close to their floors as it can.
fn fill(graph: Graph, items: Level, rules: Rules, drained: [u32], take rng: Rng) -> List<u32> {
  proved require is_level_for(items, graph, rules) and rules.allow(drained)
  claim is_relief(rules, result, drained) and rules.leave_no_helpful_move(result)

  if recount.count_shortfall(rules.sizes, rules.floors, drained) == 0 {
    return finisher.finish(rules, drained, :best_balance)
  }

  // What excess is left can't be cured, so it mustn't hold back any of the budget.
  (capacities, _) = limits_around(rules, drained)

  // A retired rack needn't be closed, since it has no floor and so is never filled.
  eased = Constraints.all_open(Limits { ..rules.limits, capacities }, rules.floors)
  var filler = Search.new(graph, eased, rng)
  proof rules_carry_over(items, graph, rules, drained)
  filled = filler.mend_level(items, drained, :shortfall)
  finisher.finish(rules, keep_if_helpful(rules, filled, drained), :best_balance)
}

// Coarsens within each rack, and mends what it can on each level on the way back, so that linked
// items move together.
fn Search.mend_level(edit self, fine: Level, racks: [u32], fault: Fault) -> List<u32> {
  proved require @can_work_on(fine) and @allows(fine, racks)
  claim @allows(fine, result) and identical(@constraints, old @constraints)
  claim terminates
  decreases fine.node_count()

  expanded = if coarsen.coarsen(fine, racks, @max_group_size, edit @rng) is some(coarser) {
    coarse = @mend_level(coarser.level, coarser.zones, fault)
    prove expands_well(coarser.level, coarser.parents, fine, coarse)
    coarsen.expand(coarser.parents, coarse)
  } else {
    copy racks
  }

  var mended = Layout.new(fine, @constraints, expanded)
  repair.mend(edit mended, Terms { price: @token_price }, fault)
  mended.racks
}

type Effect = harmful | neutral | helpful

// A layout's moves aren't proved to keep the rules or the balance, so what they did is checked.
fn effect_of(rules: Rules, after: [u32], before: [u32]) -> Effect {
  proved require rules.are_well_formed() and rules.allow(before)
  claim (result == :harmful) == (not rules.allow(after) or rules.is_more_balanced(before, after))
  claim (result == :helpful) == (rules.allow(after) and rules.is_more_balanced(after, before))

  if not rules.are_kept_by(after) { return :harmful }
  (now, then) = (rules.count_imbalance(after), rules.count_imbalance(before))
  if now < then { :helpful } else if now == then { :neutral } else { :harmful }
}

fn keep_if_helpful(rules: Rules, mended: [u32], before: [u32]) -> List<u32> {
  proved require rules.are_well_formed() and rules.allow(before)
  claim is_relief(rules, result, before)

  if effect_of(rules, mended, before) == :helpful { copy mended } else { copy before }
}

// No rack needs to be closed, since a retired one has no room while its capacity is 0.
fn planners_constraints(rules: Rules) -> Constraints {
  Constraints.all_open(rules.limits, rules.floors)
}

// Returns the capacities and the floors, each eased just enough for this placement to meet it.
fn limits_around(rules: Rules, racks: [u32]) -> (List<Int>, List<Int>) {
  proved require rules.are_well_formed() and rules.allow(racks)
  claim result.0.size == rules.limits.capacities.size and fits(rules.sizes, result.0, racks)
  claim are_limits(result.0, rules.limits.move_budget) and are_floors(result.1, result.0)

  capacities = rules.limits.capacities
  loads = recount.count_loads(rules.sizes, racks, capacities.size)
  floors = List.filled_by(rules.floors.size, rack => min(rules.floors[rack], loads[rack]))

  // Lowering the floors can't make their total overflow.
  prove every rack, floor in floors { 0 <= floor <= rules.floors[rack] }
  prove floors.sum() <= rules.floors.sum()
  (List.filled_by(capacities.size, rack => max(capacities[rack], loads[rack])), floors)
}
