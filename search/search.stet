// Looks for a placement with less crossing weight, or better balance. What it finds is only a
// proposal.

part rebalancing, relief, least_gain, proofs/search

import parallel
import random { Rng }
import /core/input { Graph, Limits, are_floors, are_limits, is_graph, is_well_formed }
import /core/recount { fits, gain, moved_size, size_if_moved }
import /core/rules { Rules, is_within_limits }
import ./candidate { Candidate, better, by_planner_limits, by_search_limits, is_measured_by }
import ./candidate { is_no_worse }
import ./climb { Terms }
import ./coarsen { expands_well }
import ./constraints { ClosedRacks, Constraints }
import ./finisher { Goal }
import ./layout { Layout }
import ./level { Home, Level }
import ./packing
import ./pricing
import ./refine
import ./repair { Fault }

// Moves that tie with the going rate should still look worthwhile.
const discount = 0.95

// All zeros are the defaults, so that C gets them too.
pub data Options {
  // The same input and options always give the same placement, and another seed may give another.
  seed: u64 = 0,
  // Each one searches again, for as long as a plain call, and never makes what's found worse.
  extra_cycles: u32 = 0,
  // The least fall in crossing weight that's worth a migration. It's applied to what the search
  // finds, and doesn't steer it.
  least_gain: Int = 0,
}

// Each step has its own stream of the seed's random numbers. Renumbering one changes the answers.
table Stream | index: Int {
  adjusting  | 0
  rebuilding | 1
  draining   | 2
  filling    | 3
}

fn Stream.rng_for(self, seed: u64) -> Rng { random.stream(seed, @index) }

type Search {
  constraints: Constraints,
  max_group_size: Int,
  token_price: F64,
  rng: Rng,
  // How much of the budget has gone on moves that had to be made.
  relief_size: Int = 0,
}
  claim @constraints.are_well_formed()
  claim 0 <= @relief_size <= @constraints.limits.move_budget

fn Search.new(graph: Graph, constraints: Constraints, take rng: Rng) -> Search {
  proved require is_graph(graph) and constraints.are_well_formed()
  claim identical(result.constraints, constraints)

  Search {
    constraints,
    max_group_size: (constraints.limits.capacities.max() else 0) / 2,
    token_price: token_price_for(graph),
    rng,
  }
}

// A price too low to outweigh any gain, which keeps data from moving for nothing.
fn token_price_for(graph: Graph) -> F64 {
  proved require is_graph(graph)

  0.5 / (F64(recount.count_total(graph.sizes)) + 1.0)
}

// The two searches for less traffic, which run side by side and differ only in their streams. Both
// calls use a team, so that with nothing to relieve, `rebalance` gives what `improve` does.
type Team { adjuster: Search, rebuilder: Search }

fn Team.new(graph: Graph, constraints: Constraints, relief_size: Int, seed: u64) -> Team {
  proved require is_graph(graph) and constraints.are_well_formed()
  proved require 0 <= relief_size <= constraints.limits.move_budget
  claim result.works_within(constraints.limits)

  adjuster = Search {
    ..Search.new(graph, constraints, Stream.adjusting.rng_for(seed)),
    relief_size,
  }

  Team { rebuilder: Search { ..adjuster, rng: Stream.rebuilding.rng_for(seed) }, adjuster }
}

// Returns the best placement that it found within the limits, if any.
pub fn propose(graph: Graph, limits: Limits, placement: [u32], options: Options) -> List<u32>? {
  proved require is_well_formed(graph, limits, placement)
  claim if result is some(proposed) { is_within_limits(graph.sizes, limits, placement, proposed) }

  items = level.finest(graph, limits, placement)
  proof moves_match(items, placement, placement)
  constraints = Constraints.all_open(limits, floors: [])
  var team = Team.new(graph, constraints, relief_size: 0, seed: options.seed)
  var best = by_search_limits(graph, Layout.new(items, constraints, placement))
  starts_overfull = best.excess > 0

  for _ in 0..1 + Int(options.extra_cycles) {
    invariant team.works_within(limits) and is_sound(best, items, limits)

    best = team.cycle(graph, items, best)

    // Where groups are too large to leave an overfull rack, the coarse levels spend the room and
    // the budget that its items need. So this candidate has those items leave first.
    if starts_overfull {
      unloaded = team.adjuster.relieve(items, placement)
      relieved = by_search_limits(graph, team.adjuster.adjust(items, unloaded))
      prove is_sound(best, items, limits) and is_sound(relieved, items, limits)
      best = better(best, relieved)
    }
  }

  proof moves_match(items, placement, best.racks)
  prove is_sound(best, items, limits)
  prove moved_size(graph.sizes, placement, best.racks)
    == moved_size(items.sizes, placement, best.racks)
  if best.excess == 0 { best.racks } else { none }
}

// Makes two more candidates, and polishes the best so far.
fn Team.cycle(edit self, graph: Graph, items: Level, take best: Candidate) -> Candidate {
  spec limits = old @adjuster.constraints.limits

  proved require is_graph(graph) and is_finest(items, graph) and @adjuster.can_work_on(items)
  proved require @works_within(limits) and is_sound(best, items, limits)
  claim @works_within(limits) and is_sound(result, items, limits)

  can_rebuild = @adjuster.has_budget_to_rebuild()
  (adjusted, rebuilt) = parallel.both_complete(
    () => by_search_limits(graph, @adjuster.adjust(items, best.racks)),
    () => if can_rebuild {
      by_search_limits(graph, @rebuilder.rebuild(items, best.racks))
    } else {
      best
    },
  )

  leader = better(best, better(adjusted, rebuilt))
  polished = by_search_limits(graph, @adjuster.adjust(items, leader.racks))
  better(leader, polished)
}

// Improves a placement with the budget at its going rate, and then spends what's left.
fn Search.adjust(edit self, items: Level, racks: [u32]) -> Layout {
  proved require @can_work_on(items) and @allows(items, racks)
  claim is_solvent_on(result, items, @constraints.limits)

  var start = Layout.new(items, @constraints, racks)
  price = @going_price(edit start)
  var adjusted = @adjust_level(items, racks, price)
  if price > @token_price { refine.refine(edit adjusted, @token_price, edit @rng) }
  adjusted
}

// Moves items off the overfull racks, and does nothing else.
fn Search.relieve(self, items: Level, racks: [u32]) -> List<u32> {
  proved require @can_work_on(items) and @allows(items, racks)
  claim @allows(items, result)

  var relieved = Layout.new(items, @constraints, racks)
  price = @going_price(edit relieved)
  repair.mend(edit relieved, Terms { price }, :excess)
  relieved.racks
}

fn Search.going_price(self, edit layout: Layout) -> F64 {
  proved require layout.unspent >= 0
  claim layout.follows(old layout)

  rate = pricing.going_rate(edit layout, @constraints.limits.move_budget, @relief_size)
  max(discount * rate, @token_price)
}

// Coarsens within each rack, improves the small graph, and refines each level on the way back.
fn Search.adjust_level(edit self, fine: Level, racks: [u32], price: F64) -> Layout {
  proved require @can_work_on(fine) and @allows(fine, racks)
  claim is_solvent_on(result, fine, @constraints.limits)
    and identical(@constraints, old @constraints)
  claim terminates
  decreases fine.node_count()

  expanded = if coarsen.coarsen(fine, racks, @max_group_size, edit @rng) is some(coarser) {
    coarse = @adjust_level(coarser.level, coarser.zones, price)
    prove expands_well(coarser.level, coarser.parents, fine, coarse.racks)
    coarsen.expand(coarser.parents, coarse.racks)
  } else {
    copy racks
  }

  var refined = Layout.new(fine, @constraints, expanded)
  refine.refine(edit refined, price, edit @rng)
  refined
}

// If relief needs nearly all of the budget, nearly all of a rebuild would have to be taken back.
fn Search.has_budget_to_rebuild(self) -> Bool {
  @constraints.limits.move_budget - @relief_size >= @relief_size / 16
}

// Finds the graph's communities wherever their items are now, which adjusting can't do if they're
// scattered. It places them as if there were no budget, and then takes back the moves that matter
// least.
fn Search.rebuild(edit self, items: Level, leader: [u32]) -> Layout {
  proved require @can_work_on(items) and items.admits(leader)
  proved require every item in 0..items.node_count() { items.homes_of(item).size == 1 }
  claim is_solvent_on(result, items, @constraints.limits)

  placed = @rebuild_level(items)
  racks = @restock_closed(items, placed, leader)
  var rebuilt = Layout.new(items, @constraints, racks)
  repair.get_within_budget(edit rebuilt)
  rebuilt.forget_moves()  // Rolling those back would overspend again.
  refine.refine(edit rebuilt, @token_price, edit @rng)
  rebuilt
}

// The coarse levels of a rebuild take a closed rack for open. This gives it the items that it has
// in the leader's placement, and turns out those that it bars.
fn Search.restock_closed(self, items: Level, racks: [u32], leader: [u32]) -> List<u32> {
  proved require @can_work_on(items) and items.admits(racks) and items.admits(leader)
  claim items.admits(result)

  closed = @constraints.closed
  List.filled_by(racks.size, item => {
    (rack, led) = (racks[item], leader[item])
    if closed.bar(items, u32(item), rack) or closed.has(led) { led } else { rack }
  })
}

// Returns a placement that's been refined on each coarser level, but not yet on this one.
fn Search.rebuild_level(edit self, fine: Level) -> List<u32> {
  proved require @can_work_on(fine)
  claim fine.admits(result) and identical(@constraints, old @constraints)
  claim terminates
  decreases fine.node_count()

  one_zone = List.filled(fine.node_count(), u32(0))
  coarser = coarsen.coarsen(fine, one_zone, @max_group_size, edit @rng) else return main_racks(fine)

  // Groups from all over the graph can't give a closed rack just its own items, so it's open here.
  no_budget = Limits { ..@constraints.limits, move_budget: Int.max_value() }
  relaxed = Constraints.all_open(no_budget, @constraints.floors)
  var coarse = Layout.new(coarser.level, relaxed, @rebuild_level(coarser.level))
  refine.refine(edit coarse, @token_price, edit @rng)
  coarsen.expand(coarser.parents, coarse.racks)
}

// Puts each node where most of its data is.
fn main_racks(level: Level) -> List<u32> {
  proved require level.is_valid()
  claim level.admits(result)

  List.filled_by(level.node_count(), node => level.main_rack(node))
}
