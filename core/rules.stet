// The rules of both calls: where each may end, and which of two placements is the better. A spec
// function states a rule for the claims, and the checks that run are proved to agree with it.

import ./input { Graph, Limits, are_floors, are_limits, can_be_totaled, floor_of, is_placement }
import ./recount { crossing_weight, excess, fits, gain, load, moved_size, shortfall }

pub spec fn keeps_pins(pinned: [u8], before: [u32], after: [u32]) -> Bool {
  every item in 0..pinned.size { pinned[item] == 0 or after.get(item) == before.get(item) }
}

// What both calls promise: each item is on a real rack, and the moves keep the pins and the budget.
spec fn is_reachable(sizes: [Int], limits: Limits, before: [u32], after: [u32]) -> Bool {
  is_placement(after, sizes.size, limits.capacities.size)
    and keeps_pins(limits.pinned, before, after)
    and moved_size(sizes, before, after) <= limits.move_budget
}

fn can_reach(sizes: [Int], limits: Limits, before: [u32], after: [u32]) -> Bool {
  proved require can_be_totaled(sizes) and before.size == sizes.size == limits.pinned.size
  claim result == is_reachable(sizes, limits, before, after)

  if after.size != before.size or after.any(rack => rack >= limits.capacities.size) { return false }
  for item, pin in limits.pinned {
    if pin != 0 and after[item] != before[item] { return false }
  }

  recount.count_moved(sizes, before, after) <= limits.move_budget
}

// Where `improve` may end.
pub spec fn is_within_limits(sizes: [Int], limits: Limits, before: [u32], after: [u32]) -> Bool {
  is_reachable(sizes, limits, before, after) and fits(sizes, limits.capacities, after)
}

pub fn keeps_limits(sizes: [Int], limits: Limits, before: [u32], after: [u32]) -> Bool {
  proved require can_be_totaled(sizes) and before.size == sizes.size == limits.pinned.size
  claim result == is_within_limits(sizes, limits, before, after)

  can_reach(sizes, limits, before, after)
    and recount.find_overfull_rack(sizes, limits.capacities, after) is none
}

// The rules of `rebalance` for one job. `start` is the planner's placement.
pub data Rules { sizes: [Int], limits: Limits, floors: [Int], start: [u32] }

pub spec fn Rules.are_well_formed(self) -> Bool {
  can_be_totaled(@sizes)
    and is_placement(@start, @sizes.size, @limits.capacities.size)
    and @limits.pinned.size == @sizes.size
    and are_limits(@limits.capacities, @limits.move_budget)
    and are_floors(@floors, @limits.capacities)
}

// Where `rebalance` may end.
pub spec fn Rules.allow(self, racks: [u32]) -> Bool {
  is_reachable(@sizes, @limits, @start, racks)
    and @spare_every_rack(racks)
    and spares_retired_racks(@sizes, @limits.capacities, @start, racks)
}

// No rack ends above both its capacity and its starting load. None ends below both its floor and
// its starting load, unless it started over capacity.
pub spec fn Rules.spare_every_rack(self, racks: [u32]) -> Bool {
  every rack, capacity in @limits.capacities {
    before = load(@sizes, @start, rack)
    after = load(@sizes, racks, rack)
    (after <= capacity or after <= before)
      and (after >= floor_of(@floors, rack) or after >= before or before > capacity)
  }
}

// No data ends on a rack of capacity 0, unless it started there.
pub spec fn spares_retired_racks(
  sizes: [Int],
  capacities: [Int],
  before: [u32],
  after: [u32],
) -> Bool {
  every item, rack in after {
    capacities.get(rack) != 0 or before.get(item) == rack or sizes.get(item) == 0
  }
}

pub spec fn Rules.excess_of(self, racks: [u32]) -> Int { excess(@sizes, @limits.capacities, racks) }

pub spec fn Rules.shortfall_of(self, racks: [u32]) -> Int { shortfall(@sizes, @floors, racks) }

// `a` has less excess than `b`, or as much and less shortfall.
pub spec fn Rules.is_more_balanced(self, a: [u32], b: [u32]) -> Bool {
  @excess_of(a) < @excess_of(b)
    or (@excess_of(a) == @excess_of(b) and @shortfall_of(a) < @shortfall_of(b))
}

// Balance comes first, and then crossing weight.
pub spec fn Rules.is_better(self, graph: Graph, a: [u32], b: [u32]) -> Bool {
  @is_more_balanced(a, b)
    or (not @is_more_balanced(b, a) and crossing_weight(graph, a) < crossing_weight(graph, b))
}

// Putting the item on that rack is allowed, and gives a more balanced placement.
pub spec fn Rules.is_helpful_move(self, racks: [u32], item: Int, rack: u32) -> Bool {
  0 <= item < racks.size
    and @allow(racks.with_item_at(item, rack))
    and @is_more_balanced(racks.with_item_at(item, rack), racks)
}

pub spec fn Rules.leave_no_helpful_move(self, racks: [u32]) -> Bool {
  every item in 0..racks.size {
    every rack: u32 { not @is_helpful_move(racks, item, rack) }
  }
}

// The item has moved, but is allowed to go back, and that would leave the balance as good.
pub spec fn Rules.is_needless_move(self, racks: [u32], item: Int) -> Bool {
  0 <= item < racks.size == @start.size
    and racks[item] != @start[item]
    and @allow(racks.with_item_at(item, @start[item]))
    and not @is_more_balanced(racks, racks.with_item_at(item, @start[item]))
}

// It makes every move that relief needs, and no other.
pub spec fn Rules.is_bare_relief(self, racks: [u32]) -> Bool {
  @allow(racks)
    and @leave_no_helpful_move(racks)
    and every item in 0..racks.size { not @is_needless_move(racks, item) }
}

// A migration gains at least the least gain, or else a helpful move called for it. Then it's bare
// relief, or gains that much compared with bare relief.
pub spec fn Rules.is_worthwhile(self, graph: Graph, racks: [u32], least_gain: Int) -> Bool {
  racks == @start
    or least_gain == 0
    or gain(graph, @start, racks) >= least_gain
    or (not @leave_no_helpful_move(@start)
      and @is_more_balanced(racks, @start)
      and any bare: List<u32> {
        @is_bare_relief(bare) and (racks == bare or gain(graph, bare, racks) >= least_gain)
      })
}

pub fn Rules.are_kept_by(self, racks: [u32]) -> Bool {
  proved require @are_well_formed()
  claim result == @allow(racks)

  if not can_reach(@sizes, @limits, @start, racks) { return false }
  for item, rack in racks {
    if @limits.capacities[rack] == 0 and rack != @start[item] and @sizes[item] > 0 { return false }
  }

  loads = recount.count_loads(@sizes, racks, @limits.capacities.size)
  for rack, bounds in @bounds() {
    if not bounds.least <= loads[rack] <= bounds.most { return false }
  }

  true
}

// Returns the excess and the shortfall.
pub fn Rules.count_imbalance(self, racks: [u32]) -> (Int, Int) {
  proved require @are_well_formed() and @allow(racks)
  claim result.0 == @excess_of(racks) and result.1 == @shortfall_of(racks)

  excess = recount.count_excess(@sizes, @limits.capacities, racks)
  (excess, recount.count_shortfall(@sizes, @floors, racks))
}

// A rack may end with any load from `least` to `most`.
pub data Bounds { least: Int, floor: Int, capacity: Int, most: Int }

pub spec fn Rules.are_bounds(self, bounds: Bounds, rack: Int) -> Bool {
  before = load(@sizes, @start, rack)
  @limits.capacities.get(rack) == bounds.capacity
    and bounds.floor == floor_of(@floors, rack)
    and bounds.least == (if before > bounds.capacity { 0 } else { min(bounds.floor, before) })
    and bounds.most == max(bounds.capacity, before)
}

pub fn Rules.bounds(self) -> List<Bounds> {
  proved require @are_well_formed()
  claim result.size == @limits.capacities.size
    and every rack, bounds in result { @are_bounds(bounds, rack) }

  capacities = @limits.capacities
  loads = recount.count_loads(@sizes, @start, capacities.size)
  floors = input.floor_for_each(@floors, capacities.size)
  List.filled_by(capacities.size, rack => Bounds {
    least: if loads[rack] > capacities[rack] { 0 } else { min(floors[rack], loads[rack]) },
    floor: floors[rack],
    capacity: capacities[rack],
    most: max(capacities[rack], loads[rack]),
  })
}
