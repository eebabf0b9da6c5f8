// The rules of rebalancing: where it may end, and which of two placements is the better.

import ./input { Graph, Limits, are_floors, are_limits, can_be_totaled, floor_of, is_placement }
import ./recount { crossing_weight, excess, gain, load, moved_size, shortfall }
import ./review { keeps_pins, spares_retired_racks }

// `start` is the planner's placement.
pub data Rules { sizes: [Int], limits: Limits, floors: [Int], start: [u32] }

pub spec fn Rules.are_well_formed(self) -> Bool {
  can_be_totaled(@sizes)
    and is_placement(@start, @sizes.size, @limits.capacities.size)
    and @limits.pinned.size == @sizes.size
    and are_limits(@limits.capacities, @limits.move_budget)
    and are_floors(@floors, @limits.capacities)
}

pub spec fn Rules.allow(self, racks: [u32]) -> Bool {
  is_placement(racks, @sizes.size, @limits.capacities.size)
    and keeps_pins(@limits.pinned, @start, racks)
    and moved_size(@sizes, @start, racks) <= @limits.move_budget
    and @spare_every_rack(racks)
    and spares_retired_racks(@sizes, @limits.capacities, @start, racks)
}

// No rack ends above both its capacity and its starting load. None ends below both its floor and
// its starting load, unless it started over capacity.
pub spec fn Rules.spare_every_rack(self, racks: [u32]) -> Bool {
  every rack, capacity in @limits.capacities {
    before = load(@sizes, @start, rack)
    after = load(@sizes, racks, rack)
    (after <= capacity or after <= before)
      and (after >= floor_of(@floors, rack) or after >= before or before > capacity)
  }
}

pub spec fn Rules.excess_of(self, racks: [u32]) -> Int { excess(@sizes, @limits.capacities, racks) }

pub spec fn Rules.shortfall_of(self, racks: [u32]) -> Int { shortfall(@sizes, @floors, racks) }

// `a` has less excess than `b`, or as much and less shortfall.
pub spec fn Rules.is_more_balanced(self, a: [u32], b: [u32]) -> Bool {
  @excess_of(a) < @excess_of(b)
    or (@excess_of(a) == @excess_of(b) and @shortfall_of(a) < @shortfall_of(b))
}

// Balance comes first, and then crossing weight.
pub spec fn Rules.is_better(self, graph: Graph, a: [u32], b: [u32]) -> Bool {
  @is_more_balanced(a, b)
    or (not @is_more_balanced(b, a) and crossing_weight(graph, a) < crossing_weight(graph, b))
}

// Putting the item on that rack is allowed, and gives a more balanced placement.
pub spec fn Rules.is_helpful_move(self, racks: [u32], item: Int, rack: u32) -> Bool {
  0 <= item < racks.size
    and @allow(racks.with_item_at(item, rack))
    and @is_more_balanced(racks.with_item_at(item, rack), racks)
}

pub spec fn Rules.leave_no_helpful_move(self, racks: [u32]) -> Bool {
  every item in 0..racks.size {
    every rack: u32 { not @is_helpful_move(racks, item, rack) }
  }
}

// The item has moved, but is allowed to go back, and that would leave the balance as good.
pub spec fn Rules.is_needless_move(self, racks: [u32], item: Int) -> Bool {
  0 <= item < racks.size == @start.size
    and racks[item] != @start[item]
    and @allow(racks.with_item_at(item, @start[item]))
    and not @is_more_balanced(racks, racks.with_item_at(item, @start[item]))
}

// It makes every move that relief needs, and no other.
pub spec fn Rules.is_bare_relief(self, racks: [u32]) -> Bool {
  @allow(racks)
    and @leave_no_helpful_move(racks)
    and every item in 0..racks.size { not @is_needless_move(racks, item) }
}

// A migration gains at least the least gain, or else a helpful move called for it. Then it's bare
// relief, or gains that much compared with bare relief.
pub spec fn Rules.is_worthwhile(self, graph: Graph, racks: [u32], least_gain: Int) -> Bool {
  racks == @start
    or least_gain == 0
    or gain(graph, @start, racks) >= least_gain
    or (not @leave_no_helpful_move(@start)
      and @is_more_balanced(racks, @start)
      and any bare: List<u32> {
        @is_bare_relief(bare) and (racks == bare or gain(graph, bare, racks) >= least_gain)
      })
}

pub fn Rules.are_kept_by(self, racks: [u32]) -> Bool {
  proved require @are_well_formed()
  claim result == @allow(racks)

  rack_count = @limits.capacities.size
  if racks.size != @start.size or racks.any(rack => rack >= rack_count) { return false }
  for item, pin in @limits.pinned {
    if pin != 0 and racks[item] != @start[item] { return false }
  }

  for item, rack in racks {
    if @limits.capacities[rack] == 0 and rack != @start[item] and @sizes[item] > 0 { return false }
  }

  loads = recount.count_loads(@sizes, racks, rack_count)
  for rack, bounds in @bounds() {
    if not bounds.least <= loads[rack] <= bounds.most { return false }
  }

  recount.count_moved(@sizes, @start, racks) <= @limits.move_budget
}

// A rack may end with any load from `least` to `most`.
pub data Bounds { least: Int, floor: Int, capacity: Int, most: Int }

pub spec fn Rules.are_bounds(self, bounds: Bounds, rack: Int) -> Bool {
  before = load(@sizes, @start, rack)
  @limits.capacities.get(rack) == bounds.capacity
    and bounds.floor == floor_of(@floors, rack)
    and bounds.least == (if before > bounds.capacity { 0 } else { min(bounds.floor, before) })
    and bounds.most == max(bounds.capacity, before)
}

pub fn Rules.bounds(self) -> List<Bounds> {
  proved require @are_well_formed()
  claim result.size == @limits.capacities.size
    and every rack, bounds in result { @are_bounds(bounds, rack) }

  capacities = @limits.capacities
  loads = recount.count_loads(@sizes, @start, capacities.size)
  floors = input.floor_for_each(@floors, capacities.size)
  List.filled_by(capacities.size, rack => Bounds {
    least: if loads[rack] > capacities[rack] { 0 } else { min(floors[rack], loads[rack]) },
    floor: floors[rack],
    capacity: capacities[rack],
    most: max(capacities[rack], loads[rack]),
  })
}
