// Shows that a layout's running totals stay exact through any move, and so can't overflow.

part of layout

spec fn total_overflow(margins: [Int]) -> Int { margins.sum(margin => max(-margin, 0)) }

// Taking back the last step gives a layout with what was unspent then, and so on to the first.
spec fn can_be_undone(history: [Step], level: Level, budget: Int, racks: [u32]) -> Bool {
  step = history.last() else return true
  if step.node >= racks.size { return false }
  before = racks.with_item_at(step.node, step.from)
  step.from < level.rack_count
    and step.from != racks[step.node]
    and level.is_pinned.get(step.node) == false
    and step.unspent == budget - level.moved_size(before)
    and can_be_undone(history[..history.size - 1], level, budget, before)
}

spec fn shows_refunds(outlooks: [Outlook], level: Level, racks: [u32]) -> Bool {
  outlooks.size == racks.size and every node, rack in racks {
    outlooks[node].least_cost < 0.0 or not has_refund(level, node, rack)
  }
}

spec fn is_zero_except(sizes: [Int], homes: [Home]) -> Bool {
  (every home in homes { home.rack < sizes.size }) and every rack, size in sizes {
    size == 0 or any home in homes { home.rack == rack }
  }
}

spec fn rooms_after(layout: Layout, move: Move) -> [Int] {
  size = layout.level.sizes.get(move.node) else 0
  from = layout.racks.get(move.node) else 0
  if from >= layout.rooms.size or move.to >= layout.rooms.size { return [] }
  layout.rooms
    .with_item_at(from, layout.rooms[from] + size)
    .with_item_at(move.to, layout.rooms[move.to] - size)
}

spec fn surpluses_after(layout: Layout, move: Move) -> [Int] {
  size = layout.level.sizes.get(move.node) else 0
  from = layout.racks.get(move.node) else 0
  if from >= layout.surpluses.size or move.to >= layout.surpluses.size { return [] }
  layout.surpluses
    .with_item_at(from, layout.surpluses[from] - size)
    .with_item_at(move.to, layout.surpluses[move.to] + size)
}

pub proof fn size_on_is_bounded(level: Level, node: Int, rack: Int) {
  require level.is_valid(), 0 <= node < level.sizes.size
  claim 0 <= size_on(level.homes_of(node), rack) <= level.sizes[node]
}

pub proof fn moved_is_bounded(level: Level, racks: [u32]) {
  require level.is_valid(), racks.size == level.sizes.size
  claim 0 <= level.moved_size(racks) <= level.sizes.sum()
}

proof fn moved_after(level: Level, racks: [u32], node: Int, to: u32) {
  require 0 <= node < racks.size
  claim level.moved_size(racks.with_item_at(node, to))
    == level.moved_size(racks) + cost_of(level, node, racks[node], to)

  after = racks.with_item_at(node, to)
  sum_differs_at(
    range_list(0, racks.size),
    node,
    each => level.size_away(each, racks.get(each) else 0),
    each => level.size_away(each, after.get(each) else 0),
  )
}

proof fn rooms_are_bounded(rooms: [Int], sizes: [Int], capacities: [Int], racks: [u32]) {
  require are_rooms(rooms, sizes, capacities, racks),
    can_be_totaled(sizes),
    racks.size == sizes.size
  require every capacity in capacities { capacity >= 0 }
  claim every rack, room in rooms { capacities[rack] - sizes.sum() <= room <= capacities[rack] }
  claim 0 <= total_overflow(rooms) <= sizes.sum()

  loads_are_bounded(sizes, racks, rooms.size)
}

proof fn totals_after(layout: Layout, move: Move) {
  require layout.can_make(move)

  spec after = layout.racks.with_item_at(move.node, move.to)
  spec size = layout.level.sizes[move.node]
  spec from = layout.racks[move.node]

  claim are_rooms(rooms_after(layout, move), layout.level.sizes, layout.capacities, after)
  claim layout.level.moved_size(after) == layout.level.moved_size(layout.racks) + move.cost
  claim 0 <= layout.level.moved_size(after) <= Int.max_value()
  claim 0 <= layout.level.moved_size(layout.racks) <= Int.max_value()
  claim 0 <= layout.excess <= Int.max_value()
    and 0 <= total_overflow(rooms_after(layout, move)) <= Int.max_value()
  claim layout.rooms[from] >= -Int.max_value() and layout.rooms[from] + size <= Int.max_value()
  claim layout.rooms[move.to] - size >= -Int.max_value()

  prove every rack in 0..layout.rooms.size {
    rooms_after(layout, move)[rack]
      == layout.capacities[rack] - load(layout.level.sizes, after, rack)
  } by {
    load_after(layout.level.sizes, layout.racks, move.node, move.to, rack)
  }

  rooms_are_bounded(rooms_after(layout, move), layout.level.sizes, layout.capacities, after)
  moved_after(layout.level, layout.racks, move.node, move.to)
  moved_is_bounded(layout.level, layout.racks)
}

proof fn shortfall_is_bounded(surpluses: [Int], floors: [Int]) {
  require can_be_totaled(floors), floors.size == 0 or floors.size == surpluses.size
  require every rack, surplus in surpluses { surplus >= -floor_of(floors, rack) }
  claim 0 <= total_overflow(surpluses) <= floors.sum()
}

proof fn shortfall_after(layout: Layout, move: Move) {
  require layout.can_make(move)

  spec surpluses = surpluses_after(layout, move)
  spec size = layout.level.sizes[move.node]

  claim are_surpluses(surpluses, rooms_after(layout, move), layout.capacities, layout.floors)
  claim 0 <= layout.shortfall <= Int.max_value()
    and 0 <= total_overflow(surpluses) <= Int.max_value()
  claim layout.surpluses[layout.racks[move.node]] - size >= -Int.max_value()
  claim -Int.max_value() <= layout.surpluses[move.to] <= Int.max_value() - size

  after = layout.racks.with_item_at(move.node, move.to)
  totals_after(layout, move)
  rooms_are_bounded(rooms_after(layout, move), layout.level.sizes, layout.capacities, after)
  shortfall_is_bounded(surpluses, layout.floors)
}

pub proof fn Layout.totals_are_bounded(self) {
  claim @excess >= 0 and every room in @rooms { room >= -Int.max_value() }
  claim @shortfall >= 0 and every surplus in @surpluses { surplus >= -Int.max_value() }
}
