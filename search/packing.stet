// Packs the items of the retired racks onto the others by size, and pays no heed to traffic.

import /core/recount
import /core/rules { Rules }

data Gap { room: Int, rack: u32 }

// Places the items largest first. Each goes to its rack in `wishes` if it still fits there, and
// otherwise to one with little room. If the wishes are the starting placement, that's always the
// rack with the least room that holds it. Returns none if that runs out of room or budget.
pub fn pack(rules: Rules, wishes: [u32]) -> List<u32>? {
  proved require rules.are_well_formed() and rules.allow(wishes)
  claim if result is some(packed) { rules.allow(packed) }

  capacities = rules.limits.capacities
  loads = recount.count_loads(rules.sizes, rules.start, capacities.size)
  var gaps = Gaps.new(List.filled_by(loads.size, rack => capacities[rack] - loads[rack]))
  var packed = copy rules.start
  for (size, item) in reverse stranded(rules, rules.start).sorted() {
    packed[item] = try gaps.take_room(size, wishes[item])
  }

  if rules.are_kept_by(packed) { packed } else { none }
}

// Returns the size and the number of each item that has data on a retired rack, and may leave.
pub fn stranded(rules: Rules, racks: [u32]) -> List<(Int, Size)> {
  proved require rules.are_well_formed() and (racks == rules.start or rules.allow(racks))
  claim every entry in result { entry.0 > 0 and entry.1 < racks.size }

  var found = List<(Int, Size)>()
  for item, rack in racks {
    size = rules.sizes[item]
    if rules.limits.capacities[rack] == 0 and size > 0 and rules.limits.pinned[item] == 0 {
      found.push((size, item))
    }
  }

  found
}

// Sizes only fall, so a rack waits in `narrow` until its room would hold one. Then it goes on top
// of `wide`, whose racks all had more room.
type Gaps { rooms: List<Int>, narrow: Heap<Gap>, wide: List<u32> = [] }
  claim every gap in @narrow.unordered() { gap.rack < @rooms.size }
  claim every rack in @wide { rack < @rooms.size }

fn Gaps.new(take rooms: List<Int>) -> Gaps {
  proved require rooms.size < 1 << 32
  claim result.rooms == old rooms

  var narrow = Heap<Gap>()
  for rack, room in rooms { narrow.push(Gap { room, rack: u32(rack) }, is_wider) }
  Gaps { rooms, narrow }
}

fn Gaps.take_room(edit self, size: Int, wish: u32) -> u32? {
  proved require size > 0 and wish < @rooms.size
  claim @rooms.size == old @rooms.size

  while @narrow.peek() is some(widest) and widest.room >= size {
    @wide.push(widest.rack)
    @narrow.pop(is_wider)
  }

  if @rooms[wish] >= size {
    @rooms[wish] -= size
    return wish
  }

  // Only a wish can have left a rack here with too little room.
  while @wide.pop() is some(rack) {
    fits = @rooms[rack] >= size
    if fits { @rooms[rack] -= size }
    @narrow.push(Gap { room: @rooms[rack], rack }, is_wider)
    if fits { return rack }
  }

  none
}

fn is_wider(a: Gap, b: Gap) -> Bool { a.room > b.room }
