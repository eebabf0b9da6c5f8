// Brings a layout back within its limits, for as little added traffic as it can.

import ./agenda { Agenda }
import ./climb { Terms }
import ./layout { Layout, Offer, has_refund }
import ./pricing
import ./queue { Queue }

// Almost any node could fill a rack, so when the last gaps are too small for most, it would take
// long to weigh them all. After this many in a row can't move, filling goes on to smaller ones.
const max_misses = 1_000

pub type Fault = excess | shortfall

// Moves nodes off the racks that are over capacity, or onto those that are under their floors,
// until the fault is gone or nothing else can move.
pub fn mend(edit layout: Layout, terms: Terms, fault: Fault) {
  claim layout.follows(old layout)

  var max_size = Int.max_value()
  while amount_of(layout, fault) > 0 and max_size > 0 {
    decreases max_size

    missed_size = mend_with(edit layout, terms, fault, max_size) else return
    max_size = min(max_size, missed_size) / 2
  }
}

// Moves nodes of up to `max_size`. If it gives up early, it returns the size of the last miss.
fn mend_with(edit layout: Layout, terms: Terms, fault: Fault, max_size: Int) -> Int? {
  claim layout.follows(old layout)

  var ranking = Ranking.new(layout), candidates = Agenda.new(layout.level.is_pinned)
  for node in 0..u32(layout.racks.size) {
    if layout.level.sizes[node] <= max_size { suggest(layout, terms, fault, node, edit candidates) }
  }

  var misses = 0
  while amount_of(layout, fault) > 0 {
    invariant ranking.is_for(layout) and 0 <= misses < max_misses
    decreases candidates.looks_left.sum()

    node = try candidates.next_node()
    offer = weigh(edit layout, terms, fault, node, ranking) else {
      if fault == :shortfall { misses += 1 }
      if misses == max_misses { return layout.level.sizes[node] }
      continue
    }

    misses = 0
    if not candidates.accept(node, offer.score) { continue }

    from = layout.racks[node]
    layout.make(offer.move)
    for rack in [from, offer.move.to] { ranking.update(layout, rack) }
    for link in layout.level.links.row(node) {
      suggest(layout, terms, fault, link.to, edit candidates)
    }
  }

  none
}

fn amount_of(layout: Layout, fault: Fault) -> Int {
  if fault == :excess { layout.excess } else { layout.shortfall }
}

// The racks, for the nodes whose neighbors' racks won't do.
type Ranking { by_room: Queue, by_need: Queue }

spec fn Ranking.is_for(self, layout: Layout) -> Bool {
  @by_room.places.size == @by_need.places.size == layout.rooms.size
}

fn Ranking.new(layout: Layout) -> Ranking {
  claim result.is_for(layout)

  rack_count = layout.rooms.size
  var ranking = Ranking { by_room: Queue.new(rack_count), by_need: Queue.new(rack_count) }
  for rack in 0..u32(rack_count) { ranking.update(layout, rack) }
  ranking
}

fn Ranking.update(edit self, layout: Layout, rack: u32) {
  proved require @is_for(layout) and rack < layout.rooms.size
  claim @is_for(layout)

  @by_room.put(rack, F64(layout.rooms[rack]))
  @by_need.put(rack, -F64(layout.surpluses[rack]))
}

// Returns how much of the fault could go with the node.
fn relief_from(layout: Layout, fault: Fault, node: u32) -> Int {
  proved require node < layout.racks.size

  size = layout.level.sizes[node]
  if fault == :shortfall {
    return if layout.can_spare(node) { min(size, layout.shortfall) } else { 0 }
  }

  room = layout.rooms[layout.racks[node]]
  if room >= 0 { 0 } else { min(size, -room) }
}

fn suggest(layout: Layout, terms: Terms, fault: Fault, node: u32, edit candidates: Agenda) {
  proved require node < layout.racks.size == candidates.looks_left.size

  relief = relief_from(layout, fault, node)
  if relief > 0 {
    candidates.suggest(node, terms.most_profit(layout, node) / F64(relief))
  }
}

// A node that leaves an overfull rack goes where it's needed if it can, so one move does two jobs.
fn weigh(edit layout: Layout, terms: Terms, fault: Fault, node: u32, ranking: Ranking) -> Offer? {
  proved require node < layout.racks.size and ranking.is_for(layout)
  claim layout.follows(old layout)
  claim if result is some(offer) { offer.move.node == node and layout.can_pay_for(offer.move) }

  relief = relief_from(layout, fault, node)
  if relief == 0 { return none }
  var found = terms.best_filling(edit layout, node, ranking.by_need.first())
  if found is none and fault == :excess {
    found = terms.best_offer(edit layout, node, ranking.by_room.first())
  }

  offer = try found
  Offer { ..offer, score: offer.score / F64(relief) }
}

// Sends nodes home until the budget covers what has moved, and what will have to move to mend
// the racks. It's for the finest level, where sending a node home takes one move.
pub fn get_within_budget(edit layout: Layout) {
  proved require every node in 0..layout.racks.size { layout.level.homes_of(node).size == 1 }
  claim layout.unspent >= 0

  proof layout.totals_are_bounded()
  if max(layout.excess, layout.shortfall) <= layout.unspent { return }

  var candidates = Agenda.new(layout.level.is_pinned)
  for node in 0..u32(layout.racks.size) {
    invariant has_refunds_before(candidates, layout, node)

    suggest_refund(layout, node, edit candidates)
  }

  while max(layout.excess, layout.shortfall) > layout.unspent {
    invariant candidates.looks_left.size == layout.racks.size
    invariant has_refunds_before(candidates, layout, layout.racks.size)
    decreases candidates.looks_left.sum()

    node = candidates.next_node() else {
      prove every each, rack in layout.racks { layout.level.size_away(each, rack) <= 0 }
      return
    }

    offer = pricing.best_refund(edit layout, node) else continue
    if not candidates.accept(node, offer.score) { continue }

    layout.make(offer.move)
    for link in layout.level.links.row(node) {
      invariant has_refunds_before(candidates, layout, layout.racks.size)

      suggest_refund(layout, link.to, edit candidates)
    }
  }

  proof layout.totals_are_bounded()
}

// Sends nodes home where there's room and no floor needs them, best for traffic first. It gives
// each only a few looks, so some that could go may stay. It's for the finest level too.
pub fn send_home_by_traffic(edit layout: Layout) {
  var candidates = Agenda.new(layout.level.is_pinned)
  for node in 0..u32(layout.racks.size) { suggest_refund(layout, node, edit candidates) }

  while candidates.next_node() is some(node) {
    decreases candidates.looks_left.sum()

    if not layout.can_spare(node) { continue }
    offer = pricing.best_refund(edit layout, node) else continue
    if not layout.has_room_for(offer.move) or not candidates.accept(node, offer.score) { continue }

    layout.make(offer.move)
    for link in layout.level.links.row(node) { suggest_refund(layout, link.to, edit candidates) }
  }
}

// Each node before `end` that could give some of the budget back is waiting to be weighed.
spec fn has_refunds_before(candidates: Agenda, layout: Layout, end: Int) -> Bool {
  every node, rack in layout.racks {
    node >= end or candidates.has(node) or not has_refund(layout.level, node, rack)
  }
}

fn suggest_refund(layout: Layout, node: u32, edit candidates: Agenda) {
  proved require node < layout.racks.size == candidates.looks_left.size

  outlook = layout.outlooks[node]
  if outlook.least_cost < 0.0 {
    candidates.suggest(node, outlook.most_gain / -outlook.least_cost)
  }
}
