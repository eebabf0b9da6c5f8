// Brings a layout back within its limits, for as little added traffic as it can.

import ./agenda { Agenda }
import ./climb { Terms }
import ./layout { Layout, Offer, has_refund }
import ./pricing
import ./queue { Queue }

// Moves nodes off the racks that are over capacity, until they fit or nothing else can leave.
pub fn relieve_racks(edit layout: Layout, terms: Terms) {
  claim layout.follows(old layout)

  if layout.excess == 0 { return }

  var racks_by_room = Queue.new(layout.rooms.size), candidates = Agenda.new(layout.level.is_pinned)
  for rack, room in layout.rooms { racks_by_room.put(u32(rack), F64(room)) }
  for node in 0..u32(layout.racks.size) { suggest_eviction(layout, terms, node, edit candidates) }

  while layout.excess > 0 {
    invariant layout.follows(old layout) and candidates.looks_left.size == layout.racks.size
    invariant racks_by_room.places.size == layout.rooms.size
    decreases candidates.looks_left.sum()

    node = candidates.next_node() else return
    offer = weigh_eviction(edit layout, terms, node, racks_by_room.first()) else continue
    if not candidates.accept(node, offer.score) { continue }

    from = layout.racks[node]
    layout.make(offer.move)
    for rack in [from, offer.move.to] { racks_by_room.put(rack, F64(layout.rooms[rack])) }
    for link in layout.level.links.row(node) {
      suggest_eviction(layout, terms, link.to, edit candidates)
    }
  }
}

// Returns how much of its rack's excess would go with the node.
fn relief_from(layout: Layout, node: u32) -> Int {
  proved require node < layout.racks.size

  room = layout.rooms[layout.racks[node]]
  if room >= 0 { 0 } else { min(layout.level.sizes[node], -room) }
}

fn suggest_eviction(layout: Layout, terms: Terms, node: u32, edit candidates: Agenda) {
  proved require node < layout.racks.size == candidates.looks_left.size

  relief = relief_from(layout, node)
  if relief > 0 {
    candidates.suggest(node, terms.most_profit(layout, node) / F64(relief))
  }
}

fn weigh_eviction(edit layout: Layout, terms: Terms, node: u32, roomiest: u32?) -> Offer? {
  proved require node < layout.racks.size
  proved require roomiest is not some(rack) or rack < layout.capacities.size
  claim layout.follows(old layout)
  claim if result is some(offer) { offer.move.node == node and layout.can_pay_for(offer.move) }

  relief = relief_from(layout, node)
  if relief == 0 { return none }
  offer = try terms.best_offer(edit layout, node, roomiest)
  Offer { ..offer, score: offer.score / F64(relief) }
}

// Sends nodes home until the budget covers what has moved, and what will have to leave the racks
// that this overfills. It's for the finest level, where sending a node home takes one move.
pub fn get_within_budget(edit layout: Layout) {
  proved require every node in 0..layout.racks.size { layout.level.homes_of(node).size == 1 }
  claim layout.unspent >= 0

  proof layout.totals_are_bounded()
  if layout.excess <= layout.unspent { return }

  var candidates = Agenda.new(layout.level.is_pinned)
  for node in 0..u32(layout.racks.size) {
    invariant has_refunds_before(candidates, layout, node)

    suggest_refund(layout, node, edit candidates)
  }

  while layout.excess > layout.unspent {
    invariant candidates.looks_left.size == layout.racks.size
    invariant has_refunds_before(candidates, layout, layout.racks.size)
    decreases candidates.looks_left.sum()

    node = candidates.next_node() else {
      prove every each, rack in layout.racks { layout.level.size_away(each, rack) <= 0 }
      return
    }

    offer = pricing.best_refund(edit layout, node) else continue
    if not candidates.accept(node, offer.score) { continue }

    layout.make(offer.move)
    for link in layout.level.links.row(node) {
      invariant has_refunds_before(candidates, layout, layout.racks.size)

      suggest_refund(layout, link.to, edit candidates)
    }
  }

  proof layout.totals_are_bounded()
}

// Each node before `end` that could give some of the budget back is waiting to be weighed.
spec fn has_refunds_before(candidates: Agenda, layout: Layout, end: Int) -> Bool {
  every node, rack in layout.racks {
    node >= end or candidates.has(node) or not has_refund(layout.level, node, rack)
  }
}

fn suggest_refund(layout: Layout, node: u32, edit candidates: Agenda) {
  proved require node < layout.racks.size == candidates.looks_left.size

  outlook = layout.outlooks[node]
  if outlook.least_cost < 0.0 {
    candidates.suggest(node, outlook.most_gain / -outlook.least_cost)
  }
}
