// Brings a layout back within its limits, for as little added traffic as it can.

import ./agenda { Agenda }
import ./climb { Terms }
import ./layout { Layout, Offer }
import ./pricing
import ./queue { Queue }

// Moves nodes off the racks that are over capacity, until they fit or nothing else can leave.
pub fn relieve_racks(edit layout: Layout, terms: Terms) {
  if layout.excess == 0 { return }

  var racks_by_room = Queue.new(layout.rooms.size), candidates = Agenda.new(layout.level.is_pinned)
  for rack, room in layout.rooms { racks_by_room.put(u32(rack), F64(room)) }
  for node in 0..u32(layout.racks.size) { suggest_eviction(layout, terms, node, edit candidates) }

  while layout.excess > 0 {
    roomiest = racks_by_room.first()
    move = candidates.next_move(
      edit layout,
      (edit now, node) => weigh_eviction(edit now, terms, node, roomiest),
    ) else return
    from = layout.racks[move.node]
    layout.make(move)
    for rack in [from, move.to] { racks_by_room.put(rack, F64(layout.rooms[rack])) }
    for link in layout.level.links.row(move.node) {
      suggest_eviction(layout, terms, link.to, edit candidates)
    }
  }
}

// Returns how much of its rack's excess would go with the node.
fn relief_from(layout: Layout, node: u32) -> Int {
  room = layout.rooms[layout.racks[node]]
  if room >= 0 { 0 } else { min(layout.level.sizes[node], -room) }
}

fn suggest_eviction(layout: Layout, terms: Terms, node: u32, edit candidates: Agenda) {
  relief = relief_from(layout, node)
  if relief > 0 {
    candidates.suggest(node, terms.most_profit(layout, node) / F64(relief))
  }
}

fn weigh_eviction(edit layout: Layout, terms: Terms, node: u32, roomiest: u32?) -> Offer? {
  relief = relief_from(layout, node)
  if relief == 0 { return none }
  offer = try terms.best_offer(edit layout, node, roomiest)
  Offer { ..offer, score: offer.score / F64(relief) }
}

// Sends nodes home until the budget covers what has moved, and what will have to leave the racks
// that this overfills.
pub fn get_within_budget(edit layout: Layout) {
  if layout.excess <= layout.unspent { return }

  var candidates = Agenda.new(layout.level.is_pinned)
  for node in 0..u32(layout.racks.size) { suggest_refund(layout, node, edit candidates) }

  while layout.excess > layout.unspent {
    move = candidates.next_move(edit layout, pricing.best_refund) else return
    layout.make(move)
    for link in layout.level.links.row(move.node) {
      suggest_refund(layout, link.to, edit candidates)
    }
  }
}

fn suggest_refund(layout: Layout, node: u32, edit candidates: Agenda) {
  outlook = layout.outlooks[node]
  if outlook.least_cost < 0.0 {
    candidates.suggest(node, outlook.most_gain / -outlook.least_cost)
  }
}
