// Refines the boundaries between racks, in the manner of Fiduccia and Mattheyses. A run makes the
// best move again and again, even at a loss, and then rolls back to the best point that it passed.

import ./agenda { Agenda }
import ./layout { Layout, Move, Offer }

// A run gives up after this many moves without a new best point.
const patience = 24

// A climb gives up after this many runs in a row have found nothing.
const max_misses = 100

// A move is only tried if it loses at most this share of the node's links within its rack.
const loss_tolerance = 0.4

pub data Terms {
  // The gain that a move has to bring for each unit of the budget that it takes.
  price: F64,
  // A rack that has an amount here goes on taking nodes until it's over capacity by more than that,
  // and on giving them until it's under its floor by more than that.
  leeways: [F64?] = [],
  // The layout's, from when the leeways were given.
  leaving_rates: [F64] = [],
}

pub fn Terms.profit(self, gain: F64, cost: Int) -> F64 { gain - @price * F64(cost) }

// Returns a bound on the profit of any of the node's moves.
pub fn Terms.most_profit(self, layout: Layout, node: u32) -> F64 {
  proved require node < layout.racks.size

  outlook = layout.outlooks[node]
  outlook.most_gain - @price * outlook.least_cost
}

// Returns the node's most profitable move of those that the terms allow, scored by its profit.
pub fn Terms.best_offer(self, edit layout: Layout, node: u32, spare_rack: u32? = none) -> Offer? {
  proved require node < layout.racks.size
  proved require spare_rack is not some(rack) or rack < layout.capacities.size
  claim layout.follows(old layout)
  claim if result is some(offer) { offer.move.node == node and layout.can_pay_for(offer.move) }

  if not @allow_leaving(layout, node) { return none }
  layout.best_offer(
    node,
    spare_rack,
    move => @profit(move.gain, move.cost),
    (now, move) => @allow(now, move),
  )
}

// The same, of the moves to racks that are under their floors.
pub fn Terms.best_filling(self, edit layout: Layout, node: u32, neediest: u32?) -> Offer? {
  proved require node < layout.racks.size
  proved require neediest is not some(rack) or rack < layout.capacities.size
  claim layout.follows(old layout)
  claim if result is some(offer) { offer.move.node == node and layout.can_pay_for(offer.move) }

  if layout.shortfall == 0 or not @allow_leaving(layout, node) { return none }
  layout.best_offer(
    node,
    neediest,
    move => @profit(move.gain, move.cost),
    (now, move) => now.surpluses[move.to] < 0 and @allow(now, move),
  )
}

inline fn Terms.allow_leaving(self, layout: Layout, node: u32) -> Bool {
  proved require node < layout.racks.size

  if layout.outlooks[node].least_cost > F32(max(layout.unspent, 0)) { return false }
  rack = layout.racks[node]

  // Overfilled racks need the room that's left behind, and most nodes couldn't use a closed rack's.
  if not @leeways.is_empty() and layout.closed.has(rack) { return false }
  layout.floors.is_empty()
    or is_surplus(layout, node)
    or (@leeways.get(rack) is some(some(amount)) and F64(layout.surpluses[rack]) >= -amount)
}

// Capacity outranks a floor, so an overfull rack may give up any node.
fn is_surplus(layout: Layout, node: u32) -> Bool {
  proved require node < layout.racks.size

  layout.can_spare(node) or layout.rooms[layout.racks[node]] < 0
}

// A rack only runs short for a gain, since any budget that it gave back would go on refilling it.
inline fn Terms.allow(self, layout: Layout, move: Move) -> Bool {
  proved require layout.can_make(move)
  claim if result { layout.can_pay_for(move) }

  (layout.has_room_for(move) or @allow_overfill(layout, move))
    and not layout.closed.bar(layout.level, move.node, move.to)
    and (layout.floors.is_empty() or move.gain > 0.0 or is_surplus(layout, move.node))
    and layout.can_afford(move)
}

fn Terms.allow_overfill(self, layout: Layout, move: Move) -> Bool {
  proved require layout.can_make(move)

  leeway = @leeways.get(move.to) else return false
  leeway is some(amount)
    and F64(-layout.rooms[move.to]) <= amount
    and layout.level.sizes[move.node] <= layout.capacities[move.to]
    and not layout.is_shut_out(move, @leaving_rates)
}

// Moves each node at most once, and keeps only moves that together make a profit.
pub fn climb(edit layout: Layout, terms: Terms) {
  claim layout.follows(old layout)

  var candidates = Agenda.new(layout.level.is_pinned), long_shots = List<Offer>()
  for node in 0..u32(layout.racks.size) {
    invariant layout.follows(old layout)
      and every offer in long_shots { offer.move.node < layout.racks.size }

    if not is_worth_trying(layout, node, terms.most_profit(layout, node)) { continue }
    offer = weigh(edit layout, terms, node) else continue
    if offer.score > 0.0 { candidates.suggest(node, offer.score) } else { long_shots.push(offer) }
  }

  run(edit layout, terms, edit candidates)

  // Each losing move starts a run of its own, which stays close to it. In one run for all of them,
  // unrelated losses would use up the patience before any had paid off.
  long_shots.sort_by(offer => -offer.score)
  var misses = 0
  for offer in long_shots {
    start = layout.move_count()
    candidates.suggest(offer.move.node, offer.score)
    run(edit layout, terms, edit candidates)
    misses = if layout.move_count() == start { misses + 1 } else { 0 }
    if misses == max_misses { return }
  }
}

fn is_worth_trying(layout: Layout, node: u32, profit: F64) -> Bool {
  proved require node < layout.racks.size

  profit >= -loss_tolerance * layout.outlooks[node].inside
}

fn weigh(edit layout: Layout, terms: Terms, node: u32) -> Offer? {
  proved require node < layout.racks.size
  claim layout.follows(old layout)
  claim if result is some(offer) { offer.move.node == node and layout.can_pay_for(offer.move) }

  offer = try terms.best_offer(edit layout, node)
  if is_worth_trying(layout, node, offer.score) { offer } else { none }
}

fn run(edit layout: Layout, terms: Terms, edit candidates: Agenda) {
  proved require candidates.looks_left.size == layout.racks.size
  claim layout.follows(old layout) and candidates.looks_left.size == layout.racks.size

  var best_point = layout.move_count()
  while layout.move_count() - best_point < patience {
    decreases candidates.looks_left.sum()

    node = candidates.next_node() else break
    offer = weigh(edit layout, terms, node) else continue
    if not candidates.accept(node, offer.score) { continue }

    layout.make(offer.move)
    (gain, cost) = layout.change_since(best_point)
    if terms.profit(gain, cost) > 0.0 { best_point = layout.move_count() }

    for link in layout.level.links.row(node) {
      hope = terms.most_profit(layout, link.to)
      if is_worth_trying(layout, link.to, hope) { candidates.suggest(link.to, hope) }
    }
  }

  layout.roll_back_to(best_point)
  candidates.drop_suggestions()
}
