// Puts a price on the budget. Without one, the coarse levels would spend it all on large groups
// that gain little, before the finer levels got to the items that gain the most.

import ./layout { Layout, Move, Offer, has_refund, size_on_is_bounded }

// A claim on some of the budget, which gains `rate` for each unit.
data Bid { rate: F64, amount: Int, has_moved: Bool }

// Auctions the budget among the nodes that would gain by moving and those that have moved already.
// Returns the rate of the best bid that misses out, or 0 if there's enough for all of them.
// `relief_size` of it has gone on moves that had to be made, and isn't for sale.
pub fn going_rate(edit layout: Layout, budget: Int, relief_size: Int = 0) -> F64 {
  proved require layout.unspent >= 0 and relief_size >= 0

  leaving_rates = layout.leaving_rates()
  var bids = List<Bid>(), supply = layout.unspent
  for node in 0..u32(layout.racks.size) {
    invariant 0
      <= layout.unspent
      <= supply
      <= layout.unspent + layout.level.moved_size(layout.racks[..node])

    proof next_is_moved(layout, node)
    outlook = layout.outlooks[node]
    if outlook.least_cost < 0.0 and best_refund(edit layout, node) is some(refund) {
      bids.push(Bid { rate: -refund.score, amount: -refund.move.cost, has_moved: true })
      supply -= refund.move.cost
    } else if outlook.most_gain > 0.0
        and best_purchase(edit layout, node, budget, leaving_rates) is some(purchase) {
      bids.push(Bid { rate: purchase.score, amount: purchase.move.cost, has_moved: false })
    }
  }

  bids.sort_by_int(bid => -Int(F32(bid.rate).ordered_bits()))
  supply -= withdraw(edit bids, relief_size)
  for bid in bids {
    if bid.amount > supply { return max(bid.rate, 0.0) }
    supply -= bid.amount
  }

  0.0
}

// Takes up to `amount` out of the lowest bids of the nodes that have moved, since those are the
// likeliest to have been forced to. Returns how much it took.
fn withdraw(edit bids: List<Bid>, amount: Int) -> Int {
  proved require amount >= 0 and every bid in bids { bid.amount >= 0 }
  claim 0 <= result <= amount and every bid in bids { bid.amount >= 0 }

  var taken = 0
  for at in reverse 0..bids.size {
    if not bids[at].has_moved { continue }
    part = min(bids[at].amount, amount - taken)
    bids[at].amount -= part
    taken += part
  }

  taken
}

// Returns the move toward home that loses the least for each unit that it gives back.
pub fn best_refund(edit layout: Layout, node: u32) -> Offer? {
  proved require node < layout.racks.size
  claim if result is some(offer) {
    offer.move.node == node and layout.can_make(offer.move) and offer.move.cost < 0
  } else {
    not has_refund(layout.level, node, layout.racks[node])
  }

  layout.best_offer(node, none, gain_per_unit, (_, move) => move.cost < 0)
}

fn best_purchase(edit layout: Layout, node: u32, budget: Int, leaving_rates: [F64]) -> Offer? {
  proved require node < layout.racks.size
  claim if result is some(offer) { offer.move.cost > 0 }

  layout.best_offer(node, none, gain_per_unit, (now, move) => {
    move.gain > 0.0 and 0 < move.cost <= budget and not now.is_shut_out(move, leaving_rates)
  })
}

fn gain_per_unit(move: Move) -> F64 { move.gain / F64(move.cost).abs() }

// A node can't give back more than it has taken, so the supply stays within the budget.
proof fn next_is_moved(layout: Layout, node: Int) {
  spec level = layout.level

  require 0 <= node < layout.racks.size

  claim level.moved_size(layout.racks[..node + 1])
    == level.moved_size(layout.racks[..node]) + level.size_away(node, layout.racks[node])
  claim level.moved_size(layout.racks[..node + 1]) <= level.moved_size(layout.racks)
  claim every rack in 0..layout.capacities.size {
    0 <= level.size_away(node, rack) <= level.sizes[node]
  }

  prove every each in 0..layout.racks.size { level.size_away(each, layout.racks[each]) >= 0 }

  prove level.moved_size(layout.racks[..node + 1])
    == range_list(0, node + 1).sum(each => level.size_away(each, layout.racks.get(each) else 0))
}
