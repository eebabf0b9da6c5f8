// Puts a price on the budget. Without one, the coarse levels would spend it all on large groups
// that gain little, before the finer levels got to the items that gain the most.

import ./layout { Layout, Move, Offer }

// A claim on some of the budget, which gains `rate` for each unit.
data Bid { rate: F64, amount: Int }

// Auctions the budget among the nodes that would gain by moving and those that have moved already.
// Returns the rate of the best bid that misses out, or 0 if there's enough for all of them.
pub fn going_rate(edit layout: Layout, budget: Int) -> F64 {
  var bids = List<Bid>(), supply = layout.unspent
  for node in 0..u32(layout.racks.size) {
    outlook = layout.outlooks[node]
    if outlook.least_cost < 0.0 and best_refund(edit layout, node) is some(refund) {
      bids.push(Bid { rate: -refund.score, amount: -refund.move.cost })
      supply -= refund.move.cost
    } else if outlook.most_gain > 0.0
        and best_purchase(edit layout, node, budget) is some(purchase) {
      bids.push(Bid { rate: purchase.score, amount: purchase.move.cost })
    }
  }

  bids.sort_by_int(bid => -Int(F32(bid.rate).ordered_bits()))
  for bid in bids {
    if bid.amount > supply { return max(bid.rate, 0.0) }
    supply -= bid.amount
  }

  0.0
}

// Returns the move toward home that loses the least for each unit that it gives back.
pub fn best_refund(edit layout: Layout, node: u32) -> Offer? {
  layout.best_offer(node, none, gain_per_unit, (_, move) => move.cost < 0)
}

fn best_purchase(edit layout: Layout, node: u32, budget: Int) -> Offer? {
  layout.best_offer(
    node,
    none,
    gain_per_unit,
    (_, move) => move.gain > 0.0 and 0 < move.cost <= budget,
  )
}

fn gain_per_unit(move: Move) -> F64 { move.gain / F64(move.cost).abs() }
