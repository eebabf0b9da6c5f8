// Improves the placement of one level.

import random { Rng }
import ./climb { Terms }
import ./layout { Layout }
import ./repair

// No single move fits between full racks, or can leave one that's at its floor. So each round lets
// racks overfill or run short by one of these shares, and then repairs them, which finds swaps and
// longer cycles of moves.
const overfill_shares = [0.2, 0.03, 0.0]

pub fn refine(edit layout: Layout, price: F64, edit rng: Rng) {
  claim layout.follows(old layout)

  settle(edit layout, price)

  // A round that didn't pay would only repeat itself, so those after it open half of the racks.
  var open_chance = 1.0
  for share in overfill_shares {
    start = layout.move_count()
    faults_before = (layout.excess, layout.shortfall)
    leeways = open_racks(layout.capacities, open_chance, share, edit rng)
    terms = Terms { price, leeways, leaving_rates: layout.leaving_rates() }
    climb.climb(edit layout, terms)
    if layout.move_count() == start and open_chance == 1.0 { return }

    settle(edit layout, price)
    (gain, cost) = layout.change_since(start)
    faults = (layout.excess, layout.shortfall)
    if faults > faults_before or (faults == faults_before and terms.profit(gain, cost) <= 0.0) {
      layout.roll_back_to(start)
      open_chance = 0.5
    }
  }
}

// Gives each rack a chance of being allowed to overfill or run short, by a share of its capacity.
fn open_racks(capacities: [Int], chance: F64, share: F64, edit rng: Rng) -> List<F64?> {
  capacities.map(capacity => if rng.chance(chance) { some(share * F64(capacity)) } else { none })
}

fn settle(edit layout: Layout, price: F64) {
  claim layout.follows(old layout)

  repair.mend(edit layout, Terms { price }, :excess)
  repair.mend(edit layout, Terms { price }, :shortfall)
  climb.climb(edit layout, Terms { price })
}
