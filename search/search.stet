// Looks for a placement with less crossing weight. What it finds is only a proposal.

import random { Rng }
import /core/input { Graph, Limits }
import ./coarsen
import ./layout { Layout }
import ./level { Level }
import ./pricing
import ./refine

// Moves that tie with the going rate should still look worthwhile.
const discount = 0.95

type Search {
  limits: Limits,
  max_group_size: Int,
  // A price too low to outweigh any gain, which keeps data from moving for nothing.
  token_price: F64,
  rng: Rng,
}

// Returns the best placement that it found within the limits, if any.
pub fn propose(graph: Graph, limits: Limits, placement: [u32]) -> List<u32>? {
  var search = Search {
    limits,
    max_group_size: (try limits.capacities.max()) / 2,
    token_price: 0.5 / (F64(graph.sizes.sum()) + 1.0),
    rng: random.new(0),
  }

  items = level.finest(graph, limits, placement)
  adjusted = search.adjust(items, placement)
  if adjusted.keeps_limits() { adjusted.into_racks() } else { none }
}

// Improves a placement with the budget at its going rate, and then spends what's left.
fn Search.adjust(edit self, items: Level, racks: [u32]) -> Layout {
  var start = Layout.new(items, @limits, racks)
  price = max(discount * pricing.going_rate(edit start, @limits.move_budget), @token_price)
  var adjusted = @adjust_level(items, racks, price)
  if price > @token_price { refine.refine(edit adjusted, @token_price, edit @rng) }
  adjusted
}

// Coarsens within each rack, improves the small graph, and refines each level on the way back.
fn Search.adjust_level(edit self, fine: Level, racks: [u32], price: F64) -> Layout {
  expanded = if coarsen.coarsen(fine, racks, @max_group_size, edit @rng) is some(coarser) {
    coarse = @adjust_level(coarser.level, coarser.zones, price)
    coarser.parents.map(parent => coarse.racks[parent])
  } else {
    copy racks
  }

  var refined = Layout.new(fine, @limits, expanded)
  refine.refine(edit refined, price, edit @rng)
  refined
}
