// Looks for a placement with less crossing weight. What it finds is only a proposal.

import parallel
import random { Rng }
import /core/input { Graph, Limits }
import /core/recount
import ./coarsen
import ./layout { Layout }
import ./level { Home, Level }
import ./pricing
import ./refine
import ./repair

// Moves that tie with the going rate should still look worthwhile.
const discount = 0.95

// All zeros are the defaults, so that C gets them too.
pub data Options {
  // The same input and options always give the same placement, and another seed may give another.
  seed: u64 = 0,
  // Each one searches again, for as long as a plain call, and never makes the result worse.
  extra_cycles: u32 = 0,
}

type Search {
  limits: Limits,
  max_group_size: Int,
  // A price too low to outweigh any gain, which keeps data from moving for nothing.
  token_price: F64,
  rng: Rng,
}

fn Search.new(graph: Graph, limits: Limits, take rng: Rng) -> Search {
  Search {
    limits,
    max_group_size: (limits.capacities.max() else 0) / 2,
    token_price: 0.5 / (F64(graph.sizes.sum()) + 1.0),
    rng,
  }
}

// Returns the best placement that it found within the limits, if any.
pub fn propose(graph: Graph, limits: Limits, placement: [u32], options: Options) -> List<u32>? {
  items = level.finest(graph, limits, placement)
  var adjuster = Search.new(graph, limits, random.stream(options.seed, 0))
  var rebuilder = Search.new(graph, limits, random.stream(options.seed, 1))
  var best = judge(graph, Layout.new(items, limits, placement))

  for _ in 0..=options.extra_cycles {
    (adjusted, rebuilt) = parallel.both_complete(
      () => judge(graph, adjuster.adjust(items, best.racks)),
      () => judge(graph, rebuilder.rebuild(items)),
    )

    best = better(best, better(adjusted, rebuilt))
    polished = judge(graph, adjuster.adjust(items, best.racks))
    best = better(best, polished)
  }

  if best.excess == 0 { best.racks } else { none }
}

// A placement of the items that keeps the pins and the budget, but may overfill racks.
data Candidate { racks: List<u32>, excess: Int, crossing: Int, unspent: Int }

fn judge(graph: Graph, found: Layout) -> Candidate {
  crossing = recount.count_crossing(graph, found.racks)
  Candidate { racks: found.racks, excess: found.excess, crossing, unspent: found.unspent }
}

// Fitting the racks comes first, then less traffic, and then moving less data.
fn better(take a: Candidate, take b: Candidate) -> Candidate {
  claim result == a or result == b
  claim is_no_worse(result, a) and is_no_worse(result, b)

  if (b.excess, b.crossing, -b.unspent) < (a.excess, a.crossing, -a.unspent) { b } else { a }
}

spec fn is_no_worse(a: Candidate, b: Candidate) -> Bool {
  if a.excess != b.excess { return a.excess < b.excess }
  if a.crossing != b.crossing { return a.crossing < b.crossing }
  a.unspent >= b.unspent
}

// Improves a placement with the budget at its going rate, and then spends what's left.
fn Search.adjust(edit self, items: Level, racks: [u32]) -> Layout {
  var start = Layout.new(items, @limits, racks)
  price = max(discount * pricing.going_rate(edit start, @limits.move_budget), @token_price)
  var adjusted = @adjust_level(items, racks, price)
  if price > @token_price { refine.refine(edit adjusted, @token_price, edit @rng) }
  adjusted
}

// Coarsens within each rack, improves the small graph, and refines each level on the way back.
fn Search.adjust_level(edit self, fine: Level, racks: [u32], price: F64) -> Layout {
  expanded = if coarsen.coarsen(fine, racks, @max_group_size, edit @rng) is some(coarser) {
    coarse = @adjust_level(coarser.level, coarser.zones, price)
    coarser.parents.map(parent => coarse.racks[parent])
  } else {
    copy racks
  }

  var refined = Layout.new(fine, @limits, expanded)
  refine.refine(edit refined, price, edit @rng)
  refined
}

// Finds the graph's communities wherever their items are now, which adjusting can't do if they're
// scattered. It places them as if there were no budget, and then takes back the moves that matter
// least.
fn Search.rebuild(edit self, items: Level) -> Layout {
  var rebuilt = Layout.new(items, @limits, @rebuild_level(items))
  repair.get_within_budget(edit rebuilt)
  refine.refine(edit rebuilt, @token_price, edit @rng)
  rebuilt
}

// Returns a placement that's been refined on each coarser level, but not yet on this one.
fn Search.rebuild_level(edit self, fine: Level) -> List<u32> {
  one_zone = List.filled(fine.node_count(), u32(0))
  coarser = coarsen.coarsen(fine, one_zone, @max_group_size, edit @rng)
    else return fine.homes.map(main_rack)
  no_budget = Limits { ..@limits, move_budget: Int.max_value() }
  var coarse = Layout.new(coarser.level, no_budget, @rebuild_level(coarser.level))
  refine.refine(edit coarse, @token_price, edit @rng)
  coarser.parents.map(parent => coarse.racks[parent])
}

fn main_rack(homes: [Home]) -> u32 {
  (homes.max_by(home => home.size) else panic("every node has a home")).rack
}
