// Looks for a placement with less crossing weight. What it finds is only a proposal.

import random { Rng }
import /core/input { Graph, Limits }
import /core/recount
import ./coarsen
import ./layout { Layout }
import ./level { Level }
import ./refine

type Search { limits: Limits, max_group_size: Int, rng: Rng }

// Returns the best placement that it found within the limits, if any.
pub fn propose(graph: Graph, limits: Limits, placement: [u32]) -> List<u32>? {
  largest_rack = try limits.capacities.max()
  items = level.finest(graph, limits, placement)
  var search = Search { limits, max_group_size: largest_rack / 2, rng: random.new(0) }
  racks = search.adjust(items, placement)
  if recount.find_overfull_rack(graph.sizes, limits.capacities, racks) is none {
    racks
  } else {
    none
  }
}

// Coarsens within each rack, improves the small graph, and refines each level on the way back.
fn Search.adjust(edit self, fine: Level, racks: [u32]) -> List<u32> {
  var refined = Layout.new(fine, @limits, @adjust_coarser(fine, racks) else copy racks)
  refine.refine(edit refined, 0.0, edit @rng)
  refined.into_racks()
}

fn Search.adjust_coarser(edit self, fine: Level, racks: [u32]) -> List<u32>? {
  coarser = try coarsen.coarsen(fine, racks, @max_group_size, edit @rng)
  coarse_racks = @adjust(coarser.level, coarser.zones)
  coarser.parents.map(parent => coarse_racks[parent])
}
