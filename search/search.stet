// Looks for a placement with less crossing weight. What it finds is only a proposal.

import /core/input { Graph, Limits }
import ./climb { Terms }
import ./layout { Layout }
import ./level

// Returns the best placement that it found within the limits, if any.
pub fn propose(graph: Graph, limits: Limits, placement: [u32]) -> List<u32>? {
  items = level.finest(graph, limits, placement)
  var refined = Layout.new(items, limits, placement)
  climb.climb(edit refined, Terms { price: 0.0 })
  if refined.keeps_limits() { refined.into_racks() } else { none }
}
