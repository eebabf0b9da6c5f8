// Collapses pairs of nodes, to make a smaller graph with the same traffic.

import random { Rng }
import ./grouping { Grouping }
import ./level { Home, Level, Link }
import ./pairing
import ./rows { Rows }
import ./tally { Tally }

// In a social graph, one round of pairing halves the nodes but removes few links. So a level takes
// several rounds, until it has at most this share of the links, which saves time and memory.
const wanted_link_share = 0.7
const max_rounds_per_level = 3

// Coarsening stops when a round would remove less than this share of the nodes that have links.
const least_shrinkage = 0.1

pub data Coarser {
  level: Level,
  // The node of this level that each node of the finer one became part of.
  parents: List<u32>,
  zones: List<u32>,
}

// Returns the next level, or none if too few nodes can still pair. Nodes only join within a zone.
pub fn coarsen(fine: Level, zones: [u32], max_size: Int, edit rng: Rng) -> Coarser? {
  var coarser = try collapse_pairs(fine, zones, max_size, edit rng)
  for _ in 1..max_rounds_per_level {
    link_count = coarser.level.links.entries.size
    if F64(link_count) <= wanted_link_share * F64(fine.links.entries.size) { break }

    var next = collapse_pairs(coarser.level, coarser.zones, max_size, edit rng) else break
    next.parents = coarser.parents.map(parent => next.parents[parent])
    coarser = next
  }

  coarser
}

fn collapse_pairs(fine: Level, zones: [u32], max_size: Int, edit rng: Rng) -> Coarser? {
  grouping = pairing.pair_up(fine, zones, max_size, edit rng)
  members = grouping.members
  var linked = 0
  for node in 0..fine.node_count() { linked += Int(not fine.links.row(node).is_empty()) }
  if F64(fine.node_count() - members.count()) <= least_shrinkage * F64(linked) { return none }

  Coarser {
    level: collapse(fine, grouping),
    parents: grouping.group_of,
    zones: members.map(nodes => zones[nodes[0]]),
  }
}

fn collapse(fine: Level, grouping: Grouping) -> Level {
  members = grouping.members
  var volumes = List.filled(members.count(), F32(0))
  for node, volume in fine.volumes { volumes[grouping.group_of[node]] += volume }

  Level {
    links: rows.in_batches(
      members.count(),
      (first, end) => merge_links(fine.links, grouping, first, end),
    ),
    homes: merge_homes(fine.homes, members),
    sizes: members.map(nodes => nodes.sum(node => fine.sizes[node])),
    volumes,
    is_pinned: members.map(nodes => fine.is_pinned[nodes[0]]),
  }
}

fn merge_links(links: Rows<Link>, grouping: Grouping, first: Int, end: Int) -> Rows<Link> {
  var merged = Rows<Link>(), weights = Tally.new(grouping.members.count())
  for group in first..end {
    for node in grouping.members.row(group) {
      for link in links.row(node) { weights.add(grouping.group_of[link.to], link.weight) }
    }

    for to in weights.used_keys() {
      if to != group { merged.push(Link { to, weight: F32(weights.total(to)) }) }
    }

    merged.end_row()
    weights.clear()
  }

  merged
}

fn merge_homes(homes: Rows<Home>, members: Rows<u32>) -> Rows<Home> {
  var merged = Rows<Home>(), gathered = List<Home>()
  for group in 0..members.count() {
    gathered.clear()
    for node in members.row(group) { gathered.extend(homes.row(node)) }
    gathered.sort_with((a, b) => a.rack < b.rack)

    var size = 0
    for at, home in gathered {
      size += home.size
      if gathered.get(at + 1)?.rack == home.rack { continue }
      merged.push(Home { rack: home.rack, size })
      size = 0
    }

    merged.end_row()
  }

  merged
}
