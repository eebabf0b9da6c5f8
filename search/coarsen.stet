// Collapses pairs of nodes, to make a smaller graph with the same traffic.

part proofs/coarsen

import random { Rng }
import /core/input { can_be_totaled, is_placement }
import ./grouping { Grouping, nobody }
import ./level { Home, Level, Link, are_homes, are_links, is_in_rack_order, size_on }
import ./pairing { only_joins_alike }
import ./rows { Rows }
import ./tally { Tally }

// In a social graph, one round of pairing halves the nodes but removes few links. So a level takes
// several rounds, until it has at most this share of the links, which saves time and memory.
const wanted_link_share = 0.7
const max_rounds_per_level = 3

// Coarsening stops when a round would remove fewer nodes than this share of those that might pair
// by a link. Pinned nodes and followers never do, so they mustn't stop the rest.
const least_shrinkage = 0.1

pub data Coarser {
  level: Level,
  // The node of this level that each node of the finer one became part of.
  parents: List<u32>,
  zones: List<u32>,
}

// Any placement of the coarse nodes is as good as the placement of the fine ones that it expands
// to: it keeps the same pins, and moves the same data.
pub spec fn Coarser.stands_for(self, fine: Level) -> Bool {
  @level.is_valid()
    and @level.rack_count == fine.rack_count
    and @level.sizes.size < fine.sizes.size
    and is_placement(@parents, fine.sizes.size, @level.sizes.size)
    and every racks: List<u32> {
      not @level.admits(racks) or expands_well(@level, @parents, fine, racks)
    }
}

pub spec fn expands_well(coarse: Level, parents: [u32], fine: Level, racks: [u32]) -> Bool {
  fine.admits(expanded(parents, racks))
    and fine.moved_size(expanded(parents, racks)) == coarse.moved_size(racks)
}

pub spec fn expanded(parents: [u32], racks: [u32]) -> [u32] {
  parents.map(parent => racks.get(parent) else 0)
}

// If the fine nodes' zones are their racks, the coarse zones are the same placement.
pub spec fn Coarser.keeps_zones(self, fine: Level, zones: [u32]) -> Bool {
  are_zones(@zones, @level)
    and (not fine.admits(zones) or (@level.admits(@zones) and expanded(@parents, @zones) == zones))
}

pub spec fn are_zones(zones: [u32], level: Level) -> Bool {
  zones.size == level.sizes.size and every zone in zones { zone != nobody }
}

// Gives each node of the finer level what its parent has.
pub fn expand(parents: [u32], racks: [u32]) -> List<u32> {
  proved require every parent in parents { parent < racks.size }
  claim result == expanded(parents, racks)

  parents.map(parent => racks[parent])
}

// Returns the next level, or none if too few nodes can still pair. Nodes only join within a zone.
pub fn coarsen(fine: Level, zones: [u32], max_size: Int, edit rng: Rng) -> Coarser? {
  proved require fine.is_valid() and are_zones(zones, fine)
  claim if result is some(coarser) {
    coarser.stands_for(fine) and coarser.keeps_zones(fine, zones)
  }

  var coarser = try collapse_pairs(fine, zones, max_size, edit rng)
  for _ in 1..max_rounds_per_level {
    link_count = coarser.level.links.entries.size
    if F64(link_count) <= wanted_link_share * F64(fine.links.entries.size) { break }

    var next = collapse_pairs(coarser.level, coarser.zones, max_size, edit rng) else break
    spec second = next
    next.parents = expand(coarser.parents, next.parents)
    proof rounds_combine(fine, zones, coarser, second, next)
    coarser = next
  }

  coarser
}

fn collapse_pairs(fine: Level, zones: [u32], max_size: Int, edit rng: Rng) -> Coarser? {
  proved require fine.is_valid() and are_zones(zones, fine)
  claim if result is some(coarser) {
    coarser.stands_for(fine) and coarser.keeps_zones(fine, zones)
  }

  grouping = pairing.pair_up(fine, zones, max_size, edit rng)
  members = grouping.members
  var linked = 0
  for node in 0..fine.node_count() {
    linked += Int(not (fine.is_pinned[node] or fine.is_follower(node)))
  }

  if F64(fine.node_count() - members.count()) <= least_shrinkage * F64(linked) { return none }

  spec groups = grouping
  coarser = Coarser {
    level: collapse(fine, grouping),
    zones: List.filled_by(members.count(), group => zones[grouping.first_in(group)]),
    parents: grouping.group_of,
  }

  prove every racks: List<u32> {
    if coarser.level.admits(racks) { expands_well(coarser.level, coarser.parents, fine, racks) }
  } by {
    expanding_keeps_pins(coarser.level, groups, fine, racks)
    expanding_keeps_moved_size(coarser.level, groups, fine, racks)
  }

  proof zones_carry_over(coarser, groups, fine, zones)
  coarser
}

fn collapse(fine: Level, grouping: Grouping) -> Level {
  proved require fine.is_valid() and groups_nodes_of(grouping, fine)
  claim result.is_valid() and is_collapsed(result, grouping, fine)

  members = grouping.members
  var volumes = List.filled(members.count(), F32(0))
  for node, volume in fine.volumes { volumes[grouping.group_of[node]] += volume }

  coarse = Level {
    rack_count: fine.rack_count,
    links: rows.in_batches(
      members.count(),
      (first, end) => merge_links(fine.links, grouping, first, end),
    ),
    homes: merge_homes(fine, grouping),
    sizes: merge_sizes(fine, grouping),
    volumes,
    is_pinned: List.filled_by(members.count(), group => fine.is_pinned[grouping.first_in(group)]),
  }

  proof merging_collapses(coarse, grouping, fine)
  coarse
}

fn merge_sizes(fine: Level, grouping: Grouping) -> List<Int> {
  proved require fine.is_valid() and groups_nodes_of(grouping, fine)
  claim result.size == grouping.members.count() and can_be_totaled(result)
  claim every group, size in result { size == total_size(fine, grouping.nodes_in(group)) }

  proof sizes_carry_over(grouping, fine)
  var sizes = List<Int>()
  for group in 0..grouping.members.count() {
    invariant sizes.size == group
      and every each, size in sizes { size == total_size(fine, grouping.nodes_in(each)) }

    nodes = grouping.members.row(group)
    var size = 0
    for at, node in nodes {
      invariant size == total_size(fine, nodes[..at])

      size += fine.sizes[node]
    }

    sizes.push(size)
  }

  sizes
}

fn merge_links(links: Rows<Link>, grouping: Grouping, first: Int, end: Int) -> Rows<Link> {
  spec group_count = grouping.members.count()

  proved require 0 <= first <= end <= group_count and grouping.is_complete()
  proved require grouping.group_of.size == links.count() and are_links(links.entries, links.count())
  claim result.count() == end - first and are_links(result.entries, group_count)

  var merged = Rows<Link>(), weights = Tally.new(grouping.members.count())
  for group in first..end {
    invariant weights.totals.size == group_count
    invariant merged.count() == group - first and are_links(merged.entries, group_count)

    for node in grouping.members.row(group) {
      for link in links.row(node) { weights.add(grouping.group_of[link.to], link.weight) }
    }

    for to in weights.used_keys() {
      invariant merged.count() == group - first and are_links(merged.entries, group_count)

      if to != group { merged.push(Link { to, weight: F32(weights.total(to)) }) }
    }

    merged.end_row()
    weights.clear()
  }

  merged
}

fn merge_homes(fine: Level, grouping: Grouping) -> Rows<Home> {
  proved require fine.is_valid() and groups_nodes_of(grouping, fine)
  claim result.count() == grouping.members.count()
  claim every group in 0..result.count() {
    are_merged(result.row(group), fine, grouping.nodes_in(group))
  }

  proof sizes_carry_over(grouping, fine)
  var merged = Rows<Home>(), gathered = List<Home>(), combined = List<Home>()
  for group in 0..grouping.members.count() {
    invariant merged.is_closed() and merged.count() == group

    nodes = grouping.members.row(group)
    gather_homes(fine, nodes, edit gathered)
    spec unsorted = gathered
    gathered.sort_with((a, b) => a.rack < b.rack)
    proof sorting_keeps_homes(unsorted, gathered, fine, nodes)
    combine_homes(gathered, edit combined)
    merged.add_row(combined)
  }

  merged
}

fn gather_homes(fine: Level, nodes: [u32], edit gathered: List<Home>) {
  proved require fine.is_valid() and every node in nodes { node < fine.sizes.size }
  claim are_gathered(gathered, fine, nodes)

  gathered.clear()
  for at, node in nodes {
    invariant are_gathered(gathered, fine, nodes[..at])

    gathered.extend(fine.homes.row(node))
  }
}

// Adds up the homes that are on the same rack, which have to be next to each other.
fn combine_homes(sorted: [Home], edit combined: List<Home>) {
  proved require every at in 1..sorted.size { sorted[at - 1].rack <= sorted[at].rack }
  proved require (every home in sorted { home.size >= 0 })
    and sorted.sum(home => home.size) < 1 << 63
  claim is_in_rack_order(combined) and holds_the_same(combined, sorted)

  combined.clear()
  for at, home in sorted {
    invariant is_in_rack_order(combined) and holds_the_same(combined, sorted[..at])

    last = combined.size - 1
    if last >= 0 and combined[last].rack == home.rack {
      combined[last].size += home.size
    } else {
      combined.push(home)
    }
  }
}
