// Chooses the strongly linked pairs that become the nodes of the next coarser level.

import random { Rng }
import ./grouping { Grouping, nobody }
import ./level { Level }

// A node turns down a partner whose link is weaker than this share of its strongest, since a bad
// pair hides good moves from every coarser level.
const least_strength_share: F32 = 0.5

// Followers pair too, or every level would hold them all. They only do while they're small, so that
// they can still make room for others a little at a time.
const follower_size_divisor = 16

// An F32 has this many bits of fraction, below its exponent.
const f32_fraction_bits = 23

// Nodes are shuffled within blocks of this many, so that their links are read from the cache.
const shuffle_block = 1024

// What a neighbor needs to know about a node, kept together so that it takes one cache miss. Until
// it's paired, it's its own partner.
data Suitor { zone: u32, partner: u32, volume: F32, size: F32 }

// The node that a follower is linked to most, and how strongly for its size, to within a factor of
// two. A keen one that paired with a lukewarm one would lose its place in the queue for the budget.
data Attachment { followed: u32, grade: u32 }

// Two nodes only pair if they have the same zone, and their sizes add up to about `max_size` at
// most. Pinned nodes don't pair, as they'd hold their partners down. Instead, all those on a rack
// form one group.
pub fn pair_up(level: Level, zones: [u32], max_size: Int, edit rng: Rng) -> Grouping {
  proved require level.has_shape() and zones.size == level.node_count()
  proved require every zone in zones { zone != nobody }
  claim result.group_of.size == level.node_count() and result.is_complete()
  claim only_joins_alike(result.group_of, level, zones)

  var suitors = List.filled_by(level.node_count(), node => Suitor {
    zone: if level.is_pinned[node] { nobody } else { zones[node] },
    partner: u32(node),
    volume: level.volumes[node],
    size: F32(level.sizes[node]),
  })

  // A hub can only take one partner, so the others that wanted it pair with each other.
  var waiting_for = List.filled(suitors.size, nobody)

  // A follower waits for another that has the same zone and main rack, and is attached alike.
  var waiting_at = Map<(u32, u32, Attachment), u32>()
  max_follower_size = max_size / follower_size_divisor
  for node in visiting_order(suitors.size, edit rng) {
    // Pairs stay within a zone, since a node only waits for partners of its own zone.
    invariant are_paired(suitors, level, zones) and waiting_for.size == suitors.size
    invariant every hub, waiting in waiting_for {
      waiting == nobody or (waiting < suitors.size and suitors[waiting].zone == suitors[hub].zone)
    }

    invariant every place, waiting in waiting_at { is_in_zone(suitors, waiting, place.0) }

    if level.is_pinned[node] or suitors[node].partner != node { continue }
    room = F32(max_size) - suitors[node].size
    (favorite, best_free) = strongest_links(level, suitors, node, room)
    partner = if best_free != nobody {
      best_free
    } else if favorite != nobody {
      replace(edit waiting_for[favorite], node)
    } else if level.sizes[node] <= max_follower_size and level.is_follower(node) {
      place = (zones[node], level.main_rack(node), attachment_of(level, node))
      replace(edit waiting_at.get_or_insert(place, nobody), node)
    } else {
      nobody
    }

    if partner != nobody and suitors[partner].partner == partner and suitors[partner].size <= room {
      suitors[node].partner = partner
      suitors[partner].partner = node
    }
  }

  number_groups(level, suitors, proof_only(zones))
}

// The nodes of a group are all pinned to the same rack, or all free and in the same zone.
pub spec fn only_joins_alike(group_of: [u32], level: Level, zones: [u32]) -> Bool {
  every a, a_group in group_of {
    every b, b_group in group_of {
      if a_group == b_group and a_group != nobody {
        level.pin_of(a) == level.pin_of(b)
          and (level.pin_of(a) >= 0 or zones.get(a) == zones.get(b))
      }
    }
  }
}

// Partners have chosen each other, and share a zone.
spec fn are_paired(suitors: [Suitor], level: Level, zones: [u32]) -> Bool {
  suitors.size == zones.size == level.is_pinned.size and every node, suitor in suitors {
    suitor.zone == (if level.is_pinned[node] { nobody } else { zones[node] })
      and zones[node] != nobody
      and suitor.partner < suitors.size
      and suitors[suitor.partner].partner == node
      and suitors[suitor.partner].zone == suitor.zone
  }
}

fn attachment_of(level: Level, node: u32) -> Attachment {
  proved require level.has_shape() and node < level.node_count()

  link = level.links.row(node).max_by(each => each.weight)
    else return Attachment { followed: nobody, grade: 0 }

  Attachment { followed: link.to, grade: exponent_of(link.weight / F32(level.sizes[node])) }
}

// Positive numbers share an exponent if they're between the same powers of two. Infinity, which is
// what a node of size 0 gives, has one of its own.
fn exponent_of(number: F32) -> u32 { number.bits() >> f32_fraction_bits }

fn visiting_order(node_count: Size, edit rng: Rng) -> List<u32> {
  proved require node_count < 1 << 32
  claim every node in result { node < node_count }

  var order = List.filled_by(node_count, node => u32(node))
  for start in 0..node_count by shuffle_block {
    rng.shuffle(edit order[start..min(start + shuffle_block, node_count)])
  }

  order
}

// Returns the neighbor that the node would most like to pair with, and the best that it would
// accept of those still free. Either may be `nobody`. A link's strength is its share of the
// neighbor's traffic, so that a hub doesn't attract nodes from outside its own community.
fn strongest_links(level: Level, suitors: [Suitor], node: u32, room: F32) -> (u32, u32) {
  proved require level.has_shape() and node < suitors.size == level.node_count()
  claim is_in_zone(suitors, result.0, suitors[node].zone)
    and is_in_zone(suitors, result.1, suitors[node].zone)

  zone = suitors[node].zone
  var favorite = nobody, favorite_strength = F32(0), free = nobody, free_strength = F32(0)
  for link in level.links.row(node) {
    invariant favorite_strength >= 0.0 and free_strength >= 0.0

    other = suitors[link.to]
    strength = link.weight / other.volume * F32(Int((other.zone == zone) & (other.size <= room)))
    if strength > favorite_strength { (favorite, favorite_strength) = (link.to, strength) }
    if (strength > free_strength) & (other.partner == link.to) {
      (free, free_strength) = (link.to, strength)
    }
  }

  (favorite, if free_strength >= least_strength_share * favorite_strength { free } else { nobody })
}

spec fn is_in_zone(suitors: [Suitor], node: u32, zone: u32) -> Bool {
  node == nobody or (node < suitors.size and suitors[node].zone == zone)
}

fn number_groups(level: Level, suitors: [Suitor], zones: ProofOnly<[u32]>) -> Grouping {
  proved require level.has_shape() and are_paired(suitors, level, zones)
  claim result.group_of.size == level.node_count() and result.is_complete()
  claim only_joins_alike(result.group_of, level, zones)

  var grouping = Grouping.new(suitors.size)
  for node in 0..u32(suitors.size) {
    invariant grouping.group_of.size == suitors.size
      and only_joins_alike(grouping.group_of, level, zones)
    invariant every each, group in grouping.group_of {
      (group != nobody) == (not level.is_pinned[each] and min(each, suitors[each].partner) < node)
    }

    partner = suitors[node].partner
    if level.is_pinned[node] or partner < node { continue }
    if partner == node { grouping.add([node]) } else { grouping.add([node, partner]) }
  }

  by_rack = pinned_by_rack(level)
  for rack, nodes in by_rack {
    invariant grouping.group_of.size == suitors.size
      and only_joins_alike(grouping.group_of, level, zones)
    invariant every node, group in grouping.group_of {
      (group == nobody) == (level.is_pinned[node] and _rest.has(level.homes_of(node)[0].rack))
    }

    spec before = grouping
    prove every node in nodes { node < suitors.size and level.pin_of(node) == rack }
    prove every node in 0..suitors.size {
      level.pin_of(node) != rack or any each in nodes { each == node }
    }

    grouping.add(nodes)
    prove every node, group in grouping.group_of {
      if level.pin_of(node) == rack {
        group == before.members.count()
      } else {
        group == before.group_of[node] and group != before.members.count()
      }
    }
  }

  grouping
}

fn pinned_by_rack(level: Level) -> Map<u32, List<u32>> {
  proved require level.has_shape()
  claim lists_pins(result, level, level.node_count())

  var by_rack = Map<u32, List<u32>>()
  for node in 0..u32(level.node_count()) {
    invariant lists_pins(by_rack, level, node)

    if level.is_pinned[node] {
      by_rack.get_or_insert(level.homes.row(node)[0].rack, []).push(node)
    }
  }

  by_rack
}

// Each pinned node before `end` is listed once, under its rack.
spec fn lists_pins(by_rack: Map<u32, List<u32>>, level: Level, end: Int) -> Bool {
  (every rack, nodes in by_rack {
    nodes.size > 0
      and nodes.all_distinct(node => node)
      and every node in nodes { node < end and level.pin_of(node) == rack }
  })
    and every node in 0..end {
      level.pin_of(node) < 0
        or (by_rack.get(level.homes_of(node)[0].rack) is some(nodes)
          and any each in nodes { each == node })
    }
}
