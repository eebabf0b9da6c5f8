// Chooses the strongly linked pairs that become the nodes of the next coarser level.

import random { Rng }
import ./level { Level }
import ./rows { Rows }

// A node turns down a partner whose link is weaker than this share of its strongest, since a bad
// pair hides good moves from every coarser level.
const least_strength_share: F32 = 0.5

// Nodes are shuffled within blocks of this many, so that their links are read from the cache.
const shuffle_block = 1024

const nobody = u32.max_value()

pub data Grouping { group_of: List<u32>, members: Rows<u32> }

// What a neighbor needs to know about a node, kept together so that it takes one cache miss.
data Suitor { zone: u32, partner: u32, volume: F32, size: F32 }

// Two nodes only pair if they have the same zone, and their sizes add up to about `max_size` at
// most. Pinned nodes don't pair, as they'd hold their partners down. Instead, all those on a rack
// form one group.
pub fn pair_up(level: Level, zones: [u32], max_size: Int, edit rng: Rng) -> Grouping {
  var suitors = List.filled_by(level.node_count(), node => Suitor {
    zone: if level.is_pinned[node] { nobody } else { zones[node] },
    partner: nobody,
    volume: level.volumes[node],
    size: F32(level.sizes[node]),
  })

  // A hub can only take one partner, so the others that wanted it pair with each other.
  var waiting_for = List.filled(suitors.size, nobody)
  for node in visiting_order(suitors.size, edit rng) {
    if level.is_pinned[node] or suitors[node].partner != nobody { continue }
    room = F32(max_size) - suitors[node].size
    (favorite, best_free) = strongest_links(level, suitors, node, room)
    if favorite == nobody { continue }

    partner = if best_free != nobody {
      best_free
    } else {
      replace(edit waiting_for[favorite], node)
    }

    if partner != nobody and suitors[partner].partner == nobody and suitors[partner].size <= room {
      suitors[node].partner = partner
      suitors[partner].partner = node
    }
  }

  number_groups(level, suitors)
}

fn visiting_order(node_count: Size, edit rng: Rng) -> List<u32> {
  var order = List.filled_by(node_count, node => u32(node))
  for start in 0..node_count by shuffle_block {
    rng.shuffle(edit order[start..min(start + shuffle_block, node_count)])
  }

  order
}

// Returns the neighbor that the node would most like to pair with, and the best that it would
// accept of those still free. Either may be `nobody`. A link's strength is its share of the
// neighbor's traffic, so that a hub doesn't attract nodes from outside its own community.
fn strongest_links(level: Level, suitors: [Suitor], node: u32, room: F32) -> (u32, u32) {
  zone = suitors[node].zone
  var favorite = nobody, favorite_strength = F32(0), free = nobody, free_strength = F32(0)
  for link in level.links.row(node) {
    other = suitors[link.to]
    strength = link.weight / other.volume * F32(Int((other.zone == zone) & (other.size <= room)))
    if strength > favorite_strength { (favorite, favorite_strength) = (link.to, strength) }
    if (strength > free_strength) & (other.partner == nobody) {
      (free, free_strength) = (link.to, strength)
    }
  }

  (favorite, if free_strength >= least_strength_share * favorite_strength { free } else { nobody })
}

fn number_groups(level: Level, suitors: [Suitor]) -> Grouping {
  var grouping = Grouping { group_of: List.filled(suitors.size, nobody), members: Rows() }
  var pinned_by_rack = Map<u32, List<u32>>()
  for node in 0..u32(suitors.size) {
    partner = suitors[node].partner
    if level.is_pinned[node] {
      pinned_by_rack.get_or_insert(level.homes.row(node)[0].rack, []).push(node)
    } else if partner == nobody {
      grouping.add([node])
    } else if node < partner {
      grouping.add([node, partner])
    }
  }

  for _, nodes in pinned_by_rack { grouping.add(nodes) }
  grouping
}

fn Grouping.add(edit self, nodes: [u32]) {
  for node in nodes {
    @group_of[node] = u32(@members.count())
    @members.push(node)
  }

  @members.end_row()
}
