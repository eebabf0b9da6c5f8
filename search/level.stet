// The graph as the search sees it. A node is one item on the finest level, and a group of items on
// the coarser ones.

part proofs/level

import /core/input { Graph, Limits, can_be_totaled, is_graph, is_placement, is_well_formed }
import ./rows { Rows }
import ./tally { Tally }

// The traffic between two nodes, in both directions together, which is never 0. The weight is
// rounded so that a link fits in 8 bytes. That can only cost quality, since each placement is
// judged by an exact recount.
pub data Link { to: u32, weight: F32 }

// How much of a node's data is on a rack in the planner's placement.
pub data Home { rack: u32, size: Int }

pub data Level {
  rack_count: Size,
  // Each link is listed at both of its ends, once at each.
  links: Rows<Link>,
  homes: Rows<Home>,
  sizes: List<Int>,
  // The total weight of the links of a node's items, including those to each other.
  volumes: List<F32>,
  is_pinned: List<Bool>,
}

// Every node, link and first home can be looked up.
pub spec fn Level.has_shape(self) -> Bool {
  @sizes.size < 1 << 32
    and @links.count() == @homes.count() == @volumes.size == @is_pinned.size == @sizes.size
    and are_links(@links.entries, @sizes.size)
    and every node in 0..@sizes.size { @homes_of(node).size > 0 }
}

pub spec fn Level.is_valid(self) -> Bool {
  @has_shape()
    and @rack_count < 1 << 32
    and can_be_totaled(@sizes)
    and every node in 0..@sizes.size {
      are_homes(@homes_of(node), @sizes[node], @rack_count)
        and (not @is_pinned[node] or @homes_of(node).size == 1)
    }
}

pub spec fn are_links(links: [Link], node_count: Int) -> Bool {
  every link in links { link.to < node_count and link.weight >= 1.0 }
}

// A node has at least one home. They're in order of rack, and hold all of its data between them.
pub spec fn are_homes(homes: [Home], size: Int, rack_count: Int) -> Bool {
  homes.size > 0
    and (every home in homes { home.rack < rack_count and home.size >= 0 })
    and is_in_rack_order(homes)
    and homes.sum(home => home.size) == size
}

pub spec fn is_in_rack_order(homes: [Home]) -> Bool {
  every later in 0..homes.size {
    every earlier in 0..later { homes[earlier].rack < homes[later].rack }
  }
}

pub spec fn size_on(homes: [Home], rack: Int) -> Int {
  homes.sum(home => if home.rack == rack { home.size } else { 0 })
}

// A rack has at most one of a node's homes.
pub proof fn size_on_is_listed(homes: [Home], rack: Int) {
  require is_in_rack_order(homes)
  claim every home in homes { home.rack != rack or size_on(homes, rack) == home.size }
  claim (any home in homes { home.rack == rack }) or size_on(homes, rack) == 0

  if homes.size > 0 { size_on_is_listed(homes[..homes.size - 1], rack) }
}

pub fn Level.node_count(self) -> Size { @sizes.size }

// A follower is linked only to pinned nodes, so it has no neighbor to pair with, and none that its
// move could bring along. A node with no links counts too, as one that follows nobody.
pub fn Level.is_follower(self, node: Int) -> Bool {
  proved require @has_shape() and 0 <= node < @node_count()

  @links.row(node).all(link => @is_pinned[link.to])
}

pub spec fn Level.homes_of(self, node: Int) -> [Home] {
  if 0 <= node < @homes.count() { @homes.row(node) } else { [] }
}

// The rack that a node is pinned to, or -1 if it's free.
pub spec fn Level.pin_of(self, node: Int) -> Int {
  if @is_pinned.get(node) == true and @homes_of(node).size > 0 {
    @homes_of(node)[0].rack
  } else {
    -1
  }
}

// The total size of the data that isn't at home, if the nodes are on these racks.
pub spec fn Level.moved_size(self, racks: [u32]) -> Int {
  range_list(0, racks.size).sum(node => @size_away(node, racks.get(node) else 0))
}

pub spec fn Level.size_away(self, node: Int, rack: Int) -> Int {
  (@sizes.get(node) else 0) - size_on(@homes_of(node), rack)
}

// Each node is on a real rack, and each pinned node is at home.
pub spec fn Level.admits(self, racks: [u32]) -> Bool {
  is_placement(racks, @sizes.size, @rack_count)
    and every node, rack in racks { @pin_of(node) < 0 or @pin_of(node) == rack }
}

// Returns how much of a node's data needn't move if the node is put on this rack.
pub fn Level.size_at_home(self, node: u32, rack: u32) -> Int {
  proved require node < @homes.count() and is_in_rack_order(@homes_of(node))
  claim result == size_on(@homes_of(node), rack)

  homes = @homes.row(node)
  at = homes.partition_point(home => home.rack < rack)
  if at < homes.size and homes[at].rack == rack { homes[at].size } else { 0 }
}

pub fn Level.is_all_at_home(self, node: u32, rack: u32) -> Bool {
  proved require @is_valid() and node < @node_count()

  @size_at_home(node, rack) == @sizes[node]
}

// Returns the rack that has the most of a node's data.
pub fn Level.main_rack(self, node: Int) -> u32 {
  proved require @homes_of(node).size > 0
  claim any home in @homes_of(node) { home.rack == result }

  (@homes.row(node).max_by(home => home.size) else panic("every node has a home")).rack
}

pub fn finest(graph: Graph, limits: Limits, placement: [u32]) -> Level {
  proved require is_well_formed(graph, limits, placement)
  claim result.is_valid()
    and result.rack_count == limits.capacities.size
    and result.sizes == graph.sizes
  claim every item in 0..placement.size {
    result.homes_of(item) == [Home { rack: placement[item], size: graph.sizes[item] }]
      and result.is_pinned[item] == (limits.pinned[item] != 0)
  }

  homes = Rows.of(
    List.filled_by(placement.size + 1, item => item),
    List.filled_by(placement.size, item => Home { rack: placement[item], size: graph.sizes[item] }),
  )

  links = undirected_links(graph)
  Level {
    rack_count: limits.capacities.size,
    links,
    homes,
    sizes: graph.sizes,
    volumes: List.filled_by(links.count(), item => total_weight(links.row(item))),
    is_pinned: limits.pinned.map(pin => pin != 0),
  }
}

fn total_weight(links: [Link]) -> F32 {
  var total = 0.0
  for link in links { total += link.weight }
  F32(total)
}

fn undirected_links(graph: Graph) -> Rows<Link> {
  proved require is_graph(graph)
  claim result.count() == graph.sizes.size and are_links(result.entries, graph.sizes.size)

  repeated = at_both_ends(graph)
  rows.in_batches(repeated.count(), (first, end) => merge_repeats(repeated, first, end))
}

fn at_both_ends(graph: Graph) -> Rows<Link> {
  proved require is_graph(graph)
  claim result.count() == graph.sizes.size and are_links(result.entries, graph.sizes.size)

  var starts = count_ends(graph)
  spec degrees = starts
  for at in 1..starts.size {
    invariant every node, start in starts {
      start == if node < at { degrees[..node + 1].sum() } else { degrees[node] }
    }

    starts[at] += starts[at - 1]
  }

  spec ends = starts
  prove every node, end in ends { degrees[node] <= end <= ends[ends.size - 1] }
  prove ends[0] == degrees[0]
    and every node in 1..ends.size { ends[node] == ends[node - 1] + degrees[node] }

  // Each row is filled from its end, which leaves its position at its start. Every entry is
  // overwritten, but starting with a valid link saves having to prove that.
  var entries = List.filled(starts[starts.size - 1], Link { to: 0, weight: 1.0 })
  for item in 0..u32(graph.sizes.size) {
    invariant every node, start in starts { start == ends[node] - ends_before(graph, item, node) }

    for at in graph.offsets[item]..graph.offsets[item + 1] {
      invariant are_links(entries, graph.sizes.size)
      invariant every node, start in starts {
        start == ends[node] - ends_before(graph, item, node) - ends_from(graph, item, at, node)
      }

      if not can_cross(graph, item, at) { continue }
      link = Link { to: graph.neighbors[at], weight: F32(graph.weights[at]) }
      proof has_room(graph, item, at, item)
      proof has_room(graph, item, at, link.to)
      starts[item] -= 1
      entries[starts[item]] = link
      starts[link.to] -= 1
      entries[starts[link.to]] = Link { to: item, weight: link.weight }
    }
  }

  Rows.of(starts, entries)
}

// Returns how many links that can cross have an end at each item, and then a 0.
fn count_ends(graph: Graph) -> List<Int> {
  proved require is_graph(graph)
  claim result.size == graph.offsets.size
    and every node, count in result { count == degree(graph, node) }
  claim (every count in result { count >= 0 }) and result.sum() <= 2 * graph.neighbors.size

  var counts = List.filled(graph.offsets.size, 0)
  for item in 0..u32(graph.sizes.size) {
    for at in graph.offsets[item]..graph.offsets[item + 1] {
      invariant counts.size == graph.offsets.size and counts.sum() <= 2 * at
      invariant every node, count in counts {
        count == ends_before(graph, item, node) + ends_from(graph, item, at, node) <= at
      }

      if not can_cross(graph, item, at) { continue }
      counts[item] += 1
      counts[graph.neighbors[at]] += 1
    }
  }

  counts
}

fn can_cross(graph: Graph, item: u32, at: Int) -> Bool {
  proved require 0 <= at < graph.neighbors.size == graph.weights.size

  graph.neighbors[at] != item and graph.weights[at] > 0
}

fn merge_repeats(links: Rows<Link>, first: Int, end: Int) -> Rows<Link> {
  proved require 0 <= first <= end <= links.count() and are_links(links.entries, links.count())
  claim result.count() == end - first and are_links(result.entries, links.count())

  var merged = Rows<Link>(), weights = Tally.new(links.count())
  for node in first..end {
    invariant weights.totals.size == links.count()
    invariant merged.count() == node - first and are_links(merged.entries, links.count())

    for link in links.row(node) { weights.add(link.to, link.weight) }
    for to in weights.used_keys() {
      invariant merged.count() == node - first and are_links(merged.entries, links.count())

      merged.push(Link { to, weight: F32(weights.total(to)) })
    }

    merged.end_row()
    weights.clear()
  }

  merged
}
