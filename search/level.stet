// The graph as the search sees it. A node is one item on the finest level, and a group of items on
// the coarser ones.

import /core/input { Graph, Limits }
import ./rows { Rows }
import ./tally { Tally }

// The traffic between two nodes, in both directions together, which is never 0. The weight is
// rounded so that a link fits in 8 bytes. That can only cost quality, since each placement is
// judged by an exact recount.
pub data Link { to: u32, weight: F32 }

// How much of a node's data is on a rack in the planner's placement.
pub data Home { rack: u32, size: Int }

pub data Level {
  // Each link is listed at both of its ends, once at each.
  links: Rows<Link>,
  // Each node has at least one home, and they're in order of rack.
  homes: Rows<Home>,
  sizes: List<Int>,
  // The total weight of the links of a node's items, including those to each other.
  volumes: List<F32>,
  is_pinned: List<Bool>,
}

pub fn Level.node_count(self) -> Size { @sizes.size }

// Returns how much of a node's data needn't move if the node is put on this rack.
pub fn Level.size_at_home(self, node: u32, rack: u32) -> Int {
  homes = @homes.row(node)
  at = homes.partition_point(home => home.rack < rack)
  if at < homes.size and homes[at].rack == rack { homes[at].size } else { 0 }
}

pub fn finest(graph: Graph, limits: Limits, placement: [u32]) -> Level {
  var homes = Rows<Home> {}
  for item, size in graph.sizes {
    homes.push(Home { rack: placement[item], size })
    homes.end_row()
  }

  links = undirected_links(graph)
  Level {
    links,
    homes,
    sizes: graph.sizes,
    volumes: List.filled_by(links.count(), item => total_weight(links.row(item))),
    is_pinned: limits.pinned.map(pin => pin != 0),
  }
}

fn total_weight(links: [Link]) -> F32 {
  var total = 0.0
  for link in links { total += link.weight }
  F32(total)
}

fn undirected_links(graph: Graph) -> Rows<Link> {
  repeated = at_both_ends(graph)
  rows.in_batches(repeated.count(), (first, end) => merge_repeats(repeated, first, end))
}

fn at_both_ends(graph: Graph) -> Rows<Link> {
  var starts = List.filled(graph.offsets.size, 0)
  each_link_that_can_cross(graph, (item, link) => {
    starts[item] += 1
    starts[link.to] += 1
  })

  // Each row is filled from its end, which leaves its position at its start.
  for at in 1..starts.size { starts[at] += starts[at - 1] }
  var entries = List.filled(starts[starts.size - 1], Link { to: 0, weight: 0.0 })
  each_link_that_can_cross(graph, (item, link) => {
    starts[item] -= 1
    entries[starts[item]] = link
    starts[link.to] -= 1
    entries[starts[link.to]] = Link { to: item, weight: link.weight }
  })

  Rows { starts, entries }
}

fn each_link_that_can_cross(graph: Graph, visit: fn(u32, Link)) {
  for item in 0..graph.sizes.size {
    for at in graph.offsets[item]..graph.offsets[item + 1] {
      link = Link { to: graph.neighbors[at], weight: F32(graph.weights[at]) }
      if link.to != item and link.weight > 0.0 { visit(u32(item), link) }
    }
  }
}

fn merge_repeats(links: Rows<Link>, first: Int, end: Int) -> Rows<Link> {
  var merged = Rows<Link> {}, weights = Tally.new(links.count())
  for node in first..end {
    for link in links.row(node) { weights.add(link.to, link.weight) }
    for to in weights.used_keys() { merged.push(Link { to, weight: F32(weights.total(to)) }) }
    merged.end_row()
    weights.clear()
  }

  merged
}
