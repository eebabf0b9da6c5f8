// Counts the ends of links, to show that `at_both_ends` fills exactly the room that it set aside.

part of level

// Whether this link of the item's can cross, and has an end at the node.
spec fn has_end(graph: Graph, item: Int, at: Int, node: Int) -> Bool {
  0 <= at < graph.neighbors.size == graph.weights.size
    and graph.neighbors[at] != item
    and graph.weights[at] > 0
    and (node == item or node == graph.neighbors[at])
}

spec fn offset(graph: Graph, item: Int) -> Int { graph.offsets.get(item) else 0 }

// The ends at a node of the item's links before `end`.
spec fn ends_from(graph: Graph, item: Int, end: Int, node: Int) -> Int {
  claim result >= 0
  decreases max(end - offset(graph, item), 0)

  if end <= offset(graph, item) { return 0 }
  ends_from(graph, item, end - 1, node) + Int(has_end(graph, item, end - 1, node))
}

// The ends at a node of the links of all the items before this one.
spec fn ends_before(graph: Graph, item: Int, node: Int) -> Int {
  claim result >= 0

  if item <= 0 { return 0 }
  ends_before(graph, item - 1, node) + ends_from(graph, item - 1, offset(graph, item), node)
}

spec fn degree(graph: Graph, node: Int) -> Int { ends_before(graph, graph.sizes.size, node) }

proof fn has_room(graph: Graph, item: Int, at: Int, node: Int) {
  require 0 <= item < graph.sizes.size, offset(graph, item) <= at < offset(graph, item + 1)
  claim ends_before(graph, item, node) + ends_from(graph, item, at + 1, node) <= degree(graph, node)
}
