// The nodes that may be worth moving, best first. A node is queued with a bound on its score, and
// its links are only read when it gets to the front.

import ./queue { Queue }

// A node is weighed at most this often. Without a limit, a hub would be weighed again for each
// neighbor that moves, which takes quadratic time.
const max_looks: u8 = 8

pub type Agenda { queue: Queue, pub readonly looks_left: List<u8> }
  claim @queue.places.size == @looks_left.size
  claim every node, looks in @looks_left { looks > 0 or not @queue.has(node) }

pub spec fn Agenda.has(self, node: Int) -> Bool { @queue.has(node) }

pub fn Agenda.new(is_pinned: [Bool]) -> Agenda {
  proved require is_pinned.size < 1 << 32
  claim result.looks_left.size == is_pinned.size
  claim every node, pinned in is_pinned { pinned or result.looks_left[node] > 0 }

  looks_left = is_pinned.map(pinned => if pinned { 0 } else { max_looks })
  Agenda { queue: Queue.new(is_pinned.size), looks_left }
}

// Does nothing if the node is pinned, has had its move or has run out of looks.
pub fn Agenda.suggest(edit self, node: u32, most_score: F64) {
  proved require node < @looks_left.size
  claim @has(node) or @looks_left[node] == 0
  claim every other in 0..@looks_left.size { @has(other) or not (old self).has(other) }

  if @looks_left[node] > 0 { @queue.put(node, most_score) }
}

// Takes out the node that should be weighed next.
pub fn Agenda.next_node(edit self) -> u32? {
  claim @looks_left.size == old @looks_left.size
  claim if result is some(node) {
    node < @looks_left.size and not @has(node) and @looks_left.sum() < old @looks_left.sum()
  }

  claim every other in 0..@looks_left.size {
    if (old self).has(other) { result is some(node) and (other == node or @has(other)) }
  }

  node = try @queue.pop()
  @looks_left[node] -= 1
  node
}

// Returns whether a node that was just weighed should move now, which it may do only once. If
// another node may score more, this one goes back to wait.
pub fn Agenda.accept(edit self, node: u32, score: F64) -> Bool {
  proved require node < @looks_left.size and not @has(node)
  claim @looks_left.size == old @looks_left.size and @looks_left.sum() <= old @looks_left.sum()
  claim result or @has(node)
  claim every other in 0..@looks_left.size { @has(other) or not (old self).has(other) }

  if @looks_left[node] > 0 and @queue.has_better_than(score) {
    @queue.put(node, score)
    return false
  }

  @looks_left[node] = 0
  true
}

pub fn Agenda.drop_suggestions(edit self) { @queue.clear() }
