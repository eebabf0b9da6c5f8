// A queue of nodes, or of racks, that gives the highest score first and lets a score be changed.

data Entry { score: F32, node: u32 }

// A binary heap. `places` has each node's position in it plus one, or 0 if the node isn't queued.
pub type Queue { heap: List<Entry>, pub readonly places: List<u32> }
  claim @places.size < 1 << 32 and is_indexed(@heap, @places)

// Each entry's node has that entry's place, and each node with a place has an entry there.
spec fn is_indexed(heap: [Entry], places: [u32]) -> Bool {
  (every at, entry in heap { entry.node < places.size and places[entry.node] == at + 1 })
    and every node, place in places {
      place == 0 or (place <= heap.size and heap[place - 1].node == node)
    }
}

pub spec fn Queue.has(self, node: Int) -> Bool { 0 <= node < @places.size and @places[node] != 0 }

pub fn Queue.new(node_count: Size) -> Queue {
  proved require node_count < 1 << 32
  claim result.places.size == node_count and every node in 0..node_count { not result.has(node) }

  Queue { heap: [], places: List.filled(node_count, u32(0)) }
}

pub fn Queue.first(self) -> u32? {
  claim if result is some(node) { @has(node) }

  @heap.first()?.node
}

pub fn Queue.has_better_than(self, score: F64) -> Bool {
  @heap.first() is some(top) and top.score > F32(score)
}

// Adds the node, or changes its score if it's queued already.
pub fn Queue.put(edit self, node: u32, score: F64) {
  proved require node < @places.size
  claim @places.size == old @places.size
  claim every each in 0..@places.size { @has(each) == (each == node or (old self).has(each)) }

  entry = Entry { score: F32(score), node }
  if @places[node] == 0 {
    @heap.push(entry)
    proof pigeonhole_in_range(@heap, each => Int(each.node), 0, @places.size)
    settle(edit @heap, edit @places, entry, @heap.size - 1)
  } else {
    settle(edit @heap, edit @places, entry, @places[node] - 1)
  }
}

pub fn Queue.pop(edit self) -> u32? {
  claim @places.size == old @places.size
  claim if result is some(node) { (old self).has(node) }
  claim every each in 0..@places.size {
    @has(each) == ((old self).has(each) and result is some(node) and each != node)
  }

  node = (try @heap.first()).node
  last = try @heap.pop()
  @places[node] = 0
  if not @heap.is_empty() { settle(edit @heap, edit @places, last, 0) }
  node
}

pub fn Queue.clear(edit self) {
  claim @places.size == old @places.size and every node in 0..@places.size { not @has(node) }

  for entry in @heap { @places[entry.node] = 0 }

  @heap.clear()
}

// Moves a hole up or down from `start` until the entry belongs in it.
fn settle(edit heap: List<Entry>, edit places: List<u32>, entry: Entry, start: Int) {
  proved require heap.size < 1 << 32 and is_indexed_but_for(heap, places, start, entry.node)
  claim is_indexed(heap, places) and has_same_nodes(places, old places, entry.node)
  claim places[entry.node] != 0

  var hole = start
  while hole > 0 and heap[(hole - 1) / 2].score < entry.score {
    store(edit heap, edit places, hole, heap[(hole - 1) / 2])
    hole = (hole - 1) / 2
  }

  while 2 * hole + 1 < heap.size {
    invariant is_indexed_but_for(heap, places, hole, entry.node)

    var child = 2 * hole + 1
    if child + 1 < heap.size { child += Int(heap[child + 1].score > heap[child].score) }
    if heap[child].score <= entry.score { break }
    store(edit heap, edit places, hole, heap[child])
    hole = child
  }

  store(edit heap, edit places, hole, entry)
}

inline fn store(edit heap: List<Entry>, edit places: List<u32>, at: Int, entry: Entry) {
  heap[at] = entry
  places[entry.node] = u32(at + 1)
}

// The heap would be indexed if the loose node were stored in the hole.
spec fn is_indexed_but_for(heap: [Entry], places: [u32], hole: Int, loose: Int) -> Bool {
  0 <= hole < heap.size
    and 0 <= loose < places.size
    and (every at, entry in heap {
      at == hole
        or (entry.node != loose and entry.node < places.size and places[entry.node] == at + 1)
    })
    and every node, place in places {
      node == loose
        or place == 0
        or (place <= heap.size and place - 1 != hole and heap[place - 1].node == node)
    }
}

spec fn has_same_nodes(places: [u32], before: [u32], loose: Int) -> Bool {
  places.size == before.size
    and every node, place in places { node == loose or (place == 0) == (before[node] == 0) }
}
