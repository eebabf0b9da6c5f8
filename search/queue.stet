// A queue of nodes, or of racks, that gives the highest score first and lets a score be changed.

data Entry { score: F32, node: u32 }

// A binary heap. `places` has each node's position in it plus one, or 0 if the node isn't queued.
pub type Queue { heap: List<Entry>, places: List<u32> }

pub fn Queue.new(node_count: Size) -> Queue {
  Queue { heap: [], places: List.filled(node_count, u32(0)) }
}

pub fn Queue.first(self) -> u32? { @heap.first()?.node }

pub fn Queue.has_better_than(self, score: F64) -> Bool {
  @heap.first() is some(top) and top.score > F32(score)
}

// Adds the node, or changes its score if it's queued already.
pub fn Queue.put(edit self, node: u32, score: F64) {
  entry = Entry { score: F32(score), node }
  if @places[node] == 0 {
    @heap.push(entry)
    @settle(entry, @heap.size - 1)
  } else {
    @settle(entry, @places[node] - 1)
  }
}

pub fn Queue.pop(edit self) -> u32? {
  node = (try @heap.first()).node
  last = try @heap.pop()
  @places[node] = 0
  if not @heap.is_empty() { @settle(last, 0) }
  node
}

pub fn Queue.clear(edit self) {
  for entry in @heap { @places[entry.node] = 0 }
  @heap.clear()
}

// Moves a hole up or down from `start` until the entry belongs in it.
fn Queue.settle(edit self, entry: Entry, start: Int) {
  var hole = start
  while hole > 0 and @heap[(hole - 1) / 2].score < entry.score {
    @store(hole, @heap[(hole - 1) / 2])
    hole = (hole - 1) / 2
  }

  while 2 * hole + 1 < @heap.size {
    var child = 2 * hole + 1
    if child + 1 < @heap.size { child += Int(@heap[child + 1].score > @heap[child].score) }
    if @heap[child].score <= entry.score { break }
    @store(hole, @heap[child])
    hole = child
  }

  @store(hole, entry)
}

inline fn Queue.store(edit self, at: Int, entry: Entry) {
  @heap[at] = entry
  @places[entry.node] = u32(at + 1)
}
