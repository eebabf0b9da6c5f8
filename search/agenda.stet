// The nodes that may be worth moving, best first. A node is queued with a bound on its score, and
// its links are only read when it gets to the front.

import ./layout { Layout, Move, Offer }
import ./queue { Queue }

// A node is weighed at most this often. Without a limit, a hub would be weighed again for each
// neighbor that moves, which takes quadratic time.
const max_looks: u8 = 8

pub type Agenda { queue: Queue, looks_left: List<u8> }

pub fn Agenda.new(is_pinned: [Bool]) -> Agenda {
  looks_left = is_pinned.map(pinned => if pinned { 0 } else { max_looks })
  Agenda { queue: Queue.new(is_pinned.size), looks_left }
}

// Does nothing if the node is pinned, has had its move or has run out of looks.
pub fn Agenda.suggest(edit self, node: u32, most_score: F64) {
  if @looks_left[node] > 0 { @queue.put(node, most_score) }
}

// Returns the best move that `weigh` offers. No node is returned twice.
pub fn Agenda.next_move(
  edit self,
  edit layout: Layout,
  weigh: fn(edit Layout, u32) -> Offer?,
) -> Move? {
  loop {
    node = try @queue.pop()
    @looks_left[node] -= 1
    offer = weigh(edit layout, node) else continue
    if @looks_left[node] == 0 or not @queue.has_better_than(offer.score) {
      @looks_left[node] = 0
      return offer.move
    }

    @queue.put(node, offer.score)
  }
}

pub fn Agenda.drop_suggestions(edit self) { @queue.clear() }
