// Refines the boundaries between racks, in the manner of Fiduccia and Mattheyses. A run makes the
// best move again and again, even at a loss, and then rolls back to the best point that it passed.

import ./layout { Layout, Move, Offer }
import ./queue { Queue }

// A run gives up after this many moves without a new best point.
const patience = 24

// A move is only tried if it loses at most this share of the weight of the node's links.
const loss_tolerance = 0.25

// A node's links are read at most this often in a climb. Without a limit, a hub would be weighed
// again for each neighbor that moves, which takes quadratic time.
const max_looks = 8

pub data Terms {
  // The gain that a move has to bring for each unit of the budget that it takes.
  price: F64,
}

pub fn Terms.profit(self, gain: F64, cost: Int) -> F64 { gain - @price * F64(cost) }

// Returns a bound on the profit of any of the node's moves.
pub fn Terms.most_profit(self, layout: Layout, node: u32) -> F64 {
  outlook = layout.outlooks[node]
  outlook.most_gain - @price * outlook.least_cost
}

fn Terms.allow(self, layout: Layout, move: Move) -> Bool {
  layout.has_room_for(move) and layout.can_afford(move)
}

type Climb { terms: Terms, queue: Queue, looks_left: List<u8> }

// Moves each node at most once, and keeps only moves that together make a profit.
pub fn climb(edit layout: Layout, terms: Terms) {
  node_count = layout.racks.size
  looks_left = layout.level.is_pinned.map(is_pinned => u8(if is_pinned { 0 } else { max_looks }))
  var state = Climb { terms, queue: Queue.new(node_count), looks_left }

  var long_shots = List<Offer>()
  for node in 0..u32(node_count) {
    if not is_worth_trying(layout, node, terms.most_profit(layout, node)) { continue }
    offer = state.weigh(edit layout, node) else continue
    if offer.score > 0.0 { state.queue.put(node, offer.score) } else { long_shots.push(offer) }
  }

  state.run(edit layout)

  // Each losing move starts a run of its own, which stays close to it. In one run for all of them,
  // unrelated losses would use up the patience before any had paid off.
  long_shots.sort_by(offer => -offer.score)
  for offer in long_shots {
    if state.looks_left[offer.move.node] == 0 { continue }
    state.queue.put(offer.move.node, offer.score)
    state.run(edit layout)
  }
}

fn is_worth_trying(layout: Layout, node: u32, profit: F64) -> Bool {
  profit >= -loss_tolerance * layout.outlooks[node].link_total
}

fn Climb.weigh(self, edit layout: Layout, node: u32) -> Offer? {
  offer = try layout.best_offer(node, none, (now, move) => {
    if @terms.allow(now, move) { @terms.profit(move.gain, move.cost) } else { none }
  })

  if is_worth_trying(layout, node, offer.score) { offer } else { none }
}

fn Climb.run(edit self, edit layout: Layout) {
  var best_point = layout.move_count()
  while layout.move_count() - best_point < patience and @next_move(edit layout) is some(move) {
    layout.make(move)
    @looks_left[move.node] = 0
    (gain, cost) = layout.change_since(best_point)
    if @terms.profit(gain, cost) > 0.0 { best_point = layout.move_count() }

    for link in layout.level.links.row(move.node) {
      hope = @terms.most_profit(layout, link.to)
      if is_worth_trying(layout, link.to, hope) and @looks_left[link.to] > 0 {
        @queue.put(link.to, hope)
      }
    }
  }

  layout.roll_back_to(best_point)
  @queue.clear()
}

// A queued score may only be a bound, so a node is weighed when it gets to the front, and goes back
// if it then isn't the best.
fn Climb.next_move(edit self, edit layout: Layout) -> Move? {
  loop {
    node = try @queue.pop()
    @looks_left[node] -= 1
    offer = @weigh(edit layout, node) else continue
    if @looks_left[node] == 0 or not @queue.has_better_than(offer.score) { return offer.move }
    @queue.put(node, offer.score)
  }
}
