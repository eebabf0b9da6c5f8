// A placement of one level's nodes, which the search changes a move at a time and can roll back. It
// may break the capacities or the budget for a while, and knows by how much.

import parallel
import /core/input { Limits }
import ./level { Level }
import ./tally { Tally }

pub data Move {
  node: u32,
  to: u32,
  // How much the crossing weight falls.
  gain: F64,
  // How much of the budget it takes. That's negative if it brings data back home.
  cost: Int,
}

// A move, with the score that some part of the search gave it.
pub data Offer { move: Move, score: F64 }

// A summary of a node's moves, which lets the search skip most nodes without reading their links.
pub data Outlook {
  most_gain: F32,
  least_cost: F32,
  // The weight of the node's links within its own rack.
  inside: F32,
}

pub type Layout {
  pub readonly level: read Level,
  pub readonly capacities: [Int],
  pub readonly racks: List<u32>,
  // Each rack's capacity less its load.
  pub readonly rooms: List<Int>,
  // The total by which racks are over their capacities.
  pub readonly excess: Int,
  // The budget less the size that has moved.
  pub readonly unspent: Int,
  pub readonly outlooks: List<Outlook>,
  // The reverse of each move that was made, oldest first.
  history: List<Move> = [],

  // Scratch space for weighing one node. `sizes_at_home` is by rack, and all 0 between calls.
  pulls: Tally,
  sizes_at_home: List<Int>,
  targets: List<u32> = [],
}

pub fn Layout.new(level: Level, limits: Limits, take racks: List<u32>) -> Layout {
  var rooms = copy limits.capacities, unspent = limits.move_budget
  for node, size in level.sizes {
    rooms[racks[node]] -= size
    unspent -= size - level.size_at_home(u32(node), racks[node])
  }

  Layout {
    level,
    capacities: limits.capacities,
    excess: rooms.sum(overflow_of),
    unspent,
    outlooks: parallel.filled_by(racks.size, node => rough_outlook(level, racks, u32(node))),
    pulls: Tally.new(rooms.size),
    sizes_at_home: List.filled(rooms.size, 0),
    racks,
    rooms,
  }
}

fn overflow_of(room: Int) -> Int { max(-room, 0) }

fn rough_outlook(level: Level, racks: [u32], node: u32) -> Outlook {
  var link_total = 0.0, inside = 0.0
  for link in level.links.row(node) {
    link_total += link.weight
    inside += link.weight * F32(Int(racks[link.to] == racks[node]))
  }

  Outlook {
    most_gain: F32(link_total - 2.0 * inside),
    least_cost: least_cost(level, node, racks[node]),
    inside: F32(inside),
  }
}

fn least_cost(level: Level, node: u32, rack: u32) -> F32 {
  var here = 0, elsewhere = 0
  for home in level.homes.row(node) {
    if home.rack == rack { here = home.size } else { elsewhere = max(elsewhere, home.size) }
  }

  F32(here - elsewhere)
}

pub fn Layout.has_room_for(self, move: Move) -> Bool { @level.sizes[move.node] <= @rooms[move.to] }

// Whatever is over a rack's capacity will have to move too, so that much of the budget is held
// back.
pub fn Layout.can_afford(self, move: Move) -> Bool {
  if move.cost > max(@unspent, 0) { return false }
  growth = @excess_growth(move)
  move.cost <= -growth or @excess + growth <= @unspent - move.cost
}

fn Layout.excess_growth(self, move: Move) -> Int {
  size = @level.sizes[move.node]
  added = overflow_of(@rooms[move.to] - size) - overflow_of(@rooms[move.to])
  added - min(size, overflow_of(@rooms[@racks[move.node]]))
}

// Returns the node's move with the highest score, among those that are allowed. It tries the racks
// of the node's neighbors, the node's homes, and `spare_rack`.
pub fn Layout.best_offer(
  edit self,
  node: u32,
  spare_rack: u32?,
  score: fn(Move) -> F64,
  is_allowed: fn(Layout, Move) -> Bool,
) -> Offer? {
  if @level.is_pinned[node] { return none }
  @measure_pulls(node)

  homes = @level.homes.row(node)
  @targets.clear()
  @targets.extend(@pulls.used_keys())
  for home in homes {
    @sizes_at_home[home.rack] = home.size
    if @pulls.total(home.rack) == 0.0 { @targets.push(home.rack) }
  }

  if spare_rack is some(rack) { @targets.push(rack) }

  from = @racks[node]
  (pull_here, size_here) = (@pulls.total(from), @sizes_at_home[from])
  var best: Offer? = none, best_score = -F64.infinity()
  for to in @targets {
    move = Move {
      node,
      to,
      gain: @pulls.total(to) - pull_here,
      cost: size_here - @sizes_at_home[to],
    }

    points = score(move)
    if points > best_score and to != from and is_allowed(self, move) {
      (best, best_score) = (Offer { move, score: points }, points)
    }
  }

  for home in homes { @sizes_at_home[home.rack] = 0 }
  best
}

// Adds up the node's links to each rack, and tightens its outlook.
fn Layout.measure_pulls(edit self, node: u32) {
  @pulls.clear()
  for link in @level.links.row(node) { @pulls.add(@racks[link.to], link.weight) }

  var strongest = 0.0
  for rack in @pulls.used_keys() {
    if rack != @racks[node] { strongest = max(strongest, @pulls.total(rack)) }
  }

  inside = @pulls.total(@racks[node])
  @outlooks[node].most_gain = F32(strongest - inside)
  @outlooks[node].inside = F32(inside)
}

// The move has to come from `best_offer`, with no other move made since.
pub fn Layout.make(edit self, move: Move) {
  @history.push(Move { node: move.node, to: @racks[move.node], gain: -move.gain, cost: -move.cost })
  @relocate(move)
}

pub fn Layout.move_count(self) -> Size { @history.size }

// Returns the total gain and cost of the moves after the first `move_count`.
pub fn Layout.change_since(self, move_count: Size) -> (F64, Int) {
  var gain = 0.0, cost = 0
  for undo in @history[move_count..] {
    gain -= undo.gain
    cost -= undo.cost
  }

  (gain, cost)
}

pub fn Layout.roll_back_to(edit self, move_count: Size) {
  while @history.size > move_count and @history.pop() is some(undo) { @relocate(undo) }
}

fn Layout.relocate(edit self, move: Move) {
  from = @racks[move.node]
  @excess += @excess_growth(move)
  @rooms[from] += @level.sizes[move.node]
  @rooms[move.to] -= @level.sizes[move.node]
  @unspent -= move.cost
  @racks[move.node] = move.to

  @outlooks[move.node] = rough_outlook(@level, @racks, move.node)
  for link in @level.links.row(move.node) {
    // A neighbor that's left behind can gain twice the link's weight more than it could, one that's
    // joined can gain that weight less, and any other can gain that weight more.
    left = Int(@racks[link.to] == from)
    joined = Int(@racks[link.to] == move.to)
    edit outlook = @outlooks[link.to]
    outlook.most_gain += link.weight * F32(1 + left - 2 * joined)
    outlook.inside += link.weight * F32(joined - left)
  }
}
