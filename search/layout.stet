// A placement of one level's nodes, which the search changes a move at a time and can roll back. It
// may break the capacities, the floors or the budget for a while, and knows by how much.

part proofs/layout

import parallel
import /core/input { are_floors, are_limits, can_be_totaled, floor_of, is_placement }
import /core/recount { load, load_after, loads_are_bounded, size_if_on }
import ./constraints { ClosedRacks, Constraints }
import ./level { Home, Level, is_in_rack_order, size_on, size_on_is_listed }
import ./tally { Tally }

pub data Move {
  node: u32,
  to: u32,
  // How much the crossing weight falls.
  gain: F64,
  // How much of the budget it takes. That's negative if it brings data back home.
  cost: Int,
}

// A move, with the score that some part of the search gave it.
pub data Offer { move: Move, score: F64 }

// A summary of a node's moves, which lets the search skip most nodes without reading their links.
pub data Outlook {
  most_gain: F32,
  least_cost: F32,
  // The weight of the node's links within its own rack.
  inside: F32,
}

// A move that was made: where the node was, and what was unspent then.
data Step { node: u32, from: u32, gain: F64, unspent: Int }

pub type Layout {
  pub readonly level: read Level,
  pub readonly capacities: [Int],
  pub readonly floors: [Int],
  pub readonly budget: Int,
  pub readonly closed: ClosedRacks,
  pub readonly racks: List<u32>,
  // Each rack's capacity less its load.
  pub readonly rooms: List<Int>,
  // The total by which racks are over their capacities.
  pub readonly excess: Int,
  // Each rack's load less its floor.
  pub readonly surpluses: List<Int>,
  // The total by which racks are under their floors.
  pub readonly shortfall: Int,
  // The budget less the size that has moved.
  pub readonly unspent: Int,
  pub readonly outlooks: List<Outlook>,
  // Oldest first.
  history: List<Step> = [],

  // Scratch space for weighing one node. `sizes_at_home` has its `homes` by rack.
  pulls: Tally,
  homes: [Home] = [],
  sizes_at_home: List<Int>,
  targets: List<u32> = [],
}
  claim @level.is_valid()
    and @level.rack_count == @capacities.size
    and are_limits(@capacities, @budget)
    and are_floors(@floors, @capacities)
  claim @level.admits(@racks)
  // The running totals are exact.
  claim are_rooms(@rooms, @level.sizes, @capacities, @racks) and @excess == total_overflow(@rooms)
  claim are_surpluses(@surpluses, @rooms, @capacities, @floors)
    and @shortfall == total_overflow(@surpluses)
  claim @unspent == @budget - @level.moved_size(@racks)
  claim can_be_undone(@history, @level, @budget, @racks)
  claim every step in @history { @budget - Int.max_value() <= step.unspent <= @budget }
  claim shows_refunds(@outlooks, @level, @racks)
  claim @pulls.totals.size == @sizes_at_home.size == @capacities.size
  claim is_zero_except(@sizes_at_home, @homes) and every size in @sizes_at_home { size >= 0 }
  claim every rack in @targets { rack < @capacities.size }

pub spec fn are_rooms(rooms: [Int], sizes: [Int], capacities: [Int], racks: [u32]) -> Bool {
  rooms.size == capacities.size
    and every rack, room in rooms { room == capacities[rack] - load(sizes, racks, rack) }
}

pub spec fn are_surpluses(
  surpluses: [Int],
  rooms: [Int],
  capacities: [Int],
  floors: [Int],
) -> Bool {
  surpluses.size == rooms.size == capacities.size and every rack, surplus in surpluses {
    surplus == capacities[rack] - rooms[rack] - floor_of(floors, rack)
  }
}

// The node is free to go to another rack, and the cost is exact.
pub spec fn is_legal(move: Move, level: Level, racks: [u32]) -> Bool {
  move.node < racks.size
    and move.to < level.rack_count
    and move.to != racks[move.node]
    and level.is_pinned.get(move.node) == false
    and move.cost == cost_of(level, move.node, racks[move.node], move.to)
}

pub spec fn cost_of(level: Level, node: Int, from: Int, to: Int) -> Int {
  size_on(level.homes_of(node), from) - size_on(level.homes_of(node), to)
}

pub spec fn Layout.can_make(self, move: Move) -> Bool { is_legal(move, @level, @racks) }

// The move takes no more of the budget than is left.
pub spec fn Layout.can_pay_for(self, move: Move) -> Bool {
  @can_make(move) and move.cost <= max(@unspent, 0)
}

// Whether the node has more of its data at home on some other rack.
pub spec fn has_refund(level: Level, node: Int, rack: Int) -> Bool {
  any home in level.homes_of(node) { home.size > size_on(level.homes_of(node), rack) }
}

// It's within the budget, and would be after any roll back.
pub spec fn Layout.is_solvent(self) -> Bool {
  @unspent >= 0 and every step in @history { step.unspent >= 0 }
}

// What the steps that refine a layout promise: they undo no moves but their own, and don't
// overspend.
pub spec fn Layout.follows(self, earlier: Layout) -> Bool {
  @history.size >= earlier.history.size and (@is_solvent() or not earlier.is_solvent())
}

pub fn Layout.new(level: Level, constraints: Constraints, take racks: List<u32>) -> Layout {
  spec given = old racks
  spec budget = constraints.limits.move_budget

  proved require level.is_valid() and level.rack_count == constraints.limits.capacities.size
  proved require constraints.are_well_formed() and level.admits(racks)
  claim identical(result.level, level) and result.racks == given
  claim result.capacities == constraints.limits.capacities and result.budget == budget
  claim result.is_solvent() == (level.moved_size(given) <= budget)

  Constraints { limits, floors, closed } = constraints
  var rooms = copy limits.capacities, unspent = limits.move_budget
  for node, size in level.sizes {
    invariant every rack, room in rooms {
      room
          == limits.capacities[rack]
            - range_list(0, node).sum(each => size_if_on(level.sizes, racks, rack, each))
        and room >= -level.sizes[..node].sum()
    }

    invariant unspent
      == limits.move_budget
        - range_list(0, node).sum(each => level.size_away(each, racks.get(each) else 0))
    invariant unspent >= -level.sizes[..node].sum()

    proof size_on_is_bounded(level, node, racks[node])
    rooms[racks[node]] -= size
    unspent -= size - level.size_at_home(u32(node), racks[node])
  }

  proof rooms_are_bounded(rooms, level.sizes, limits.capacities, racks)
  each_floor = input.floor_for_each(floors, rooms.size)
  surpluses =
    List.filled_by(rooms.size, rack => { limits.capacities[rack] - rooms[rack] - each_floor[rack] })

  proof shortfall_is_bounded(surpluses, floors)
  Layout {
    level,
    capacities: limits.capacities,
    floors,
    budget: limits.move_budget,
    closed,
    excess: count_overflow(rooms),
    shortfall: count_overflow(surpluses),
    unspent,
    outlooks: parallel.filled_by(racks.size, node => rough_outlook(level, racks, u32(node))),
    pulls: Tally.new(rooms.size),
    sizes_at_home: List.filled(rooms.size, 0),
    racks,
    rooms,
    surpluses,
  }
}

// A margin is a rack's room or its surplus.
fn count_overflow(margins: [Int]) -> Int {
  proved require total_overflow(margins) <= Int.max_value()
  claim result == total_overflow(margins)

  var total = 0
  for at, margin in margins {
    invariant total == total_overflow(margins[..at])

    total += overflow_of(margin)
  }

  total
}

inline fn overflow_of(margin: Int) -> Int { max(-margin, 0) }

fn rough_outlook(level: Level, racks: [u32], node: u32) -> Outlook {
  proved require node < racks.size and racks.size == level.links.count() == level.homes.count()
  proved require every link in level.links.entries { link.to < racks.size }
  proved require is_in_rack_order(level.homes_of(node))
    and every home in level.homes_of(node) { home.size >= 0 }
  claim result.least_cost < 0.0 or not has_refund(level, node, racks[node])

  var link_total = 0.0, inside = 0.0
  for link in level.links.row(node) {
    link_total += link.weight
    inside += link.weight * F32(Int(racks[link.to] == racks[node]))
  }

  Outlook {
    most_gain: F32(link_total - 2.0 * inside),
    least_cost: least_cost(level.homes.row(node), racks[node]),
    inside: F32(inside),
  }
}

fn least_cost(homes: [Home], rack: u32) -> F32 {
  proved require is_in_rack_order(homes) and every home in homes { home.size >= 0 }
  claim result < 0.0 or every home in homes { home.size <= size_on(homes, rack) }

  var here = 0, elsewhere = 0
  for at, home in homes {
    invariant here >= 0 and elsewhere >= 0 and (here == 0 or here == size_on(homes, rack))
    invariant every each in homes[..at] { each.rack == rack or each.size <= elsewhere }

    if home.rack == rack { here = home.size } else { elsewhere = max(elsewhere, home.size) }
  }

  F32(here - elsewhere)
}

pub fn Layout.has_room_for(self, move: Move) -> Bool {
  proved require @can_make(move)

  @level.sizes[move.node] <= @rooms[move.to]
}

// Returns, for each rack, the most that any node could gain by leaving it, for each unit of size.
pub fn Layout.leaving_rates(self) -> List<F64> {
  var rates = List.filled(@rooms.size, -F64.infinity())
  for node, rack in @racks {
    if @level.is_pinned[node] or @level.sizes[node] == 0 { continue }
    rates[rack] = max(rates[rack], @outlooks[node].most_gain / F64(@level.sizes[node]))
  }

  rates
}

// A follower brings no neighbor after it. So if a rack has no room for it, it's no use trying to
// get in unless it gains more than what it pushed out would lose.
pub fn Layout.is_shut_out(self, move: Move, leaving_rates: [F64]) -> Bool {
  proved require @can_make(move)

  rate = leaving_rates.get(move.to) else return false
  move.gain + rate * F64(@level.sizes[move.node]) <= 0.0
    and not @has_room_for(move)
    and @level.is_follower(move.node)
}

// The node's rack would be no further below its floor without it.
pub fn Layout.can_spare(self, node: u32) -> Bool {
  proved require node < @racks.size

  @level.sizes[node] <= max(@surpluses[@racks[node]], 0)
}

// Whatever is over a rack's capacity will have to move too, and so will what's missing below a
// floor, so that much of the budget is held back. One move may serve for both.
pub fn Layout.can_afford(self, move: Move) -> Bool {
  proved require @can_make(move)
  claim if result { move.cost <= max(@unspent, 0) }

  if move.cost > max(@unspent, 0) { return false }
  proof totals_after(self, move)
  @leaves_enough(move.cost, @excess, @excess_growth(move))
    and (@floors.is_empty() or @leaves_enough(move.cost, @shortfall, @shortfall_growth(move)))
}

inline fn Layout.leaves_enough(self, cost: Int, debt: Int, growth: Int) -> Bool {
  cost <= -growth or debt + growth <= @unspent - cost
}

fn Layout.excess_growth(self, move: Move) -> Int {
  proved require @can_make(move)
  claim @excess + result == total_overflow(rooms_after(self, move))
  claim 0 <= @excess + result <= Int.max_value() and @excess <= Int.max_value() and @excess >= 0

  proof totals_after(self, move)
  size = @level.sizes[move.node]
  added = overflow_of(@rooms[move.to] - size) - overflow_of(@rooms[move.to])
  added - min(size, overflow_of(@rooms[@racks[move.node]]))
}

fn Layout.shortfall_growth(self, move: Move) -> Int {
  proved require @can_make(move)
  claim @shortfall + result == total_overflow(surpluses_after(self, move))
  claim 0 <= @shortfall + result <= Int.max_value() and 0 <= @shortfall <= Int.max_value()

  proof shortfall_after(self, move)
  size = @level.sizes[move.node]
  surplus = @surpluses[@racks[move.node]]
  added = overflow_of(surplus - size) - overflow_of(surplus)
  added - min(size, overflow_of(@surpluses[move.to]))
}

// Returns the node's move with the highest score, among those that are allowed. It tries the racks
// of the node's neighbors, the node's homes, and `spare_rack`.
pub fn Layout.best_offer(
  edit self,
  node: u32,
  spare_rack: u32?,
  score: fn(Move) -> F64,
  is_allowed: fn(Layout, Move) -> Bool,
) -> Offer? {
  proved require node < @racks.size and (spare_rack is not some(rack) or rack < @capacities.size)
  claim @follows(old self) and @move_count() == (old self).move_count()
  claim if result is some(offer) {
    offer.move.node == node and @can_make(offer.move) and is_allowed(self, offer.move)
  }

  // No home is overlooked.
  claim if result is none and not @level.is_pinned[node] {
    every home in @level.homes_of(node) {
      home.rack == @racks[node]
        or (@can_make(@move_to(node, home.rack))
          and not is_allowed(self, @move_to(node, home.rack)))
    }
  }

  if @level.is_pinned[node] { return none }
  @measure_pulls(node)
  @list_targets(node, spare_rack)

  from = @racks[node]
  var best: Offer? = none, best_score = 0.0
  for at, to in @targets {
    invariant if best is some(offer) {
      offer.move.node == node and @can_make(offer.move) and is_allowed(self, offer.move)
    } else {
      every tried in @targets[..at] {
        tried == from
          or (@can_make(@move_to(node, tried)) and not is_allowed(self, @move_to(node, tried)))
      }
    }

    move = @move_to(node, to)
    points = score(move)
    if (points > best_score or best is none) and to != from and is_allowed(self, move) {
      (best, best_score) = (Offer { move, score: points }, points)
    }
  }

  best
}

// The node's targets have to be listed first.
pub fn Layout.move_to(self, node: u32, to: u32) -> Move {
  proved require node < @racks.size and to < @capacities.size

  from = @racks[node]
  gain = @pulls.total(to) - @pulls.total(from)
  Move { node, to, gain, cost: @sizes_at_home[from] - @sizes_at_home[to] }
}

// Adds up the node's links to each rack, and tightens its outlook.
fn Layout.measure_pulls(edit self, node: u32) {
  proved require node < @racks.size

  @pulls.clear()
  for link in @level.links.row(node) { @pulls.add(@racks[link.to], link.weight) }

  var strongest = 0.0
  for rack in @pulls.used_keys() {
    if rack != @racks[node] { strongest = max(strongest, @pulls.total(rack)) }
  }

  inside = @pulls.total(@racks[node])
  @outlooks[node].most_gain = F32(strongest - inside)
  @outlooks[node].inside = F32(inside)
}

// The node's pulls have to be measured first.
inline fn Layout.list_targets(edit self, node: u32, spare_rack: u32?) {
  proved require node < @racks.size and (spare_rack is not some(rack) or rack < @capacities.size)
  claim every rack, size in @sizes_at_home { size == size_on(@level.homes_of(node), rack) }
  claim every home in @level.homes_of(node) { @targets.has(home.rack) }

  for at, home in @homes {
    invariant @sizes_at_home.size == @capacities.size
    invariant every each, size in @sizes_at_home {
      size == 0 or any later in at..@homes.size { @homes[later].rack == each }
    }

    @sizes_at_home[home.rack] = 0
  }

  @targets.clear()
  @targets.extend(@pulls.used_keys())
  homes = @level.homes.row(node)
  @homes = homes
  for at, home in homes {
    invariant @sizes_at_home.size == @capacities.size and is_zero_except(@sizes_at_home, homes)
    invariant every rack in @targets { rack < @capacities.size }
    invariant every rack, size in @sizes_at_home { size == size_on(homes[..at], rack) >= 0 }
    invariant every each in homes[..at] { @targets.has(each.rack) }
    invariant every rack, total in @pulls.totals {
      total == 0.0 or any target in @targets { target == rack }
    }

    proof size_on_is_listed(homes[..at], home.rack)
    @sizes_at_home[home.rack] = home.size
    if @pulls.total(home.rack) == 0.0 { @targets.push(home.rack) }
  }

  if spare_rack is some(rack) { @targets.push(rack) }
}

pub fn Layout.make(edit self, move: Move) {
  proved require @can_make(move)
  claim @racks == (old @racks).with_item_at(move.node, move.to)
  claim @move_count() == (old self).move_count() + 1
  claim if move.cost <= max(old @unspent, 0) { @follows(old self) }

  @relocate(move, is_undo: false)
}

pub fn Layout.move_count(self) -> Size { @history.size }

// Returns the total gain and cost of the moves after the first `move_count`.
pub fn Layout.change_since(self, move_count: Size) -> (F64, Int) {
  proved require move_count <= @move_count()

  var gain = 0.0
  for step in @history[move_count..] { gain += step.gain }
  proof moved_is_bounded(@level, @racks)
  (gain, (@history.get(move_count)?.unspent else @unspent) - @unspent)
}

pub fn Layout.roll_back_to(edit self, move_count: Size) {
  claim @move_count() == min(move_count, (old self).move_count())
  claim if (old self).is_solvent() { @is_solvent() }

  while @history.size > move_count {
    decreases @history.size

    step = @history[@history.size - 1]
    proof moved_is_bounded(@level, @racks)
    undo = Move { node: step.node, to: step.from, gain: -step.gain, cost: @unspent - step.unspent }
    proof moved_after(@level, @racks, step.node, step.from)
    @relocate(undo, is_undo: true)
  }
}

// The moves so far can no longer be rolled back.
pub fn Layout.forget_moves(edit self) {
  claim @is_solvent() == (@unspent >= 0)

  @history.clear()
}

fn Layout.relocate(edit self, move: Move, is_undo: Bool) {
  proved require @can_make(move)
  proved require not is_undo
    or (@history.last() is some(step) and step.node == move.node and step.from == move.to)
  claim @racks == (old @racks).with_item_at(move.node, move.to)
    and @unspent == old @unspent - move.cost
  claim if is_undo {
    identical(@history, (old @history)[..old @history.size - 1])
  } else {
    @history.size == old @history.size + 1
      and identical(@history[..@history.size - 1], old @history)
      and @history[@history.size - 1].unspent == old @unspent
  }

  proof totals_after(self, move)
  proof shortfall_after(self, move)
  from = @racks[move.node]
  (more_excess, more_shortfall) = (@excess_growth(move), @shortfall_growth(move))
  @excess += more_excess
  @shortfall += more_shortfall
  if is_undo {
    _ = @history.pop()
  } else {
    @history.push(Step { node: move.node, from, gain: move.gain, unspent: @unspent })
  }

  @rooms[from] += @level.sizes[move.node]
  @rooms[move.to] -= @level.sizes[move.node]
  @surpluses[from] -= @level.sizes[move.node]
  @surpluses[move.to] += @level.sizes[move.node]
  @unspent -= move.cost
  @racks[move.node] = move.to
  update_outlooks(edit @outlooks, @level, @racks, move.node, from)
}

fn update_outlooks(edit outlooks: List<Outlook>, level: Level, racks: [u32], node: u32, from: u32) {
  proved require node < racks.size and racks.size == level.links.count() == level.homes.count()
  proved require every link in level.links.entries { link.to < racks.size }
  proved require is_in_rack_order(level.homes_of(node))
    and every home in level.homes_of(node) { home.size >= 0 }
  proved require shows_refunds(outlooks, level, racks.with_item_at(node, from))
  claim shows_refunds(outlooks, level, racks)

  to = racks[node]
  outlooks[node] = rough_outlook(level, racks, node)
  for link in level.links.row(node) {
    // A neighbor that's left behind can gain twice the link's weight more than it could, one that's
    // joined can gain that weight less, and any other can gain that weight more.
    left = Int(racks[link.to] == from)
    joined = Int(racks[link.to] == to)
    edit outlook = outlooks[link.to]
    outlook.most_gain += link.weight * F32(1 + left - 2 * joined)
    outlook.inside += link.weight * F32(joined - left)
  }
}
