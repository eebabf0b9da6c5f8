// Moves single items for as long as that lessens the excess or the shortfall, and can send back
// those that needn't have moved. It pays no heed to traffic, so it's for what the rest of the
// search has missed. But it misses nothing.

part proofs/finisher

import /core/recount { excess_on, load, load_after, loads_are_bounded, moved_size }
import /core/recount { shortfall_on }
import /core/rules { Bounds, Rules }
import ./vacancies { Departure, Vacancies, Vacancy }

pub type Goal = less_excess | best_balance

pub fn finish(rules: Rules, take racks: List<u32>, goal: Goal) -> List<u32> {
  spec given = old racks

  proved require rules.are_well_formed() and rules.allow(racks)
  claim rules.allow(result) and (result == given or rules.is_more_balanced(result, given))
  claim if goal == :best_balance { rules.leave_no_helpful_move(result) }

  var finisher = Finisher.new(rules, racks)
  finisher.pursue(:less_excess)  // Excess has first claim on the room and the budget.
  if goal == :best_balance { finisher.pursue(:best_balance) }
  finisher.racks
}

// Finishes the relief, and sends home every item that it can do without, whatever the traffic.
pub fn strip(rules: Rules, take racks: List<u32>) -> List<u32> {
  spec given = old racks

  proved require rules.are_well_formed() and rules.allow(racks)
  claim rules.is_bare_relief(result) and not rules.is_more_balanced(given, result)

  var finisher = Finisher.new(rules, finish(rules, racks, :best_balance))
  loop {
    invariant identical(finisher.rules, rules) and rules.leave_no_helpful_move(finisher.racks)
    decreases (
      rules.excess_of(finisher.racks),
      rules.shortfall_of(finisher.racks),
      count_away(rules.start, finisher.racks),
    )

    prove rules.excess_of(finisher.racks) >= 0 and rules.shortfall_of(finisher.racks) >= 0
    if not finisher.send_back_needless() { return finisher.racks }

    // That may have freed the room or the budget for more relief.
    finisher.pursue(:less_excess)
    finisher.pursue(:best_balance)
  }
}

pub fn has_helpful_move(rules: Rules, racks: [u32]) -> Bool {
  proved require rules.are_well_formed() and rules.allow(racks)
  claim result == not rules.leave_no_helpful_move(racks)

  finisher = Finisher.new(rules, racks)
  for item in 0..racks.size {
    if finisher.destination(item) is not none { return true }
  }

  false
}

// Whether a move lessens the excess depends on a rack's room and space, which differ by a fixed
// amount. So if the racks are in order of that amount, a search seldom takes a wrong branch. The
// same goes for shortfall, with need and room.
type Finisher {
  rules: Rules,
  bounds: List<Bounds>,
  racks: List<u32>,
  loads: List<Int>,
  unspent: Int,
  for_excess: Vacancies,
  for_shortfall: Vacancies,
}
  claim @rules.are_well_formed() and @rules.allow(@racks)
  claim @bounds.size == @loads.size == @rules.limits.capacities.size
  claim every rack, bounds in @bounds {
    @rules.are_bounds(bounds, rack) and is_within(bounds, @loads[rack])
  }
  claim every rack, held in @loads { held == load(@rules.sizes, @racks, rack) }
  claim @unspent == @rules.limits.move_budget - moved_size(@rules.sizes, @rules.start, @racks)
  claim lists(@for_excess, @bounds, @loads) and lists(@for_shortfall, @bounds, @loads)

fn Finisher.new(rules: Rules, take racks: List<u32>) -> Finisher {
  proved require rules.are_well_formed() and rules.allow(racks)
  claim identical(result.rules, rules) and result.racks == old racks

  bounds = rules.bounds()
  loads = recount.count_loads(rules.sizes, racks, bounds.size)
  proof allowed_is_within(rules, bounds, racks)
  vacant = List.filled_by(bounds.size, rack => vacancy(bounds[rack], loads[rack]))
  gaps = bounds.map(each => (each.most - each.capacity, each.capacity - each.floor))
  Finisher {
    rules,
    unspent: rules.limits.move_budget - recount.count_moved(rules.sizes, rules.start, racks),
    for_excess: Vacancies.new(vacant, gaps),
    for_shortfall: Vacancies.new(vacant, gaps.map(gap => (gap.1, gap.0))),
    bounds,
    racks,
    loads,
  }
}

fn Finisher.pursue(edit self, goal: Goal) {
  claim identical(@rules, old @rules)
  claim @racks == old @racks or @rules.is_more_balanced(@racks, old @racks)
  claim if goal == :best_balance { @rules.leave_no_helpful_move(@racks) }

  loop {
    invariant @racks == old @racks or @rules.is_more_balanced(@racks, old @racks)
    decreases (@rules.excess_of(@racks), @rules.shortfall_of(@racks))

    if not @sweep(goal) { return }
  }
}

// Gives each item a chance to move, and returns whether any did.
fn Finisher.sweep(edit self, goal: Goal) -> Bool {
  claim identical(@rules, old @rules)
  claim if result { @rules.is_more_balanced(@racks, old @racks) } else { @racks == old @racks }
  claim if goal == :best_balance and not result { @rules.leave_no_helpful_move(@racks) }

  var has_moved = false
  for item in 0..@racks.size {
    // Every move is a gain, which is why the sweeps come to an end.
    invariant if has_moved {
      @rules.is_more_balanced(@racks, old @racks)
    } else {
      @racks == old @racks
    }

    invariant if goal == :best_balance and not has_moved {
      every tried in 0..item {
        every rack: u32 { not @rules.is_helpful_move(@racks, tried, rack) }
      }
    }

    from = @racks[item]
    if goal == :less_excess and @loads[from] <= @bounds[from].capacity { continue }
    @move(item, @destination(item) else continue)
    has_moved = true
  }

  has_moved
}

// Gives each item a chance to go back, and returns whether any did.
fn Finisher.send_back_needless(edit self) -> Bool {
  claim identical(@rules, old @rules) and not @rules.is_more_balanced(old @racks, @racks)
  claim if result {
    count_away(@rules.start, @racks) < count_away(@rules.start, old @racks)
  } else {
    @racks == old @racks
      and every item in 0..@racks.size { not @rules.is_needless_move(@racks, item) }
  }

  var has_moved = false
  for item in 0..@racks.size {
    invariant if has_moved {
      count_away(@rules.start, @racks) < count_away(@rules.start, old @racks)
    } else {
      @racks == old @racks and every tried in 0..item { not @rules.is_needless_move(@racks, tried) }
    }

    if not @can_go_back(item) { continue }
    proof one_fewer_is_away(@rules.start, @racks, item)
    @move(item, @rules.start[item])
    has_moved = true
  }

  has_moved
}

fn Finisher.can_go_back(self, item: Size) -> Bool {
  proved require item < @racks.size
  claim result == @rules.is_needless_move(@racks, item)

  (home, from) = (@rules.start[item], @racks[item])
  if from == home { return false }
  proof totals_after(self, item, home)
  proof imbalance_after(@rules, @racks, @racks.with_item_at(item, home), from, home)
  leaving = departure(@bounds[from], @loads[from], @rules.sizes[item])
  @may_leave(item) and not leaving.harms_at(vacancy(@bounds[home], @loads[home]))
}

fn Finisher.destination(self, item: Size) -> u32? {
  proved require item < @racks.size
  claim if result is some(rack) {
    @rules.is_helpful_move(@racks, item, rack)
  } else {
    every rack: u32 { not @rules.is_helpful_move(@racks, item, rack) }
  }

  prove every rack: u32 {
    @rules.is_helpful_move(@racks, item, rack) == @looks_helpful(item, rack)
  } by {
    two_racks_decide(self, item, rack)
  }

  if not @may_leave(item) { return none }
  from = @racks[item]
  leaving = departure(@bounds[from], @loads[from], @rules.sizes[item])
  if leaving.relief > 0 { @for_excess.find(leaving) } else { @for_shortfall.find(leaving) }
}

// An item that has moved already can move again for nothing.
fn Finisher.may_leave(self, item: Int) -> Bool {
  proved require 0 <= item < @racks.size

  (size, from) = (@rules.sizes[item], @racks[item])
  @rules.limits.pinned[item] == 0
    and (size <= @unspent or from != @rules.start[item])
    and size <= @loads[from] - @bounds[from].least
}

fn Finisher.move(edit self, item: Size, to: u32) {
  proved require item < @racks.size and to != @racks[item]
  proved require @rules.allow(@racks.with_item_at(item, to))
  claim identical(@rules, old @rules) and @racks == (old @racks).with_item_at(item, to)

  proof totals_after(self, item, to)
  (size, home, from) = (@rules.sizes[item], @rules.start[item], @racks[item])
  if from == home { @unspent -= size } else if to == home { @unspent += size }
  @racks[item] = to
  @loads[from] -= size
  @loads[to] += size

  (left, joined) = (vacancy(@bounds[from], @loads[from]), vacancy(@bounds[to], @loads[to]))
  @for_excess.set(from, left)
  @for_excess.set(to, joined)
  @for_shortfall.set(from, left)
  @for_shortfall.set(to, joined)
}

fn vacancy(bounds: Bounds, held: Int) -> Vacancy {
  proved require is_within(bounds, held)

  Vacancy {
    need: max(bounds.floor - held, 0),
    room: max(bounds.capacity - held, 0),
    space: bounds.most - held,
  }
}

fn departure(bounds: Bounds, held: Int, size: Int) -> Departure {
  proved require is_within(bounds, held) and size >= 0

  Departure {
    size,
    relief: min(size, max(held - bounds.capacity, 0)),
    loss: max(size - max(held - bounds.floor, 0), 0),
  }
}
