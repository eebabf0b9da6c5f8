// Shows that the loads of two racks are enough to tell whether a move helps the whole placement.

part of finisher

spec fn is_within(bounds: Bounds, held: Int) -> Bool {
  0 <= bounds.least <= held <= bounds.most
    and bounds.least <= bounds.floor <= bounds.capacity <= bounds.most
}

spec fn lists(tree: Vacancies, bounds: [Bounds], loads: [Int]) -> Bool {
  tree.rack_count() == bounds.size == loads.size and every rack, held in loads {
    is_within(bounds[rack], held) and tree.at(rack) == vacancy(bounds[rack], held)
  }
}

spec fn Finisher.looks_helpful(self, item: Int, to: u32) -> Bool {
  if not 0 <= item < @racks.size or to >= @loads.size { return false }
  from = @racks[item]
  leaving = departure(@bounds[from], @loads[from], @rules.sizes[item])
  @may_leave(item) and leaving.helps_at(vacancy(@bounds[to], @loads[to]))
}

proof fn allowed_is_within(rules: Rules, bounds: [Bounds], racks: [u32]) {
  require rules.are_well_formed(), racks.size == rules.sizes.size
  require bounds.size == rules.limits.capacities.size
  require every rack, each in bounds { rules.are_bounds(each, rack) }
  claim rules.spare_every_rack(racks)
    == every rack, each in bounds { is_within(each, load(rules.sizes, racks, rack)) }
}

proof fn totals_after(finisher: Finisher, item: Int, to: u32) {
  spec rules = finisher.rules

  require 0 <= item < finisher.racks.size

  spec after = finisher.racks.with_item_at(item, to)
  spec size = rules.sizes[item]
  spec from = finisher.racks[item]

  claim every rack, held in finisher.loads {
    load(rules.sizes, after, rack)
      == held - (if rack == from { size } else { 0 }) + (if rack == to { size } else { 0 })
  } by {
    load_after(rules.sizes, finisher.racks, item, to, rack)
  }

  claim moved_size(rules.sizes, rules.start, after)
    == moved_size(rules.sizes, rules.start, finisher.racks)
      + (if from == rules.start[item] { size } else { 0 })
      - (if to == rules.start[item] { size } else { 0 })
  claim moved_size(rules.sizes, rules.start, after) >= 0
  claim rules.spare_every_rack(after)
    == every rack, each in finisher.bounds { is_within(each, load(rules.sizes, after, rack)) }
}

proof fn imbalance_after(rules: Rules, before: [u32], after: [u32], a: Int, b: Int) {
  spec sizes = rules.sizes
  spec capacities = rules.limits.capacities

  require rules.are_well_formed(), 0 <= a < capacities.size, 0 <= b < capacities.size, a != b
  require every rack in 0..capacities.size {
    rack == a or rack == b or load(sizes, before, rack) == load(sizes, after, rack)
  }

  claim rules.excess_of(after) - rules.excess_of(before)
    == excess_on(sizes, capacities, after, a)
      - excess_on(sizes, capacities, before, a)
      + excess_on(sizes, capacities, after, b)
      - excess_on(sizes, capacities, before, b)
  claim rules.shortfall_of(after) - rules.shortfall_of(before)
    == shortfall_on(sizes, rules.floors, after, a)
      - shortfall_on(sizes, rules.floors, before, a)
      + shortfall_on(sizes, rules.floors, after, b)
      - shortfall_on(sizes, rules.floors, before, b)

  sums_differ_at_two(
    capacities.size,
    a,
    b,
    rack => excess_on(sizes, capacities, before, rack),
    rack => excess_on(sizes, capacities, after, rack),
  )

  if rules.floors.size > 0 {
    sums_differ_at_two(
      capacities.size,
      a,
      b,
      rack => shortfall_on(sizes, rules.floors, before, rack),
      rack => shortfall_on(sizes, rules.floors, after, rack),
    )
  }
}

proof fn sums_differ_at_two(count: Int, a: Int, b: Int, f: fn(Int) -> Int, g: fn(Int) -> Int) {
  require 0 <= a < count, 0 <= b < count, a != b
  require every at in 0..count { at == a or at == b or f(at) == g(at) }
  claim range_list(0, count).sum(f) - f(a) - f(b) == range_list(0, count).sum(g) - g(a) - g(b)

  sum_differs_at(range_list(0, count), a, f, at => if at == a { g(at) } else { f(at) })
  sum_differs_at(range_list(0, count), b, at => if at == a { g(at) } else { f(at) }, g)
}

proof fn two_racks_decide(finisher: Finisher, item: Int, to: u32) {
  require 0 <= item < finisher.racks.size
  claim finisher.rules.is_helpful_move(finisher.racks, item, to) == finisher.looks_helpful(item, to)

  from = finisher.racks[item]
  after = finisher.racks.with_item_at(item, to)
  if to == from {
    prove after == finisher.racks
  } else if to < finisher.loads.size {
    totals_after(finisher, item, to)
    imbalance_after(finisher.rules, finisher.racks, after, from, to)

    // The finisher needn't test for a retired rack, since no move to one is ever helpful.
    prove finisher.rules.allow(after)
      == (finisher.may_leave(item)
        and finisher.loads[to] + finisher.rules.sizes[item] <= finisher.bounds[to].most
        and (finisher.bounds[to].capacity > 0
          or to == finisher.rules.start[item]
          or finisher.rules.sizes[item] == 0))
  }
}

spec fn count_away(start: [u32], racks: [u32]) -> Int {
  claim result >= 0

  range_list(0, start.size).sum(item => Int(start.get(item) != racks.get(item)))
}

proof fn one_fewer_is_away(start: [u32], racks: [u32], item: Int) {
  require 0 <= item < start.size == racks.size, racks[item] != start[item]
  claim count_away(start, racks.with_item_at(item, start[item])) == count_away(start, racks) - 1

  after = racks.with_item_at(item, start[item])
  sum_differs_at(
    range_list(0, start.size),
    item,
    each => Int(start.get(each) != racks.get(each)),
    each => Int(start.get(each) != after.get(each)),
  )
}
