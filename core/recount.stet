// Measures a placement exactly, from the planner's own arrays. The spec functions define the terms
// that the library's claims use, and each count is proved to equal its definition.

import ./input { Graph, can_be_totaled, is_graph, is_placement }

// The total weight of the links whose two ends are on different racks.
pub spec fn crossing_weight(graph: Graph, placement: [u32]) -> Int {
  range_list(0, placement.size).sum(item => crossing_from(graph, placement, item))
}

spec fn crossing_from(graph: Graph, placement: [u32], item: Int) -> Int {
  links = range_list(graph.offsets.get(item) else 0, graph.offsets.get(item + 1) else 0)
  links.sum(link => weight_if_crossing(graph, placement, item, link))
}

spec fn weight_if_crossing(graph: Graph, placement: [u32], item: Int, link: Int) -> Int {
  neighbor = graph.neighbors.get(link) else return 0
  if placement.get(neighbor) == placement.get(item) { 0 } else { graph.weights.get(link) else 0 }
}

// How much less weight crosses after than before. It's negative if more does.
pub spec fn gain(graph: Graph, before: [u32], after: [u32]) -> Int {
  crossing_weight(graph, before) - crossing_weight(graph, after)
}

// The total size of the items on a rack.
pub spec fn load(sizes: [Int], placement: [u32], rack: Int) -> Int {
  range_list(0, sizes.size).sum(item => size_if_on(sizes, placement, rack, item))
}

pub spec fn size_if_on(sizes: [Int], placement: [u32], rack: Int, item: Int) -> Int {
  if placement.get(item) is some(its_rack) and its_rack == rack {
    sizes.get(item) else 0
  } else {
    0
  }
}

pub spec fn fits(sizes: [Int], capacities: [Int], placement: [u32]) -> Bool {
  every rack in 0..capacities.size { load(sizes, placement, rack) <= capacities[rack] }
}

// The total load above the racks' capacities.
pub spec fn excess(sizes: [Int], capacities: [Int], placement: [u32]) -> Int {
  range_list(0, capacities.size).sum(rack => excess_on(sizes, capacities, placement, rack))
}

pub spec fn excess_on(sizes: [Int], capacities: [Int], placement: [u32], rack: Int) -> Int {
  max(load(sizes, placement, rack) - (capacities.get(rack) else 0), 0)
}

// The total load that's missing below the racks' floors.
pub spec fn shortfall(sizes: [Int], floors: [Int], placement: [u32]) -> Int {
  range_list(0, floors.size).sum(rack => shortfall_on(sizes, floors, placement, rack))
}

pub spec fn shortfall_on(sizes: [Int], floors: [Int], placement: [u32], rack: Int) -> Int {
  max((floors.get(rack) else 0) - load(sizes, placement, rack), 0)
}

// The total size of the items that are on different racks in two placements.
pub spec fn moved_size(sizes: [Int], before: [u32], after: [u32]) -> Int {
  range_list(0, sizes.size).sum(item => size_if_moved(sizes, before, after, item))
}

pub spec fn size_if_moved(sizes: [Int], before: [u32], after: [u32], item: Int) -> Int {
  if before.get(item) == after.get(item) { 0 } else { sizes.get(item) else 0 }
}

pub fn count_crossing(graph: Graph, placement: [u32]) -> Int {
  proved require is_graph(graph) and placement.size == graph.sizes.size
  claim result == crossing_weight(graph, placement) and result >= 0

  var total = 0
  for item in 0..placement.size {
    invariant 0 <= total <= graph.weights[..graph.offsets[item]].sum()

    total += count_crossing_from(graph, placement, item)
  }

  total
}

fn count_crossing_from(graph: Graph, placement: [u32], item: Size) -> Int {
  proved require is_graph(graph) and item < placement.size == graph.sizes.size
  claim result == crossing_from(graph, placement, item)
  claim 0 <= result <= graph.weights[graph.offsets[item]..graph.offsets[item + 1]].sum()

  rack = placement[item]
  var total = 0
  for link in graph.offsets[item]..graph.offsets[item + 1] {
    invariant 0 <= total <= graph.weights[graph.offsets[item]..link].sum()

    weight = graph.weights[link]
    total += if placement[graph.neighbors[link]] == rack { 0 } else { weight }
  }

  total
}

pub fn count_loads(sizes: [Int], placement: [u32], rack_count: Size) -> List<Int> {
  proved require can_be_totaled(sizes) and is_placement(placement, sizes.size, rack_count)
  claim result.size == rack_count
  claim every rack in 0..rack_count { result[rack] == load(sizes, placement, rack) }

  var loads = List.filled(rack_count, 0)
  for item, size in sizes {
    invariant every load in loads { 0 <= load <= sizes[..item].sum() }
    invariant every rack in 0..rack_count {
      loads[rack] == range_list(0, item).sum(each => size_if_on(sizes, placement, rack, each))
    }

    loads[placement[item]] += size
  }

  loads
}

pub fn find_overfull_rack(sizes: [Int], capacities: [Int], placement: [u32]) -> Size? {
  proved require can_be_totaled(sizes) and is_placement(placement, sizes.size, capacities.size)
  claim (result is none) == fits(sizes, capacities, placement)
  claim if result is some(rack) {
    rack < capacities.size and load(sizes, placement, rack) > capacities[rack]
  }

  loads = count_loads(sizes, placement, capacities.size)
  for rack, capacity in capacities {
    if loads[rack] > capacity { return rack }
  }

  none
}

pub fn count_excess(sizes: [Int], capacities: [Int], placement: [u32]) -> Int {
  proved require can_be_totaled(sizes) and is_placement(placement, sizes.size, capacities.size)
  proved require every capacity in capacities { capacity >= 0 }
  claim result == excess(sizes, capacities, placement) and result >= 0

  proof loads_are_bounded(sizes, placement, capacities.size)
  loads = count_loads(sizes, placement, capacities.size)
  var total = 0
  for rack, capacity in capacities {
    invariant total
      == range_list(0, rack).sum(each => excess_on(sizes, capacities, placement, each))
    invariant 0 <= total <= range_list(0, rack).sum(each => load(sizes, placement, each))

    total += max(loads[rack] - capacity, 0)
  }

  total
}

pub fn count_shortfall(sizes: [Int], floors: [Int], placement: [u32]) -> Int {
  proved require can_be_totaled(sizes) and can_be_totaled(floors)
  proved require floors.size == 0 or is_placement(placement, sizes.size, floors.size)
  claim result == shortfall(sizes, floors, placement) and result >= 0

  if floors.is_empty() { return 0 }
  loads = count_loads(sizes, placement, floors.size)
  var total = 0
  for rack, floor in floors {
    invariant total == range_list(0, rack).sum(each => shortfall_on(sizes, floors, placement, each))
    invariant 0 <= total <= floors[..rack].sum()

    total += max(floor - loads[rack], 0)
  }

  total
}

pub fn count_moved(sizes: [Int], before: [u32], after: [u32]) -> Int {
  proved require can_be_totaled(sizes) and before.size == after.size == sizes.size
  claim result == moved_size(sizes, before, after)

  var total = 0
  for item, size in sizes {
    invariant 0 <= total <= sizes[..item].sum()

    if before[item] != after[item] { total += size }
  }

  total
}

pub fn count_total(amounts: [Int]) -> Int {
  proved require can_be_totaled(amounts)
  claim result == amounts.sum()

  var total = 0
  for amount in amounts { total += amount }
  total
}

// No item counts toward the loads of two racks.
pub proof fn loads_are_bounded(sizes: [Int], placement: [u32], rack_count: Int) {
  require can_be_totaled(sizes), placement.size == sizes.size, rack_count >= 0
  claim every rack in 0..rack_count { 0 <= load(sizes, placement, rack) <= sizes.sum() }
  claim range_list(0, rack_count).sum(rack => load(sizes, placement, rack)) <= sizes.sum()

  racks = range_list(0, rack_count)
  sum_by_rows_or_columns(
    racks,
    range_list(0, sizes.size),
    (rack, item) => size_if_on(sizes, placement, rack, item),
    rack => load(sizes, placement, rack),
    item => racks.sum(rack => size_if_on(sizes, placement, rack, item)),
  )
  prove every item in 0..sizes.size {
    racks.sum(rack => size_if_on(sizes, placement, rack, item)) <= sizes[item]
  }
}

pub proof fn load_after(sizes: [Int], racks: [u32], item: Int, to: u32, rack: Int) {
  require 0 <= item < racks.size == sizes.size
  claim load(sizes, racks.with_item_at(item, to), rack)
    == load(sizes, racks, rack)
      - (if racks[item] == rack { sizes[item] } else { 0 })
      + (if to == rack { sizes[item] } else { 0 })

  after = racks.with_item_at(item, to)
  sum_differs_at(
    range_list(0, sizes.size),
    item,
    each => size_if_on(sizes, racks, rack, each),
    each => size_if_on(sizes, after, rack, each),
  )
}
