// What the planner passes in, and the check that it's well formed.

// Items are numbered from 0. The links of item i are the entries of `neighbors` and `weights` from
// offsets[i] up to offsets[i + 1]. Each is traffic in one direction, so a link needn't be listed at
// its other end too.
pub data Graph { offsets: [Int], neighbors: [u32], weights: [Int], sizes: [Int] }

pub data Limits {
  // The most that each rack may hold, in the unit of the items' sizes.
  capacities: [Int],
  // A byte for each item. Unless it's 0, the item stays where it is.
  pinned: [u8],
  // The most that the sizes of the moved items may add up to.
  move_budget: Int,
}

// What's wrong with the input. A number is a position in the array that's at fault.
pub type Flaw =
  | offsets_length
  | weights_length
  | pinned_length
  | placement_length
  | too_many_items
  | too_many_racks
  | bad_offset(Int)
  | unknown_neighbor(Int)
  | unknown_rack(Int)
  | bad_weight(Int)
  | bad_size(Int)
  | negative_capacity(Int)
  | negative_budget
  | floors_length
  | negative_floor(Int)
  | floor_over_capacity(Int)
  | floors_too_large(Int)
  | negative_least_gain

pub Flaw is Shown {
  fn text(self) -> Text {
    match self {
      :offsets_length => "offsets must have one entry more than sizes"
      :weights_length => "weights must be as long as neighbors"
      :pinned_length => "pinned must be as long as sizes"
      :placement_length => "placement must be as long as sizes"
      :too_many_items => "there are more than {max_count} items"
      :too_many_racks => "there are more than {max_count} racks"
      :bad_offset(at) => "offsets[{at}] breaks the rise from 0 to the length of neighbors"
      :unknown_neighbor(at) => "neighbors[{at}] isn't an item"
      :unknown_rack(at) => "placement[{at}] isn't a rack"
      :bad_weight(at) => "weights[{at}] is negative, or takes the total past 2^63 - 1"
      :bad_size(at) => "sizes[{at}] is negative, or takes the total past 2^63 - 1"
      :negative_capacity(at) => "capacities[{at}] is negative"
      :negative_budget => "move_budget is negative"
      :floors_length => "floors must be empty, or as long as capacities"
      :negative_floor(at) => "floors[{at}] is negative"
      :floor_over_capacity(at) => "floors[{at}] is more than its rack's capacity"
      :floors_too_large(at) => "floors[{at}] takes the total past 2^63 - 1"
      :negative_least_gain => "least_gain is negative"
    }
  }
}

// Items and racks are numbered and counted in 32 bits.
const max_count = 0xffff_ffff

// Every link and every item can be looked up, and no total overflows.
pub spec fn is_graph(graph: Graph) -> Bool {
  graph.sizes.size < 1 << 32
    and graph.offsets.size == graph.sizes.size + 1
    and graph.weights.size == graph.neighbors.size
    and rises_to(graph.offsets, graph.neighbors.size)
    and (every neighbor in graph.neighbors { neighbor < graph.sizes.size })
    and can_be_totaled(graph.weights)
    and can_be_totaled(graph.sizes)
}

pub spec fn is_placement(placement: [u32], item_count: Int, rack_count: Int) -> Bool {
  placement.size == item_count and every rack in placement { rack < rack_count }
}

spec fn rises_to(offsets: [Int], end: Int) -> Bool {
  offsets.size > 0
    and offsets[0] == 0
    and offsets[offsets.size - 1] == end
    and (every offset in offsets { 0 <= offset <= end })
    and (every at in 1..offsets.size { offsets[at - 1] <= offsets[at] })
}

pub spec fn can_be_totaled(amounts: [Int]) -> Bool {
  (every amount in amounts { amount >= 0 }) and amounts.sum() < 1 << 63
}

pub spec fn is_well_formed(graph: Graph, limits: Limits, placement: [u32]) -> Bool {
  is_graph(graph)
    and is_placement(placement, graph.sizes.size, limits.capacities.size)
    and limits.pinned.size == graph.sizes.size
    and are_limits(limits.capacities, limits.move_budget)
}

pub spec fn are_limits(capacities: [Int], move_budget: Int) -> Bool {
  capacities.size < 1 << 32
    and (every capacity in capacities { capacity >= 0 })
    and move_budget >= 0
}

// A floor is the least load that's wanted on a rack. If there are none, they're all 0.
pub spec fn are_floors(floors: [Int], capacities: [Int]) -> Bool {
  (floors.size == 0 or floors.size == capacities.size)
    and (every rack, floor in floors { floor <= capacities[rack] })
    and can_be_totaled(floors)
}

pub spec fn floor_of(floors: [Int], rack: Int) -> Int { floors.get(rack) else 0 }

pub fn floor_for_each(floors: [Int], rack_count: Size) -> List<Int> {
  proved require floors.size == 0 or floors.size == rack_count
  claim result.size == rack_count
    and every rack, floor in result { floor == floor_of(floors, rack) }

  if floors.is_empty() { List.filled(rack_count, 0) } else { copy floors }
}

pub fn find_flaw(graph: Graph, limits: Limits, placement: [u32]) -> Flaw? {
  claim (result is none) == is_well_formed(graph, limits, placement)

  item_count = graph.sizes.size
  rack_count = limits.capacities.size
  if graph.offsets.size != item_count + 1 { return :offsets_length }
  if graph.weights.size != graph.neighbors.size { return :weights_length }
  if limits.pinned.size != item_count { return :pinned_length }
  if placement.size != item_count { return :placement_length }
  if item_count > max_count { return :too_many_items }
  if rack_count > max_count { return :too_many_racks }

  if find_bad_offset(graph.offsets, graph.neighbors.size) is some(at) { return :bad_offset(at) }
  if graph.neighbors.find_where(item => item >= item_count) is some(at) {
    return :unknown_neighbor(at)
  }

  if placement.find_where(rack => rack >= rack_count) is some(at) { return :unknown_rack(at) }
  if find_bad_amount(graph.weights) is some(at) { return :bad_weight(at) }
  if find_bad_amount(graph.sizes) is some(at) { return :bad_size(at) }
  if limits.capacities.find_where(room => room < 0) is some(at) { return :negative_capacity(at) }
  if limits.move_budget < 0 { :negative_budget } else { none }
}

pub fn find_flaw_in_floors(floors: [Int], capacities: [Int]) -> Flaw? {
  claim (result is none) == are_floors(floors, capacities)

  if floors.size != 0 and floors.size != capacities.size { return :floors_length }
  for rack, floor in floors {
    if floor < 0 { return :negative_floor(rack) }
    if floor > capacities[rack] { return :floor_over_capacity(rack) }
  }

  if find_bad_amount(floors) is some(at) { :floors_too_large(at) } else { none }
}

fn find_bad_offset(offsets: [Int], end: Int) -> Int? {
  require offsets.size > 0
  claim (result is none) == rises_to(offsets, end)

  if offsets[0] != 0 { return 0 }
  for at in 1..offsets.size {
    if not offsets[at - 1] <= offsets[at] <= end { return at }
  }

  if offsets[offsets.size - 1] == end { none } else { offsets.size - 1 }
}

// Once the total is known to fit, no sum of some of the amounts can overflow.
fn find_bad_amount(amounts: [Int]) -> Int? {
  claim (result is none) == can_be_totaled(amounts)

  var total = 0
  for at, amount in amounts {
    if amount < 0 { return at }
    total = total.checked_add(amount) else return at
  }

  none
}
