// A job that owns its arrays, and a plain model of the spec's terms for it.

import /core/input { Graph, Limits }
import /core/rules { Rules }
import /search/constraints { Constraints }
import /search/level { Level }

// An item, its neighbor, and the weight of the link.
pub type Edge = (Int, Int, Int)

pub data Job {
  offsets: List<Int>,
  neighbors: List<u32>,
  weights: List<Int>,
  sizes: List<Int>,
  capacities: List<Int>,
  pinned: List<u8>,
  move_budget: Int,
  placement: List<u32>,
  floors: List<Int> = [],
}

// Every item has size 1, and all of them may move.
pub fn Job.new(edges: [Edge], placement: [u32], capacities: [Int]) -> Job {
  sorted = edges.sorted_by(edge => edge.0)
  Job {
    offsets: List.filled_by(
      placement.size + 1,
      item => sorted.partition_point(edge => edge.0 < item),
    ),
    neighbors: sorted.map(edge => u32(edge.1)),
    weights: sorted.map(edge => edge.2),
    sizes: List.filled(placement.size, 1),
    capacities,
    pinned: List.filled(placement.size, u8(0)),
    move_budget: Int.max_value(),
    placement,
  }
}

// Adds an item that's free to move. Each of its links is a neighbor and a weight.
pub fn Job.add_item(edit self, size: Int, rack: u32, links: [(Int, Int)]) {
  for (neighbor, weight) in links {
    @neighbors.push(u32(neighbor))
    @weights.push(weight)
  }

  @offsets.push(@neighbors.size)
  @sizes.push(size)
  @pinned.push(0)
  @placement.push(rack)
}

pub fn Job.graph(self) -> Graph {
  Graph { offsets: @offsets, neighbors: @neighbors, weights: @weights, sizes: @sizes }
}

pub fn Job.limits(self) -> Limits {
  Limits { capacities: @capacities, pinned: @pinned, move_budget: @move_budget }
}

pub fn Job.rules(self) -> Rules {
  Rules { sizes: @sizes, limits: @limits(), floors: @floors, start: @placement }
}

pub fn Job.constraints(self) -> Constraints { Constraints.all_open(@limits(), @floors) }

pub fn Job.finest(self) -> Level { level.finest(@graph(), @limits(), @placement) }

// The rest is the model. It calls nothing of the library's, so that one slip can't be in both.

pub fn Job.crossing(self, placement: [u32]) -> Int {
  var total = 0, item = 0
  for link, neighbor in @neighbors {
    while @offsets[item + 1] <= link { item += 1 }
    if placement[item] != placement[neighbor] { total += @weights[link] }
  }

  total
}

pub fn Job.rooms(self, placement: [u32]) -> List<Int> {
  var rooms = @capacities
  for item, rack in placement { rooms[rack] -= @sizes[item] }
  rooms
}

pub fn Job.fits(self, placement: [u32]) -> Bool { @rooms(placement).all(room => room >= 0) }

pub fn Job.moved(self, placement: [u32]) -> Int {
  List.filled_by(@sizes.size, item => @sizes[item] * Int(placement[item] != @placement[item])).sum()
}

pub fn Job.loads(self, placement: [u32]) -> List<Int> {
  var loads = List.filled(@capacities.size, 0)
  for item, rack in placement { loads[rack] += @sizes[item] }
  loads
}

// Returns the excess and the shortfall.
pub fn Job.imbalance(self, placement: [u32]) -> (Int, Int) {
  var excess = 0, shortfall = 0
  for rack, load in @loads(placement) {
    if load > @capacities[rack] { excess += load - @capacities[rack] }
    if @floors.get(rack) is some(floor) and load < floor { shortfall += floor - load }
  }

  (excess, shortfall)
}

// Returns the excess, the shortfall and the crossing weight. Less is better.
pub fn Job.standing(self, placement: [u32]) -> (Int, Int, Int) {
  (excess, shortfall) = @imbalance(placement)
  (excess, shortfall, @crossing(placement))
}

pub fn Job.keeps_pins_and_budget(self, placement: [u32]) -> Bool {
  for item, pin in @pinned {
    if pin != 0 and placement[item] != @placement[item] { return false }
  }

  @moved(placement) <= @move_budget
}

// Whether rebalancing may end with this placement.
pub fn Job.allows(self, placement: [u32]) -> Bool {
  starts = @loads(@placement)
  for rack, load in @loads(placement) {
    (start, capacity) = (starts[rack], @capacities[rack])
    if load > capacity and load > start { return false }
    if load < (@floors.get(rack) else 0) and load < start and start <= capacity { return false }
  }

  for item, rack in placement {
    if @sizes[item] > 0 and @capacities[rack] == 0 and rack != @placement[item] { return false }
  }

  @keeps_pins_and_budget(placement)
}

// Returns an item and a rack, if moving it there is allowed and lessens the imbalance.
pub fn Job.missed_move(self, placement: [u32]) -> (Int, Int)? {
  imbalance = @imbalance(placement)
  if imbalance == (0, 0) { return none }

  var tried = copy placement
  for item in 0..placement.size {
    for rack in 0..@capacities.size {
      tried[item] = u32(rack)
      if @imbalance(tried) < imbalance and @allows(tried) { return (item, rack) }
    }

    tried[item] = placement[item]
  }

  none
}

// Returns an item that has moved, if it may go back and that leaves the imbalance no greater.
pub fn Job.needless_move(self, placement: [u32]) -> Int? {
  imbalance = @imbalance(placement)
  var tried = copy placement
  for item, home in @placement {
    if placement[item] == home { continue }
    tried[item] = home
    if @imbalance(tried) <= imbalance and @allows(tried) { return item }
    tried[item] = placement[item]
  }

  none
}

// Whether the items on retired racks fit if they're placed largest first, each on the rack with the
// least room that holds it.
pub fn Job.fits_largest_first(self) -> Bool {
  var rooms = @rooms(@placement), sizes = List<Int>()
  for item, rack in @placement {
    if @capacities[rack] == 0 and @sizes[item] > 0 { sizes.push(@sizes[item]) }
  }

  for size in sizes.sorted().reversed() {
    rooms.sort()
    rooms[rooms.find_where(room => room >= size) else return false] -= size
  }

  true
}

// Returns every placement that keeps the pins and the budget, so it's only for small jobs.
fn Job.reachable_placements(self) -> List<List<u32>> {
  rack_count = @capacities.size
  var found = List<List<u32>>(), racks = copy @placement
  for code in 0..rack_count.pow(racks.size) {
    for item in 0..racks.size { racks[item] = u32(code / rack_count.pow(item) % rack_count) }
    if @keeps_pins_and_budget(racks) { found.push(racks) }
  }

  found
}

// Returns the best that `improve` could do. That's the job's own weight if nothing better fits.
pub fn Job.least_crossing(self) -> Int {
  var least = @crossing(@placement)
  for racks in @reachable_placements() {
    if @fits(racks) { least = min(least, @crossing(racks)) }
  }

  least
}

// Returns the best that `rebalance` could do.
pub fn Job.best_standing(self) -> (Int, Int, Int) {
  var best = @standing(@placement)
  for racks in @reachable_placements() {
    if not @allows(racks) { continue }
    standing = @standing(racks)
    if standing < best { best = standing }
  }

  best
}

// If every item has size 1, each move can cure 1 of the excess and 1 of the shortfall, for as long
// as there's budget, an item that's free to leave, and a rack to take it.
pub fn Job.least_imbalance(self) -> (Int, Int) {
  var free = List.filled(@capacities.size, 0)
  for item, rack in @placement { free[rack] += Int(@pinned[item] == 0) }

  var over_capacity = 0, over_floor = 0, room = 0
  for rack, load in @loads(@placement) {
    over_capacity += (load - @capacities[rack]).clamp(0, free[rack])
    over_floor += (load - @floors[rack]).clamp(0, free[rack])
    room += max(@capacities[rack] - load, 0)
  }

  (excess, shortfall) = @imbalance(@placement)
  (
    excess - min(min(over_capacity, room), @move_budget),
    shortfall - min(min(over_floor, shortfall), @move_budget),
  )
}
