// What the search has to keep to. For `improve`, that's just the planner's limits. `rebalance` adds
// floors, may ease a limit that it can't meet, and may close racks.

import /core/input { Limits, are_floors, are_limits }
import ./level { Level }

pub data Constraints { limits: Limits, floors: [Int], closed: ClosedRacks }

pub spec fn Constraints.are_well_formed(self) -> Bool {
  are_limits(@limits.capacities, @limits.move_budget) and are_floors(@floors, @limits.capacities)
}

pub fn Constraints.all_open(limits: Limits, floors: [Int]) -> Constraints {
  Constraints { limits, floors, closed: ClosedRacks { flags: [] } }
}

// A retired rack that couldn't be drained has its capacity eased to its load, and would then pass
// for an ordinary full one. So it's closed, which means that it only takes back its own data.
// There's a flag for each rack, or none if all are open.
pub data ClosedRacks { flags: [Bool] }

pub fn ClosedRacks.has(self, rack: u32) -> Bool { @flags.get(rack) == true }

// The rack is closed, and some of the node's data isn't its own.
pub fn ClosedRacks.bar(self, level: Level, node: u32, rack: u32) -> Bool {
  proved require level.is_valid() and node < level.node_count()

  @has(rack) and not level.is_all_at_home(node, rack)
}
