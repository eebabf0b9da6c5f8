// Builds the inputs that the tests use.

import /core/input { Graph, Limits }
import /search/level { Level }

// An item, its neighbor, and the weight of the link.
pub type Edge = (Int, Int, Int)

pub data Job {
  offsets: List<Int>,
  neighbors: List<u32>,
  weights: List<Int>,
  sizes: List<Int>,
  capacities: List<Int>,
  pinned: List<u8>,
  move_budget: Int,
  placement: List<u32>,
}

// Every item has size 1, and all of them may move.
pub fn Job.new(edges: [Edge], placement: [u32], capacities: [Int]) -> Job {
  sorted = edges.sorted_by(edge => edge.0)
  Job {
    offsets: List.filled_by(
      placement.size + 1,
      item => sorted.partition_point(edge => edge.0 < item),
    ),
    neighbors: sorted.map(edge => u32(edge.1)),
    weights: sorted.map(edge => edge.2),
    sizes: List.filled(placement.size, 1),
    capacities,
    pinned: List.filled(placement.size, u8(0)),
    move_budget: Int.max_value(),
    placement,
  }
}

pub fn Job.graph(self) -> Graph {
  Graph { offsets: @offsets, neighbors: @neighbors, weights: @weights, sizes: @sizes }
}

pub fn Job.limits(self) -> Limits {
  Limits { capacities: @capacities, pinned: @pinned, move_budget: @move_budget }
}

pub fn Job.finest(self) -> Level { level.finest(@graph(), @limits(), @placement) }
