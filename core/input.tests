// Three items in a row, on two racks.
data Arrays {
  offsets: List<Int> = [0, 1, 2, 2],
  neighbors: List<u32> = [1, 2],
  weights: List<Int> = [5, 0],
  sizes: List<Int> = [1, 0, 1],
  capacities: List<Int> = [2, 2],
  pinned: List<u8> = [0, 0, 7],
  move_budget: Int = 0,
  placement: List<u32> = [0, 1, 1],
}

fn Arrays.flaw(self) -> Flaw? {
  graph = Graph { offsets: @offsets, neighbors: @neighbors, weights: @weights, sizes: @sizes }
  limits = Limits { capacities: @capacities, pinned: @pinned, move_budget: @move_budget }
  find_flaw(graph, limits, @placement)
}

expect Arrays {}.flaw() is none

test "arrays of the wrong length are named" {
  expect Arrays { offsets: [] }.flaw() == :offsets_length
  expect Arrays { weights: [5] }.flaw() == :weights_length
  expect Arrays { pinned: [] }.flaw() == :pinned_length
  expect Arrays { placement: [0, 0, 0, 0] }.flaw() == :placement_length
}

test "offsets have to rise from 0 to the number of links" {
  expect Arrays { offsets: [1, 1, 2, 2] }.flaw() == :bad_offset(0)
  expect Arrays { offsets: [0, 3, 2, 2] }.flaw() == :bad_offset(1)
  expect Arrays { offsets: [0, 2, 1, 2] }.flaw() == :bad_offset(2)
  expect Arrays { offsets: [0, 1, 1, 1] }.flaw() == :bad_offset(3)
}

test "a number that's out of range is reported with its position" {
  expect Arrays { neighbors: [1, 3] }.flaw() == :unknown_neighbor(1)
  expect Arrays { placement: [0, 1, 2] }.flaw() == :unknown_rack(2)
  expect Arrays { capacities: [] }.flaw() == :unknown_rack(0)
  expect Arrays { weights: [5, -1] }.flaw() == :bad_weight(1)
  expect Arrays { sizes: [-1, 0, 1] }.flaw() == :bad_size(0)
  expect Arrays { capacities: [2, -2] }.flaw() == :negative_capacity(1)
  expect Arrays { move_budget: -1 }.flaw() == :negative_budget
}

test "a total may reach the largest Int, but not pass it" {
  most = Int.max_value()
  expect Arrays { weights: [most - 1, 1], sizes: [1, most - 2, 1] }.flaw() is none
  expect Arrays { weights: [most, 1] }.flaw() == :bad_weight(1)
  expect Arrays { sizes: [1, most - 1, 1] }.flaw() == :bad_size(2)
}

test "floors are one for each rack or none, from 0 to the capacity, with a total that fits" {
  expect find_flaw_in_floors([], [6, 6]) is none
  expect find_flaw_in_floors([0, 6], [6, 6]) is none
  expect find_flaw_in_floors([2], [6, 6]) == :floors_length
  expect find_flaw_in_floors([0], []) == :floors_length
  expect find_flaw_in_floors([2, -1], [6, 6]) == :negative_floor(1)
  expect find_flaw_in_floors([2, 7], [6, 6]) == :floor_over_capacity(1)

  half = 1 << 62
  expect find_flaw_in_floors([half, half - 1], [half, half]) is none
  expect find_flaw_in_floors([half, half], [half, half]) == :floors_too_large(1)
}
