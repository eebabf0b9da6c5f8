// A small planning job. Two circles of three friends each have one member on the wrong rack.
#include <iostream>
#include <vector>

#include "racksplit.hpp"

int main() {
  std::vector<int64_t> offsets{0, 2, 3, 4, 6, 7, 7};
  std::vector<uint32_t> neighbors{1, 2, 2, 3, 4, 5, 5};
  std::vector<int64_t> weights{9, 8, 7, 1, 9, 8, 7};
  std::vector<int64_t> sizes{10, 10, 20, 20, 10, 10};
  std::vector<int64_t> capacities{60, 60};
  std::vector<uint8_t> pinned{1, 0, 0, 0, 0, 0};
  const std::vector<uint32_t> current{0, 0, 1, 0, 1, 1};

  std::vector<uint32_t> placement = current;
  try {
    racksplit::Report report = racksplit::improve(
        {.offsets = offsets, .neighbors = neighbors, .weights = weights, .sizes = sizes},
        {.capacities = capacities, .pinned = pinned, .move_budget = 40}, placement);
    std::cout << "crossing weight " << report.crossing_before << " -> " << report.crossing_after
              << ", moved size " << report.moved_size << "\n";
  } catch (const std::exception &error) {
    std::cerr << error.what() << "\n";
    return 1;
  }

  for (size_t item = 0; item < placement.size(); item++) {
    if (placement[item] == current[item]) continue;
    std::cout << "move item " << item << " to rack " << placement[item] << "\n";
  }
}
