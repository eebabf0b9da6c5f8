// A small planning job. Two circles of three friends each have one member on the wrong rack. Once
// that's put right, one of the racks is retired, and a new one is added.
#include <iostream>
#include <vector>

#include "racksplit.hpp"

static void print_moves(const std::vector<uint32_t> &current, const std::vector<uint32_t> &planned) {
  for (size_t item = 0; item < planned.size(); item++) {
    if (planned[item] == current[item]) continue;
    std::cout << "move item " << item << " to rack " << planned[item] << "\n";
  }
}

int main() {
  std::vector<int64_t> offsets{0, 2, 3, 4, 6, 7, 7};
  std::vector<uint32_t> neighbors{1, 2, 2, 3, 4, 5, 5};
  std::vector<int64_t> weights{9, 8, 7, 1, 9, 8, 7};
  std::vector<int64_t> sizes{10, 10, 20, 20, 10, 10};
  std::vector<int64_t> capacities{60, 60};
  std::vector<uint8_t> pinned{1, 0, 0, 0, 0, 0};
  std::vector<uint32_t> current{0, 0, 1, 0, 1, 1};

  std::vector<uint32_t> placement = current;
  try {
    racksplit::Report report = racksplit::improve(
        {.offsets = offsets, .neighbors = neighbors, .weights = weights, .sizes = sizes},
        {.capacities = capacities, .pinned = pinned, .move_budget = 40}, placement);
    std::cout << "crossing weight " << report.crossing_before << " -> " << report.crossing_after
              << ", moved size " << report.moved_size << "\n";
    print_moves(current, placement);

    current = placement;
    capacities = {60, 0, 60};
    std::vector<int64_t> floors{30, 0, 30};
    racksplit::BalanceReport balance = racksplit::rebalance(
        {.offsets = offsets, .neighbors = neighbors, .weights = weights, .sizes = sizes},
        {.capacities = capacities, .pinned = pinned, .move_budget = 40}, floors, placement);
    std::cout << "excess " << balance.excess_before << " -> " << balance.excess_after
              << ", shortfall " << balance.shortfall_before << " -> " << balance.shortfall_after
              << ", crossing weight " << balance.crossing_before << " -> " << balance.crossing_after
              << ", moved size " << balance.moved_size << "\nloads";
    for (int64_t load : balance.loads) std::cout << " " << load;
    std::cout << "\n";
    print_moves(current, placement);
  } catch (const std::exception &error) {
    std::cerr << error.what() << "\n";
    return 1;
  }
}
