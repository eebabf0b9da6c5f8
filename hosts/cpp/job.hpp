// For the tests and the benchmark: a job's arrays, and a plain check of every rule.
#pragma once

#include <cstdio>
#include <cstdlib>
#include <tuple>
#include <vector>

#include "racksplit.hpp"

#define CHECK(condition)                                                           \
  do {                                                                             \
    if (!(condition)) {                                                            \
      std::fprintf(stderr, "%s:%d: failed: %s\n", __FILE__, __LINE__, #condition); \
      std::exit(1);                                                                \
    }                                                                              \
  } while (false)

using Placement = std::vector<uint32_t>;

struct Job {
  std::vector<int64_t> offsets{0}, weights, sizes, capacities, floors;
  std::vector<uint32_t> neighbors;
  std::vector<uint8_t> pinned;
  int64_t move_budget = INT64_MAX;
  Placement current;

  void add_item(int64_t size, uint32_t rack) {
    offsets.push_back(offsets.back());
    sizes.push_back(size);
    pinned.push_back(0);
    current.push_back(rack);
  }

  // Adds a link from the item that was added last.
  void add_link(uint32_t neighbor, int64_t weight) {
    offsets.back()++;
    neighbors.push_back(neighbor);
    weights.push_back(weight);
  }

  racksplit::Graph graph() const { return {offsets, neighbors, weights, sizes}; }
  racksplit::Limits limits() const { return {capacities, pinned, move_budget}; }

  int64_t crossing(const Placement &placement) const {
    int64_t total = 0;
    for (size_t item = 0; item < sizes.size(); item++) {
      for (int64_t link = offsets[item]; link < offsets[item + 1]; link++) {
        if (placement[item] != placement[neighbors[link]]) total += weights[link];
      }
    }
    return total;
  }

  std::vector<int64_t> loads(const Placement &placement) const {
    std::vector<int64_t> totals(capacities.size());
    for (size_t item = 0; item < sizes.size(); item++) totals.at(placement[item]) += sizes[item];
    return totals;
  }

  int64_t floor(size_t rack) const { return floors.empty() ? 0 : floors[rack]; }

  // The excess, the shortfall and the crossing weight. Less is better.
  std::tuple<int64_t, int64_t, int64_t> standing(const Placement &placement) const {
    const std::vector<int64_t> held = loads(placement);
    int64_t excess = 0, shortfall = 0;
    for (size_t rack = 0; rack < held.size(); rack++) {
      if (held[rack] > capacities[rack]) excess += held[rack] - capacities[rack];
      if (held[rack] < floor(rack)) shortfall += floor(rack) - held[rack];
    }
    return {excess, shortfall, crossing(placement)};
  }

  void check_moves(const Placement &placement, int64_t reported_size) const {
    int64_t moved = 0;
    for (size_t item = 0; item < sizes.size(); item++) {
      if (placement[item] == current[item]) continue;
      CHECK(!pinned[item]);
      CHECK(sizes[item] == 0 || capacities[placement[item]] > 0);
      moved += sizes[item];
    }

    CHECK(moved <= move_budget);
    CHECK(reported_size == moved);
  }

  void check_rules(const Placement &placement, const racksplit::Report &report) const {
    std::vector<int64_t> held = loads(placement);
    for (size_t rack = 0; rack < held.size(); rack++) CHECK(held[rack] <= capacities[rack]);

    check_moves(placement, report.moved_size);
    CHECK(report.crossing_before == crossing(current));
    CHECK(report.crossing_after == crossing(placement));
    CHECK(placement == current || report.crossing_after < report.crossing_before);
  }

  void check_rules(const Placement &placement, const racksplit::BalanceReport &report) const {
    const std::vector<int64_t> started = loads(current), held = loads(placement);
    for (size_t rack = 0; rack < held.size(); rack++) {
      CHECK(held[rack] <= capacities[rack] || held[rack] <= started[rack]);
      CHECK(held[rack] >= floor(rack) || held[rack] >= started[rack] ||
            started[rack] > capacities[rack]);
    }

    check_moves(placement, report.moved_size);
    const auto before = standing(current), after = standing(placement);
    CHECK(before == std::tie(report.excess_before, report.shortfall_before, report.crossing_before));
    CHECK(after == std::tie(report.excess_after, report.shortfall_after, report.crossing_after));
    CHECK(report.loads == held);
    CHECK(placement == current || after < before);
  }
};
