// The C++20 interface of racksplit: spans and exceptions over the generated C header.
#pragma once

#include <algorithm>
#include <cstdint>
#include <new>
#include <span>
#include <stdexcept>
#include <string>
#include <vector>

#include "racksplit.h"

namespace racksplit {

// The links of item i are the entries of `neighbors` and `weights` from offsets[i] up to
// offsets[i + 1]. Each is traffic in one direction.
struct Graph {
  std::span<const int64_t> offsets;
  std::span<const uint32_t> neighbors;
  std::span<const int64_t> weights;
  std::span<const int64_t> sizes;
};

struct Limits {
  std::span<const int64_t> capacities;  // One for each rack.
  std::span<const uint8_t> pinned;      // One for each item, which stays put unless this is 0.
  int64_t move_budget;                  // The most that the moved items' sizes may add up to.
};

struct Options {
  uint64_t seed = 0;          // The same input and options always give the same placement.
  uint32_t extra_cycles = 0;  // Each one searches again, and never makes what's found worse.
  int64_t least_gain = 0;     // The least fall in crossing weight that's worth a migration.
};

struct Report {
  int64_t crossing_before;  // The total weight of the links between racks, before the call.
  int64_t crossing_after;   // The same now. It's lower exactly if the placement was overwritten.
  int64_t moved_size;       // The total size of the items that now have another rack.
};

// Each figure is for the placement before the call, or for the placement as it is now.
struct BalanceReport {
  int64_t crossing_before, crossing_after;    // The total weight of the links between racks.
  int64_t excess_before, excess_after;        // The total load above the racks' capacities.
  int64_t shortfall_before, shortfall_after;  // The total load that's missing below their floors.
  int64_t moved_size;                         // The total size of the items that have another rack.
  std::vector<int64_t> loads;                 // The total size of the items that each rack now has.
};

// The message names the option, or the array and the entry, that's at fault.
struct Malformed : std::runtime_error {
  using runtime_error::runtime_error;
};

// A rack was over its capacity already, and `improve` found no placement that keeps every limit and
// also has less crossing weight, by at least the least gain.
struct OverCapacity : std::runtime_error {
  OverCapacity(const std::string &message, uint32_t which) : runtime_error(message), rack(which) {}
  uint32_t rack;
};

namespace detail {

// The memory of one call. Outside racksplit_TRY, a panic or a lack of memory would abort the planner.
struct __attribute__((visibility("hidden"))) CallHeap : racksplit_Heap {
  CallHeap() : racksplit_Heap{} {}
  ~CallHeap() { racksplit_free_heap(this); }
};

inline void throw_if_stopped(racksplit_TryStatus status) {
  if (status == racksplit_OUT_OF_MEMORY) throw std::bad_alloc();
  if (status != racksplit_RETURNED) throw std::logic_error(racksplit_stopped());
}

inline std::string describe(const racksplit_Refusal &refusal) {
  CallHeap heap;
  racksplit_Text text{};
  throw_if_stopped(racksplit_TRY(&heap, text = racksplit_describe(&refusal)));
  return {text.data, text.size};
}

[[noreturn]] inline void refuse(const racksplit_Refusal &refusal) {
  if (refusal.kind == racksplit_Refusal_malformed) throw Malformed(describe(refusal));
  throw OverCapacity(describe(refusal), static_cast<uint32_t>(refusal.over_capacity));
}

inline racksplit_Graph to_c(const Graph &graph) {
  return {
      .offsets = {graph.offsets.data(), graph.offsets.size()},
      .neighbors = {graph.neighbors.data(), graph.neighbors.size()},
      .weights = {graph.weights.data(), graph.weights.size()},
      .sizes = {graph.sizes.data(), graph.sizes.size()},
  };
}

inline racksplit_Limits to_c(const Limits &limits) {
  return {
      .capacities = {limits.capacities.data(), limits.capacities.size()},
      .pinned = {limits.pinned.data(), limits.pinned.size()},
      .move_budget = limits.move_budget,
  };
}

inline racksplit_Options to_c(const Options &options) {
  return {.seed = options.seed,
          .extra_cycles = options.extra_cycles,
          .least_gain = options.least_gain};
}

}  // namespace detail

// Overwrites `placement`, which has each item's rack, if a placement with less crossing weight is
// found within the limits, and gains at least the least gain. If this throws, `placement` is
// unchanged.
inline Report improve(const Graph &graph, const Limits &limits, std::span<uint32_t> placement,
                      const Options &options = {}) {
  const racksplit_Graph c_graph = detail::to_c(graph);
  const racksplit_Limits c_limits = detail::to_c(limits);
  const racksplit_MutableU32Slice c_placement{placement.data(), placement.size()};
  const racksplit_Options c_options = detail::to_c(options);

  detail::CallHeap heap;
  racksplit_ReportOrRefusal result{};
  detail::throw_if_stopped(racksplit_TRY(
      &heap, result = racksplit_improve(&c_graph, &c_limits, c_placement, &c_options)));

  if (result.kind != racksplit_ReportOrRefusal_ok) detail::refuse(result.failed);
  return {result.ok.crossing_before, result.ok.crossing_after, result.ok.moved_size};
}

// Overwrites `placement` if one is found with less excess, or as much and less shortfall, or as much
// of both and less crossing weight. `floors` has the least load that's wanted on each rack, or is
// empty if they're all 0. The least gain holds back a migration as in `improve`, but never a single
// move that would lessen the excess or the shortfall. It never throws OverCapacity, and if it
// throws, `placement` is unchanged.
inline BalanceReport rebalance(const Graph &graph, const Limits &limits,
                               std::span<const int64_t> floors, std::span<uint32_t> placement,
                               const Options &options = {}) {
  const racksplit_Graph c_graph = detail::to_c(graph);
  const racksplit_Limits c_limits = detail::to_c(limits);
  const racksplit_IntSlice c_floors{floors.data(), floors.size()};
  const racksplit_MutableU32Slice c_placement{placement.data(), placement.size()};
  const racksplit_Options c_options = detail::to_c(options);

  // This may throw, so it has to come before the placement is written.
  std::vector<int64_t> loads(limits.capacities.size());

  detail::CallHeap heap;
  racksplit_BalanceReportOrRefusal result{};
  detail::throw_if_stopped(racksplit_TRY(
      &heap, result = racksplit_rebalance(&c_graph, &c_limits, c_floors, c_placement, &c_options)));

  if (result.kind != racksplit_BalanceReportOrRefusal_ok) detail::refuse(result.failed);
  const racksplit_BalanceReport &report = result.ok;
  std::copy_n(report.loads.data, report.loads.size, loads.begin());
  return {report.crossing_before,  report.crossing_after,  report.excess_before, report.excess_after,
          report.shortfall_before, report.shortfall_after, report.moved_size,    std::move(loads)};
}

}  // namespace racksplit
