// Tests what only a C++ caller can see: its arrays, exceptions, memory and threads.
#include <pthread.h>

#include <atomic>
#include <thread>

#include "job.hpp"

// Makes one of the library's two calls, and checks the rules. The placement starts as the job's.
using Call = void (*)(const Job &, Placement &, const racksplit::Options &);

static void call_improve(const Job &job, Placement &placement, const racksplit::Options &options) {
  job.check_rules(placement, racksplit::improve(job.graph(), job.limits(), placement, options));
}

static void call_rebalance(const Job &job, Placement &placement,
                           const racksplit::Options &options) {
  job.check_rules(placement,
                  racksplit::rebalance(job.graph(), job.limits(), job.floors, placement, options));
}

static Placement result_of(Call call, const Job &job, const racksplit::Options &options = {}) {
  Placement placement = job.current;
  call(job, placement, options);
  return placement;
}

static Placement improved(const Job &job, const racksplit::Options &options = {}) {
  return result_of(call_improve, job, options);
}

static Placement rebalanced(const Job &job, const racksplit::Options &options = {}) {
  return result_of(call_rebalance, job, options);
}

template <class Exception, class Action> static Exception thrown_by(Action action) {
  try {
    action();
  } catch (const Exception &exception) {
    return exception;
  }
  throw std::runtime_error("the call should have thrown");
}

template <class Exception>
static Exception refusal_of(Call call, const Job &job, const racksplit::Options &options = {}) {
  Placement placement = job.current;
  auto refused = thrown_by<Exception>([&] { call(job, placement, options); });
  CHECK(placement == job.current);
  return refused;
}

// Pairs of linked items, each split between two racks.
static Job split_pairs(uint32_t pair_count) {
  Job job;
  job.capacities = {pair_count + 2, pair_count + 2};
  for (uint32_t item = 0; item < 2 * pair_count; item++) {
    job.add_item(1, item % 2);
    job.add_link(item ^ 1, 3);
  }
  return job;
}

static void overwrites_the_placement() {
  Job job = split_pairs(2);
  job.pinned = {1, 0, 0, 1};
  CHECK(improved(job) == Placement({0, 0, 1, 1}));
}

// It has no communities, so one search seldom finds the best placement.
static Job scattered_torus() {
  Job torus;
  torus.capacities.assign(8, 130);
  for (uint32_t item = 0; item < 1000; item++) {
    torus.add_item(1, item % 8);
    torus.add_link((item + 1) % 1000, 1);
    torus.add_link((item + 31) % 1000, 1);
  }
  return torus;
}

static void passes_the_seed_on() {
  const Job torus = scattered_torus();
  CHECK(improved(torus, {.seed = 1}) == improved(torus, {.seed = 1}));
  CHECK(improved(torus, {.seed = 1}) != improved(torus, {.seed = 2}));
}

static void passes_extra_cycles_on() {
  const Job torus = scattered_torus();
  int64_t total_gain = 0;  // One seed may be lucky in its first cycle.
  for (uint64_t seed = 0; seed < 5; seed++) {
    const int64_t gain = torus.crossing(improved(torus, {.seed = seed})) -
                         torus.crossing(improved(torus, {.seed = seed, .extra_cycles = 8}));
    CHECK(gain >= 0);
    total_gain += gain;
  }
  CHECK(total_gain > 0);
}

static void rebalance_passes_the_options_on() {
  const Job torus = scattered_torus();
  for (uint64_t seed = 0; seed < 3; seed++) {
    const racksplit::Options options{.seed = seed, .extra_cycles = 4};
    CHECK(rebalanced(torus, options) == improved(torus, options));
  }
}

// A double couldn't tell the first two least gains apart.
static void passes_the_least_gain_on() {
  const int64_t weight = (int64_t{1} << 62) + 1;
  Job job = split_pairs(1);
  job.weights = {weight, 0};
  job.pinned = {1, 0};
  for (Call call : {call_improve, call_rebalance}) {
    CHECK(result_of(call, job, {.least_gain = weight}) == Placement({0, 0}));
    CHECK(result_of(call, job, {.least_gain = weight + 1}) == job.current);
    CHECK(result_of(call, job, {.least_gain = INT64_MAX}) == job.current);
  }
}

static void names_a_negative_least_gain() {
  for (Call call : {call_improve, call_rebalance}) {
    auto refused = refusal_of<racksplit::Malformed>(call, split_pairs(2), {.least_gain = -1});
    CHECK(std::string(refused.what()) == "least_gain is negative");
  }
}

static void accepts_empty_vectors() {
  CHECK(improved(Job{}).empty());
  CHECK(rebalanced(Job{}).empty());
}

// Split pairs, where rack 0 has to lose half of its items, and a new rack needs more than those.
static Job pairs_to_rebalance(uint32_t pair_count) {
  Job job = split_pairs(pair_count);
  job.capacities = {pair_count / 2, pair_count, pair_count};
  job.floors = {0, 0, pair_count};
  return job;
}

static void reports_on_a_rebalance() {
  const Job job = pairs_to_rebalance(4);
  const auto [excess, shortfall, crossing] = job.standing(rebalanced(job));
  CHECK(excess == 0 && shortfall == 0);
}

static void relieves_racks_whatever_the_least_gain() {
  const Job job = pairs_to_rebalance(50'000);
  const auto [excess, shortfall, crossing] =
      job.standing(rebalanced(job, {.least_gain = INT64_MAX}));
  CHECK(excess == 0 && shortfall == 0);
}

static void names_a_bad_floor() {
  Job job = pairs_to_rebalance(4);
  job.floors[1] = 5;
  auto refused = refusal_of<racksplit::Malformed>(call_rebalance, job);
  CHECK(std::string(refused.what()) == "floors[1] is more than its rack's capacity");
}

static void names_a_malformed_entry() {
  Job job = split_pairs(2);
  job.neighbors[3] = UINT32_MAX;
  auto refused = refusal_of<racksplit::Malformed>(call_improve, job);
  CHECK(std::string(refused.what()) == "neighbors[3] isn't an item");
}

static void names_an_overfull_rack() {
  Job job = split_pairs(2);
  job.capacities = {2, 1};
  CHECK(refusal_of<racksplit::OverCapacity>(call_improve, job).rack == 1);
}

static void survives_a_placement_that_overlaps_the_graph() {
  Job job = split_pairs(1);
  thrown_by<std::logic_error>(
      [&] { racksplit::improve(job.graph(), job.limits(), job.neighbors); });
  CHECK(job.crossing(improved(job)) == 0);
}

// The library's allocations fail once this runs out.
static std::atomic<int64_t> allocations_left = INT64_MAX;
static std::atomic<size_t> bytes_requested = 0;

static bool grants(size_t size) {
  bytes_requested += size;
  return allocations_left-- > 0;
}

static const racksplit_Allocator rationed_allocator{
    .allocate = [](size_t size) { return grants(size) ? std::malloc(size) : nullptr; },
    .allocate_zeros = [](size_t size) { return grants(size) ? std::calloc(1, size) : nullptr; },
    .resize = [](void *block, size_t size) {
      return grants(size) ? std::realloc(block, size) : nullptr;
    },
    .release = std::free,
};

// Allows a call more and more allocations, and returns its result once it has enough. Each ration
// adds 1 to the last, and also the share of it that `growth` gives.
static Placement result_on_rations(Call call, const Job &job, double growth) {
  for (int64_t ration = 0;; ration += 1 + static_cast<int64_t>(ration * growth)) {
    Placement placement = job.current;
    allocations_left = ration;
    try {
      call(job, placement, {});
      CHECK(ration > 0);
      allocations_left = INT64_MAX;
      return placement;
    } catch (const std::bad_alloc &) {
      CHECK(placement == job.current);
    }
  }
}

static void survives_running_out_of_memory() {
  const Job large = split_pairs(5'000);
  CHECK(large.crossing(result_on_rations(call_improve, large, 0.25)) == 0);

  // Here every allocation gets its turn to fail, since the last ones come closest to the write.
  const Job small = pairs_to_rebalance(4);
  CHECK(result_on_rations(call_rebalance, small, 0) != small.current);
}

// Returns the bytes that a call asks for in all, if just the first items are linked, in a path.
static size_t cost_of_path(uint32_t item_count, uint32_t linked_count) {
  Job job;
  job.capacities.assign(4, item_count);
  for (uint32_t item = 0; item < item_count; item++) {
    job.add_item(1, uint64_t{item} * 4 / item_count);
    if (0 < item && item < linked_count) job.add_link(item - 1, 1);
  }
  bytes_requested = 0;
  improved(job);
  return bytes_requested;
}

static void items_without_links_cost_less_than_linked_ones() {
  CHECK(cost_of_path(100'000, 5'000) < cost_of_path(100'000, 100'000));
}

// This would take quadratic time if the hub's links were read for each follower that moves.
static void copes_with_a_hub() {
  Job star;
  star.capacities.assign(10, 31'000);
  for (uint32_t item = 0; item < 300'000; item++) {
    star.add_item(1, item % 10);
    star.add_link(0, 1);
  }
  CHECK(star.crossing(improved(star)) == 300'000 - 31'000);
}

// No item fits in what any rack is short of, and the rack that has room needs nothing. Trying every
// rack for every item, to be sure of that, would take minutes.
static void copes_with_many_racks_that_cant_be_filled() {
  Job job;
  job.capacities.assign(50'000, 9);
  job.floors = job.capacities;
  job.capacities[0] = 1'000'000;
  job.floors[0] = 0;
  for (uint32_t item = 0; item < 500'000; item++) job.add_item(2, item < 200'000 ? item / 4 : 0);
  CHECK(rebalanced(job) == job.current);
}

// Running out of stack is the one panic that isn't proved impossible. The search recurses once for
// each level, and a long path has many.
static void fits_in_the_stack_that_the_readme_asks_for() {
  auto call = [](void *) -> void * {
    Job path;
    path.capacities = {1'000'000, 1'000'000};
    for (uint32_t item = 0; item < 300'000; item++) {
      path.add_item(1, item < 150'000);
      if (item > 0) path.add_link(item - 1, item);
    }
    CHECK(path.crossing(improved(path)) == 0);

    path.capacities = {100'000, 1'000'000, 1'000'000};
    path.floors = {0, 0, 100'000};
    const auto [excess, shortfall, crossing] = path.standing(rebalanced(path));
    CHECK(excess == 0 && shortfall == 0);
    return nullptr;
  };

  pthread_attr_t small_stack;
  pthread_t thread;
  CHECK(pthread_attr_init(&small_stack) == 0);
  CHECK(pthread_attr_setstacksize(&small_stack, 1280 << 10) == 0);
  CHECK(pthread_create(&thread, &small_stack, call, nullptr) == 0);
  CHECK(pthread_join(thread, nullptr) == 0);
  pthread_attr_destroy(&small_stack);
}

static void threads_can_share_a_graph(Call call, const Job &job) {
  racksplit_limit_threads(1);  // The answer mustn't depend on how many helpers a call has.
  const Placement expected = result_of(call, job);
  racksplit_limit_threads(0);

  std::vector<std::jthread> threads;
  for (int i = 0; i < 4; i++) {
    threads.emplace_back([&] { CHECK(result_of(call, job) == expected); });
  }
}

int main() {
  racksplit_use_allocator(&rationed_allocator);
  overwrites_the_placement();
  passes_the_seed_on();
  passes_extra_cycles_on();
  rebalance_passes_the_options_on();
  passes_the_least_gain_on();
  names_a_negative_least_gain();
  accepts_empty_vectors();
  reports_on_a_rebalance();
  relieves_racks_whatever_the_least_gain();
  names_a_bad_floor();
  names_a_malformed_entry();
  names_an_overfull_rack();
  survives_a_placement_that_overlaps_the_graph();
  survives_running_out_of_memory();
  items_without_links_cost_less_than_linked_ones();
  copes_with_a_hub();
  copes_with_many_racks_that_cant_be_filled();
  fits_in_the_stack_that_the_readme_asks_for();
  threads_can_share_a_graph(call_improve, split_pairs(50'000));
  threads_can_share_a_graph(call_rebalance, pairs_to_rebalance(50'000));
  std::puts("C++ tests passed");
}
