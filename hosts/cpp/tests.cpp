// Tests what only a C++ caller can see: the arrays that cross over, exceptions and threads.
#include <thread>

#include "job.hpp"

static Placement improved(const Job &job, const racksplit::Options &options = {}) {
  Placement placement = job.current;
  racksplit::Report report = racksplit::improve(job.graph(), job.limits(), placement, options);
  job.check_rules(placement, report);
  return placement;
}

template <class Exception, class Call> static Exception thrown_by(Call call) {
  try {
    call();
  } catch (const Exception &exception) {
    return exception;
  }
  throw std::runtime_error("the call should have thrown");
}

template <class Exception> static Exception refusal_of(const Job &job) {
  Placement placement = job.current;
  auto refused =
      thrown_by<Exception>([&] { racksplit::improve(job.graph(), job.limits(), placement); });
  CHECK(placement == job.current);
  return refused;
}

// Pairs of linked items, each split between two racks.
static Job split_pairs(uint32_t pair_count) {
  Job job;
  job.capacities = {pair_count + 2, pair_count + 2};
  for (uint32_t item = 0; item < 2 * pair_count; item++) {
    job.add_item(1, item % 2);
    job.add_link(item ^ 1, 3);
  }
  return job;
}

static void overwrites_the_placement() {
  Job job = split_pairs(2);
  job.pinned = {1, 0, 0, 1};
  CHECK(improved(job) == Placement({0, 0, 1, 1}));
}

static void passes_the_seed_on() {
  Job ring;
  ring.capacities.assign(8, 130);
  for (uint32_t item = 0; item < 1000; item++) {
    ring.add_item(1, item % 8);
    ring.add_link((item + 1) % 1000, 1);
  }
  CHECK(improved(ring, {.seed = 1}) == improved(ring, {.seed = 1}));
  CHECK(improved(ring, {.seed = 1}) != improved(ring, {.seed = 2}));
}

static void accepts_empty_vectors() { CHECK(improved(Job{}).empty()); }

static void names_a_malformed_entry() {
  Job job = split_pairs(2);
  job.neighbors[3] = UINT32_MAX;
  auto refused = refusal_of<racksplit::Malformed>(job);
  CHECK(std::string(refused.what()) == "neighbors[3] isn't an item");
}

static void names_an_overfull_rack() {
  Job job = split_pairs(2);
  job.capacities = {2, 1};
  CHECK(refusal_of<racksplit::OverCapacity>(job).rack == 1);
}

static void survives_a_placement_that_overlaps_the_graph() {
  Job job = split_pairs(1);
  thrown_by<std::logic_error>(
      [&] { racksplit::improve(job.graph(), job.limits(), job.neighbors); });
  CHECK(job.crossing(improved(job)) == 0);
}

static void threads_can_share_a_graph() {
  const Job job = split_pairs(50'000);
  racksplit_limit_threads(1);  // The answer mustn't depend on how many helpers a call has.
  const Placement expected = improved(job);
  racksplit_limit_threads(0);

  std::vector<std::jthread> threads;
  for (int i = 0; i < 4; i++) threads.emplace_back([&] { CHECK(improved(job) == expected); });
}

int main() {
  overwrites_the_placement();
  passes_the_seed_on();
  accepts_empty_vectors();
  names_a_malformed_entry();
  names_an_overfull_rack();
  survives_a_placement_that_overlaps_the_graph();
  threads_can_share_a_graph();
  std::puts("C++ tests passed");
}
