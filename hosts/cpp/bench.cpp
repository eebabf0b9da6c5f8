// Times the library on generated graphs, checks every rule, and compares what it finds with the
// placement that each graph was built around. A rebalance is timed beside `improve` on the same job.
//
//   bench [ITEMS [improve | rebalance | PART OF A CASE'S NAME]]
#include <algorithm>
#include <chrono>
#include <cmath>
#include <numeric>
#include <random>

#include "job.hpp"

constexpr uint32_t racks_per_side = 8;
constexpr uint32_t rack_count = racks_per_side * racks_per_side;

// In a smaller graph, a rack holds too little for the goals below to be met.
constexpr uint32_t min_items_for_goals = 50'000;

using Rng = std::mt19937_64;

// Returns a number below `limit` that's usually small, so that a few items become hubs.
static uint32_t skewed(Rng &rng, uint32_t limit) {
  double uniform = (rng() >> 11) * 0x1p-53;
  return uniform * uniform * uniform * limit;
}

// Communities of 20 to 500 people, numbered at random. Each person has 10 links, of which about 8
// stay in the community. Whole communities are put on racks.
static Job social_graph(uint32_t item_count, Rng &rng) {
  struct Community { uint32_t first, size, rack; };
  std::vector<uint32_t> people(item_count), headcounts(rack_count);
  std::iota(people.begin(), people.end(), 0);
  for (uint32_t i = 1; i < item_count; i++) std::swap(people[i], people[rng() % (i + 1)]);

  std::vector<Community> community_of(item_count);
  for (uint32_t first = 0; first < item_count;) {
    uint32_t size = std::min(20 + skewed(rng, 480), item_count - first);
    uint32_t rack = std::ranges::min_element(headcounts) - headcounts.begin();
    for (uint32_t i = 0; i < size; i++) community_of[people[first + i]] = {first, size, rack};
    headcounts[rack] += size;
    first += size;
  }

  Job job;
  for (auto [first, size, rack] : community_of) {
    job.add_item(1 + skewed(rng, 20), rack);
    for (int link = 0; link < 10; link++) {
      uint32_t neighbor = rng() % 5 ? people[first + skewed(rng, size)] : skewed(rng, item_count);
      job.add_link(neighbor, 1 + skewed(rng, 10));
    }
  }
  return job;
}

// A square grid, which is cut into square blocks. It has no communities for coarsening to find.
static Job grid_graph(uint32_t item_count, Rng &) {
  const uint32_t block = std::sqrt(item_count / rack_count), side = block * racks_per_side;
  Job job;
  for (uint32_t y = 0; y < side; y++) {
    for (uint32_t x = 0; x < side; x++) {
      job.add_item(1, y / block * racks_per_side + x / block);
      if (x + 1 < side) job.add_link(y * side + x + 1, 1);
      if (y + 1 < side) job.add_link((y + 1) * side + x, 1);
    }
  }
  return job;
}

struct Case {
  std::string name;
  Job (*build)(uint32_t, Rng &);
  double scattered;  // The share of the items that trade racks at random before the call.
  double headroom;   // Each rack's spare room, as a share of its load.
  double budget;     // As a share of the total size.
  double pinned;     // The share of the items that are pinned.
  double goal;       // The share of the weight that may still cross afterward.
  double shrunk = 0;  // The share of its capacity that every eighth rack has lost.
};

static const Case cases[] = {
    {"social, drifted", social_graph, 0.1, 0.03, 0.15, 0, 0.21},
    {"social, drifted, small budget", social_graph, 0.1, 0.03, 0.02, 0, 0.26},
    {"social, drifted, full racks", social_graph, 0.1, 0, 0.15, 0, 0.21},
    {"social, drifted, overfull", social_graph, 0.1, 0.03, 0.15, 0, 0.21, 0.15},
    {"social, hashed", social_graph, 1, 0.03, 1, 0, 0.21},
    {"social, hashed, small budget", social_graph, 1, 0.03, 0.1, 0, 0.77},
    {"social, hashed, half budget", social_graph, 1, 0.03, 0.5, 0, 0.41},
    {"social, hashed, full racks", social_graph, 1, 0, 1, 0, 0.21},
    {"social, hashed, pins", social_graph, 1, 0.03, 1, 0.02, 0.24},
    {"social, hashed, overfull", social_graph, 1, 0.03, 0.1, 0.02, 0.77, 0.15},
    {"grid, drifted, full racks", grid_graph, 0.1, 0, 0.15, 0, 0.035},
    {"grid, hashed", grid_graph, 1, 0.03, 1, 0, 0.042},
};

static void disturb(Job &job, const Case &how, Rng &rng) {
  std::vector<size_t> scattered;
  for (size_t item = 0; item < job.sizes.size(); item++) {
    job.pinned[item] = rng() % 1000 < how.pinned * 1000;
    if (rng() % 1000 >= how.scattered * 1000) continue;
    scattered.push_back(item);
    std::swap(job.current[item], job.current[scattered[rng() % scattered.size()]]);
  }

  job.capacities.resize(rack_count);
  job.capacities = job.loads(job.current);
  for (int64_t &capacity : job.capacities) capacity += capacity * how.headroom;
  for (uint32_t rack = 0; rack < rack_count; rack += 8) job.capacities[rack] *= 1 - how.shrunk;
  job.move_budget = how.budget * std::reduce(job.sizes.begin(), job.sizes.end());
}

template <class Call> static double seconds_for(Call call) {
  const auto start = std::chrono::steady_clock::now();
  call();
  return std::chrono::duration<double>(std::chrono::steady_clock::now() - start).count();
}

static void run(const Case &how, uint32_t item_count) {
  Rng rng(1);
  Job job = how.build(item_count, rng);
  const int64_t planted = job.crossing(job.current);
  disturb(job, how, rng);

  Placement placement = job.current;
  racksplit::Report report;
  const double time =
      seconds_for([&] { report = racksplit::improve(job.graph(), job.limits(), placement); });

  const double weight = std::reduce(job.weights.begin(), job.weights.end());
  const double size = std::reduce(job.sizes.begin(), job.sizes.end());
  std::printf("%-30s %7.2f%% %7.2f%% %7.2f%% %7.2f%% %7.2fs\n", how.name.c_str(),
              100 * report.crossing_before / weight, 100 * report.crossing_after / weight,
              100 * planted / weight, 100 * report.moved_size / size, time);
  job.check_rules(placement, report);
  if (item_count >= min_items_for_goals) CHECK(report.crossing_after <= how.goal * weight);
}

// What happens to the racks before a rebalance.
static void outgrow_a_rack(Job &job) { job.capacities[0] = job.loads(job.current)[0] / 1.1; }

static void retire_a_rack(Job &job) { job.capacities[0] = 0; }

// Every rack that's in use should end with 97% of the mean load.
static void add_a_rack(Job &job) {
  job.capacities.push_back(job.capacities.back());
  const auto in_use = std::ranges::count_if(job.capacities, [](int64_t room) { return room > 0; });
  const int64_t floor = 0.97 * std::reduce(job.sizes.begin(), job.sizes.end()) / in_use;
  for (int64_t capacity : job.capacities) job.floors.push_back(std::min(floor, capacity));
}

static void replace_a_rack(Job &job) {
  retire_a_rack(job);
  add_a_rack(job);
}

struct Upheaval {
  Case how;
  void (*change)(Job &);
};

static const Upheaval upheavals[] = {
    {{"social, outgrown rack", social_graph, 0, 0.03, 0.05, 0, 0.198}, outgrow_a_rack},
    {{"social, retired rack", social_graph, 0, 0.03, 0.02, 0, 0.203}, retire_a_rack},
    {{"social, retired, small budget", social_graph, 0, 0.03, 0.008, 0, 0.2}, retire_a_rack},
    {{"social, retired, drifted, pins", social_graph, 0.1, 0.03, 0.15, 0.02, 0.205}, retire_a_rack},
    {{"social, retired, cramped", social_graph, 1, 0.005, 1, 0.02, 0.25}, retire_a_rack},
    {{"social, new rack", social_graph, 0, 0.03, 0.02, 0, 0.198}, add_a_rack},
    {{"social, new rack, drifted", social_graph, 0.1, 0.03, 0.035, 0, 0.27}, add_a_rack},
    {{"social, new rack, hashed", social_graph, 1, 0.03, 1, 0, 0.21}, add_a_rack},
    {{"social, replaced rack", social_graph, 0, 0.03, 0.02, 0, 0.199}, replace_a_rack},
    {{"grid, retired rack", grid_graph, 0, 0.03, 0.02, 0, 0.036}, retire_a_rack},
    {{"grid, new rack", grid_graph, 0, 0.03, 0.02, 0, 0.036}, add_a_rack},
};

static void run(const Upheaval &upheaval, uint32_t item_count) {
  const Case &how = upheaval.how;
  Rng rng(1);
  Job job = how.build(item_count, rng);
  disturb(job, how, rng);
  upheaval.change(job);

  Placement placement = job.current;
  const double improve_time = seconds_for([&] {
    try {
      racksplit::improve(job.graph(), job.limits(), placement);
    } catch (const racksplit::OverCapacity &) {
      // It has done its search by then, which is all that's wanted here.
    }
  });

  placement = job.current;
  racksplit::BalanceReport report;
  const double time = seconds_for(
      [&] { report = racksplit::rebalance(job.graph(), job.limits(), job.floors, placement); });

  const double weight = std::reduce(job.weights.begin(), job.weights.end());
  const double size = std::reduce(job.sizes.begin(), job.sizes.end());
  const int64_t fault = std::max(report.excess_before, report.shortfall_before);
  const int64_t left = std::max(report.excess_after, report.shortfall_after);
  std::printf("%-30s %7.2f%% %7.2f%% %7.2f%% %7.2f%% %7.2f%% %7.2fs %7.2fs\n", how.name.c_str(),
              100 * report.crossing_before / weight, 100 * report.crossing_after / weight,
              100 * fault / size, 100 * left / size, 100 * report.moved_size / size, time,
              improve_time);
  job.check_rules(placement, report);
  if (item_count < min_items_for_goals) return;
  CHECK(report.crossing_after <= how.goal * weight);
  if (how.pinned == 0) CHECK(left == std::max<int64_t>(fault - job.move_budget, 0));
}

int main(int argc, char **argv) {
  const long item_count = argc > 1 ? std::atol(argv[1]) : 100'000;
  CHECK(rack_count <= item_count && item_count <= UINT32_MAX);
  const std::string wanted = argc > 2 ? argv[2] : "";
  auto is_wanted = [&](const char *call, const Case &how) {
    return wanted == call || how.name.find(wanted) != std::string::npos;
  };

  std::printf("%-30s %8s %8s %8s %8s %8s\n", "improve", "before", "after", "planted", "moved",
              "time");
  for (const Case &how : cases) {
    if (is_wanted("improve", how)) run(how, item_count);
  }

  std::printf("%-30s %8s %8s %8s %8s %8s %8s %8s\n", "rebalance", "before", "after", "to mend",
              "left", "moved", "time", "improve");
  for (const Upheaval &each : upheavals) {
    if (is_wanted("rebalance", each.how)) run(each, item_count);
  }
}
