// Times the library on generated graphs, checks every rule, and compares what it finds with the
// placement that each graph was built around. A rebalance is timed beside `improve` on the same job.
//
//   bench [ITEMS [improve | rebalance | PART OF A CASE'S NAME]]
#include <algorithm>
#include <chrono>
#include <cmath>
#include <numeric>
#include <random>

#include "job.hpp"

constexpr uint32_t racks_per_side = 8;
constexpr uint32_t rack_count = racks_per_side * racks_per_side;

// In a smaller graph, a rack holds too little for the goals below to be met.
constexpr uint32_t min_items_for_goals = 50'000;

using Rng = std::mt19937_64;

// Returns a number below `limit` that's usually small, so that a few items become hubs.
static uint32_t skewed(Rng &rng, uint32_t limit) {
  double uniform = (rng() >> 11) * 0x1p-53;
  return uniform * uniform * uniform * limit;
}

// Communities of 20 to 500 people, numbered at random. Each person has 10 links, of which about 8
// stay in the community. Whole communities are put on racks.
static Job social_graph(uint32_t item_count, Rng &rng) {
  struct Community { uint32_t first, size, rack; };
  std::vector<uint32_t> people(item_count), headcounts(rack_count);
  std::iota(people.begin(), people.end(), 0);
  for (uint32_t i = 1; i < item_count; i++) std::swap(people[i], people[rng() % (i + 1)]);

  std::vector<Community> community_of(item_count);
  for (uint32_t first = 0; first < item_count;) {
    uint32_t size = std::min(20 + skewed(rng, 480), item_count - first);
    uint32_t rack = std::ranges::min_element(headcounts) - headcounts.begin();
    for (uint32_t i = 0; i < size; i++) community_of[people[first + i]] = {first, size, rack};
    headcounts[rack] += size;
    first += size;
  }

  Job job;
  for (auto [first, size, rack] : community_of) {
    job.add_item(1 + skewed(rng, 20), rack);
    for (int link = 0; link < 10; link++) {
      uint32_t neighbor = rng() % 5 ? people[first + skewed(rng, size)] : skewed(rng, item_count);
      job.add_link(neighbor, 1 + skewed(rng, 10));
    }
  }
  return job;
}

// A square grid, which is cut into square blocks. It has no communities for coarsening to find.
static Job grid_graph(uint32_t item_count, Rng &) {
  const uint32_t block = std::sqrt(item_count / rack_count), side = block * racks_per_side;
  Job job;
  for (uint32_t y = 0; y < side; y++) {
    for (uint32_t x = 0; x < side; x++) {
      job.add_item(1, y / block * racks_per_side + x / block);
      if (x + 1 < side) job.add_link(y * side + x + 1, 1);
      if (y + 1 < side) job.add_link((y + 1) * side + x, 1);
    }
  }
  return job;
}

struct Case {
  std::string name;
  Job (*build)(uint32_t, Rng &);
  double scattered = 0;    // The share of the items that trade racks at random before the call.
  double pinned = 0;       // The share of the items that are pinned.
  double headroom = 0.03;  // Each rack's spare room, as a share of its load.
  double shrunk = 0;       // The share of its capacity that every eighth rack has lost.
  double budget;           // As a share of the total size.
  double goal;             // The share of the weight that may still cross afterward.
};

static const Case cases[] = {
    {.name = "social, drifted", .build = social_graph,
     .scattered = 0.1, .budget = 0.15, .goal = 0.21},
    {.name = "social, drifted, small budget", .build = social_graph,
     .scattered = 0.1, .budget = 0.02, .goal = 0.26},
    {.name = "social, drifted, full racks", .build = social_graph,
     .scattered = 0.1, .headroom = 0, .budget = 0.15, .goal = 0.21},
    {.name = "social, drifted, overfull", .build = social_graph,
     .scattered = 0.1, .shrunk = 0.15, .budget = 0.15, .goal = 0.21},
    {.name = "social, hashed", .build = social_graph,
     .scattered = 1, .budget = 1, .goal = 0.21},
    {.name = "social, hashed, small budget", .build = social_graph,
     .scattered = 1, .budget = 0.1, .goal = 0.77},
    {.name = "social, hashed, half budget", .build = social_graph,
     .scattered = 1, .budget = 0.5, .goal = 0.41},
    {.name = "social, hashed, full racks", .build = social_graph,
     .scattered = 1, .headroom = 0, .budget = 1, .goal = 0.21},
    {.name = "social, hashed, pins", .build = social_graph,
     .scattered = 1, .pinned = 0.02, .budget = 1, .goal = 0.24},
    {.name = "social, hashed, overfull", .build = social_graph,
     .scattered = 1, .pinned = 0.02, .shrunk = 0.15, .budget = 0.1, .goal = 0.77},
    {.name = "grid, drifted, full racks", .build = grid_graph,
     .scattered = 0.1, .headroom = 0, .budget = 0.15, .goal = 0.035},
    {.name = "grid, hashed", .build = grid_graph,
     .scattered = 1, .budget = 1, .goal = 0.042},
};

static void disturb(Job &job, const Case &how, Rng &rng) {
  std::vector<size_t> scattered;
  for (size_t item = 0; item < job.sizes.size(); item++) {
    job.pinned[item] = rng() % 1000 < how.pinned * 1000;
    if (rng() % 1000 >= how.scattered * 1000) continue;
    scattered.push_back(item);
    std::swap(job.current[item], job.current[scattered[rng() % scattered.size()]]);
  }

  job.capacities.resize(rack_count);
  job.capacities = job.loads(job.current);
  for (int64_t &capacity : job.capacities) capacity += capacity * how.headroom;
  for (uint32_t rack = 0; rack < rack_count; rack += 8) job.capacities[rack] *= 1 - how.shrunk;
  job.move_budget = how.budget * std::reduce(job.sizes.begin(), job.sizes.end());
}

template <class Call> static double seconds_for(Call call) {
  const auto start = std::chrono::steady_clock::now();
  call();
  return std::chrono::duration<double>(std::chrono::steady_clock::now() - start).count();
}

static void run(const Case &how, uint32_t item_count) {
  Rng rng(1);
  Job job = how.build(item_count, rng);
  const int64_t planted = job.crossing(job.current);
  disturb(job, how, rng);

  Placement placement = job.current;
  racksplit::Report report;
  const double time =
      seconds_for([&] { report = racksplit::improve(job.graph(), job.limits(), placement); });

  const double weight = std::reduce(job.weights.begin(), job.weights.end());
  const double size = std::reduce(job.sizes.begin(), job.sizes.end());
  std::printf("%-30s %7.2f%% %7.2f%% %7.2f%% %7.2f%% %7.2fs\n", how.name.c_str(),
              100 * report.crossing_before / weight, 100 * report.crossing_after / weight,
              100 * planted / weight, 100 * report.moved_size / size, time);
  job.check_rules(placement, report);
  if (item_count >= min_items_for_goals) CHECK(report.crossing_after <= how.goal * weight);
}

// What happens to the racks before a rebalance.
static void outgrow_a_rack(Job &job) { job.capacities[0] = job.loads(job.current)[0] / 1.1; }

static void retire_a_rack(Job &job) { job.capacities[0] = 0; }

// Every rack that's in use should end with 97% of the mean load.
static void add_a_rack(Job &job) {
  job.capacities.push_back(job.capacities.back());
  const auto in_use = std::ranges::count_if(job.capacities, [](int64_t room) { return room > 0; });
  const int64_t floor = 0.97 * std::reduce(job.sizes.begin(), job.sizes.end()) / in_use;
  for (int64_t capacity : job.capacities) job.floors.push_back(std::min(floor, capacity));
}

static void replace_a_rack(Job &job) {
  retire_a_rack(job);
  add_a_rack(job);
}

struct Upheaval {
  void (*change)(Job &);
  Case how;
};

static const Upheaval upheavals[] = {
    {.change = outgrow_a_rack,
     .how = {.name = "social, outgrown rack", .build = social_graph,
             .budget = 0.05, .goal = 0.198}},
    {.change = retire_a_rack,
     .how = {.name = "social, retired rack", .build = social_graph,
             .budget = 0.02, .goal = 0.203}},
    {.change = retire_a_rack,
     .how = {.name = "social, retired, small budget", .build = social_graph,
             .budget = 0.008, .goal = 0.2}},
    {.change = retire_a_rack,
     .how = {.name = "social, retired, drifted, pins", .build = social_graph,
             .scattered = 0.1, .pinned = 0.02, .budget = 0.15, .goal = 0.205}},
    {.change = retire_a_rack,
     .how = {.name = "social, retired, cramped", .build = social_graph,
             .scattered = 1, .pinned = 0.02, .headroom = 0.005, .budget = 1, .goal = 0.25}},
    {.change = add_a_rack,
     .how = {.name = "social, new rack", .build = social_graph,
             .budget = 0.02, .goal = 0.198}},
    {.change = add_a_rack,
     .how = {.name = "social, new rack, drifted", .build = social_graph,
             .scattered = 0.1, .budget = 0.035, .goal = 0.27}},
    {.change = add_a_rack,
     .how = {.name = "social, new rack, hashed", .build = social_graph,
             .scattered = 1, .budget = 1, .goal = 0.21}},
    {.change = replace_a_rack,
     .how = {.name = "social, replaced rack", .build = social_graph,
             .budget = 0.02, .goal = 0.199}},
    {.change = retire_a_rack,
     .how = {.name = "grid, retired rack", .build = grid_graph,
             .budget = 0.02, .goal = 0.036}},
    {.change = add_a_rack,
     .how = {.name = "grid, new rack", .build = grid_graph,
             .budget = 0.02, .goal = 0.036}},
};

static void run(const Upheaval &upheaval, uint32_t item_count) {
  const Case &how = upheaval.how;
  Rng rng(1);
  Job job = how.build(item_count, rng);
  disturb(job, how, rng);
  upheaval.change(job);

  Placement placement = job.current;
  const double improve_time = seconds_for([&] {
    try {
      racksplit::improve(job.graph(), job.limits(), placement);
    } catch (const racksplit::OverCapacity &) {
      // It has done its search by then, which is all that's wanted here.
    }
  });

  placement = job.current;
  racksplit::BalanceReport report;
  const double time = seconds_for(
      [&] { report = racksplit::rebalance(job.graph(), job.limits(), job.floors, placement); });

  const double weight = std::reduce(job.weights.begin(), job.weights.end());
  const double size = std::reduce(job.sizes.begin(), job.sizes.end());
  const int64_t fault = std::max(report.excess_before, report.shortfall_before);
  const int64_t left = std::max(report.excess_after, report.shortfall_after);
  std::printf("%-30s %7.2f%% %7.2f%% %7.2f%% %7.2f%% %7.2f%% %7.2fs %7.2fs\n", how.name.c_str(),
              100 * report.crossing_before / weight, 100 * report.crossing_after / weight,
              100 * fault / size, 100 * left / size, 100 * report.moved_size / size, time,
              improve_time);
  job.check_rules(placement, report);
  if (item_count < min_items_for_goals) return;
  CHECK(report.crossing_after <= how.goal * weight);
  if (how.pinned == 0) CHECK(left == std::max<int64_t>(fault - job.move_budget, 0));
}

int main(int argc, char **argv) {
  const long item_count = argc > 1 ? std::atol(argv[1]) : 100'000;
  CHECK(rack_count <= item_count && item_count <= UINT32_MAX);
  const std::string wanted = argc > 2 ? argv[2] : "";
  auto is_wanted = [&](const char *call, const Case &how) {
    return wanted == call || how.name.find(wanted) != std::string::npos;
  };

  std::printf("%-30s %8s %8s %8s %8s %8s\n", "improve", "before", "after", "planted", "moved",
              "time");
  for (const Case &how : cases) {
    if (is_wanted("improve", how)) run(how, item_count);
  }

  std::printf("%-30s %8s %8s %8s %8s %8s %8s %8s\n", "rebalance", "before", "after", "to mend",
              "left", "moved", "time", "improve");
  for (const Upheaval &each : upheavals) {
    if (is_wanted("rebalance", each.how)) run(each, item_count);
  }
}
