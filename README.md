# racksplit

Requests slow down when linked pieces of data sit on different racks. racksplit is a library for C++ that decides which rack each piece should be on, so that less traffic crosses between racks. It respects each rack's capacity, leaves pinned pieces where they are, and moves no more data than you allow. Measuring the traffic and migrating the data are left to you.

It has two calls. `improve` lowers the traffic of a placement, and is the one for an ordinary night. `rebalance` is for when racks are outgrown, retired or added, and puts their loads first.

## A first run

The pieces of data are called items, and the traffic between two of them is the weight of a link. The crossing weight is the total weight of the links between racks. In this example, items 0 to 2 are one circle of friends and items 3 to 5 are another, and each circle has a member on the wrong rack. Save it as example.cpp, at the top of this project.

```cpp
#include <iostream>

#include "racksplit.hpp"

int main() {
  // Item 0 links to items 1 and 2, with weights 9 and 8. Item 1 links to item 2, and so on.
  std::vector<int64_t> offsets{0, 2, 3, 4, 6, 7, 7};
  std::vector<uint32_t> neighbors{1, 2, 2, 3, 4, 5, 5};
  std::vector<int64_t> weights{9, 8, 7, 1, 9, 8, 7};
  std::vector<int64_t> sizes{10, 10, 20, 20, 10, 10};
  std::vector<int64_t> capacities{60, 60};
  std::vector<uint8_t> pinned{1, 0, 0, 0, 0, 0};
  std::vector<uint32_t> placement{0, 0, 1, 0, 1, 1};

  racksplit::Report report = racksplit::improve(
      {.offsets = offsets, .neighbors = neighbors, .weights = weights, .sizes = sizes},
      {.capacities = capacities, .pinned = pinned, .move_budget = 40}, placement);

  std::cout << "crossing weight " << report.crossing_before << " -> " << report.crossing_after
            << ", moved size " << report.moved_size << "\nplacement";
  for (uint32_t rack : placement) std::cout << " " << rack;
  std::cout << "\n";
}
```

Then build the library and the example, and run it. You need `stet`, and compilers for C and C++20.

```sh
stet release racksplit.stet --lib c -o out
cc -O2 -c out/racksplit_rt.c -o out/racksplit_rt.o
c++ -std=c++20 -O2 -Iout -Ihosts/cpp example.cpp out/racksplit_rt.o out/libracksplit.a -pthread -o out/example
out/example
```

Items 2 and 3 trade places, and the example prints this:

```text
crossing weight 33 -> 1, moved size 40
placement 0 0 0 1 1 1
```

[planner.cpp](hosts/cpp/planner.cpp) builds in the same way. It goes on to retire a rack with `rebalance`, and is a good start for a program of your own.

## What you pass in

Items and racks are numbered from 0. No number may be negative.

| Array | Type | Length | Meaning |
|-|-|-|-|
| `offsets` | `int64_t` | items + 1 | Item i's links run from `offsets[i]` up to `offsets[i + 1]` |
| `neighbors` | `uint32_t` | links | The item that each link goes to |
| `weights` | `int64_t` | links | Its traffic in that direction. A link that's listed at both ends counts twice |
| `sizes` | `int64_t` | items | In any unit, which capacities and the budget share |
| `capacities` | `int64_t` | racks | For even racks, set these a little above the mean load |
| `pinned` | `uint8_t` | items | An item stays where it is unless this is 0 |
| `placement` | `uint32_t` | items | Each item's rack |

The sizes of the items that end on another rack add up to no more than `move_budget`. `improve` only overwrites `placement` if it finds one that fits every rack and has strictly less crossing weight.

Both calls take options as a last argument, such as `{.seed = 7, .extra_cycles = 2}`. The same input and options always give the same placement, and another `seed` may give another. Each of the `extra_cycles` searches again, and never makes what's found worse. The third option is the [least gain](#skipping-a-small-gain).

A call uses several cores, unless you limit them with `racksplit_limit_threads(n)`. Threads may call at the same time and share a graph, each with its own placement.

If a call throws, your placement is unchanged.

| Exception | When it's thrown |
|-|-|
| `racksplit::Malformed` | An array is wrong, or the budget or the least gain is negative. The message names the first flaw, looking at the other arrays and the budget, then at the floors, and then at the least gain. |
| `racksplit::OverCapacity` | A rack was over its capacity already, and `improve` found no placement that fits and also lowers the crossing weight, by at least the least gain. It names the first such rack. `rebalance` never throws this. |
| `std::bad_alloc` | Memory ran out. |
| `std::logic_error` | `placement` overlaps another array, or the library ran out of stack. |

## When racks change

`rebalance` takes what `improve` does, and also a floor for each rack, which is the least load that you want there. To retire a rack, give it a capacity of 0. To fill a new one, give it a floor. These lines could follow the call in the example above.

```cpp
capacities = {60, 0, 60};  // Rack 1 is retired, and rack 2 is new.
std::vector<int64_t> floors{30, 0, 30};
racksplit::BalanceReport balance = racksplit::rebalance(
    {.offsets = offsets, .neighbors = neighbors, .weights = weights, .sizes = sizes},
    {.capacities = capacities, .pinned = pinned, .move_budget = 40}, floors, placement);
```

A floor is from 0 to its rack's capacity, and the floors may add up to more than all the data. Pass `{}` if they're all 0. With no floors and a placement that fits, `rebalance` gives the placement that `improve` does.

The load above the capacities is called the *excess*, and the load that's missing below the floors is the *shortfall*. Moves that lower them are called *relief*. `rebalance` spends the budget on excess first, then on shortfall, and then on traffic, so traffic may rise. It only overwrites your placement with one that's strictly better in that order. Its report has the crossing weight, the excess and the shortfall before and after the call, the moved size, and each rack's final load.

No rack gets worse. None ends above both its capacity and its starting load, and none ends below both its floor and its starting load, unless it started over capacity. No data is migrated onto a retired rack. If budget, room or pins prevent a full cure, the call does what it can, and you can call it again the next night.

One call finishes a drain if only retired racks are over capacity, none of their items is pinned, the budget covers them all, and they fit largest first. That means that they'd fit if each, from the largest down, went to the rack with the least room that holds it. The call may choose another placement, to keep linked items together.

## Skipping a small gain

A migration has a cost of its own, so both calls take an option such as `{.least_gain = 50'000}`, in the units of the weights. Choose the least saving that would repay one migration, such as 1% of the last report's `crossing_after`. The default of 0 holds nothing back.

A call's gain is the crossing weight before it, less that of the placement that it found after all its cycles. If the gain is enough, you get the placement that you would without the option. If it isn't, your placement is left alone, and the report describes it. The search takes as long either way.

There are two exceptions. `improve` throws `OverCapacity` if a rack is overfull and the cure gains too little. `rebalance` relieves racks whatever the gain, if moving any single item would lower the excess, or the shortfall at equal excess. It then makes just the moves that relief needs. Other moves, even those that keep linked items together, are only made if they save the least gain compared with that.

## Limits

**The input has these bounds.**
- There may be up to 2^32 - 1 items, and as many racks.
- The weights, the sizes and the floors must each add up to less than 2^63.
- A call needs a little over 1 MiB of stack.

**The result may not be the best there is.**
- The search finds little or nothing if the racks are exactly full and few items have the same size, so leave them some room.
- It rounds weights to 24 significant bits, and may miss a gain that's smaller than that. Reports, limits, the comparison with the least gain and the decision to overwrite are exact.
- `improve` can refuse an overfull job that has a cure, if there's little room, budget or traffic to spare. It did for 3 of the tests' 218 such jobs with six items.
- `improve` can refuse an overfull job that `rebalance` cures with less traffic. Its message doesn't say when the least gain was the cause.
- If all items have size 1, `rebalance` reaches the least excess possible, and then the least shortfall. With unlike sizes it may miss those, as when a cure takes a trade of two items, or just the right items for a tight budget. It missed them for 102 of the tests' 452 cramped jobs with six items. Rarely, `improve` finds such a trade where `rebalance` doesn't.
- With unlike sizes, `rebalance` now and then makes a move that gains nothing, and other items might have cured a rack with less data moved.
- Followers are items that are linked only to pinned ones. Those on a rack with no floor may be used to fill other racks, which can leave more traffic.
- A least gain may hold up relief that takes several moves at once, or that the skipped moves for traffic would have made room for. So with extra cycles, it may hold back a placement that's better balanced and gains less. It never holds up a drain that fits largest first.

**An excess of 0 doesn't mean that a retired rack is empty.** In both calls, items of size 0 may stay on it, or move to it. Look at the placement before you switch a rack off.

**Time and memory are only measured.**
- On 4 cores, a million items with 10 million links usually take from 10 to 25 seconds, and 1.1 GB. With several overfull racks, `improve` has taken nearly 40 seconds.
- `rebalance` usually takes up to about twice as long as `improve`. With as many racks as items, it has taken four to six times as long.
- A drain that has to make room for stranded items is tried up to three more times, which has about doubled a call's time.

## What's proved and what's only tested

The library is written in Stet, whose compiler proves its claims for any input and options. The main claims are in racksplit.stet, and their terms are defined in core/rules.stet and core/recount.stet.

**These are proved of both calls.**
- A call ends, in a report or a refusal. It can't overflow, index out of range or panic in any other way, unless it runs out of memory or stack.
- Malformed arrays and a negative least gain are always refused, and a call that's refused leaves the placement alone.
- No pinned item moves, and the moved size is within the budget.
- Every figure in a report equals an exact recount.
- When the search for less traffic compares two candidates, it keeps the one with less excess, then less shortfall, then less crossing weight, and then the one that moves less. That it compares all of its candidates is only tested.

**These are proved of `improve`.**
- A well-formed job whose placement fits always gets a report. If a job is refused as over capacity, the rack that's named really is.
- After a report, no rack is over its capacity.
- The placement only changes to one that has strictly less crossing weight, and gains at least the least gain. If the search proposes such a placement, it's written.

**These are proved of `rebalance`.**
- Bad floors are always refused, and a well-formed job never is.
- No rack gets worse, and no item of size above 0 ends on a retired rack unless it started there. Both are checked on every call: the search drops any candidate that would break them. That this doesn't cost it its good candidates is only tested.
- The placement only changes to one that's strictly better.
- When the call returns, no single move that the rules allow would lower the excess, or the shortfall at equal excess.
- What the search found is kept if it gains enough, or if the least gain is 0.
- With a least gain above 0, the placement only changes for a smaller gain if a single move could have brought relief, and the racks end better balanced. The result is then bare relief, or saves the least gain compared with some bare relief. Relief is bare if no moved item could go back within the rules and leave the balance as good, and no single move would improve it.

The proofs don't say that the search lowers traffic: one that never moved an item for traffic's sake would meet them all. Nor do they say that relief makes the best use of the budget or the room, and they put no limit on time, memory or the depth of recursion. They cover the Stet code and not the C++ header. They rely on the claims of Stet's own library, which are proved separately, and assume that parallel work gives a plain loop's result.

**These are only tested.**
- The search finds good placements. They're compared with every placement of small jobs, and with those that large graphs were generated around.
- `improve` nearly always relieves an overfull rack, when a placement exists that fits and has less crossing weight.
- `rebalance` reaches the least excess and shortfall if all items have size 1, gives relief the budget first, moves linked items together, and matches `improve` when there's nothing to relieve.
- A drain that fits largest first is finished in one call, and still keeps linked items together.
- The least gain doesn't steer the search, so a gain that's enough gives the placement that you'd get without it.
- Bare relief prefers the moves that add less traffic, and other moves are measured against the very relief that you'd get without them.
- Followers don't spoil the result for items whose room and budget they don't take.
- Items with no links take less memory than linked ones.
- Each extra cycle is run, and never makes what the search finds worse.
- The same input and options give the same result on any number of cores.
- A refusal names the right array and entry, and the first of several flaws or overfull racks.
- The C++ interface passes on its options and throws the right exceptions, a lack of memory leaves the placement alone, and 1.25 MiB of stack is enough.

## Working on the library

`stet prove` proves the claims, and `stet test --scripts` runs the tests, the C++ callers and the example above. [NOTES.md](NOTES.md) lists the rules that must always hold. [search/README.md](search/README.md) explains how the search works, and has the benchmark's figures.
