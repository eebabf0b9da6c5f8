# racksplit

A library for C++ that splits a weighted graph across racks, so that less traffic crosses between them. You pass adjacency arrays, item sizes, rack capacities, pins, a budget for moved data and the current placement. It overwrites the placement if it finds a better one, and reports the crossing weight. Measuring traffic and migrating data are left to you.

There are two calls. `improve` only ever lowers traffic. When racks are outgrown, retired or added, use [`rebalance`](#rebalance), which puts capacities and floors first.

## Build and run

    stet release racksplit.stet --lib c -o out
    cc -O2 -c out/racksplit_rt.c -o out/racksplit_rt.o
    c++ -std=c++20 -O2 -Iout hosts/cpp/planner.cpp out/racksplit_rt.o out/libracksplit.a -pthread -o out/planner
    out/planner

That prints:

```text
crossing weight 33 -> 1, moved size 40
move item 2 to rack 0
move item 3 to rack 1
excess 40 -> 0, shortfall 30 -> 0, crossing weight 1 -> 1, moved size 40
loads 40 0 40
move item 3 to rack 2
move item 4 to rack 2
move item 5 to rack 2
```

## Call it

Start from [planner.cpp](hosts/cpp/planner.cpp), which includes [racksplit.hpp](hosts/cpp/racksplit.hpp) and makes this call:

```cpp
racksplit::Report report = racksplit::improve(
    {.offsets = offsets, .neighbors = neighbors, .weights = weights, .sizes = sizes},
    {.capacities = capacities, .pinned = pinned, .move_budget = 40}, placement);
```

| Array | Type | Length | Meaning |
|-|-|-|-|
| `offsets` | `int64_t` | items + 1 | Item i's links run from `offsets[i]` up to `offsets[i + 1]` |
| `neighbors` | `uint32_t` | links | The item that each link goes to |
| `weights` | `int64_t` | links | Its traffic in that direction. A link that's listed at both ends counts twice |
| `sizes` | `int64_t` | items | In any unit, which capacities and the budget share |
| `capacities` | `int64_t` | racks | For even racks, set these a little above the mean load |
| `pinned` | `uint8_t` | items | An item stays where it is unless this is 0 |
| `placement` | `uint32_t` | items | Each item's rack |

No number may be negative, and the weights and the sizes must each add up to less than 2^63. The report has `crossing_before`, `crossing_after` and `moved_size`. An optional last argument, such as `{.seed = 7, .extra_cycles = 2}`, varies the search or lengthens it, and can set a [least gain](#skip-a-small-gain).

If the call throws, the placement is unchanged.

| Exception | When |
|-|-|
| `racksplit::Malformed` | An array is wrong, or the budget or the least gain is negative. The message says where |
| `racksplit::OverCapacity` | A rack was over its capacity already, and no placement was found that fits and also has less crossing weight, by at least the least gain. `rebalance` takes such a job, and never throws this |
| `std::bad_alloc` | Memory ran out |
| `std::logic_error` | `placement` overlaps another array, or the library ran out of stack. Leave it a little over 1 MiB |

A call uses several cores, unless you limit them with `racksplit_limit_threads(n)`. Threads may call at the same time and share a graph, each with its own placement.

## Rebalance

```cpp
std::vector<int64_t> capacities{60, 0, 60};  // Rack 1 is retired, and rack 2 is new.
std::vector<int64_t> floors{30, 0, 30};
racksplit::BalanceReport balance = racksplit::rebalance(
    {.offsets = offsets, .neighbors = neighbors, .weights = weights, .sizes = sizes},
    {.capacities = capacities, .pinned = pinned, .move_budget = 40}, floors, placement);
```

It takes what `improve` does, and a floor for each rack: the least load that you want there. Pass `{}` if they're all 0. A floor is from 0 to its rack's capacity, and they must add up to less than 2^63, though that may be more than all the data. Otherwise it throws `Malformed`.

*Excess* is the load above the capacities, and *shortfall* is the load missing below the floors, each summed over the racks.
- **Less excess wins, then less shortfall, and then less crossing weight.** So traffic may rise, and only gets the budget that relief leaves. The placement is only overwritten by one that's strictly better in that order. Among equals, it prefers to move less.
- **No rack gets worse.** None ends above both its capacity and its starting load. None ends below both its floor and its starting load, unless it started over capacity.
- **No data is migrated onto a retired rack,** which is one of capacity 0, even if that would lower the traffic or the excess.
- **An excess of 0 doesn't mean that a retired rack has no items.** In both calls, items of size 0 may stay on it, or move to it. Look at the placement before you switch a rack off.
- **A well-formed job is never refused.** If budget, room or pins prevent a full cure, it does what it can, and you can call it again the next night. It never stops where moving one more item would lower the excess, or the shortfall at equal excess.
- **If all items have size 1, it reaches the least excess possible, and then the least shortfall. With unlike sizes it may miss those,** as when a cure takes a trade of two items, or just the right items for a tight budget. It missed them for 102 of the tests' 452 cramped six-item jobs. Rarely, `improve` finds such a trade where `rebalance` doesn't.
- **A drain that fits largest first is finished in one call,** whatever the least gain. That's if only retired racks are over capacity, none of their items is pinned, the budget covers them all, and they'd fit when placed largest first, each on the rack with the least room that holds it. It may choose another placement, to keep linked items together.
- With no floors and a placement that fits, it gives the placement that `improve` does.

The report has `crossing_before` and `crossing_after`, the same for `excess` and `shortfall`, `moved_size`, and each rack's final load in `loads`.

Here is part of `out/bench 1000000 rebalance`, on the social graph that's described below, starting from its planted placement. The new rack is the 65th, and every floor is then 97% of the mean load. The budget and the excess or shortfall are shares of all the data. The times are from a slower run than those below, so `improve`'s time on the same job is beside them. The run peaks at 1.1 GB.

| A million items | Budget | Excess or shortfall | Crossing weight | Moved | Time | `improve` |
|-|-:|-:|-:|-:|-:|-:|
| A rack is 10% over capacity | 5% | 0.14% to 0 | 19.68% to 19.61% | 5.00% | 23 s | 23 s |
| A rack is drained | 2% | 1.58% to 0 | 19.68% to 19.66% | 1.67% | 23 s | 24 s |
| The same, on the first of two nights | 0.8% | 1.58% to 0.78% | 19.68% to 19.68% | 0.80% | 10 s | 22 s |
| A rack is added | 2% | 1.49% to 0 | 19.68% to 19.66% | 2.00% | 22 s | 20 s |
| The same, with a tenth of the items misplaced | 3.5% | 1.49% to 0 | 34.52% to 24.97% | 3.50% | 25 s | 21 s |

It takes up to about twice as long as `improve`. The worst that's been measured is three times, for filling 15,000 new racks with items that have no links, where `improve` has nothing to do. A drain that has to make room for stranded items is tried up to three more times, which has about doubled a call's time.

## Skip a small gain

```cpp
racksplit::Report report = racksplit::improve(graph, limits, placement, {.least_gain = 50'000});
```

Both calls take `least_gain`, in the units of the weights, from 0 to 2^63 - 1. A call's gain is the crossing weight before it, less that of the placement that it found after all its cycles. If the gain is below `least_gain`, your placement is left alone, and the report describes it: each figure is the same after as before, and `moved_size` is 0. Otherwise you get the placement that you would without the option. The default of 0 holds nothing back. The search takes as long either way.

To choose a value, take the least saving in traffic that would repay scheduling and watching one migration, such as 1% of the last report's `crossing_after`.

Racks that are over capacity or under a floor are treated differently:
- **`improve`** throws `OverCapacity` if a rack is overfull and the cure gains too little.
- **`rebalance` still relieves racks, whatever the gain,** if moving any single item would lower the excess, or the shortfall at equal excess. If the call gains too little, it makes just the moves that relief needs: no moved item could go back and leave the balance as good. Any other moves, even those that keep linked items together, are only made if they save `least_gain` compared with that. With unlike sizes, the moves that it skips might have made room for more relief.

On the million-item social graph, with a least gain of 1% of all the weight, `improve` moves nothing where it would have moved 5% of the data to go from 19.68% to 19.61%. If a rack is also 10% over capacity, `rebalance` cures it by moving 0.14% of the data, and not 5%.

## How it works

The search, in search/, makes two candidates by collapsing strongly linked pairs, improving the small graph and refining the boundaries as it expands. One pairs items within their racks, and puts a price on the budget so that it goes to the best moves. The other pairs across racks, which finds scattered communities, and then takes moves back until it's within the budget. The better one is polished. Followers, which are linked only to pinned items, pair with each other, and only compete for a full rack if they'd gain more than what they push out would lose. If a rack starts out overfull, there's a third candidate, whose items leave that rack before any budget goes on traffic. The best is proposed. The code in core/ checks the input, recounts the proposal and decides whether to write it.

`rebalance` first drains the overfull racks, and then fills the short ones. Each step collapses the graph and moves the largest groups first, so that linked items go together, and ends by trying every single move. If that strands items on a retired rack, and packing by size wouldn't, it drains again with the large items first, and falls back on that packing. Then the search above spends the rest of the budget, within limits that give none of the relief back. If all that gains too little, it goes back to the relief and sends home each item that isn't needed. It also tries relieving an item at a time, and takes that if it's as well balanced and adds less traffic.

The result may not be the best there is. Leave the racks some room: the search can trade items between full racks, but finds little or nothing if they're exactly full and few items have the same size.

[bench.cpp](hosts/cpp/bench.cpp) builds like the planner. Here is part of `out/bench 1000000`, on 4 cores, with 64 racks that have 3% to spare. The social graph has 10 million links, and the run peaks at 1.1 GB. The middle columns are the share of the weight that crosses, and "planted" is the placement that the graph was generated around.

| A million items | Budget | Before | After | Planted | Time |
|-|-:|-:|-:|-:|-:|
| Social graph, a tenth misplaced | 15% | 34.5% | 19.6% | 19.7% | 15 s |
| The same | 2% | 34.5% | 24.7% | 19.7% | 14 s |
| Social graph, placed at random | 100% | 97.9% | 19.4% | 19.7% | 12 s |
| The same | 10% | 97.9% | 74.7% | 19.7% | 17 s |
| Grid, placed at random | 100% | 98.4% | 0.85% | 0.70% | 2 s |

## What's proved, checked and tested

**Proved** of both calls, for any input and options (the claims are in racksplit.stet):
- A call ends, in a report or a refusal. It can't overflow, index out of range or panic in any other way, unless it runs out of memory or stack.
- Malformed arrays and a negative least gain are always refused, and a call that's refused leaves the placement alone.
- No pinned item moves, and the moved size is within the budget.
- Every figure in a report equals an exact recount.
- When the search for less traffic compares two candidates, it keeps the one with less excess, then less shortfall, then less crossing weight, and then the one that moves less (the claims are in search/candidate.stet). That it compares all of its candidates is only tested.

Of `improve`:
- A well-formed job whose placement fits always gets a report. If a job is refused as over capacity, the rack that's named really is.
- After a report, no rack is over its capacity. The search is proved never to propose a placement that breaks a limit. Its proposal is still checked on every call, and that check is proved never to fail.
- The placement only changes to one with strictly less crossing weight, that gains at least the least gain.
- If the search proposes such a placement, it's written (the claim is in core/review.stet).

Of `rebalance` (its terms are defined in core/rules.stet):
- Bad floors are always refused, and a well-formed job never is.
- No rack gets worse, and no item of size above 0 ends on a retired rack unless it started there. Both are checked on every call: the search drops any candidate that would break them. That this doesn't cost it its good candidates is only tested.
- The placement only changes to one that's strictly better.
- With a least gain above 0, the placement only changes if it gains that much, or if relief was due and the racks end better balanced. Relief is due if a single move could have lowered the excess, or the shortfall at equal excess.
- If it changes for too small a gain, the result is bare relief, or saves the least gain compared with some bare relief. Relief is bare if no moved item could go back within the rules and leave the balance as good, and no single move would improve it.
- What the search found is kept if it gains enough, or if the least gain is 0 (the claim is in search/rebalancing.stet).
- When it returns, no single move that the rules allow would lower the excess, or the shortfall at equal excess.

**Where the proofs stop.** They don't say that the search lowers traffic: one that never moved an item for traffic's sake would meet them all. They put no limit on time, memory or the depth of recursion. They cover the Stet code and not the C++ header, and rely on the claims of Stet's own library, which are proved separately. They assume that parallel work gives a plain loop's result.

Nor do they say that relief makes the best use of the budget or the room. With unlike sizes, other items might have cured a rack with less data moved, and a rack may stay overfull though there was room and budget to cure it. [REVIEWS.md](REVIEWS.md) has some gaps that are still open, beside the faults that have since been mended.

**Only tested:**
- That it finds good placements, against every placement of small jobs and the planted ones of large graphs.
- That `improve` relieves an overfull rack when a placement exists that fits and has less crossing weight. It can miss one if there's little room, budget or traffic to spare, and did for 3 of 218 such jobs with six items.
- That `rebalance` reaches the least excess and shortfall if all items have size 1, gives relief the budget first, moves linked items together, and matches `improve` when there's nothing to relieve. Its time is only measured.
- That a drain which fits largest first is finished in one call, against a plain model on thousands of cramped jobs, and that it still keeps linked items together.
- That the least gain doesn't steer the search, so a gain that's enough gives the placement that you'd get without it.
- That bare relief prefers the moves that add less traffic, and that other moves are measured against the very relief that you'd get without them.
- That followers of pinned items don't spoil the result for items whose room and budget they don't take.
- That items with no links take less memory than linked ones.
- That each extra cycle is run, and never makes what the search finds worse. With a least gain, `rebalance` may then hold back a placement that's better balanced and gains less.
- That the same input and options give the same result on any number of cores.
- That a refusal's message names the right array and entry.
- The C++ interface and its exceptions, that a lack of memory leaves the placement alone, and that 1.25 MiB of stack is enough.
