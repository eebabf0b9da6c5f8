# racksplit

A library for C++ that splits a weighted graph across racks, so that less traffic crosses between them. You pass adjacency arrays, item sizes, rack capacities, pins, a budget for moved data and the current placement. It overwrites the placement if it finds a better one, and reports the crossing weight. Measuring traffic and migrating data are left to you.

## Build and run

    stet release racksplit.stet --lib c -o out
    cc -O2 -c out/racksplit_rt.c -o out/racksplit_rt.o
    c++ -std=c++20 -O2 -Iout hosts/cpp/planner.cpp out/racksplit_rt.o out/libracksplit.a -pthread -o out/planner
    out/planner

That prints:

```text
crossing weight 33 -> 1, moved size 40
move item 2 to rack 0
move item 3 to rack 1
```

## Call it

Start from [planner.cpp](hosts/cpp/planner.cpp), which includes [racksplit.hpp](hosts/cpp/racksplit.hpp) and makes this call:

```cpp
racksplit::Report report = racksplit::improve(
    {.offsets = offsets, .neighbors = neighbors, .weights = weights, .sizes = sizes},
    {.capacities = capacities, .pinned = pinned, .move_budget = 40}, placement);
```

| Array | Type | Length | Meaning |
|-|-|-|-|
| `offsets` | `int64_t` | items + 1 | Item i's links run from `offsets[i]` up to `offsets[i + 1]` |
| `neighbors` | `uint32_t` | links | The item that each link goes to |
| `weights` | `int64_t` | links | Its traffic in that direction. A link that's listed at both ends counts twice |
| `sizes` | `int64_t` | items | In any unit, which capacities and the budget share |
| `capacities` | `int64_t` | racks | For even racks, set these a little above the mean load |
| `pinned` | `uint8_t` | items | An item stays where it is unless this is 0 |
| `placement` | `uint32_t` | items | Each item's rack |

No number may be negative, and the weights and the sizes must each add up to less than 2^63. The report has `crossing_before`, `crossing_after` and `moved_size`. An optional last argument, such as `{.seed = 7, .extra_cycles = 2}`, varies the search or lengthens it.

If the call throws, the placement is unchanged.

| Exception | When |
|-|-|
| `racksplit::Malformed` | An array is wrong. The message says where |
| `racksplit::OverCapacity` | A rack was over its capacity already, and no placement was found that fits and also has less crossing weight |
| `std::bad_alloc` | Memory ran out |
| `std::logic_error` | `placement` overlaps another array, or the library ran out of stack. Leave it a little over 1 MiB |

A call uses several cores, unless you limit them with `racksplit_limit_threads(n)`. Threads may call at the same time and share a graph, each with its own placement.

## How it works

The search, in search/, makes two candidates by collapsing strongly linked pairs, improving the small graph and refining the boundaries as it expands. One pairs items within their racks, and puts a price on the budget so that it goes to the best moves. The other pairs across racks, which finds scattered communities, and then takes moves back until it's within the budget. The better one is polished. If a rack starts out overfull, there's a third candidate, whose items leave that rack before any budget goes on traffic. The best is proposed. The code in core/ checks the input, recounts the proposal and decides whether to write it.

The result may not be the best there is. Leave the racks some room: the search can trade items between full racks, but finds little or nothing if they're exactly full and few items have the same size.

[bench.cpp](hosts/cpp/bench.cpp) builds like the planner. Here is part of `out/bench 1000000`, on 4 cores, with 64 racks that have 3% to spare. The social graph has 10 million links, and the run peaks at 1.1 GB. The middle columns are the share of the weight that crosses, and "planted" is the placement that the graph was generated around.

| A million items | Budget | Before | After | Planted | Time |
|-|-:|-:|-:|-:|-:|
| Social graph, a tenth misplaced | 15% | 34.5% | 19.6% | 19.7% | 15 s |
| The same | 2% | 34.5% | 24.7% | 19.7% | 14 s |
| Social graph, placed at random | 100% | 97.9% | 19.4% | 19.7% | 12 s |
| The same | 10% | 97.9% | 74.7% | 19.7% | 17 s |
| Grid, placed at random | 100% | 98.4% | 0.85% | 0.70% | 2 s |

## What's proved, checked and tested

**Proved,** for any input and options (the claims are in racksplit.stet):
- A call ends, in a report or a refusal. It can't overflow, index out of range or panic in any other way, unless it runs out of memory or stack.
- Malformed arrays are always refused. Well-formed ones whose placement fits always get a report, and the others are only refused if the rack that's named is over its capacity.
- After a report, no rack is over its capacity, no pinned item has moved, and the moved size is within the budget. The search is proved never to propose anything else. Its proposal is still checked on every call, and that check is proved never to fail.
- The reported crossing weights and moved size equal an exact recount.
- The placement only changes to one with strictly less crossing weight, and never in a call that's refused.
- If the search proposes a placement with less crossing weight, it's written (the claim is in core/review.stet).
- When the search compares two candidates, it keeps the one that overfills less, then the one with less crossing weight, and then the one that moves less (the claims are in search/search.stet). That it compares all of its candidates is only tested.

**Where the proofs stop.** They don't say that the search finds anything: one that never moved an item would meet them all. They put no limit on time, memory or the depth of its recursion. They cover the Stet code and not the C++ header, and assume that parallel work gives a plain loop's result.

**Only tested:**
- That it finds good placements, against every placement of small jobs and the planted ones of large graphs.
- That it relieves an overfull rack when a placement exists that fits and has less crossing weight. It can miss one if there's little room, budget or traffic to spare, and did for 3 of 218 such jobs with six items.
- That items with no links take less memory than linked ones.
- That each extra cycle is run, and never makes the result worse.
- That the same input and options give the same result on any number of cores.
- That a refusal's message names the right array and entry.
- The C++ interface and its exceptions, that a lack of memory leaves the placement alone, and that 1.25 MiB of stack is enough.
