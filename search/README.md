# How the search works

This page is for someone who changes the library. The code in core/ checks the input, recounts what the search proposes, and decides whether to write it. The code in this folder only proposes.

## Less traffic

The search (search.stet) makes two candidates by collapsing strongly linked pairs, improving the small graph and refining the boundaries as it expands. One pairs items within their racks, and puts a price on the budget so that it goes to the best moves. The other pairs across racks, which finds scattered communities, and then takes moves back until it's within the budget. The better one is polished. If a rack starts out overfull, `improve` has a third candidate, whose items leave that rack before any budget goes on traffic. The best is proposed.

Followers, which are linked only to pinned items or to none, pair with each other. They only compete for a full rack if they'd gain more than what they push out would lose.

## Rebalancing

`rebalance` (rebalancing.stet) has three steps.

1. **Relief** (relief.stet) drains the overfull racks, and then fills the short ones. Each of those collapses the graph and moves the largest groups first, so that linked items go together, and ends by trying every single move. If that strands items on a retired rack, and packing by size wouldn't, it drains again with the large items first, and falls back on that packing.
2. **The search for less traffic** spends the rest of the budget, within limits that give none of the relief back. A retired rack that couldn't be drained is closed to other racks' data (constraints.stet).
3. **The least gain** (least_gain.stet) is applied last. If the call gains too little, it goes back to the relief and sends home each item that isn't needed. It also tries relieving an item at a time, and takes that if it's as well balanced and adds less traffic.

## Measurements

To build [the benchmark](../hosts/cpp/bench.cpp), run `sh hosts/cpp/build.sh dist/bench hosts/cpp/bench.cpp` at the top of the project. These tables are part of what `dist/bench/bench 1000000` printed on 4 cores, for 64 racks that have 3% to spare. The social graph has 10 million links, and the run peaks at 1.1 GB. Budgets are shares of all the data.

The first table is for `improve`. Its middle columns are the share of the weight that crosses, and "planted" is the placement that the graph was generated around.

| A million items | Budget | Before | After | Planted | Time |
|-|-:|-:|-:|-:|-:|
| Social graph, a tenth misplaced | 15% | 34.5% | 19.6% | 19.7% | 15 s |
| The same | 2% | 34.5% | 24.7% | 19.7% | 14 s |
| Social graph, placed at random | 100% | 97.9% | 19.4% | 19.7% | 12 s |
| The same | 10% | 97.9% | 74.7% | 19.7% | 17 s |
| Grid, placed at random | 100% | 98.4% | 0.85% | 0.70% | 2 s |

The second is for `rebalance`, on the social graph, starting from its planted placement. The new rack is the 65th, and every floor is then 97% of the mean load. The times are from a slower run, so `improve`'s time on the same job is beside them.

| A million items | Budget | Excess or shortfall | Crossing weight | Moved | Time | `improve` |
|-|-:|-:|-:|-:|-:|-:|
| A rack is 10% over capacity | 5% | 0.14% to 0 | 19.68% to 19.61% | 5.00% | 23 s | 23 s |
| A rack is drained | 2% | 1.58% to 0 | 19.68% to 19.66% | 1.67% | 23 s | 24 s |
| The same, on the first of two nights | 0.8% | 1.58% to 0.78% | 19.68% to 19.68% | 0.80% | 10 s | 22 s |
| A rack is added | 2% | 1.49% to 0 | 19.68% to 19.66% | 2.00% | 22 s | 20 s |
| The same, with a tenth of the items misplaced | 3.5% | 1.49% to 0 | 34.52% to 24.97% | 3.50% | 25 s | 21 s |

With a least gain of 1% of all the weight, `improve` leaves the planted placement alone, where it would have moved 5% of the data to go from 19.68% to 19.61%. If a rack is also 10% over capacity, `rebalance` cures it by moving 0.14% of the data, and not 5%.
