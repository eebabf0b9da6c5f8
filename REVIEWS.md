# Reviews

## 2027-01-08, at 3c1180b
Two bugs, both in `rebalance` with a least gain above 0. Items and racks count from 0. Unless an input says otherwise, sizes are 1, links are listed once, nothing is pinned and the seed is 0.

### Bug 1. With a least gain, a rack that's just under its floor sets off a large migration that gains nothing
**Input.** 100,000 items in a row, each linked to the next with weight 1, all on rack 0. Item 0 is pinned. Capacities are 100,000 and 100,000, floors are 0 and 1, the budget is 100,000, and the least gain is 1.

**Right answer.** Move the last item to rack 1: shortfall 1 to 0, crossing 0 to 1, moved size 1. That's what the call does with no least gain. The ticket says that no data is migrated for a gain below the least gain, and README.md and NOTES.md say that a call which gains too little makes only the moves for relief. NOTES.md lets a rack end well above its floor to keep linked items together, but here that saves no traffic, and among equals the call is to prefer moving less.

**What it did.** It moved **38,487 items**, for the same shortfall of 0 and the same crossing of 1. So the option that's meant to stop needless migrations causes one. With four items in the row, it gives 0, 0, 1, 1 and not 0, 0, 0, 1.

It also shows in these:
- **No links at all.** The same job with no links and no pin moves 2,048 items, at a least gain of 1 or of 2^63 - 1. With none, it moves 1.
- **More traffic as well as more data.** Take bench.cpp's `grid_graph(100000)` as planted, with capacities of 2,281, a budget of 4,867, and a floor of 1,522 on rack 0 alone, which is 1 short. Moving one item cures it, and takes crossing from 4,368 to 4,370. With a least gain of 1,940 (1% of the weight), the call moves 696 items and ends at 4,405.
- **Moves for traffic that don't earn the least gain.** On that grid with a least gain of 100, it moves 3,783 items and ends at 4,292. That saves 76 on the start, and 78 on the one-item cure.
- **The social graph,** at 200,000 items with 25% to spare and a least gain of 62,000 (1%). With every fourth rack 1 under its floor, it moves 13,293, or 1.2% of all the data, to cure a shortfall of 16 and gain 496. The ticket was filed over 0.9%.

### Bug 2. With a least gain, an overfull rack sheds items that needn't leave
**Input.** Two items of sizes 1 and 3 on rack 0, with no links or floors. Capacities are 1 and 6, the budget is 4, and the least gain is 1.

**Right answer.** 0, 1, with a moved size of 3, as with no least gain. Item 0 fits where it is once item 1 has left, so its move is neither relief nor a gain.

**What it did.** 1, 1, with a moved size of 4. With 1,000 items of size 1 and then one of 1,001, capacities of 1,000 and 5,000 and an ample budget, it moves all 2,001, where it moves 1,001 with no least gain.

### Known gaps, for the owner to decide
README.md or NOTES.md allows each of these, but they could hurt.
- **A least gain can leave a retired rack undrained for good.** On the social graph at 50,000 items with 5% to spare, I retired a rack that had one item of size 500, and gave another rack room for 600. With no least gain, one call drains it. With 20,000, the other items move and the large one stays, on all four graphs that I tried. I ran one for two more nights, and nothing moved. The room was there at the start, and the budget was all the data.
- **A drain can give a large item's only room to small ones,** even with no least gain and no limit on the budget. Items of sizes 1 and 2 are on rack 0, and capacities are 0, 2, 1. The call gives 1, 0 and leaves an excess of 2, though 2, 1 fits. With 100 items of size 1, then one of 100, and capacities of 0, 100, 99, 99, the large one stays too, but it's drained if it's listed first. README.md's examples of a miss are a trade and a tight budget, and this is neither.
- **`improve` says "no better placement was found" when the least gain held back a cure.** Sizes are 5, 1, 1 on racks 0, 1, 2, item 2 is pinned, items 1 and 2 have a link of weight 3, and capacities are 0, 5, 2. With no least gain it's cured. With 4 it throws that message, which doesn't point to the option, and `rebalance` leaves the excess at 5.
- **`improve` can refuse an overfull job that `rebalance` cures with less traffic,** as it did for 35 of 80,000 random jobs. One has sizes 2, 4, 1, 5 on racks 1, 0, 0, 1, links 2 to 0 of weight 1 and 3 to 1 of weight 2, capacities 13, 2, 11 and a budget of 6. The placement 1, 0, 2, 0 fits, and takes crossing from 3 to 1.
- **`rebalance` can take more than README.md's worst case of three times `improve`.** On 50,000 randomly linked items and as many racks, with no real capacities and random floors, it took 2.4 s against 0.4 s.

### What else I tried, and found nothing in
All of it was through the C++ header, on a release build.
- 80,000 random jobs of 2 to 151 items, with pins, floors, ties and sizes of 0. I checked the limits and the reports against a recount, that a gain equal to the least gain changes nothing, that extra cycles never hurt, that the two calls agree on a job that fits and has no floors, and that items of size 1 reach the least excess.
- 900 jobs of 50,000 items, mixing stars, rows, trees, hubs and random links, 2 to 50,000 racks, sizes from 0 to hundreds of millions, and full, retired and boundless racks. None broke a limit or took over 6 s. Five slow ones, run together at 400,000 items, took 11 to 90 s a call.
- An empty job, six threads on one graph, a call after `fork`, a caller with another rounding mode and floating-point traps, a placement that overlaps `neighbors`, and 60 calls in a row to look for a leak.

## 2027-01-08, at 7761b4d
A second look at the same code, where the review above didn't go. Its two bugs are still open. One more bug, in both calls, and it breaks no limit or report. The conventions are those above, and there's no least gain.

### Bug 3. Items that are linked only to a pinned item stop groups from moving, anywhere in the graph
**Input.** Ten items. Item 0 is pinned on rack 0, and each of the other nine has a link of weight 1 to it. Items 1 and 2 are on rack 1, and have a link of weight 5 between them. Items 3 to 9 are on rack 0. Capacities are 10 and 10, and the budget is 10.

**Right answer.** Move items 1 and 2 to rack 0, which takes crossing from 2 to 0. SPEC.md says that the library collapses strongly linked pairs and places those, and there's room and budget for everything. Items 3 to 9 are where they belong and stand in nobody's way. Take away one of them, and the call finds this answer.

**What it did.** Both calls moved nothing, and reported 2 before and after. So did `improve` for each of 100 seeds, with 10 extra cycles.

README.md allows a result that isn't the best. But here the whole gain is lost without warning, over items that have no part in it, and a pinned hub with many followers is ordinary in a social network. It also shows in these:
- **At scale.** In place of the pair, put 1,000 groups of ten on rack 1. Each item has a link of weight 5 to the rest of its group, and one of weight 1 to item 0. Capacities and the budget are the number of items. With 5,000 followers on rack 0, crossing goes from 10,000 to 0. With 10,000 or 20,000 it **stays at 10,000**. With 20,000 it goes to 0 again if the followers are pinned too, or lose their links, or if item 0 isn't pinned.
- **In a part of the graph that has no link to them.** Take bench.cpp's `grid_graph(50000)`, shuffled over its 64 racks, with 3% to spare and no limit on the budget. Add a 65th rack that's exactly filled by a pinned item and its followers, each with one link of weight 1, so that none of their traffic crosses. With no followers, crossing ends at 3,270. With 50,000 it ends at 5,728, and with 200,000 at **16,730**. For `social_graph(50000)`, the same three are 311,348, 355,495 and 383,374.

### Known gaps, for the owner to decide
README.md or NOTES.md allows each of these, but they could hurt.
- **`rebalance` migrates data onto a retired rack,** if there's too little room to drain it. Three items are on racks 1, 0, 0, item 2 has a link of weight 1 to item 0, capacities are 0, 1, and the budget is 3. The call gives 0, 1, 0, so item 0 now has to leave again. On the social graph at 50,000 items, with a tenth misplaced, 0.5% to spare and an ample budget, 73 items moved onto the retired rack. The rules only limit a rack's load.
- **A rack that's reported as drained can still hold items of size 0.** Sizes are 0, 0, 1, all on rack 0, items 0 and 1 are linked, capacities are 0, 5, and the budget is 5. `rebalance` gives 0, 0, 1 with an excess of 0. A planner that takes this to mean an empty rack would switch it off with two items on it.
- **One item that can't move makes a tight budget buy less.** On the social graph at 50,000 items, with a tenth misplaced, 3% to spare and a budget of 2%, `improve` saves 159,394. Add an item as large as the budget, on a rack of its own, with a link of weight 200,000 to a pinned item that fills another. It can't go there, and doesn't, but the saving falls to 128,560. Three extra cycles don't help, and pinning the item does.
- **With unlike sizes, `rebalance` now and then makes a move that does nothing, or leaves a single move that would save traffic.** I saw each in about 1 of 5,000 small random jobs. One has sizes 3, 3, 6 on racks 3, 1, 3, links 1 to 0 of weight 4 and 2 to 0 of weight 5, capacities 3, 9, 4, 14, 6, floors 3, 6, 0, 0, 0 and a budget of 12. It gives 0, 3, 1 and moves 12, where 0, 1, 1 is as good and moves 9.

### What else I tried, and found nothing in
All of it was through the C++ header, on a release build.
- 577,500 random jobs of up to 4,000 items of size 1, with pins, floors and tight budgets. Each reached the least excess and then the least shortfall, by a formula of my own, both with no least gain and with the largest. On a fifth of them I compared empty floors with floors of 0, and they agreed.
- About 380,000 small random jobs for `improve`, with weights up to 10^12. None ended where a single move would have saved traffic.
- 192 jobs of 64,000 items that were built around a crossing weight of 0, from stars, rows, trees and communities, some with pins or with just the budget needed. Each lost at least 95% of its crossing weight.
- One change at a time to the social graph and the grid: weights or sizes a billion times larger, a few huge links, a boundless rack, more room, more budget, and idle items of size 0. None made the result as much as 1% worse.
- Rebalancing 400,000 items with sizes up to 2^40, on as many as 40,000 racks, most with floors equal to their capacities. None took over 10 s.
- Thread stacks from 16 KiB up, fibers, too little address space and then a retry, a profiler's signals, odd thread limits, calls from `atexit` and from a thread's destructor, and 40 threads at once. Each gave the usual placement, or threw and left mine alone.
