# Notes

## Open questions
- **What if a rack is over its capacity already?** Relieving it may raise the crossing weight, and then two rules conflict. The library looks for a placement that keeps every rule, with strictly less crossing weight. If it finds none, which can happen though one exists, it fails with `over_capacity` and writes nothing. So it can't be relied on to drain a rack, and one rack that can't be relieved blocks every improvement elsewhere. Should capacity win instead?
- **Must it work on racks that are exactly full?** If few items have the same size, no trade fits, and it reports no change without saying why. One such graph stayed at 35% crossing, and fell to 20% with 0.1% of room on each rack. It's taken that a planner can leave that room.
- **Should a move have to gain some least amount?** It needn't, so a large budget may go on very little: one graph of hubs moved 74% of its data to cut crossing weight by 0.04%. The alternative is an option for the least gain for each unit moved.
- **Does "balanced" ask for more than the capacities?** It's taken not to, so a rack may be emptied if the others have room. A planner that wants even racks passes capacities a little above the mean load.
- **Does a link that's listed at both ends count twice?** It does. Each entry is read as the traffic in one direction, so the arrays needn't be symmetric. For symmetric arrays the crossing weight is twice the usual edge cut.
- **Is "traffic between racks" one number?** It's taken to be the total crossing weight, and not a figure for each pair of racks.

## Rules that always hold
1. **Capacity.** After a call that succeeds, no rack holds more than its capacity.
2. **Pins.** A pinned item never moves.
3. **Budget.** The sizes of the items that end on another rack add up to no more than the budget.
4. **Exact report.** The reported crossing weights and moved size equal an exact recount.
5. **Only better.** My placement is overwritten only by one with strictly less crossing weight, and a call that fails leaves it alone.
6. **Fair refusal.** Malformed arrays are refused, and well-formed ones whose placement fits never are.
7. **Always an answer.** Given enough memory and stack, every call ends in a report or a refusal.

## Other rules
- An item counts against the budget once, if it ends on another rack, however often the search moved it. An item of size 0 moves for free, even with a budget of 0.
- Within the budget, less crossing weight always wins, however much more data it moves. Only ties go to the placement that moves less. So the budget is the only brake on migration.
- Repeated links add up. A link from an item to itself, or of weight 0, is accepted and has no effect.
- A graph with no items is accepted, even with no racks. There may be up to 2^32 - 1 items, and as many racks.
- Overfull racks are relieved before room or budget goes on traffic, if that's what it takes to fit. It can still miss a placement that needs nearly all of either.
- The search rounds weights to 24 significant bits, so it may miss a gain that's smaller than that. Reports, limits and the decision to overwrite are exact.
- With the same seed, more `extra_cycles` never give more crossing weight.
