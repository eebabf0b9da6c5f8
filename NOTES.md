# Notes

## Open questions
None.

## Rules that always hold
For both calls:
1. **Pins.** A pinned item never moves.
2. **Budget.** The sizes of the items that end on another rack add up to no more than the budget.
3. **Exact report.** Every figure in a report equals an exact recount.
4. **Always an answer.** Given enough memory and stack, every call ends in a report or a refusal. A call that fails leaves my placement alone.

For `improve`:

5. **Capacity.** After a call that succeeds, no rack holds more than its capacity.
6. **Only better.** My placement is overwritten only by one with strictly less crossing weight.
7. **Fair refusal.** Malformed arrays are refused, and well-formed ones whose placement fits never are.

For `rebalance`, where excess is the load above the capacities and shortfall is the load missing below the floors:

8. **No rack gets worse.** No rack ends above both its capacity and its starting load. None ends below both its floor and its starting load, unless it started over capacity.
9. **Only better.** My placement is overwritten only by one with less excess, or as much and less shortfall, or as much of both and less crossing weight.
10. **Nothing left undone.** It never stops where moving one more item, within these rules, would lower the excess, or the shortfall at equal excess.
11. **Fair refusal.** Malformed arrays or floors are refused, and nothing else is.

## Other rules
- An item counts against the budget once, if it ends on another rack, however often the search moved it. An item of size 0 moves for free, even with a budget of 0.
- Within the budget, a better placement always wins, however small the gain and however much more data it moves. Only ties go to the placement that moves less. So the budget is the only brake on migration.
- Balance means the capacities and the floors, and nothing more. A rack with no floor may be emptied.
- Racks that are exactly full needn't yield a gain.
- Repeated links add up. A link from an item to itself, or of weight 0, is accepted and has no effect.
- A graph with no items is accepted, even with no racks. There may be up to 2^32 - 1 items, and as many racks.
- `improve` relieves overfull racks before room or budget goes on traffic, if that's what it takes to fit. It can still miss a placement that needs nearly all of either.
- `rebalance` spends the budget on excess first, then on shortfall, and then on traffic. If all items have size 1, it reaches the least excess possible, and then the least shortfall.
- An item that leaves an overfull rack goes first to a rack that's under its floor. A rack may end well above its floor, or well under its capacity, if that keeps linked items together.
- In rule 10, the one more item may be one that has moved already, which costs no more of the budget. The rules are judged against the placement that was passed in.
- An empty array of floors means that all are 0. With floors of 0 and a placement that fits, `rebalance` gives the placement that `improve` does.
- The search rounds weights to 24 significant bits, so it may miss a gain that's smaller than that. Reports, limits and the decision to overwrite are exact.
- With the same seed, more `extra_cycles` never give a worse placement.
