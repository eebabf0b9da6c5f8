# Notes

## Open questions
None.

## Rules that always hold
For both calls:
1. **Pins.** A pinned item never moves.
2. **Budget.** The sizes of the items that end on another rack add up to no more than the budget.
3. **Exact report.** Every figure in a report equals an exact recount.
4. **Always an answer.** Given enough memory and stack, every call ends in a report or a refusal. A call that fails leaves my placement alone.
5. **Least gain.** No data is migrated for the sake of a gain that's smaller than my least gain. A least gain of 0 holds nothing back, even where traffic rises.

For `improve`:

6. **Capacity.** After a call that succeeds, no rack holds more than its capacity.
7. **Only better.** My placement is overwritten only by one with strictly less crossing weight.
8. **Fair refusal.** Malformed arrays and a negative least gain are refused. Any other job whose placement fits never is.

For `rebalance`, where excess is the load above the capacities and shortfall is the load missing below the floors:

9. **No rack gets worse.** No rack ends above both its capacity and its starting load. None ends below both its floor and its starting load, unless it started over capacity.
10. **Only better.** My placement is overwritten only by one with less excess, or as much and less shortfall, or as much of both and less crossing weight.
11. **Nothing left undone.** It never stops where moving one more item, within these rules, would lower the excess, or the shortfall at equal excess.
12. **Fair refusal.** Malformed arrays or floors and a negative least gain are refused, and nothing else is.
13. **Only what's needed.** When a call gains too little, and so makes only the moves for relief, no moved item could go back to its starting rack, within these rules, and leave the balance as good.
14. **A drain that fits is finished.** Say that only retired racks, those of capacity 0, are over capacity, that none of their items is pinned, and that the budget covers them all. If those items would fit when placed largest first, each on the rack with the least room that holds it, one call leaves no excess, whatever the least gain.
15. **No data goes to a retired rack.** An item of size above 0 never ends on a rack of capacity 0, unless it started there, even if that would lower the traffic or the excess.

## Other rules
- An item counts against the budget once, if it ends on another rack, however often the search moved it. An item of size 0 moves for free, even with a budget of 0.
- Within the budget, the search prefers a better placement, however small the gain and however much more data it moves. Only ties go to the placement that moves less. The budget and the least gain are the only brakes on migration.
- A call's gain is the crossing weight before it, less that of the placement that it found after all its cycles. If that's at least the least gain, the placement is the one that I'd get without the option. If not, mine is left alone and the report describes it, except as the next three lines say.
- A least gain doesn't hold up relief that a single move can begin. If one would lessen the excess or the shortfall, `rebalance` relieves the racks whatever the gain.
- It may hold up relief that takes several moves at once, such as a trade of two items, or that the skipped moves for traffic would have made room for, except as rule 14 says.
- `improve` refuses an overfull job whose cure gains too little, as over capacity, and moves nothing.
- When `rebalance` has to relieve racks though the call gains too little, it makes only the moves for relief, and prefers those that add less traffic. It needn't be the least data that would do. I get what the search found instead if that saves the least gain compared with relief alone, and is as well balanced.
- Rule 13 holds for items of size 0 too, so relief alone never moves one.
- Balance means the capacities and the floors, and nothing more. A rack with no floor may be emptied.
- Followers, which are items that are linked only to pinned ones, don't spoil the result for other items whose room and budget they don't take.
- Racks that are exactly full needn't yield a gain.
- Repeated links add up. A link from an item to itself, or of weight 0, is accepted and has no effect.
- A graph with no items is accepted, even with no racks. There may be up to 2^32 - 1 items, and as many racks.
- `improve` relieves overfull racks before room or budget goes on traffic, if that's what it takes to fit. It can still miss a placement that needs nearly all of either.
- `rebalance` spends the budget on excess first, then on shortfall, and then on traffic. If all items have size 1, it reaches the least excess possible, and then the least shortfall.
- A drain under rule 14 needn't end in that very placement. It keeps linked items together where there's room.
- An item that leaves an overfull rack goes first to a rack that's under its floor. Unless only relief is made, a rack may end well above its floor, or well under its capacity, if that keeps linked items together.
- In rule 11, the one more item may be one that has moved already, which costs no more of the budget. The rules are judged against the placement that was passed in.
- An empty array of floors means that all are 0. With floors of 0 and a placement that fits, `rebalance` gives the placement that `improve` does.
- The search rounds weights to 24 significant bits, so it may miss a gain that's smaller than that. Reports, limits, the comparison with the least gain and the decision to overwrite are exact.
- With the same seed, more `extra_cycles` never find a worse placement. But with a least gain, `rebalance` may hold back one that's better balanced and gains less.
