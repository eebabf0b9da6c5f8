# Notes

## Open questions
None.

## Rules that always hold
For both calls:
1. **Pins.** A pinned item never moves.
2. **Budget.** The sizes of the items that end on another rack add up to no more than the budget. An item counts once, however often the search moved it, and one of size 0 moves for free.
3. **Exact report.** Every figure in a report equals an exact recount.
4. **Always an answer.** Given enough memory and stack, every call ends in a report or a refusal. A call that fails leaves my placement alone.
5. **Least gain.** No data is migrated for the sake of a gain that's smaller than my least gain. A least gain of 0 holds nothing back, even where traffic rises.
6. **Fair refusal.** Malformed arrays or floors and a negative least gain are refused. `rebalance` refuses nothing else, and `improve` refuses no other job whose placement fits.
7. **Only better.** `improve` overwrites my placement only with one that has strictly less crossing weight. `rebalance` does so only with one that has less excess, or as much and less shortfall, or as much of both and less crossing weight.

For `improve`:

8. **Capacity.** After a call that succeeds, no rack holds more than its capacity.

For `rebalance`, where excess is the load above the capacities and shortfall is the load missing below the floors:

9. **No rack gets worse.** No rack ends above both its capacity and its starting load. None ends below both its floor and its starting load, unless it started over capacity.
10. **No data goes to a retired rack.** An item of size above 0 never ends on a rack of capacity 0, unless it started there, even if that would lower the traffic or the excess.
11. **Nothing left undone.** Whatever the least gain, it never stops where moving one more item would lower the excess, or the shortfall at equal excess. That move has to keep these rules, judged against the placement that I passed in, so an item that has moved already can move again at no cost to the budget.
12. **Only what's needed.** When a call gains too little, and so makes only the moves for relief, no moved item could go back to its starting rack, within these rules, and leave the balance as good. So relief alone never moves an item of size 0.
13. **A drain that fits is finished.** Say that only retired racks, those of capacity 0, are over capacity, that none of their items is pinned, and that the budget covers them all. If those items would fit when placed largest first, each on the rack with the least room that holds it, one call leaves no excess, whatever the least gain.

## Other rules
- Within the budget and the least gain, the search prefers a better placement, however small the gain and however much more data it moves. Only ties go to the placement that moves less.
- When `rebalance` gains too little but has to relieve racks, it prefers the relief that adds less traffic, which needn't be the least data that would do. I get what the search found instead if that's as well balanced, and saves the least gain compared with relief alone.
- `improve` relieves overfull racks before room or budget goes on traffic, if that's what it takes to fit.
- An item that leaves an overfull rack goes first to a rack that's under its floor. A rack with no floor may be emptied. Unless only relief is made, a rack may end well above its floor, or well under its capacity, if that keeps linked items together.
- Repeated links add up. A link from an item to itself, or of weight 0, is accepted and has no effect.
- A graph with no items is accepted, even with no racks.
