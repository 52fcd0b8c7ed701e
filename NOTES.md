# Notes

## Open questions about the spec
None.

## Rules that must always hold
1. Every region is in one piece, after every step and every reassignment, whatever the count and the maximum.
2. Every item is in exactly one region or one reported island, and none of those is empty.
3. Every region meets the minimum weight and the minimum size.
4. Items on opposite sides of a barrier never count as touching, for a region or for a border.
5. An item is only left on an island if it and all that it can reach are too small to be a region.
6. There are never more regions than `region_count`, unless no two of them touch. Up to that count, `group` gives no fewer than the call without a count or a maximum does, and on a map with no loops, as many as any division has.
7. The places, weights, profiles, variations and borders describe the regions that are returned, and `overweight` lists just those that are above `max_weight`.
8. A trade never makes the regions more varied, unless it lightens an overweight region. Nor does it add weight to a region so that it ends above the maximum. The call without the maximum, which rule 9 compares with, trades freely, so what it traded is only returned if no region is above the maximum.
9. A maximum never gives fewer regions than the same call without it. If that call has no region above the maximum, none is overweight, unless the number of regions is then closer to the count.
10. With no count, `group` leaves no region overweight if cutting one link would part it into two that meet the minimums.
11. Where the touching items form no loops and every item meets the minimums by itself, `group` leaves no region overweight if some division into that many regions avoids it.
12. With `standardize`, a feature that counts as constant changes no region, variation or contrast.
13. A reassignment moves all of the listed items and no others, or is refused and moves none. Every region and island keeps its position.

## Other rules
- Any two neighbors that touch are compatible, however different they are. So an outlier joins a region.
- A region may go around the end of a barrier.
- Weights are whole numbers, and only count toward the minimum and the maximum. Every item counts once in means, variation and contrast.
- A trade never changes the number of regions. With no count, the number isn't always the most that the minimum allows.
- An item of weight 0 adds no weight and takes none away. So it may join an overweight region, and only leaves one to lower the variation.
- An overweight region gives up what it can, even if it can never get within the maximum.
- With no count, a heavy region may be split into more pieces than the maximum needs, and is split again after any pass of trading that makes that possible.
- When `group` tries again, it keeps its first answer unless the next has more of the regions that the count calls for, or as many and none overweight. So a maximum that would have been met anyway can still change the regions, and with a maximum, a higher `max_passes` can give quite different regions, or miss a maximum that a lower one met.
- If the first answer misses a maximum that rule 11 promises, the whole map is cut afresh by weight, and values only decide the cuts that are left over, and the trades.
- When two joins cost the same, the smaller pair usually wins. Costs that agree to 13 digits may count as the same.
- Redrawing makes some choices by chance, from a fixed seed, and gives up after an amount of work that goes by the size of the map, or sooner if it's getting nowhere near the count. So the same input gives the same answer.
- A count under 1 is refused, and so is a maximum under `min_weight`. The count is reported first.
- Trading doesn't swap a pair of items between two regions that are both right at a minimum.
- A pass of trading takes the items in order, and moves each to the touching region that it adds the least to, of those that have room for it. An item that held its region together when the pass began waits for the next one.
- If fewer than one item in 100 moves, the pass goes on with a follow-up, which gives more turns to the items around each change. It does a few passes' worth of work at most, and counts as part of the pass for `max_passes`. Once two follow-ups have used all of that, the later ones put first the items that are closest to moving. So the size of the whole map can affect the order of trades, and with it the regions, in any part of it.
- A trade that lightens no overweight region has to gain more than a billionth of what the item adds to its region's variation, and more than rounding could explain.
- When two merges cost the same after rounding, the one with the smaller group wins. Other ties depend on the order of the items, but never on the order of the links.
- With `standardize`, a feature whose deviation is under about 1e-308 has no effect.
- Differences under about 1e-160 count as none in variation and contrast, since their squares round to 0. With `standardize`, that's 1e-160 deviations.
- Items may have no features, and a weight may be 0. A negative weight or minimum is refused, and so is a total weight that doesn't fit in an Int.
- A feature has to be a number from -1e100 to 1e100.
- An item that's on both sides of one barrier is refused. A barrier may name items that aren't linked.
- If a change to the items, links or options means that an island no longer is one, it can't be brought in without grouping again.
- A reassignment reports a problem with the input first, then an earlier answer of the wrong size or that's inconsistent, a missing item, a missing region, an item on an island, and last a rule that the new answer would break. Of those rules, an empty region comes before one under a minimum, and that before one in pieces.
- If several listed items or several regions have the same problem, the lowest is named, so the order of the list doesn't change a refusal either.
- A region that doesn't exist is refused even with an empty list.
- An earlier answer is inconsistent if its places and members disagree, or a list of members is empty or not ascending.
