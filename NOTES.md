# Notes

## Open questions about the spec
- **What makes two neighbors "compatible"?** Here any two that touch, with no barrier between them, are compatible, and a region picks the one that's most like it. There's no cutoff for being too different, since the spec's only reason for an island is that it's too small. So an outlier joins a region.
- **Should a region be kept from growing far past the minimum?** Here it isn't. Where values alternate, as on a checkerboard or in crop rows, each item is closer to the region beside it than to its own neighbors, so one region takes them all. A checkerboard of 160,000 cells with a minimum of 50 comes back as one region. That suits a texture in an image, but not territories. The alternative is a maximum, or a pass that splits large regions.
- **May a region go around the end of a barrier?** Here it may. The spec says that the two sides don't touch, and not that they can't share a region.
- **Should a heavy item count for more in a profile?** Here it doesn't. Weight only counts toward the minimum, and every item counts once in means, variation and contrast.
- **What should `standardize` leave out?** Here it goes by every item, and by any difference. So one no-data value such as -9999, even on an island, can all but switch its feature off. And a feature that only varies by rounding, such as 0.3 beside 0.1 + 0.2, counts as much as any other. The alternative is to leave out islands, and features that vary only in their last digits.
- **May a weight be a fraction?** Here weights are whole numbers, so that rounding never decides whether a region meets the minimum. Callers use a smaller unit, such as cents.

## Rules that must always hold
1. Every region is in one piece, after every merge and every trade.
2. Every item is in exactly one region or one reported island, and none of those is empty.
3. Every region meets the minimum weight and the minimum size.
4. Items on opposite sides of a barrier never count as touching, for a region or for a border.
5. An item is only left on an island if it and all that it can reach are too small to be a region.
6. Trading never makes the regions more varied.
7. The profiles and contrasts describe the regions that are returned.

## Other rules
- Merging stops as soon as a group qualifies, and trading never changes the number of regions. The number isn't always the most that the minimum allows.
- A trade moves one item. Two regions that are both right at a minimum don't swap a pair of items.
- A pass of trading takes the items in order, and moves each to the touching region that it adds the least to. An item that held its region together when the pass began waits for the next one.
- If fewer than one item in 100 moves, the pass goes on with a follow-up, which gives more turns to the items around each change. It does a few passes' worth of work at most, and counts as part of the pass for `max_passes`. So the size of the whole map can affect the order of trades, and with it the regions, in any part of it.
- A trade has to gain more than a billionth of what the item adds to its region's variation, and more than rounding could explain. Trading ends after a pass that moves nothing.
- When two merges cost the same after rounding, the one with the smaller group wins. Other ties depend on the order of the items, but never on the order of the links.
- With `standardize`, a feature whose deviation is 0, or under about 1e-308, has no effect.
- Differences under about 1e-160 count as none in variation and contrast, since their squares round to 0. With `standardize`, that's 1e-160 deviations.
- Items may have no features, and a weight may be 0. A negative weight or minimum is refused, and so is a total weight that doesn't fit in an Int.
- A feature has to be a number from -1e100 to 1e100.
- An item that's on both sides of one barrier is refused. A barrier may name items that aren't linked.
