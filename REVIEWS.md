# Reviews

## 2027-01-08, at 8cf820c
I found one bug, which is about time. I saw no wrong answer and no panic.

### Bug: a count takes minutes on a plain grid with rare yes/no features
**Input.** A million cells, each with 20 features that are 1 in 2% of cells and otherwise 0, as when a survey records which species were seen in each cell.
```stet
var rng = random.new(1)
items = List.filled_by(1000 * 1000, _ => Item {
  features: List.filled_by(20, _ => if rng.below(100) < 2 { 1.0 } else { 0.0 }),
})
grouping = regions.group(items, grid_links(1000, 1000), Options { region_count: 20 })
```
**Right answer.** It should take seconds, as the same call does when half of the values are 1. README gives 1 to 18 seconds for its grids of this size, and says that a count is slowest where one item touches all the others.

**What it did.** Built with `stet build`, it took 186 s in one run and 224 s in another. That's four to five times as long as README's slowest case took on the same machine.

| Change to that input | Time |
|-|-|
| 250 by 250 cells, and 500 by 500 | 2 to 3 s, and 22 to 24 s |
| `max_passes: 0` | 206 s |
| `max_weight: 60000` | 73 s |
| `min_size: 50` | 86 to 99 s, or 4 s with `max_passes: 0` too |
| 8 features, each 1 in 4% of cells | 101 s |
| Each feature 1 in 50% of cells | 10 to 13 s |
| README's slowest case: one random feature, and one item touching all the others | 43 s |

### For the owner to decide
README.md or NOTES.md allows each of these, so they aren't bugs, but they could hurt a user. I saw each one.
1. **With a count and no minimum, stray items use up the count.** A road of ten districts weighing 100 each, two unlinked rocks weighing 0 and a count of 3 give one person the whole road, and the others a rock each. No island is reported.
2. **A count alone can give one region nearly everything.** In the bug's input, one of the 20 regions has 999,963 cells. A minimum alone can too: a 40 by 40 checkerboard with `min_size: 50` is one region.
3. **New figures can block a manager's repairs.** Take the road regions [0, 1], [2, 3], [4, 5], [6, 7] and a minimum of 10, after the weights have changed to 5, 4, 10, 10, 10, 10, 4, 5. Giving item 2 to region 0 is refused because of region 3, and giving item 5 to region 3 because of region 0. The two moves together would mend both.
4. **Two regions at the minimum can't swap districts.** On a 2 by 2 grid with `min_size: 2`, [0, 1], [2, 3] can't become [0, 2], [1, 3], since either first step is refused.
5. **A far-off old customer can't stay with their salesperson.** In the ticket's case 1, giving item 0 to region 1 is refused. SPEC.md asks for that, and it's the first open question in NOTES.md.
6. **An answer for another map can be accepted.** Case 1's first answer is accepted with that road's items in reverse order, so four districts change hands with no warning.
7. **Adding a maximum can cause an overweight region.** A grid 3 wide has the weights 8, 6, 5, 6, 7, 1, 9, 2, 7, 7, 4, 8 and the values 4, 8, 3, 5, 7, 1, 1, 3, 7, 7, 7, 6. A count of 2 and a minimum of 28 give weights of 35 and 35. With a maximum of 35 too, they're 34 and 36. That was the only miss on several thousand small maps where the maximum could be met.
8. **A maximum under a fair share overloads a few regions,** as the ticket settled. On a road with the values 0 to 999, a count of 20 gives a heaviest region of 59, and adding a maximum of 49 makes it 87.
9. **Means ignore weights.** One household at 100 and a district of 999 at 10 have a mean of 55.
10. **A region can be on both sides of a barrier.** On a 2 by 2 grid with a barrier between items 0 and 1, a count of 1 joins them by way of 2 and 3.

### What I tried
Everything went through separate programs that import the package. One of them, which calls both `group` and `reassign`, also passed `stet release`.
- The ticket's seven cases, an empty map, and the least and greatest Int in a request.
- 32,000 random maps of up to 350 items, against a checker of my own that uses exact fractions. They had grids, trees, hubs, barriers, ties, no features, values near 1e15 or up to 1e100, and weights of 0 or near the Int limit. I checked every figure, the promises about the count and single links, and that no helpful trade was left.
- 250,000 chained reassignments on those maps, of which 160,000 were accepted. Every place, figure and refusal was right.
- 900 maps built from known regions, under six sets of options each. All gave regions with no more variation than their noise, and met the count and the maximum.
- Times for 2,300 maps of 40,000 items, 300 of 490,000 and about 40 runs on a million, with varied shapes, values, weights and limits. On a million items, a reassignment that moved nothing took under a second.

## 2027-01-08, second review, at e01a4a8
I found one more bug, also about time. I saw no wrong answer and no panic. The first review's bug is still open.

### Bug: a smooth, narrow map takes 17 minutes if its items aren't listed in map order
**Input.** A strip 2 cells wide and 500,000 long, like the plots on both sides of a road. Its one feature rises along the strip, and is higher on one side. The items are in no particular order, as when they come sorted by an id. There's no count and no maximum.
```stet
n = 1_000_000
var rng = random.new(1), ids = List.filled_by(n, cell => cell)
rng.shuffle(edit ids)
var items = List.filled(n, Item { features: [] })
for cell, id in ids { items[id].features = [F64(cell % 2) / 2.0 + F64(cell / 2) / F64(n / 2)] }
links = grid_links(2, n / 2).map(((a, b)) => (ids[a], ids[b]))
grouping = regions.group(items, links, Options { min_size: 2500 })
```
**Right answer.** It should take seconds, as the same map does without the shuffle. An item's position is only its name, and nothing tells a caller to sort the items. README allows that smooth values take longer, but gives about a minute for the slowest such map of this size, and 8 seconds with `max_passes: 10`.

**What it did.** Built with `stet build`, it took 1,018 s, in one run with other jobs on the machine. Each doubling of the map takes 5 to 12 times as long.

| Change to that input | Time |
|-|-|
| No shuffle | 1 to 2 s |
| 125,000, 250,000 and 500,000 items | 2 s, 18 s and 83 s |
| 250,000 items, with three other seeds | 20 to 22 s |
| 250,000 items, 3 or 4 wide, or with `min_size: 500` | 10 to 16 s |
| `max_passes` of 0, 10 and 50 | 2 s, 33 s and 146 s |
| The same value on both sides | 5 s |
| 30 wide, where the feature is x / width + y / height, and `min_size: 25000` | 59 s, or 133 s if diagonal cells touch too |

A strip that's in order can be slow too. One that's 3 by 333,333, with each cell's x and y as its features, `standardize`, a count of 200 and a maximum of 5,998, took 100 to 119 s, or 3 s with `max_passes: 0`.

### For the owner to decide
README.md or NOTES.md allows each of these, and the first review didn't list them. I saw each one.
1. **With `standardize`, a rounding error can decide the regions.** A road has the incomes 10, 11, 12, 50, 51, 52, and a second feature that's 0.3 everywhere. A count of 2 gives [0, 1, 2], [3, 4, 5]. If item 0's 0.3 was worked out as 0.1 + 0.2, it gives [0], [1, 2, 3, 4, 5]. Only NOTES.md mentions this.
2. **With `standardize`, an island's values redraw the mainland.** A road has the features (10, 1), (10, 1), (10, 2), (10, 2), (50, 2), (50, 3), and an unlinked item has (30, 2). A count of 2 and `min_size: 2` give [0, 1, 2, 3], [4, 5]. If the island's 30 is -9999, they give [0, 1], [2, 3, 4, 5].
3. **Correcting one figure can move a quarter of the map.** I divided 20 counties of 900 districts among 10 people, at 80% to 120% of a fair share, and again after changing one value by about as much as its noise. In 11 of them, 93 to 258 districts ended up outside the territory that kept most of their old one.
4. **A maximum alone groups nothing.** Six equal items on a road with `max_weight: 3` are six regions, though README says of the count and the maximum that "either option works alone".
5. **The maximum can be missed even on a plain road with no minimum,** where filling each region in turn would meet it. That happened on 19 of 3,000 roads of up to 60 items, each with the lowest maximum that its count allows.

### What I tried
Everything went through separate programs that import the package.
- 30,000 reassignments, most of them after a barrier, link, weight, feature or option had changed since the earlier answer, against a model of my own. Every move, figure and kind of refusal was right. Each earlier answer had been saved as JSON and read back.
- 6,000 random maps, grouped again after a change that shouldn't matter: scaling, negating or shifting the features, adding a constant one, scaling the weights, removing links in place of barriers, adding a huge maximum, and asking for the count that they already had. No region changed.
- 6,000 maps of known regions with the tightest limits that those meet, 2,704 grids that only divide exactly, and 3,000 forests of up to 400 items against the best possible count. None was missed.
- Times for 1,245 maps of 90,000 items, 150 of 400,000 and about 60 more of up to a million. They had shuffled items, up to 50 features, counts up to 100,000, diagonal and 3D links, social networks, thousands of separate parts, and weights that are mostly 0.
- Barriers on a million cells: 600,000 that each cut one link, 20,000 around one hub, and one around each of 50 states. The slowest took 10 s with no trading.
