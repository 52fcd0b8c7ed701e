# Reviews

## 2027-01-08, at 8cf820c
I found one bug, which is about time. I saw no wrong answer and no panic.

### Bug: a count takes minutes on a plain grid with rare yes/no features
**Input.** A million cells, each with 20 features that are 1 in 2% of cells and otherwise 0, as when a survey records which species were seen in each cell.
```stet
var rng = random.new(1)
items = List.filled_by(1000 * 1000, _ => Item {
  features: List.filled_by(20, _ => if rng.below(100) < 2 { 1.0 } else { 0.0 }),
})
grouping = regions.group(items, grid_links(1000, 1000), Options { region_count: 20 })
```
**Right answer.** It should take seconds, as the same call does when half of the values are 1. README gives 1 to 18 seconds for its grids of this size, and says that a count is slowest where one item touches all the others.

**What it did.** Built with `stet build`, it took 186 s in one run and 224 s in another. That's four to five times as long as README's slowest case took on the same machine.

| Change to that input | Time |
|-|-|
| 250 by 250 cells, and 500 by 500 | 2 to 3 s, and 22 to 24 s |
| `max_passes: 0` | 206 s |
| `max_weight: 60000` | 73 s |
| `min_size: 50` | 86 to 99 s, or 4 s with `max_passes: 0` too |
| 8 features, each 1 in 4% of cells | 101 s |
| Each feature 1 in 50% of cells | 10 to 13 s |
| README's slowest case: one random feature, and one item touching all the others | 43 s |

### For the owner to decide
README.md or NOTES.md allows each of these, so they aren't bugs, but they could hurt a user. I saw each one.
1. **With a count and no minimum, stray items use up the count.** A road of ten districts weighing 100 each, two unlinked rocks weighing 0 and a count of 3 give one person the whole road, and the others a rock each. No island is reported.
2. **A count alone can give one region nearly everything.** In the bug's input, one of the 20 regions has 999,963 cells. A minimum alone can too: a 40 by 40 checkerboard with `min_size: 50` is one region.
3. **New figures can block a manager's repairs.** Take the road regions [0, 1], [2, 3], [4, 5], [6, 7] and a minimum of 10, after the weights have changed to 5, 4, 10, 10, 10, 10, 4, 5. Giving item 2 to region 0 is refused because of region 3, and giving item 5 to region 3 because of region 0. The two moves together would mend both.
4. **Two regions at the minimum can't swap districts.** On a 2 by 2 grid with `min_size: 2`, [0, 1], [2, 3] can't become [0, 2], [1, 3], since either first step is refused.
5. **A far-off old customer can't stay with their salesperson.** In the ticket's case 1, giving item 0 to region 1 is refused. SPEC.md asks for that, and it's the first open question in NOTES.md.
6. **An answer for another map can be accepted.** Case 1's first answer is accepted with that road's items in reverse order, so four districts change hands with no warning.
7. **Adding a maximum can cause an overweight region.** A grid 3 wide has the weights 8, 6, 5, 6, 7, 1, 9, 2, 7, 7, 4, 8 and the values 4, 8, 3, 5, 7, 1, 1, 3, 7, 7, 7, 6. A count of 2 and a minimum of 28 give weights of 35 and 35. With a maximum of 35 too, they're 34 and 36. That was the only miss on several thousand small maps where the maximum could be met.
8. **A maximum under a fair share overloads a few regions,** as the ticket settled. On a road with the values 0 to 999, a count of 20 gives a heaviest region of 59, and adding a maximum of 49 makes it 87.
9. **Means ignore weights.** One household at 100 and a district of 999 at 10 have a mean of 55.
10. **A region can be on both sides of a barrier.** On a 2 by 2 grid with a barrier between items 0 and 1, a count of 1 joins them by way of 2 and 3.

### What I tried
Everything went through separate programs that import the package. One of them, which calls both `group` and `reassign`, also passed `stet release`.
- The ticket's seven cases, an empty map, and the least and greatest Int in a request.
- 32,000 random maps of up to 350 items, against a checker of my own that uses exact fractions. They had grids, trees, hubs, barriers, ties, no features, values near 1e15 or up to 1e100, and weights of 0 or near the Int limit. I checked every figure, the promises about the count and single links, and that no helpful trade was left.
- 250,000 chained reassignments on those maps, of which 160,000 were accepted. Every place, figure and refusal was right.
- 900 maps built from known regions, under six sets of options each. All gave regions with no more variation than their noise, and met the count and the maximum.
- Times for 2,300 maps of 40,000 items, 300 of 490,000 and about 40 runs on a million, with varied shapes, values, weights and limits. On a million items, a reassignment that moved nothing took under a second.
