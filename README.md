# regions
Groups cells, districts or other linked items into connected regions of similar values, each of which meets a minimum weight and size. You can also ask for a number of regions, and a maximum weight, and then move items between regions by hand. Use it for sales territories, image segments or survey zones. You get the regions, their profiles, the contrast along each border, and any islands that are too small to qualify.

Add it to a Stet program with `stet add PATH/TO/THIS/FOLDER local/regions`.

```stet
import local/regions { Barrier, Item, Options }

fn main() {
  // Six districts along a road, each with an income and a number of households.
  districts = [(31.0, 400), (33.0, 700), (78.0, 500), (75.0, 300), (80.0, 600), (52.0, 200)]
  items = districts.map(((income, households)) => Item { features: [income], weight: households })
  links = [(0, 1), (1, 2), (2, 3), (3, 4), (4, 5)]
  river = Barrier { one_side: [4], other_side: [5] }

  grouping = regions.group(items, links, Options { min_weight: 1000, barriers: [river] })
  for region in grouping.regions {
    Console.print("region {region.members}, mean income {region.profile[0].mean.to_fixed(1)}")
  }

  for border in grouping.borders { Console.print("border with contrast {border.contrast}") }
  for island in grouping.islands { Console.print("island {island.members}") }
}
```
```text
region [0, 1], mean income 32.0
region [2, 3, 4], mean income 77.7
border with contrast 45
island [5]
```

An item is known by its position in the list. `grouping.places[item]` says which region or island it's in. For an image or another grid, `grid_links(width, height)` makes the links. Bad input, such as a NaN or a link to a missing item, fails with a `Problem` that says where it is. regions.stet documents every field, and demo/main.stet draws a county's territories (`stet run demo/main.stet`).

| Option | What it does |
|-|-|
| `min_weight`, `min_size` | The least total weight, and the fewest items, that a region may have. It has to meet both. |
| `region_count` | How many regions to make, not counting islands. It has to be at least 1. |
| `max_weight` | The most that a region should weigh. It can't be under `min_weight`. Regions that end up above it are listed in `grouping.overweight`. |
| `barriers` | No item on one side of a barrier touches any item on its other side, whatever the links say. |
| `standardize` | Measures each feature in standard deviations. Set it if your features have different units. Take out no-data values such as -9999 first, since one of them can drown the rest of its feature. A feature counts as constant if its highest and lowest values differ by no more than 1e-15 times the larger of their absolute values. It then adds nothing to variation or contrast, though profiles still describe its true values. |
| `max_passes` | Limits trading, to save time. By default it goes on until no move helps. |

## Dividing a map among a team
Ask for one region each, and allow some room on both sides of a fair share. A count by itself doesn't make the weights similar.

```stet
import local/regions { Item, Options, grid_links }

fn main() {
  // A county of 16 by 6 districts. A town in the west has higher incomes and more households.
  items = List.filled_by(16 * 6, cell => {
    town = max(0, 4 - (cell % 16 - 4).abs() - (cell / 16 - 2).abs())
    Item { features: [F64(40 + 10 * town + cell % 16)], weight: 100 + 100 * town }
  })

  team = ["Ana", "Ben", "Cy", "Di", "Ed"]
  share = items.sum(item => item.weight) / team.size
  (min_weight, max_weight) = (share * 8 / 10, share * 12 / 10)
  options = Options { region_count: team.size, min_weight, max_weight }
  grouping = regions.group(items, grid_links(16, 6), options)

  var map = List.filled(items.size, "*")
  for number, region in grouping.regions {
    Console.print("{team[number]}: {region.weight} households")
    for cell in region.members { map[cell] = team[number].first_bytes(1) }
  }

  for row in map.chunks(16) { Console.print(row.join("")) }

  // Missing the count or the maximum isn't a failure, so look at both.
  Console.print("{grouping.regions.size} territories, {grouping.overweight.size} overweight")
}
```
```text
Ana: 2300 households
Ben: 3200 households
Cy: 2700 households
Di: 3000 households
Ed: 2700 households
AAABBBCCCCCDDDDD
AAABEBBCCCCDDDDD
AAEEEEBBCCCDDDDD
AAAEEBBCCCCDDDDD
AAAABBCCCCCDDDDD
AAAABCCCCCCDDDDD
5 territories, 0 overweight
```

Connected regions, the minimums and barriers come first, then the count, then the maximum, and then low variation. Either option works alone, and neither changes the islands.

**Promised by `group`:**
- There are never more regions than the count, unless more separate parts of the map than that meet the minimums. Each of those is then one region.
- The count is met if the same call without these two options gives that many regions or more. Otherwise you get no fewer than that call gives. Where the links form no loops, as on branching roads, no division comes closer to the count.
- `overweight` has the positions of just the regions that are above the maximum, in ascending order. A region may weigh exactly the maximum.
- With no count, no region is left overweight if cutting one link would part it into two that meet the minimums.
- A maximum never gives fewer regions than the same call without it. And if that call has no region above the maximum, none is overweight, unless that buys a number of regions closer to the count. Both hold whatever `max_passes` is.
- Where the touching items form no loops and there's no minimum, no region is overweight if some division into that many regions avoids it. That too holds whatever `max_passes` is.
- No trade adds weight to a region so that it ends above the maximum. What was traded without the maximum, in order to compare, is only returned if no region is above it.

**Only attempted:**
- A higher count than that, on a map with loops.
- Keeping every region within the maximum, apart from those promises. A heavy item, the minimums or the count can make that impossible, and the search can also miss a division that exists.

With 80% to 120% of a fair share, both were met on all of 400 made-up counties, for teams of 8, 20 and 50. Misses are common once the gap between the minimum and the maximum is smaller than the heavier items. On branching roads with a minimum and up to 50 territories, up to one map in ten was missed.

**Set the maximum above a fair share,** which is the total weight divided by the count. When the count makes the maximum impossible, a few regions may take all the extra weight, and can then weigh several times the maximum. On one road of 1,000 equal weights, a count of 20 and a maximum of 40 left one region weighing 240. With a maximum of 60, none was over it.

## Handing districts to another territory
`reassign` takes the items, links and options, an earlier answer for them, a list of items, and the position of the region that gets them. It returns a new answer, which can be reassigned again.

```stet
import local/regions { Item, Options, grid_links }

fn main() {
  items = [1.0, 2.0, 10.0, 11.0, 30.0, 31.0].map(income => Item { features: [income] })
  links = grid_links(6, 1)
  options = Options { region_count: 2, max_weight: 3 }
  team = ["Ana", "Ben"]
  drawn = regions.group(items, links, options)

  // District 3 went to Ben, but Ana has an old customer there.
  changed = regions.reassign(items, links, options, drawn, [3], 0)
  for number, region in changed.regions {
    Console.print("{team[number]}: {drawn.regions[number].members} is now {region.members}")
  }

  for number in changed.overweight { Console.print("{team[number]} is over the maximum") }

  // District 0 is at the other end of the road from Ben's.
  _ = regions.reassign(items, links, options, changed, [0], 1) catch problem {
    Console.print("refused: {problem}")
  }
}
```
```text
Ana: [0, 1, 2] is now [0, 1, 2, 3]
Ben: [3, 4, 5] is now [4, 5]
Ana is over the maximum
refused: region 1 wouldn't be in one piece
```

The listed items move all at once, and no others do. Their order doesn't matter, and nor do repeats or items that are already there. The move may raise the variation or put a region above the maximum, and no trading or redrawing follows. Every region keeps its position, even if the regions are then out of order by first member. All the figures are worked out afresh from the items, links and options that you pass, which takes up to about a second for a million items.

A refused request moves nothing. Any problem that `group` would find with the input comes before these:

| Problem | What's wrong |
|-|-|
| `wrong_item_count` | The earlier answer has a different number of items. |
| `inconsistent_answer` | The earlier answer was edited, so that its places and members disagree, or a list of members is empty or out of order. |
| `unknown_item`, `unknown_region` | A listed item, or the region, doesn't exist. |
| `item_on_island` | A listed item is on an island, so it touches no region. |
| `region_left_empty`, `region_under_minimum` | A region would have no items, or be under `min_weight` or `min_size`. |
| `region_in_pieces` | A region would be cut in two, or get items that it doesn't reach. List the piece that's cut off, or the items in between, as well. |
| `no_longer_an_island`, `too_many_regions` | The items, links or options have changed, and the earlier answer doesn't fit them. Group the map again. |

## How it works
*Variation* is the sum of the squared distances from items' features to their region's mean.
1. **Merging.** The smallest group that's under a minimum joins the touching group that adds the least variation, until none is left that can.
2. **Redrawing,** if a region is overweight or there are too few. Regions that touch are pooled and divided afresh, in ever larger pools, until the goal is met or the search gives up.
3. **Joining,** if there are too many regions. The two that touch and add the least variation become one, again and again. With a maximum, only pairs that fit are joined at first, and redrawing tries to do the rest.
4. **Trading.** A border item moves to a touching region that has room for it, if that lowers the variation or lightens an overweight region, and the region that it leaves stays connected and meets the minimums. A *pass* goes over all the items. If few of them move, it carries on for a while just where something changed.
5. **Trying again,** only if there's a maximum, and it or the count was missed. A map with no loops and no minimum is cut into the fewest pieces that fit, and joining inside those makes up the count. Otherwise steps 2 to 4 are run without the maximum, and if that does better, the answer comes from there.

Unless `max_passes` cuts trading short, no single move lightens an overweight region, or lowers the variation by more than a rounding error, but the result may not be the best one possible. `max_passes` applies to each try, and doesn't limit redrawing or joining. With no count, regions are typically one to three times the minimum, so a large uniform area becomes several regions, with low contrast between them. But with no maximum, an area whose values alternate, like a checkerboard, can become a single region. Nothing keeps their shapes compact, but adding an item's coordinates to its features helps.

## How long it takes
These times are for a built program on one core, and a million items. They vary by about a third with what else the machine is doing. A call that misses its count or maximum at the first try takes longer, since it may make up to three.

| Map | Seconds |
|-|-|
| The maps in bench/main.stet, which have just a minimum | 1 to 20 |
| The grids in bench/team.stet, which are divided among a team of 20 | 2 to 30 |
| A grid with 20 rare yes/no features and a count of 20, from bench/survey.stet | 10, or 20 with a maximum |
| The smooth strips in bench/strips.stet, which are 2 or 3 wide, in map order or not | 10 to 16 |

Smooth values can take longer, since borders have further to travel. These are the slowest smooth maps that we found, where x and y run from 0 to 1. `max_passes: 10` brought the first down to 4 seconds, for 1% more variation, but on another map it more than doubled the variation.

| Smooth map | Seconds |
|-|-|
| 10 wide and in order, with the value y² and `min_size: 50` | 110 |
| 30 wide and shuffled, with the value x + y and `min_size: 25000` | 50, or 70 if diagonal cells touch too |
| 2 wide and shuffled, with the value x + y² and `min_size: 2500` | 50 |

These other maps are slow too, with a count of 20:

| Map | Seconds |
|-|-|
| One item touches all the others | 7 with one random feature, 100 with 20, and 110 with one and a maximum that can't be met |
| Randomly branching roads, with a maximum that can't be met | 75 to 100 |
| The rare yes/no features, with `min_size: 50` | 130, nearly all of it trading |
| The same with no minimum, and one more feature that only varies by about a millionth | 100 |

## What's proved
Two items *touch* if they're linked and aren't on opposite sides of a barrier.

**Every answer from `group` or `reassign` keeps these rules:**
- Every region and island is in one piece, held together by items that touch.
- Every item is in exactly one region or one island, and `places` says which. No region or island is empty, and their members are in ascending order.
- Every region meets both minimums.
- Every island is under a minimum, and touches nothing outside itself.
- There are no more regions than the count, unless no two of them touch. In `group`, one step of that is checked on every call instead: it would panic if joining stopped too soon.

**These figures are right in every answer:**
- A region's or island's weight is the sum of its members' weights.
- `overweight` lists exactly the regions that are above the maximum, in ascending order.
- Two regions have a border if they touch, and otherwise don't.

**`group`:**
- It refuses invalid input, and nothing else. `Problem` in regions.stet lists what's invalid.
- Regions are also connected and meet the minimums along the way: after merging, after redrawing, and after each join and trade.
- No trade adds weight to a region so that it ends above the maximum, apart from those of a try without the maximum. That such trades are only returned if every region fits is only tested.
- In each try, trading makes no more than `max_passes` passes, and only stops sooner after one that moved nothing.
- The answer is the same, to the last bit, if links are reordered, reversed or repeated.

**`reassign`,** whatever earlier answer it's given:
- The listed items end up in the chosen region, and every other item stays where it was. Every region and island keeps its position.
- It refuses invalid input, an earlier answer that's inconsistent or has the wrong number of items, a listed item that isn't in a region, and a region that doesn't exist. Any other request is only refused if the new answer would break one of the five rules above.

**What the proofs leave out.** They don't say that a region's items are similar, or that there are enough regions: one region for a whole connected map would satisfy them. Nor do they say that regions are within the maximum, that a maximum costs no region, that a constant feature changes nothing, that profiles, variations, border lengths and contrasts are right, or that a call finishes without a panic.

## What's only tested
These are tested on random maps of up to 49 items, with and without `standardize`. Their features are near 0, in mixed units, as far from 0 as 1e16, tiny, or mixed with outliers up to 1e100.
- **Which groups merge.** Each choice of partner is checked against all the others. All of merging is also compared with a slow, plain version, except on maps where two choices tie.
- **Which items are traded, and where to.** Each pass is compared with a slow, plain version, except on maps with such ties, or with tiny features or outliers. Maps this small never make a pass carry on, so that's tested by itself, for missing no helpful move.
- **Which regions are joined.** Each join is checked against all the other pairs, and all of joining against a slow, plain version, as far as the first tie.
- **That there are as many regions as promised above,** which may be fewer than the count, and that no overweight region is left that one cut would split. On maps with no loops and up to 11 items, the count is compared with every possible division.
- **That a maximum costs no region, and isn't missed if the call without it met it.** The two calls are compared, on these maps with features near 0, and on small grids with tight minimums.
- **That the maximum is met on maps with no loops and no minimum.** On such maps of up to 200 items, it has to be met with each of the two lowest counts that any division allows.
- **That a feature which counts as constant changes nothing but the profiles,** to the last bit, in grouping and reassigning.
- **That each trade lowers the variation,** going by exact sums, or lightens an overweight region, and that no helpful move is left at the end. Trading relies on the first of those to finish. A gain can be too small to show in the total, whose last digits may then go up.
- **The numbers** in profiles, variations, lengths and contrasts, to nine digits.
- **The numbers after a reassignment, and which problem refuses one.** Runs of random requests are compared with a slow, plain version. A request that moves nothing has to give back an equal answer.
- That borders come in order, and so do `group`'s regions and islands, and that trading keeps the number of regions if there's no maximum.

Examples test which `Problem` is reported and `grid_links`, that the attempts succeed on counties, roads and a checkerboard, and that answers with no count or maximum are what they always were. Trading is tested to finish within 50 passes on long, thin maps of 3,000 items, and within 5 on strips of 30,000 whose lanes differ. Scripts check that maps of 160,000 items and surveys of 250,000 finish in time, that a million cells are divided among a team in 30 seconds, even with rare features, that smooth strips of a million take under a minute, that maps of a million are reassigned in time, and that a program which imports the package can be released.
