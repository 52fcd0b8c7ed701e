# regions
This package groups cells, districts or other linked items into connected regions of similar values, such as sales territories, image segments or survey zones. You get the regions, their profiles, the contrast along each border, and any islands that are too small to be regions.

## Grouping a map
Add the package to a Stet program with `stet add PATH/TO/THIS/FOLDER local/regions`. Then put this in src/main.stet, and run it with `stet run src/main.stet`.

```stet
import local/regions { Barrier, Item, Options }

fn main() {
  // Six districts along a road, each with an income and a number of households.
  districts = [(31.0, 400), (33.0, 700), (78.0, 500), (75.0, 300), (80.0, 600), (52.0, 200)]
  items = districts.map(((income, households)) => Item { features: [income], weight: households })
  links = [(0, 1), (1, 2), (2, 3), (3, 4), (4, 5)]
  river = Barrier { one_side: [4], other_side: [5] }

  grouping = regions.group(items, links, Options { min_weight: 1000, barriers: [river] })
  for region in grouping.regions {
    Console.print("region {region.members}, mean income {region.profile[0].mean.to_fixed(1)}")
  }

  for border in grouping.borders { Console.print("border with contrast {border.contrast}") }
  for island in grouping.islands { Console.print("island {island.members}") }
}
```
```text
region [0, 1], mean income 32.0
region [2, 3, 4], mean income 77.7
border with contrast 45
island [5]
```

An item is known by its position in the list. Two items *touch* if they're linked and aren't on opposite sides of a barrier. For a grid, `grid_links(width, height)` makes the links. regions.stet documents every field, and each `Problem` that bad input fails with.

- `min_weight` and `min_size` are the least total weight and the fewest items that a region may have.
- `region_count` asks for a number of regions, not counting islands.
- `max_weight` is the most that a region should weigh. Any that end up above it are listed in `grouping.overweight`.
- `standardize` measures each feature in standard deviations. Set it if your features have different units.
- `max_passes` limits trading, to save time.

`group` merges neighbors until they meet the minimums, and redraws and joins regions to meet the count and the maximum. Then it trades border items to lower the *variation*, which is the sum of the squared distances from the items' features to their region's mean. If a call with a maximum misses it or the count, it makes up to two more tries. To read the code, start at steps/running.stet.

To divide a map among a team, ask for one region each, with a minimum and a maximum on either side of a fair share, as `stet run demo/team.stet` does. Missing the count or the maximum isn't a failure, so check both.

## Moving items by hand
`reassign` gives a list of items, all at once, to one region of an earlier answer, and works out every figure afresh. The list's order and repeats don't matter. The move may raise the variation or put the region above the maximum. If it would leave a region empty, under a minimum or in pieces, it's refused.

```stet
import local/regions { Item, Options, grid_links }

fn main() {
  items = [1.0, 2.0, 10.0, 11.0, 30.0, 31.0].map(income => Item { features: [income] })
  links = grid_links(6, 1)
  options = Options { region_count: 2, max_weight: 3 }
  team = ["Ana", "Ben"]
  drawn = regions.group(items, links, options)

  // District 3 went to Ben, but Ana has an old customer there.
  changed = regions.reassign(items, links, options, drawn, [3], 0)
  for number, region in changed.regions {
    Console.print("{team[number]}: {drawn.regions[number].members} is now {region.members}")
  }

  for number in changed.overweight { Console.print("{team[number]} is over the maximum") }

  // District 0 is at the other end of the road from Ben's.
  _ = regions.reassign(items, links, options, changed, [0], 1) catch problem {
    Console.print("refused: {problem}")
  }
}
```
```text
Ana: [0, 1, 2] is now [0, 1, 2, 3]
Ben: [3, 4, 5] is now [4, 5]
Ana is over the maximum
refused: region 1 wouldn't be in one piece
```

## What's proved
Every answer from `group` or `reassign` keeps these five rules:
1. Every region and island is in one piece, held together by items that touch.
2. Every item is in exactly one region or island, and `places` says which. None is empty, and their members are in ascending order.
3. Every region meets both minimums.
4. Every island is under a minimum, and touches nothing outside itself.
5. There are no more regions than the count, unless no two of them touch. In `group`, one step of this is checked on every call instead, and would panic if joining stopped too soon.

These are proved too:
- Each weight is the sum of its members' weights, `overweight` lists exactly the regions above the maximum in ascending order, and two regions have a border just if they touch.
- `group` refuses invalid input, and nothing else. Reordering, reversing or repeating links doesn't change its answer.
- Regions stay connected and meet the minimums after every join and trade.
- No trade adds weight to a region so that it ends above the maximum, except in a try that's made without the maximum.
- In each try, trading makes at most `max_passes` passes, and only stops sooner after one that moved nothing.
- `reassign` moves the listed items and no others, and every region and island keeps its position. It refuses invalid input, an earlier answer that's inconsistent or has the wrong number of items, an item that isn't in a region, and a region that doesn't exist. Otherwise it only refuses a request whose answer would break one of the five rules.

The proofs don't say that a region's items are similar, or that there are enough regions. One region for a whole connected map would satisfy them. Nor do they say that a call finishes without a panic.

## What's only tested
These promises are tested on examples and on random maps, most of which have up to 49 items:
- Each merge, join and trade picks the partner that adds the least variation, of those that it may choose. Those steps are also compared with slow, plain versions, except where two choices tie.
- Each trade lowers the variation or lightens an overweight region. Unless `max_passes` cuts trading short, no single move that would help is left, apart from rounding errors.
- Up to the count, you get no fewer regions than the same call gives without a count or a maximum. Where the links form no loops, no division comes closer to the count. Neither option changes the islands.
- A maximum never costs a region. If the call without it has no region above it, none is overweight, unless that buys a number of regions closer to the count.
- Where the links form no loops and every item meets the minimums by itself, the maximum is met if any division into that many regions meets it.
- With no count, no region is left overweight if cutting one link would part it into two that meet the minimums.
- With `standardize`, a feature changes nothing but the profiles if its range is no more than 1e-15 times its largest absolute value.
- Profiles, variations, border lengths and contrasts are right to nine digits. Borders come in order, and so do `group`'s regions and islands.

The promises about the count and the maximum hold whatever `max_passes` is. To check everything, run `stet prove` and `stet test --scripts`.

## Limits
Connected regions, the minimums and barriers come first, then the count, then the maximum, and then low variation. Beyond the promises above, the search can miss a division that exists, and its answer may not be the best one.

**Counts and maximums**
- With 80% to 120% of a fair share, both were met on all of 400 made-up counties. Misses are common once the gap between the minimum and the maximum is smaller than the heavier items. On branching roads with a minimum, up to one map in ten was missed.
- If the maximum is under a fair share, a few regions may take all the extra weight, and weigh several times the maximum.
- A count alone doesn't make the weights similar. A maximum alone groups nothing, since with no minimum or count, each item is a region of its own.
- With a count and no minimum, an unlinked item uses up a region, even if it weighs 0. A minimum weight can make it an island.
- With no count, regions are typically one to three times the minimum, even in a uniform area. But with no maximum, an area like a checkerboard can become a single region.

**Features**
- With `standardize`, an island's values count too. Take out no-data values such as -9999 first, since one of them can drown the rest of its feature.
- Nothing keeps the regions compact, but adding an item's coordinates to its features helps.

**Later changes**
- Each reassignment has to keep the rules by itself. To swap districts at the minimum, or mend two light regions, pass a lower minimum for every step but the last.
- Grouping again after a small correction can move many districts. `reassign` with an empty list keeps the regions and refreshes their figures, if they still keep the rules.

## Times and slow maps
These times are for a million items, in a built program on one core. They vary by about a third, and a call that has to try again takes longer. The programs in bench/ time these jobs.

| Job | Seconds |
|-|-|
| Reassigning | Up to 1 |
| Grouping with just a minimum | 1 to 20 |
| Dividing a grid among a team of 20 | 2 to 30 |
| The same with 20 rare yes/no features | 10, or 20 with a maximum |
| Grouping a smooth strip that's 2 or 3 wide | 10 to 16 |

The maps below are the slowest that we found. In the smooth ones, x and y run from 0 to 1, and the others have a count of 20. `max_passes: 10` brought the first down to 4 seconds, for 1% more variation, but on another map it more than doubled the variation.

| Slow map | Seconds |
|-|-|
| Smooth, 10 wide and in order, with the value y² and `min_size: 50` | 110 |
| Smooth, 30 wide and shuffled, with the value x + y and `min_size: 25000` | 50, or 70 if diagonal cells touch too |
| Smooth, 2 wide and shuffled, with the value x + y² and `min_size: 2500` | 50 |
| One item that touches all the others | 7 with one random feature, 100 with 20, and 110 with one and a maximum that can't be met |
| Randomly branching roads, with a maximum that can't be met | 75 to 100 |
| The rare yes/no features, with `min_size: 50` | 130, nearly all of it trading |
| The same with no minimum, and one more feature that only varies by about a millionth | 100 |
