# regions
Groups cells, districts or other linked items into connected regions of similar values, each of which meets a minimum weight and size. Use it for sales territories, image segments or survey zones. You get the regions, their profiles, the contrast along each border, and any islands that are too small to qualify.

Add it to a Stet program with `stet add PATH/TO/THIS/FOLDER local/regions`.

```stet
import local/regions { Barrier, Item, Options }

fn main() {
  // Six districts along a road, each with an income and a number of households.
  districts = [(31.0, 400), (33.0, 700), (78.0, 500), (75.0, 300), (80.0, 600), (52.0, 200)]
  items = districts.map(((income, households)) => Item { features: [income], weight: households })
  links = [(0, 1), (1, 2), (2, 3), (3, 4), (4, 5)]
  river = Barrier { one_side: [4], other_side: [5] }

  grouping = regions.group(items, links, Options { min_weight: 1000, barriers: [river] })
  for region in grouping.regions {
    Console.print("region {region.members}, mean income {region.profile[0].mean.to_fixed(1)}")
  }

  for border in grouping.borders { Console.print("border with contrast {border.contrast}") }
  for island in grouping.islands { Console.print("island {island.members}") }
}
```
```text
region [0, 1], mean income 32.0
region [2, 3, 4], mean income 77.7
border with contrast 45
island [5]
```

An item is known by its position in the list. `grouping.places[item]` says which region or island it's in. For an image or another grid, `grid_links(width, height)` makes the links. Bad input, such as a NaN or a link to a missing item, fails with a `Problem` that says where it is. regions.stet documents every field, and demo/main.stet draws a county's territories (`stet run demo/main.stet`).

| Option | What it does |
|-|-|
| `min_weight`, `min_size` | The least total weight, and the fewest items, that a region may have. It has to meet both. |
| `barriers` | No item on one side of a barrier touches any item on its other side, whatever the links say. |
| `standardize` | Measures each feature in standard deviations. Set it if your features have different units. Take out no-data values such as -9999 first, since one of them can drown the rest of its feature. |
| `max_passes` | Limits trading, to save time. By default it goes on until no move helps. |

## How it works
*Variation* is the sum of the squared distances from items' features to their region's mean.
1. **Merging.** The smallest group that's under a minimum joins the touching group that adds the least variation, until none is left that can.
2. **Trading.** A border item moves to a touching region if that lowers the variation, and the region that it leaves stays connected and meets the minimums. A *pass* goes over all the items. If few of them move, it carries on for a while just where something changed.

Unless `max_passes` cuts trading short, no single move improves the result by more than a rounding error, but it may not be the best one possible. Regions are typically one to three times the minimum, so a large uniform area becomes several regions, with low contrast between them. But there's no maximum, and an area whose values alternate, like a checkerboard, can become a single region. Nothing keeps their shapes compact, but adding an item's coordinates to its features helps.

With a million items, the maps in bench/main.stet take 1 to 10 seconds on one core. Smooth values can take longer, since borders have further to travel. The slowest map that we found, a strip 10 items wide with regions of at least 50, took about a minute. `max_passes: 10` brought that down to 8 seconds, for 3% more variation, but on another map it more than doubled the variation.

## What's proved
These hold for every input, whenever `group` returns.
- Every region is connected, after each merge and each trade and in the result, and so is every island.
- Every item is in exactly one region or one island, and `places` says which. No region or island is empty.
- Every region meets both minimums, and its weight is the sum of its members' weights. No island meets both.
- An island touches nothing outside itself. After merging and after each trade, every group that touches another meets both minimums.
- Two items touch just when they're linked and aren't on opposite sides of a barrier. Only such pairs hold a region together, and two regions have a border just when they have such a pair.
- The answer is the same, to the last bit, if links are reordered, reversed or repeated.
- Trading makes no more than `max_passes` passes, and only stops sooner after one that moved nothing.
- `group` fails just when the input is invalid.

No proof says anything about a floating-point figure, or that `group` finishes without a panic.

## What's only tested
These are tested on random maps of up to 49 items, with and without `standardize`. Their features are near 0, in mixed units, as far from 0 as 1e16, tiny, or mixed with outliers up to 1e100.
- **Which groups merge.** Each choice of partner is checked against all the others. All of merging is also compared with a slow, plain version, except on maps where two choices tie.
- **Which items are traded, and where to.** Each pass is compared with a slow, plain version, except on maps with such ties, or with tiny features or outliers. Maps this small never make a pass carry on, so that's tested by itself, for missing no helpful move.
- **That each trade lowers the variation,** going by exact sums, and that no helpful move is left at the end. Trading relies on the first of those to finish. A gain can be too small to show in the total, whose last digits may then go up.
- **The numbers** in profiles, variations, lengths and contrasts, to nine digits.
- That regions, islands and borders come in order, and that trading keeps the number of regions.

Examples test which `Problem` is reported and `grid_links`. Trading is tested to finish within 50 passes on long, thin maps of 3,000 items. Scripts check that maps of 160,000 items finish in time, and that a program which imports the package can be released.
