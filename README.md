# regions
Groups cells, districts or other linked items into connected regions of similar values, each of which meets a minimum weight and size. Use it for sales territories, image segments or survey zones. You get the regions, their profiles, the contrast along each border, and any islands that are too small to qualify.

Add it to a Stet program with `stet add PATH/TO/THIS/FOLDER local/regions`.

```stet
import local/regions { Barrier, Item, Options }

fn main() {
  // Six districts along a road, each with an income and a number of households.
  districts = [(31.0, 400), (33.0, 700), (78.0, 500), (75.0, 300), (80.0, 600), (52.0, 200)]
  items = districts.map(((income, households)) => Item { features: [income], weight: households })
  links = [(0, 1), (1, 2), (2, 3), (3, 4), (4, 5)]
  river = Barrier { one_side: [4], other_side: [5] }

  grouping = regions.group(items, links, Options { min_weight: 1000, barriers: [river] })
  for region in grouping.regions {
    Console.print("region {region.members}, mean income {region.profile[0].mean.to_fixed(1)}")
  }

  for border in grouping.borders { Console.print("border with contrast {border.contrast}") }
  for island in grouping.islands { Console.print("island {island.members}") }
}
```
```text
region [0, 1], mean income 32.0
region [2, 3, 4], mean income 77.7
border with contrast 45
island [5]
```

An item is known by its position in the list. `grouping.places[item]` says which region or island it's in. For an image or another grid, `grid_links(width, height)` makes the links. Bad input, such as a NaN or a link to a missing item, fails with a `Problem` that says where it is. regions.stet documents every field, and demo/main.stet draws a county's territories (`stet run demo/main.stet`).

| Option | What it does |
|-|-|
| `min_weight`, `min_size` | The least total weight, and the fewest items, that a region may have. It has to meet both. |
| `barriers` | No item on one side of a barrier touches any item on its other side, whatever the links say. |
| `standardize` | Measures each feature in standard deviations. Set it if your features have different units. |
| `max_passes` | Limits trading, to save time. By default it goes on until no move helps. |

## How it works
*Variation* is the sum of the squared distances from items' features to their region's mean.
1. **Merging.** The smallest group that's under a minimum joins the touching group that adds the least variation, until none is left that can.
2. **Trading.** A border item moves to a touching region if that lowers the variation, and the region that it leaves stays connected and meets the minimums.

No single move improves the result, but it may not be the best one possible. Regions are typically one to three times the minimum, so a large uniform area becomes several regions, with low contrast between them. Nothing keeps their shapes compact, but adding an item's coordinates to its features helps.

On a grid of a million items with three features, regions of at least 50 took 1 to 7 seconds on one core. Regions of at least 50,000 took up to 52 seconds, since borders have further to travel, and `max_passes: 10` brought a 29-second case down to 2, for 7% more variation. bench/main.stet has those maps.

## What's proved
These hold for every input, whenever `group` returns.
- Every region is connected, after each merge and each trade and in the result, and so is every island.
- Every item is in exactly one region or one island, and `places` says which. No region or island is empty.
- Every region meets both minimums, and its weight is the sum of its members' weights. No island meets both.
- An island touches nothing outside itself. Merging leaves no group too small while it has something to join, and no trade takes a region below a minimum.
- Two items touch just when they're linked and aren't on opposite sides of a barrier. Only such pairs hold a region together, and two regions have a border just when they have such a pair.
- The answer is the same, to the last bit, if links are reordered, reversed or repeated.
- `group` fails just when the input is invalid.

The rest is only tested, mostly against slow, plain versions on random maps: that `group` finishes without a panic, that it merges the most similar neighbors, that trading lowers the variation and leaves no helpful move, which `Problem` is reported, `grid_links`, and the numbers in profiles, variations, lengths and contrasts.
