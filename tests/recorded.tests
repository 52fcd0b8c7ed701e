// Answers that were recorded before there was a count or a maximum. The plain versions give up at a
// tie, and these don't.
import random
import regions { Grouping, Item, Options, grid_links, group }
import ./model { Values, World }

fn fingerprint(groupings: [Grouping]) -> Int {
  var hash = 0
  for grouping in groupings {
    for place in grouping.places {
      code = match place {
        :region(number) => 2 * number
        :island(number) => 2 * number + 1
      }

      hash = (hash * 1009 + code) % 1_000_000_007
    }
  }

  hash
}

test "small maps with neither option have the regions that they always had" {
  worlds = List.filled_by(120, seed => World.random(seed, Values.all[seed % 6], seed >= 60))
  expect fingerprint(worlds.map(world => group(world.items, world.links, world.options)))
    == 130812343
}

test "a larger grid with neither option has the regions that it always had" {
  var rng = random.new(1)
  items = List.filled_by(2500, cell => {
    Item { features: [F64(cell % 50 + rng.below(4)), F64(cell / 50)], weight: rng.below(5) }
  })

  groupings = [10, 400].map(min_weight => group(items, grid_links(50, 50), Options { min_weight }))
  expect fingerprint(groupings) == 560304574
}
