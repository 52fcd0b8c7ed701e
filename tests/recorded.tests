// Recorded answers, which show whether a change has decided a tie or a choice by chance another
// way. The plain versions give up at a tie, and these don't.
import random
import regions { Grouping, Item, Options, grid_links, group }
import ./maps { two_town_county }
import ./model { Values, World }

fn fingerprint(groupings: [Grouping]) -> Int {
  var hash = 0
  for grouping in groupings {
    for place in grouping.places {
      code = match place {
        :region(number) => 2 * number
        :island(number) => 2 * number + 1
      }

      hash = (hash * 1009 + code) % 1_000_000_007
    }
  }

  hash
}

test "small maps with neither option have the regions that they always had" {
  worlds = List.filled_by(120, seed => World.random(seed, Values.all[seed % 6], seed >= 60))
  expect fingerprint(worlds.map(world => group(world.items, world.links, world.options)))
    == 130812343
}

test "a larger grid with neither option has the regions that it always had" {
  var rng = random.new(1)
  items = List.filled_by(2500, cell => {
    Item { features: [F64(cell % 50 + rng.below(4)), F64(cell / 50)], weight: rng.below(5) }
  })

  groupings = [10, 400].map(min_weight => group(items, grid_links(50, 50), Options { min_weight }))
  expect fingerprint(groupings) == 560304574
}

test "small maps with a count, a maximum or both have the regions that were recorded" {
  var worlds = List<World>()
  for seed in 0..600 {
    world = World.random(seed, Values.all[seed % 6], seed >= 300)
    counted = world.with_count(seed)
    worlds += [counted, world.with_maximum(seed), counted.with_maximum(seed)]
  }

  expect fingerprint(worlds.map(world => group(world.items, world.links, world.options)))
    == 789457894
}

test "a county with tight limits has the territories that were recorded" {
  items = two_town_county()
  groupings = [8, 20, 50].map(region_count => {
    share = items.sum(item => item.weight) / region_count
    (min_weight, max_weight) = (share * 95 / 100, share * 105 / 100)
    group(items, grid_links(40, 40), Options { region_count, min_weight, max_weight })
  })

  expect fingerprint(groupings) == 954253138
}

test "a survey that's full of ties has the regions that were recorded" {
  var rng = random.new(1)
  items = List.filled_by(2500, _ => Item {
    features: List.filled_by(8, _ => if rng.below(20) == 0 { 1.0 } else { 0.0 }),
  })

  groupings =
    [20, 200].map(region_count => group(items, grid_links(50, 50), Options { region_count }))
  expect fingerprint(groupings) == 900852383
}
