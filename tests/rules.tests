// The rules in NOTES.md, on random maps with no count or maximum. limits.tests has those.
import random
import regions { Grouping, Item, Options, grid_links, group }
import ./model { World, deviation, is_close, least_precise, mean }

test "every region is connected and meets the minimums" (seed: Int) {
  world = World.of_each_kind(seed)
  for region in group(world.items, world.links, world.options).regions {
    expect world.is_connected(region.members) and world.is_enough(region.members)
    expect region.weight == world.weight(region.members)
  }
}

test "every item is in one region or one island" (seed: Int) {
  world = World.of_each_kind(seed)
  grouping = group(world.items, world.links, world.options)
  in_regions = grouping.regions.map(region => region.members)
  on_islands = grouping.islands.map(island => island.members)
  expect (in_regions + on_islands).flatten().sorted() == List.filled_by(world.items.size, i => i)
  expect in_regions.is_sorted() and on_islands.is_sorted()
  expect (in_regions + on_islands).all(members => members.is_sorted())

  expect grouping.places.size == world.items.size
  for item, place in grouping.places {
    match place {
      :region(number) => expect in_regions[number].has(item)
      :island(number) => expect on_islands[number].has(item)
    }
  }
}

test "an island is too small, and has nothing else to join" (seed: Int) {
  world = World.of_each_kind(seed)
  for island in group(world.items, world.links, world.options).islands {
    expect world.is_connected(island.members) and not world.is_enough(island.members)
    expect island.weight == world.weight(island.members)
    for other in 0..world.items.size {
      expect island.members.has(other) or not island.members.any(item => world.touch(item, other))
    }
  }
}

test "the same links in another order give the same answer" (seed: Int) {
  var rng = random.new(seed)
  World { items, links, options, .. } = World.of_each_kind(seed)
  var others = (links + links.filter(_ => rng.chance(0.2))).map(((a, b)) => {
    if rng.chance(0.5) { (b, a) } else { (a, b) }
  })

  rng.shuffle(edit others)
  expect group(items, others, options) == group(items, links, options)
}

test "adding 1e15 to every feature changes no region, variation or contrast" (seed: Int) {
  World { items, links, options, .. } = World.random(seed)
  groupings = [0.0, 1e15].map(base => {
    // Whole eighths are exact at either size.
    moved = items.map(item => Item {
      ..item,
      features: item.features.map(it => base + (it * 10.0).round() / 8.0),
    })

    group(moved, links, options)
  })

  expect groupings[1].places == groupings[0].places and groupings[1].borders == groupings[0].borders
  expect groupings[1].variation() == groupings[0].variation()
}

test "no region straddles two clearly different patches" (seed: Int) {
  var rng = random.new(seed)
  patches = List.filled_by(12 * 12, cell => cell / 12 / 4 * 3 + cell % 12 / 4)
  items = patches.map(patch => Item { features: [F64(patch) * 10.0 + rng.float()] })
  grouping = group(items, grid_links(12, 12), Options { min_size: 1 + rng.below(16) })
  for region in grouping.regions {
    expect region.members.all(item => patches[item] == patches[region.members[0]])
  }
}

test "a profile describes its region's members" (seed: Int) {
  world = World.of_each_kind(seed)
  check_profiles(world, group(world.items, world.links, world.options))
}

pub fn check_profiles(world: World, grouping: Grouping) {
  for region in grouping.regions {
    expect is_close(region.variation, world.variation(region.members), least_precise)
    expect region.profile.size == world.items[0].features.size
    for feature, summary in region.profile {
      values = world.values(region.members, feature)

      // The mean is right to its last digit or two, or to a billionth of the deviation.
      error = mean(values.map(value => value - summary.mean)).abs()
      expect error <= max(2.0 * F64.epsilon() * summary.mean.abs(), 1e-9 * deviation(values))
      expect is_close(summary.deviation, deviation(values))
      expect summary.low == values.min() and summary.high == values.max()
    }
  }
}

test "there's a border, with its contrast, just where two regions touch" (seed: Int) {
  world = World.of_each_kind(seed)
  check_borders(world, group(world.items, world.links, world.options))
}

pub fn check_borders(world: World, grouping: Grouping) {
  var found = 0
  for first, one in grouping.regions {
    for second in first + 1..grouping.regions.size {
      distances = one.members.flat_map(a => {
        across = grouping.regions[second].members.filter(b => world.touch(a, b))
        across.map(b => world.squared_distance(a, b).sqrt())
      })

      if distances.is_empty() { continue }
      border = grouping.borders[found]
      expect (border.first, border.second, border.length) == (first, second, distances.size)
      expect is_close(border.contrast, mean(distances), least_precise.sqrt())
      found += 1
    }
  }

  expect found == grouping.borders.size
}

test "more trading never makes the regions more varied, or changes their number" (seed: Int) {
  world = World.of_each_kind(seed)
  limits: List<Size?> = [0, 1, 2, none]
  groupings = limits.map(max_passes => {
    group(world.items, world.links, Options { ..world.options, max_passes })
  })

  for later in 1..groupings.size {
    (before, after) = (groupings[later - 1].variation(), groupings[later].variation())
    expect after <= before or world.may_hide_gain(before, after)
    expect groupings[later].regions.size == groupings[0].regions.size
  }
}

test "no allowed move is left that would lower the variation" (seed: Int) {
  world = World.of_each_kind(seed)
  check_no_move_helps(world, group(world.items, world.links, world.options))
}

// Tries every move that keeps the rules. None may lighten an overweight region, or lower the
// variation.
pub fn check_no_move_helps(world: World, grouping: Grouping) {
  for from in grouping.regions {
    for item in from.members {
      rest = from.members.filter(other => other != item)
      if not world.is_enough(rest) or not world.is_connected(rest) { continue }
      for to in grouping.regions {
        if to == from or not world.are_adjacent([item], to.members) { continue }
        if world.items[item].weight > 0 {
          if world.is_too_heavy(to.members + [item]) { continue }
          expect not world.is_too_heavy(from.members)
        }

        before = world.variation(from.members) + world.variation(to.members)
        after = world.variation(rest) + world.variation(to.members + [item])
        expect after > before or is_close(after, before, least_precise)
      }
    }
  }
}

test "features of wildly different sizes still give whole regions and finite numbers" (seed: Int) {
  world = World.random(seed, :wild, standardize: each(false, true))
  grouping = group(world.items, world.links, world.options)
  expect grouping.variation().is_finite() and grouping.borders.all(b => b.contrast.is_finite())
  for region in grouping.regions {
    expect world.is_connected(region.members) and world.is_enough(region.members)
    expect region.profile.all(of => of.low <= of.mean <= of.high and of.deviation.is_finite())
  }
}
