import ../regions { Link, Options, grid_links }
import ../tests/model { World, least_precise }

fn merged(items: [Item], links: [Link], options: Options) -> List<Size> {
  merge(Terrain.of(items, links, options)).labels
}

// Merges a row of items that have one feature each.
fn merged_row(values: [F64], min_size: Int) -> List<Size> {
  items = values.map(value => Item { features: [value] })
  merged(items, grid_links(items.size, 1), Options { min_size })
}

test "an item joins the neighbor that's most like it" {
  expect merged_row([1.0, 1.0, 2.0, 9.0, 9.0], 2) == [0, 0, 0, 1, 1]
  expect merged_row([1.0, 1.0, 8.0, 9.0, 9.0], 2) == [0, 0, 1, 1, 1]
}

test "a merged group has the mean and the weight of all its items" {
  items = [0.0, 3.0, 9.0, 4.0, 6.0].map(value => Item { features: [value], weight: 2 })
  terrain = Terrain.of(items, grid_links(5, 1), Options {})
  var groups = Groups.one_each(terrain)
  groups.absorb(1, 0, terrain.points)
  groups.absorb(2, 1, terrain.points)
  expect groups.labels == [2, 2, 2, 3, 4] and groups.weights[2] == 6

  // The mean is 4, so another 4 would add nothing, and a 6 would add 2 * 2 * 3/4.
  expect [3, 4].map(other => groups.centers.cost_of_joining(2, other, terrain.points)) == [0.0, 3.0]
}

test "similar items that don't touch aren't merged" {
  expect merged_row([1.0, 1.0, 9.0, 9.0, 1.0, 1.0], 2) == [0, 0, 1, 1, 2, 2]
}

test "merging stops once a group qualifies" {
  expect merged_row([5.0, 5.0, 5.0], 1) == [0, 1, 2]
  expect merged_row(List.filled(8, 5.0), 2) == [0, 0, 1, 1, 2, 2, 3, 3]
  expect merged_row(List.filled(8, 5.0), 4) == [0, 0, 0, 0, 1, 1, 1, 1]
}

test "a group has to meet both minimums" {
  items = [10, 0, 3, 3, 4].map(weight => Item { features: [], weight })
  links = grid_links(5, 1)
  expect merged(items, links, Options { min_weight: 4 }) == [0, 0, 1, 1, 2]
  expect merged(items, links, Options { min_weight: 10, min_size: 2 }) == [0, 0, 1, 1, 1]
}

test "a group that can't qualify ends up with all that it can reach" {
  items = List.filled(4, Item { features: [0.0] })
  expect merged(items, [(0, 3), (3, 1)], Options { min_size: 9 }) == [0, 0, 1, 0]
}

test "a small group wins over a large one that's a little closer" {
  // Joining the 0s would add 9 * 3/4 to the variation, and joining the 6.5 only 12.25 / 2.
  items = [0.0, 0.0, 0.0, 3.0, 6.5].map(value => Item { features: [value] })
  terrain = Terrain.of(items, grid_links(5, 1), Options {})
  var groups = Groups.one_each(terrain)
  groups.absorb(0, 1, terrain.points)
  groups.absorb(0, 2, terrain.points)
  expect groups.best_partner(3, terrain) == 4
}

// The plain version of all of merging gives up at a tie, and this doesn't.
test "no group would add less than the partner, or as little and be smaller" (seed: Int) {
  world = World.of_each_kind(seed)
  World { items, links, options, .. } = world
  terrain = Terrain.of(items, links, options)
  var groups = Groups.one_each(terrain)
  for label in 0..items.size {
    own = copy groups.members[label]
    others = groups.members.filter(other => other != own and world.are_adjacent(own, other))
    partner = groups.best_partner(label, terrain) else {
      expect others.is_empty()
      continue
    }

    chosen = copy groups.members[partner]
    for other in others {
      scale = world.variation(own + chosen) + world.variation(own + other)
      rounding = 1e-12 * max(scale, least_precise)
      expect world.joining_cost(own, chosen) <= world.joining_cost(own, other) + rounding
      is_tie = (own + chosen + other).all(item => items[item].features == items[own[0]].features)
      if is_tie { expect chosen.size <= other.size }
    }

    groups.absorb(partner, label, terrain.points)
  }
}

test "a good plan is followed, and a bad one is mended" {
  (plan, labels) =
    each(([7, 7, 7, 3, 3, 3], [0, 0, 0, 1, 1, 1]), ([7, 7, 3, 3, 7, 9], [0, 0, 1, 1, 2, 2]))
  items = List.filled(6, Item { features: [] })
  terrain = Terrain.of(items, grid_links(6, 1), Options { min_size: 2 })
  expect merge(terrain, plan.map(it => Size(it))).labels == labels
}
