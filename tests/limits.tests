// What's promised of a count and a maximum, on random maps.
import random
import regions { Barrier, Grouping, Item, Options, grid_links, group }
import ./model { World }
import ./rules { check_no_move_helps }

// A test that calls this runs once for each kind of values and of limits.
fn limited_world(seed: Int) -> World {
  world = World.of_each_kind(seed)
  each(world.with_count(seed), world.with_maximum(seed), world.with_count(seed).with_maximum(seed))
}

fn grouped(world: World, max_passes: Size? = none) -> Grouping {
  group(world.items, world.links, Options { ..world.options, max_passes })
}

fn without_limits(world: World) -> Grouping {
  group(world.items, world.links, Options { ..world.options, region_count: none, max_weight: none })
}

test "limits break no region, lose no item and change no island" (seed: Int) {
  world = limited_world(seed)
  Grouping { regions: found, islands, .. } = grouped(world, each(0, none))
  expect found.all(region => world.is_connected(region.members) and world.is_enough(region.members))
  expect islands == without_limits(world).islands
  listed = found.flat_map(region => region.members) + islands.flat_map(island => island.members)
  expect listed.sorted() == List.filled_by(world.items.size, item => item)
}

test "just the regions above the maximum are listed as overweight" (seed: Int) {
  world = limited_world(seed)
  grouping = grouped(world)
  numbers = List<Size>.filled_by(grouping.regions.size, number => number)
  expect grouping.overweight
    == numbers.filter(at => world.is_too_heavy(grouping.regions[at].members))
  expect without_limits(world).overweight.is_empty()
}

test "no allowed move is left that would lighten a heavy region or lower the variation" (
  seed: Int,
) {
  world = limited_world(seed)
  check_no_move_helps(world, grouped(world))
}

test "with limits, the order of the links still doesn't matter" (seed: Int) {
  world = limited_world(seed)
  var rng = random.new(seed), others = world.links.map(((a, b)) => (b, a))
  rng.shuffle(edit others)
  expect group(world.items, others, world.options) == grouped(world)
}

test "a maximum that no region could pass changes nothing" (seed: Int) {
  World { items, links, options, .. } = limited_world(seed)
  expect group(items, links, Options { ..options, max_weight: Int.max_value() })
    == group(items, links, Options { ..options, max_weight: none })
}

fn check_single_cuts(world: World, max_passes: Size?) {
  grouping = grouped(world, max_passes)
  for members in grouping.overweight.map(number => grouping.regions[number].members) {
    for (a, b) in world.links.filter(((a, b)) => members.has(a) and members.has(b)) {
      cut = World { ..world, links: world.links.filter(link => link != (a, b) and link != (b, a)) }
      near = cut.reachable(a, members)
      far = members.filter(item => not near.has(item))
      expect far.is_empty() or not world.is_enough(near) or not world.is_enough(far)
    }
  }
}

test "with no count, no overweight region could be split at one link" (seed: Int) {
  check_single_cuts(World.random(seed).with_maximum(seed), each(0, 1, none))
}

test "there are never too many regions unless none touch, or fewer than without limits" (
  seed: Int,
) {
  world = limited_world(seed)
  wanted = world.options.region_count else Int.max_value()
  found = grouped(world, each(0, none)).regions.map(region => region.members)
  expect found.size <= wanted
    or found.all(a => found.all(b => a == b or not world.are_adjacent(a, b)))
  expect found.size >= min(wanted, without_limits(world).regions.size)
}

// The most regions that any choice of cut links gives, where each link joins an item to an earlier
// one, and they're in order of the later item.
fn most_regions(world: World) -> Int {
  var most = 0
  for cuts in 0..1 << world.links.size {
    var roots = List.filled_by(world.items.size, item => item)
    var is_parted = List.filled(roots.size, false)
    for at, (earlier, item) in world.links {
      if ((cuts >> at) & 1) == 0 {
        roots[item] = roots[earlier]
      } else {
        is_parted[item] = true
        is_parted[roots[earlier]] = true
      }
    }

    var pieces = List.filled(roots.size, List<Size>())
    for item, root in roots { pieces[root].push(item) }
    if roots.all(root => not is_parted[root] or world.is_enough(pieces[root])) {
      most = max(most, pieces.count(piece => not piece.is_empty() and world.is_enough(piece)))
    }
  }

  most
}

test "on branching roads, no division comes closer to a count that's too high" (seed: Int) {
  var rng = random.new(seed)
  items =
    List.filled_by(rng.between(2, 11), _ => Item { features: [rng.normal()], weight: rng.below(8) })
  links = List
    .filled_by(items.size - 1, item => (item - rng.below(min(item + 1, 3)), item + 1))
    .filter(_ => rng.chance(0.9))
  options = Options { min_weight: rng.below(12), min_size: rng.below(4) }
  var world = World { items, links, options, kind: :near_zero, units: [1.0] }
  most = most_regions(world)
  for wanted in max(without_limits(world).regions.size, 1)..most + 2 {
    world.options.region_count = wanted
    world.options.max_weight = if rng.chance(0.5) {
      none
    } else {
      options.min_weight + rng.below(10)
    }

    expect grouped(world).regions.size == min(wanted, most)
  }
}

test "a hub's many roads are cut off, though no cut is balanced" {
  // Each road has two unlike items, and merging gathers them all around the hub.
  items = List.filled_by(401, item => Item { features: [if item > 200 { 9.0 } else { 0.0 }] })
  links = List.filled_by(400, at => (max(at - 199, 0), at + 1))
  expect group(items, links, Options { min_size: 2 }).regions.size == 1
  grouping = group(
    items,
    links,
    each(Options { min_size: 2, region_count: 200 }, Options { min_size: 2, max_weight: 3 }),
  )
  expect grouping.regions.size == 200 and grouping.overweight.is_empty()
}

test "with standardize, a feature's unit changes no choice that the limits call for" (seed: Int) {
  plain = World.random(seed, standardize: true)
  var world = each(
    plain.with_count(seed),
    plain.with_maximum(seed),
    plain.with_count(seed).with_maximum(seed),
  )
  before = grouped(world).places

  // A power of two changes no rounding.
  for edit item in world.items { item.features[0] *= 1024.0 }
  expect grouped(world).places == before
}

// Each cell weighs a good part of a region, and the minimum is close to a fair share. Such maps
// have few divisions, which a search can miss.
fn tight_world(edit rng: random.Rng) -> World {
  (width, height) = (rng.between(2, 4), rng.between(3, 4))
  items = List.filled_by(width * height, _ => {
    Item { features: [F64(rng.below(10))], weight: rng.between(1, 9) }
  })

  count = rng.between(2, items.size / 2)
  options = Options {
    min_weight: items.sum(item => item.weight) / count - rng.below(3),
    region_count: if rng.chance(0.8) { count } else { none },
  }

  World { items, links: grid_links(width, height), options, kind: :near_zero, units: [1.0] }
}

// Tries maximums on both sides of the heaviest region that there is without one.
fn check_maximum_does_no_harm(take world: World, max_passes: Size?) {
  world.options.max_weight = none
  without = grouped(world, max_passes).regions
  heaviest = without.map(region => region.weight).max() else 0
  for maximum in max(heaviest - 3, world.options.min_weight)..heaviest + 2 {
    world.options.max_weight = maximum
    Grouping { regions: found, overweight, .. } = grouped(world, max_passes)
    expect found.size >= without.size
    is_closer = world.options.region_count is some(count) and without.size < found.size <= count
    if maximum >= heaviest { expect overweight.is_empty() or is_closer }
  }
}

test "a maximum costs no region, and isn't missed if it was met without being asked for" (
  seed: Int,
) {
  set_time_limit(120s)
  var rng = random.new(seed)
  max_passes = each(0, 1, none)
  for _ in 0..5 {
    check_maximum_does_no_harm(tight_world(edit rng), max_passes)
  }

  world = World.random(seed)
  check_maximum_does_no_harm(
    if rng.chance(0.5) { world.with_count(seed) } else { world },
    max_passes,
  )
}

// Branching roads in one or more parts, with no minimum. Each link joins an item to an earlier one,
// and they're in order of the later item.
fn forest(size: Size, edit rng: random.Rng) -> World {
  (reach, density) = (rng.between(1, 3), 0.9 + rng.float() * 0.2)
  items = List.filled_by(size, _ => Item { features: [rng.normal()], weight: rng.below(100) })
  links = List
    .filled_by(size - 1, item => (item - rng.below(min(item + 1, reach)), item + 1))
    .filter(_ => rng.chance(density))
  options = Options { min_size: rng.below(2) }
  World { items, links, options, kind: :near_zero, units: [1.0] }
}

// Every number of regions that the forest can be divided into within the maximum. Working up from
// the tips, this keeps for each item, and each number of links cut below it, the least that its own
// region can weigh.
fn possible_counts(world: World, maximum: Int) -> List<Int> {
  var lightest = world.items.map(item => Map.of_pairs([(0, item.weight)]))
  for _, (earlier, item) in reverse world.links {
    var both = Map<Int, Int>()
    for cuts, weight in lightest[earlier] {
      for more_cuts, more_weight in lightest[item] {
        for (total_cuts, total) in [
          (cuts + more_cuts, weight + more_weight),
          (cuts + more_cuts + 1, weight),
        ] {
          if total <= (both.get(total_cuts) else maximum) { both[total_cuts] = total }
        }
      }
    }

    lightest[earlier] = both
  }

  var counts: List<Int> = [0]
  for item, table in lightest {
    if world.links.any(link => link.1 == item) { continue }
    counts = Set.of(counts.flat_map(count => table.keys().map(cuts => count + cuts + 1))).keys()
  }

  counts.sorted()
}

test "on branching roads with no minimum, the maximum is met if any division meets it" (seed: Int) {
  set_time_limit(120s)
  var rng = random.new(seed), world = forest(rng.between(3, 200), edit rng)
  maximum = rng.between(100, 300)
  counts = possible_counts(world, maximum)

  // A river cuts a link that would make a loop.
  if world.items.size > 5 {
    last = world.items.size - 1
    world.links.push((0, last))
    world.options.barriers = [Barrier { one_side: [0], other_side: [last] }]
  }

  max_passes = each(0, none)
  for count in counts.first_items(2) {
    world.options = Options { ..world.options, region_count: count, max_weight: maximum }
    grouping = grouped(world, max_passes)
    expect grouping.regions.size == count and grouping.overweight.is_empty()
  }
}
