// Joins touching regions until there are no more than the count, always the pair that adds the
// least variation.
import ../regions { Item, Options }
import ./helpers/pairing { Crossing, Pairing, Scene }
import ./helpers/partition { Partition }
import ./helpers/terrain { Terrain }
import ./lemmas/counting { are_apart, are_within_count, regions_under }
import ./lemmas/settling
import ./lemmas/soundness { is_answer, is_checked, is_sound }
import ./merging { Groups }
import ./touching { Neighbors }

// With a maximum, it only joins pairs that fit, so it may stop short of the count.
internal fn join(take partition: Partition, terrain: Terrain) -> Partition {
  proved require is_sound(partition, terrain)
  claim is_sound(result, terrain)
  claim if terrain.options.max_weight is none { is_answer(result, terrain) }

  Terrain { items, neighbors, options, .. } = terrain
  wanted = options.region_count else return partition
  if count_regions(items, partition.labels, partition.count, options) <= wanted { return partition }

  var groups = Groups.merged(terrain, partition.labels)
  crossings = find_crossings(groups.labels, neighbors)

  // No join is cheaper than a free one. So while an area of equal values is being gathered up,
  // there's no need to price all that's around it again and again.
  free = crossings.filter(crossing => {
    (one, other) = crossing.ends(groups.labels)
    groups.centers.cost_of_joining(one, other, terrain.points) == 0.0
  })

  _ = join_across(edit groups, free, wanted, terrain)
  count = join_across(edit groups, crossings, wanted, terrain)

  // Nothing is proved about the pairing, so the claim about the count rests on this.
  if count > wanted and options.max_weight is none {
    if not find_crossings(groups.labels, neighbors).is_empty() { panic("the pairing lost a pair") }
  }

  joined = Partition.of(groups.labels)
  proof settling.renumbering_keeps_settled(groups.labels, joined.labels, items, neighbors, options)
  prove if options.max_weight is none {
    are_within_count(joined.labels, joined.count, items, neighbors, options)
  } by {
    counting.renumbering_keeps_count(
      groups.labels, items.size, joined.labels, joined.count, items, neighbors, options,
    )
  }

  joined
}

// Starts again from merging, and only joins items that share a label in the plan. So if the plan
// has too few regions, they're split where their values differ most.
internal fn join_within(plan: [Size], terrain: Terrain) -> Partition {
  proved require is_checked(terrain)
  claim is_sound(result, terrain)

  Terrain { items, neighbors, options, .. } = terrain
  wanted = options.region_count else panic("only a count calls for joining")
  var groups = Groups.merged(terrain)
  inside = find_crossings(groups.labels, neighbors)
    .filter(crossing => plan[crossing.from] == plan[crossing.to])
  _ = join_across(edit groups, inside, wanted, terrain)
  joined = Partition.of(groups.labels)
  proof settling.renumbering_keeps_settled(groups.labels, joined.labels, items, neighbors, options)
  joined
}

// Only joins groups that these crossings lead between, and returns how many regions are left.
fn join_across(edit groups: Groups, crossings: [Crossing], wanted: Int, terrain: Terrain) -> Int {
  proved require is_checked(terrain) and groups.is_sound(terrain)
  proved require are_real(crossings, terrain.neighbors)
  claim groups.is_sound(terrain)
  claim result == regions_under(groups.labels, terrain.items, terrain.options, terrain.items.size)

  Terrain { items, neighbors, options, .. } = terrain
  var count = count_regions(items, groups.labels, items.size, options)
  if crossings.is_empty() { return count }
  var pairing = Pairing.new(scene_of(groups, crossings, terrain))
  while count > wanted {
    // After every join, every region is connected and meets the minimums.
    invariant groups.is_sound(terrain)

    // Each join makes one region of two.
    invariant count == regions_under(groups.labels, items, options, items.size)

    crossing = pairing.next(scene_of(groups, crossings, terrain)) else break
    (one, other) = crossing.ends(groups.labels)
    spec before = groups.labels
    (into, from) = groups.unite(one, other, terrain)
    proof settling.join_keeps_settled(before, groups.labels, items, neighbors, options, from, into)
    proof counting.join_lowers_count(before, groups.labels, items, options, from, into)
    count -= 1
    pairing.note_join(into, from, scene_of(groups, crossings, terrain))
  }

  count
}

// Every label has to be under `limit`.
fn count_regions(items: [Item], labels: [Size], limit: Size, options: Options) -> Int {
  claim result == regions_under(labels, items, options, limit)

  var weights = List.filled(limit, 0), sizes = List.filled(limit, 0), count = 0
  for item, label in labels {
    weights[label] += items[item].weight
    sizes[label] += 1
  }

  prove every label in 0..limit { sizes[label] == settling.group_size(labels, label) }
  prove every label in 0..limit {
    weights[label] == settling.group_weight(labels, items, label)
  }

  for label, size in sizes {
    invariant count == regions_under(labels, items, options, label)

    prove (size > 0 and options.qualifies(weights[label], size))
      == counting.is_region(labels, items, options, label)
    if size > 0 and options.qualifies(weights[label], size) { count += 1 }
  }

  count
}

// Whether each crossing's items really touch.
spec fn are_real(crossings: [Crossing], neighbors: Neighbors) -> Bool {
  every crossing in crossings {
    crossing.from < neighbors.size and neighbors[crossing.from].has(crossing.to)
  }
}

fn find_crossings(labels: [Size], neighbors: Neighbors) -> List<Crossing> {
  claim are_real(result, neighbors)
  claim if result.is_empty() { are_apart(labels, neighbors) }

  var crossings = List<Crossing>()
  for item, list in neighbors {
    for neighbor in list {
      if labels[neighbor] != labels[item] { crossings.push(Crossing { from: item, to: neighbor }) }
    }
  }

  crossings
}

fn scene_of(groups: Groups, crossings: [Crossing], terrain: Terrain) -> Scene {
  Scene {
    crossings,
    labels: groups.labels,
    weights: groups.weights,
    centers: groups.centers,
    points: terrain.points,
    options: terrain.options,
  }
}
