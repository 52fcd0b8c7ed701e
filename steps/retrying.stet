// Shapes and trades the merged regions. If that misses the count or the maximum, it tries again in
// the ways that are promised to do better.
import ../regions { Item, Options }
import ./fitting { fit }
import ./helpers/partition { Partition }
import ./helpers/points { Points }
import ./helpers/terrain { Terrain }
import ./joining { join_within }
import ./lemmas/counting { are_within_count }
import ./lemmas/settling { are_settled }
import ./lemmas/wholeness { are_whole, is_mutual }
import ./shaping { shape }
import ./touching { Neighbors }
import ./trading { trade }

internal fn shape_and_trade(
  items: [Item],
  points: Points,
  neighbors: Neighbors,
  merged: Partition,
  options: Options,
) -> Partition {
  proved require is_mutual(neighbors) and merged.labels.size == items.size
  proved require every item in items { item.weight >= 0 }
  proved require are_whole(merged.labels, neighbors)
    and are_settled(merged.labels, items, neighbors, options)
  claim are_whole(result.labels, neighbors)
    and are_settled(result.labels, items, neighbors, options)
  claim are_within_count(result.labels, result.count, items, neighbors, options)

  first = trade(items, points, neighbors, shape(items, points, neighbors, merged, options), options)
  if options.max_weight is none { return first }
  misses = Misses.of(first, items, options)
  if misses.shortfall == 0 and not misses.is_overweight { return first }

  // On a map with no loops and no minimum, this finds a division that fits if there is one.
  terrain = Terrain { items, points, neighbors, options }
  if misses.is_overweight and fit(first, terrain) is some(plan) {
    joined = join_within(items, points, neighbors, plan, options)
    fitted = shape(items, points, neighbors, joined, options)
    return trade(items, points, neighbors, fitted, options)
  }

  // Aiming for the maximum can lead the search astray, so see what the caller would get without it.
  no_maximum = Options { ..options, max_weight: none }
  shaped = shape(items, points, neighbors, merged, no_maximum)
  shaped_misses = Misses.of(shaped, items, options)

  // Trading keeps the number of regions, so the most that it can do is to leave none overweight.
  at_best = Misses { ..shaped_misses, is_overweight: false }
  if not at_best.beat(misses) { return first }

  traded = trade(items, points, neighbors, shaped, no_maximum)
  if not Misses.of(traded, items, options).is_overweight { return traded }
  if not shaped_misses.beat(misses) { return first }

  // From this better start, the steps keep every region that the count calls for.
  trade(items, points, neighbors, shape(items, points, neighbors, shaped, options), options)
}

// In order of importance. `shortfall` is how many more regions the count calls for.
type Misses { shortfall: Int, is_overweight: Bool }

fn Misses.of(partition: Partition, items: [Item], options: Options) -> Misses {
  var count = 0, is_overweight = false
  for members in partition.members() {
    weight = members.sum(item => items[item].weight)
    if not options.qualifies(weight, members.size) { continue }
    count += 1
    if options.is_overweight(weight) { is_overweight = true }
  }

  Misses { shortfall: max((options.region_count else 0) - count, 0), is_overweight }
}

fn Misses.beat(self, other: Misses) -> Bool {
  (@shortfall, @is_overweight) < (other.shortfall, other.is_overweight)
}
