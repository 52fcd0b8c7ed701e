// Shapes and trades the merged regions. If that misses the count or the maximum, it tries again in
// the ways that are promised to do better.
import ./fitting { fit }
import ./helpers/partition { Partition }
import ./helpers/terrain { Terrain }
import ./joining { join_within }
import ./lemmas/soundness { is_answer, is_sound }
import ./shaping { shape }
import ./trading { trade }

internal fn shape_and_trade(merged: Partition, terrain: Terrain) -> Partition {
  proved require is_sound(merged, terrain)
  claim is_answer(result, terrain)

  first = trade(shape(merged, terrain), terrain)
  if terrain.options.max_weight is none { return first }
  misses = Misses.of(first, terrain)
  if misses.shortfall == 0 and not misses.is_overweight { return first }

  // On a map with no loops and no minimum, this finds a division that fits if there is one.
  if misses.is_overweight and fit(first, terrain) is some(plan) {
    joined = join_within(plan, terrain)
    fitted = shape(joined, terrain)
    return trade(fitted, terrain)
  }

  // Aiming for the maximum can lead the search astray, so see what the caller would get without it.
  no_maximum = terrain.without_maximum()
  shaped = shape(merged, no_maximum)
  shaped_misses = Misses.of(shaped, terrain)

  // Trading keeps the number of regions, so the most that it can do is to leave none overweight.
  at_best = Misses { ..shaped_misses, is_overweight: false }
  if not at_best.beat(misses) { return first }

  traded = trade(shaped, no_maximum)
  if not Misses.of(traded, terrain).is_overweight { return traded }
  if not shaped_misses.beat(misses) { return first }

  // From this better start, the steps keep every region that the count calls for.
  trade(shape(shaped, terrain), terrain)
}

// In order of importance. `shortfall` is how many more regions the count calls for.
type Misses { shortfall: Int, is_overweight: Bool }

fn Misses.of(partition: Partition, terrain: Terrain) -> Misses {
  var count = 0, is_overweight = false
  for members in partition.members() {
    weight = terrain.weight(members)
    if not terrain.options.qualifies(weight, members.size) { continue }
    count += 1
    if terrain.options.is_overweight(weight) { is_overweight = true }
  }

  Misses { shortfall: max((terrain.options.region_count else 0) - count, 0), is_overweight }
}

fn Misses.beat(self, other: Misses) -> Bool {
  (@shortfall, @is_overweight) < (other.shortfall, other.is_overweight)
}
