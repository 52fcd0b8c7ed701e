// How far a try falls short of the count and the maximum.
import ./partition { Partition }
import ./terrain { Terrain }

// In order of importance. `shortfall` is how many more regions the count calls for.
pub data Misses { shortfall: Int, is_overweight: Bool }

pub fn Misses.of(partition: Partition, terrain: Terrain) -> Misses {
  var count = 0, is_overweight = false
  for members in partition.members() {
    weight = terrain.weight(members)
    if not terrain.options.qualifies(weight, members.size) { continue }
    count += 1
    if terrain.options.is_overweight(weight) { is_overweight = true }
  }

  Misses { shortfall: max((terrain.options.region_count else 0) - count, 0), is_overweight }
}

pub fn Misses.beat(self, other: Misses) -> Bool {
  (@shortfall, @is_overweight) < (other.shortfall, other.is_overweight)
}

pub fn Misses.are_none(self) -> Bool { @shortfall == 0 and not @is_overweight }
