// What each step is given, and has to hand on to the next. None of this is compiled.
import ../helpers/partition { Partition }
import ../helpers/terrain { Terrain }
import ./counting { are_within_count }
import ./settling { are_settled }
import ./wholeness { are_whole, is_mutual }

// What checking and touching have made sure of.
pub spec fn is_checked(terrain: Terrain) -> Bool {
  terrain.neighbors.size == terrain.items.size
    and is_mutual(terrain.neighbors)
    and every item in terrain.items { item.weight >= 0 }
}

// Every item of a checked map is in a group. Each group is in one piece, and either meets the
// minimums or is an island. Merging brings this about, and every later step keeps it.
pub spec fn is_sound(partition: Partition, terrain: Terrain) -> Bool {
  is_checked(terrain)
    and partition.labels.size == terrain.items.size
    and are_whole(partition.labels, terrain.neighbors)
    and are_settled(partition.labels, terrain.items, terrain.neighbors, terrain.options)
}

// It's sound, and has no more regions than the count unless none of them touch. So it could be
// given to the caller. Joining brings this about, and trading keeps it.
pub spec fn is_answer(partition: Partition, terrain: Terrain) -> Bool {
  Terrain { items, neighbors, options, .. } = terrain
  is_sound(partition, terrain)
    and are_within_count(partition.labels, partition.count, items, neighbors, options)
}
