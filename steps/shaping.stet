// Reshapes the merged regions to meet the count and the maximum, as far as it can.
import ./helpers/partition { Partition }
import ./helpers/terrain { Terrain }
import ./joining { join }
import ./lemmas/soundness { is_answer, is_sound }
import ./merging { merge }
import ./redrawing { Goal, redraw }

internal fn shape(take partition: Partition, terrain: Terrain) -> Partition {
  proved require is_sound(partition, terrain)
  claim is_answer(result, terrain)

  if terrain.options.max_weight is not none { partition = redrawn(partition, :split, terrain) }

  if terrain.options.region_count is none { return partition }

  partition = redrawn(partition, :more, terrain)
  if terrain.options.max_weight is not none {
    partition = join(partition, terrain)
    partition = redrawn(partition, :fewer, terrain)

    // The count comes before the maximum.
    partition = join(partition, terrain.without_maximum())
    partition = redrawn(partition, :balance, terrain)
  }

  // Since this comes last, no plan can leave too many regions.
  join(partition, terrain.without_maximum())
}

fn redrawn(take partition: Partition, goal: Goal, terrain: Terrain) -> Partition {
  proved require is_sound(partition, terrain)
  claim is_sound(result, terrain)

  plan = redraw(partition, goal, terrain) else return partition
  merge(terrain, plan)
}
