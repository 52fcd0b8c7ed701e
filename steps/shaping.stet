// Reshapes the merged regions to meet the count and the maximum, as far as it can.
import ./helpers/goals { Balance, Fewer, Goal, More, Split }
import ./helpers/partition { Partition }
import ./helpers/terrain { Terrain }
import ./joining { join }
import ./lemmas/soundness { is_answer, is_sound }
import ./merging { merge }
import ./redrawing { redraw }

internal fn shape(take partition: Partition, terrain: Terrain) -> Partition {
  proved require is_sound(partition, terrain)
  claim is_answer(result, terrain)

  if terrain.options.max_weight is not none { partition = redrawn(partition, Split {}, terrain) }

  if terrain.options.region_count is none { return partition }

  partition = redrawn(partition, More {}, terrain)
  if terrain.options.max_weight is not none {
    partition = join(partition, terrain)
    partition = redrawn(partition, Fewer {}, terrain)

    // The count comes before the maximum.
    partition = join(partition, terrain.without_maximum())
    partition = redrawn(partition, Balance {}, terrain)
  }

  // Since this comes last, no plan can leave too many regions.
  join(partition, terrain.without_maximum())
}

fn redrawn(take partition: Partition, goal: any Goal, terrain: Terrain) -> Partition {
  proved require is_sound(partition, terrain)
  claim is_sound(result, terrain)

  plan = redraw(partition, goal, terrain) else return partition
  merge(terrain, plan)
}
