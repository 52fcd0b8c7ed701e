// Reshapes the merged regions to meet the count and the maximum, as far as it can.
import ../regions { Item, Options }
import ./joining { join }
import ./merging { merge }
import ./partition { Partition }
import ./points { Points }
import ./redrawing { Goal, redraw }
import ./terrain { Terrain }
import ./touching { Neighbors }

internal fn shape(
  items: [Item],
  points: Points,
  neighbors: Neighbors,
  take merged: Partition,
  options: Options,
) -> Partition {
  var partition = merged
  if options.max_weight is not none {
    partition = redrawn(items, points, neighbors, partition, options, :split)
  }

  if options.region_count is none { return partition }

  partition = redrawn(items, points, neighbors, partition, options, :more)
  maximum = options.max_weight else return join(items, points, neighbors, partition, options)
  partition = join(items, points, neighbors, partition, options, maximum)
  partition = redrawn(items, points, neighbors, partition, options, :fewer)

  // The count comes before the maximum.
  partition = join(items, points, neighbors, partition, options)
  redrawn(items, points, neighbors, partition, options, :balance)
}

fn redrawn(
  items: [Item],
  points: Points,
  neighbors: Neighbors,
  take partition: Partition,
  options: Options,
  goal: Goal,
) -> Partition {
  plan =
    redraw(partition, goal, Terrain { items, points, neighbors, options }) else return partition
  merge(items, points, neighbors, options, plan)
}
