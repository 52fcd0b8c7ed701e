// Reshapes the merged regions to meet the count and the maximum, as far as it can.
import ../regions { Item, Options }
import ./joining { join }
import ./merging { merge }
import ./partition { Partition }
import ./points { Points }
import ./redrawing { Goal, redraw }
import ./settling { are_settled }
import ./terrain { Terrain }
import ./touching { Neighbors }
import ./wholeness { are_whole, is_mutual }

internal fn shape(
  items: [Item],
  points: Points,
  neighbors: Neighbors,
  take partition: Partition,
  options: Options,
) -> Partition {
  proved require is_mutual(neighbors) and partition.labels.size == items.size
  proved require every item in items { item.weight >= 0 }
  proved require are_whole(partition.labels, neighbors)
    and are_settled(partition.labels, items, neighbors, options)
  claim are_whole(result.labels, neighbors)
    and are_settled(result.labels, items, neighbors, options)

  if options.max_weight is not none {
    partition = redrawn(items, points, neighbors, partition, options, :split)
  }

  if options.region_count is none { return partition }

  partition = redrawn(items, points, neighbors, partition, options, :more)
  maximum = options.max_weight else return join(items, points, neighbors, partition, options)
  partition = join(items, points, neighbors, partition, options, maximum)
  partition = redrawn(items, points, neighbors, partition, options, :fewer)

  // The count comes before the maximum.
  partition = join(items, points, neighbors, partition, options)
  redrawn(items, points, neighbors, partition, options, :balance)
}

fn redrawn(
  items: [Item],
  points: Points,
  neighbors: Neighbors,
  take partition: Partition,
  options: Options,
  goal: Goal,
) -> Partition {
  proved require is_mutual(neighbors) and partition.labels.size == items.size
  proved require every item in items { item.weight >= 0 }
  proved require are_whole(partition.labels, neighbors)
    and are_settled(partition.labels, items, neighbors, options)
  claim are_whole(result.labels, neighbors)
    and are_settled(result.labels, items, neighbors, options)

  plan =
    redraw(partition, goal, Terrain { items, points, neighbors, options }) else return partition
  merge(items, points, neighbors, options, plan)
}
