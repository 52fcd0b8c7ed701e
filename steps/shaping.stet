// Reshapes the merged regions to meet the count and the maximum, as far as it can.
import ../regions { Item, Options }
import ./helpers/partition { Partition }
import ./helpers/points { Points }
import ./helpers/terrain { Terrain }
import ./joining { join }
import ./lemmas/counting { are_within_count }
import ./lemmas/settling { are_settled }
import ./lemmas/wholeness { are_whole, is_mutual }
import ./merging { merge }
import ./redrawing { Goal, redraw }
import ./touching { Neighbors }

internal fn shape(
  items: [Item],
  points: Points,
  neighbors: Neighbors,
  take partition: Partition,
  options: Options,
) -> Partition {
  proved require is_mutual(neighbors) and partition.labels.size == items.size
  proved require every item in items { item.weight >= 0 }
  proved require are_whole(partition.labels, neighbors)
    and are_settled(partition.labels, items, neighbors, options)
  claim are_whole(result.labels, neighbors)
    and are_settled(result.labels, items, neighbors, options)
  claim are_within_count(result.labels, result.count, items, neighbors, options)

  if options.max_weight is not none {
    partition = redrawn(items, points, neighbors, partition, options, :split)
  }

  if options.region_count is none { return partition }

  partition = redrawn(items, points, neighbors, partition, options, :more)
  if options.max_weight is some(maximum) {
    partition = join(items, points, neighbors, partition, options, maximum)
    partition = redrawn(items, points, neighbors, partition, options, :fewer)

    // The count comes before the maximum.
    partition = join(items, points, neighbors, partition, options)
    partition = redrawn(items, points, neighbors, partition, options, :balance)
  }

  // Since this comes last, no plan can leave too many regions.
  join(items, points, neighbors, partition, options)
}

fn redrawn(
  items: [Item],
  points: Points,
  neighbors: Neighbors,
  take partition: Partition,
  options: Options,
  goal: Goal,
) -> Partition {
  proved require is_mutual(neighbors) and partition.labels.size == items.size
  proved require every item in items { item.weight >= 0 }
  proved require are_whole(partition.labels, neighbors)
    and are_settled(partition.labels, items, neighbors, options)
  claim are_whole(result.labels, neighbors)
    and are_settled(result.labels, items, neighbors, options)

  plan =
    redraw(partition, goal, Terrain { items, points, neighbors, options }) else return partition
  merge(items, points, neighbors, options, plan)
}
