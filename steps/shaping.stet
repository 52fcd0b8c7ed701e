// Reshapes the merged regions to meet the count and the maximum, as far as it can.
import ../regions { Item, Options }
import ./drafting { Draft }
import ./joining { join }
import ./merging { merge }
import ./partition { Partition }
import ./points { Points }
import ./terrain { Terrain }
import ./touching { Neighbors }

internal fn shape(
  items: [Item],
  points: Points,
  neighbors: Neighbors,
  take merged: Partition,
  options: Options,
) -> Partition {
  var partition = merged
  if options.max_weight is some(maximum) {
    terrain = Terrain { items, points, neighbors, options }
    var draft = Draft.of(partition, terrain)
    draft.pack_overweight(terrain)
    if draft.has_changed {
      partition = merge(items, points, neighbors, options, draft.labels)
    }

    partition = join(items, points, neighbors, partition, options, maximum)
  }

  join(items, points, neighbors, partition, options)
}
