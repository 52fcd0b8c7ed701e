// Reshapes the merged regions to meet the maximum, as far as it can.
import ../regions { Item, Options }
import ./drafting { Draft }
import ./merging { merge }
import ./partition { Partition }
import ./points { Points }
import ./terrain { Terrain }
import ./touching { Neighbors }

internal fn shape(
  items: [Item],
  points: Points,
  neighbors: Neighbors,
  take merged: Partition,
  options: Options,
) -> Partition {
  if options.max_weight is none { return merged }
  terrain = Terrain { items, points, neighbors, options }
  var draft = Draft.of(merged, terrain)
  draft.pack_overweight(terrain)
  if draft.has_changed { merge(items, points, neighbors, options, draft.labels) } else { merged }
}
