// Joins touching regions until there are no more than the count, always the pair that adds the
// least variation.
import ../regions { Item, Options }
import ./merging { Groups }
import ./pairing { Crossing, Pairing, Scene }
import ./partition { Partition }
import ./points { Points }
import ./settling { are_settled }
import ./touching { Neighbors }
import ./wholeness { are_whole, is_mutual }

// It stops early if every pair that's left would weigh more than `max_weight`.
internal fn join(
  items: [Item],
  points: Points,
  neighbors: Neighbors,
  take partition: Partition,
  options: Options,
  max_weight: Int = Int.max_value(),
) -> Partition {
  proved require is_mutual(neighbors) and partition.labels.size == items.size
  proved require every item in items { item.weight >= 0 }
  proved require are_whole(partition.labels, neighbors)
    and are_settled(partition.labels, items, neighbors, options)
  claim are_whole(result.labels, neighbors)
    and are_settled(result.labels, items, neighbors, options)

  wanted = options.region_count else return partition
  surplus = count_regions(items, partition, options) - wanted
  if surplus <= 0 { return partition }

  var groups = Groups.merged(items, points, neighbors, options, partition.labels)
  crossings = find_crossings(groups.labels, neighbors)
  var pairing = Pairing.new(scene_of(groups, crossings, points, max_weight))
  for _ in 0..surplus {
    // After every join, every region is connected and meets the minimums.
    invariant groups.is_sound(items, neighbors)
    invariant are_settled(groups.labels, items, neighbors, options)

    crossing = pairing.next(scene_of(groups, crossings, points, max_weight)) else break
    (a, b) = crossings[crossing]
    spec before = groups.labels
    (into, from) = groups.unite(groups.labels[a], groups.labels[b], items, points, neighbors)
    proof settling.join_keeps_settled(before, groups.labels, items, neighbors, options, from, into)
    pairing.note_join(into, from, scene_of(groups, crossings, points, max_weight))
  }

  joined = Partition.of(groups.labels)
  proof settling.renumbering_keeps_settled(groups.labels, joined.labels, items, neighbors, options)
  joined
}

fn count_regions(items: [Item], partition: Partition, options: Options) -> Size {
  partition.members().count(members => {
    options.qualifies(members.sum(item => items[item].weight), members.size)
  })
}

fn find_crossings(labels: [Size], neighbors: Neighbors) -> List<Crossing> {
  claim every crossing in result {
    crossing.0 < neighbors.size and neighbors[crossing.0].has(crossing.1)
  }

  var crossings = List<Crossing>()
  for item, list in neighbors {
    for neighbor in list {
      if labels[neighbor] != labels[item] { crossings.push((item, neighbor)) }
    }
  }

  crossings
}

fn scene_of(groups: Groups, crossings: [Crossing], points: Points, max_weight: Int) -> Scene {
  Scene {
    crossings,
    labels: groups.labels,
    weights: groups.weights,
    centers: groups.centers,
    points,
    max_weight,
  }
}
