// Joins touching regions until there are no more than the count, always the pair that adds the
// least variation.
import ../regions { Item, Options }
import ./merging { Groups }
import ./pairing { Crossing, Pairing, Scene }
import ./partition { Partition }
import ./points { Points }
import ./touching { Neighbors }

// It stops early if every pair that's left would weigh more than `max_weight`.
internal fn join(
  items: [Item],
  points: Points,
  neighbors: Neighbors,
  take partition: Partition,
  options: Options,
  max_weight: Int = Int.max_value(),
) -> Partition {
  wanted = options.region_count else return partition
  surplus = count_regions(items, partition, options) - wanted
  if surplus <= 0 { return partition }

  var groups = Groups.merged(items, points, neighbors, options, partition.labels)
  crossings = find_crossings(groups.labels, neighbors)
  var pairing = Pairing.new(scene_of(groups, crossings, points, max_weight))
  for _ in 0..surplus {
    crossing = pairing.next(scene_of(groups, crossings, points, max_weight)) else break
    (a, b) = crossings[crossing]
    (into, from) = groups.unite(groups.labels[a], groups.labels[b], items, points, neighbors)
    pairing.note_join(into, from, scene_of(groups, crossings, points, max_weight))
  }

  Partition.of(groups.labels)
}

fn count_regions(items: [Item], partition: Partition, options: Options) -> Size {
  partition.members().count(members => {
    options.qualifies(members.sum(item => items[item].weight), members.size)
  })
}

fn find_crossings(labels: [Size], neighbors: Neighbors) -> List<Crossing> {
  var crossings = List<Crossing>()
  for item, list in neighbors {
    for neighbor in list {
      if labels[neighbor] != labels[item] { crossings.push((item, neighbor)) }
    }
  }

  crossings
}

fn scene_of(groups: Groups, crossings: [Crossing], points: Points, max_weight: Int) -> Scene {
  Scene {
    crossings,
    labels: groups.labels,
    weights: groups.weights,
    centers: groups.centers,
    points,
    max_weight,
  }
}
