// Tells whether groups that the caller chose are each in one piece.
import ../lemmas/wholeness { are_whole, is_mutual, is_painting, is_solid }
import ../touching { Neighbors }
import ./partition { Partition }

// The lowest label whose group is in several pieces.
pub fn find_broken(partition: Partition, neighbors: Neighbors) -> Size? {
  require neighbors.size == partition.labels.size
  claim if is_mutual(neighbors) { (result is none) == are_whole(partition.labels, neighbors) }

  groups = partition.members()
  reached = spread(groups.map(members => members[0]), partition.labels, neighbors)
  prove if is_mutual(neighbors) and are_whole(partition.labels, neighbors) {
    is_solid(reached, partition.labels)
  }

  prove if every each in reached { each } { are_whole(partition.labels, neighbors) }
  groups.find_where(members => members.any(item => not reached[item]))
}

// Whether each item can be reached from its group's start, without leaving the group.
fn spread(starts: [Size], labels: [Size], neighbors: Neighbors) -> List<Bool> {
  proved require neighbors.size == labels.size
  proved require every label in labels { label < starts.size }
  proved require every label, start in starts { start < labels.size and labels[start] == label }
  claim if is_mutual(neighbors) { is_painting(result, labels, neighbors, -1) }
  claim are_reachable(result, starts, labels, neighbors)
  claim every item, label in labels { result[item] or starts[label] != item }

  var reached = List.filled_by(labels.size, item => starts[labels[item]] == item)
  var waiting = copy starts
  while waiting.pop() is some(from) {
    // Only what can be reached is marked.
    invariant are_reachable(reached, starts, labels, neighbors)
    invariant every item in waiting { item < reached.size and reached[item] }

    // Once nothing is waiting, nothing more can be reached.
    invariant every item, list in neighbors {
      waiting.has(item) or has_spread(reached, labels, item, list)
    }

    for at, to in neighbors[from] {
      invariant are_reachable(reached, starts, labels, neighbors) and reached[from]
      invariant has_spread(reached, labels, from, neighbors[from][..at])
      invariant every item, list in neighbors {
        item == from or waiting.has(item) or has_spread(reached, labels, item, list)
      }

      if labels[to] == labels[from] and not reached[to] {
        reached[to] = true
        waiting.push(to)
      }
    }
  }

  reached
}

// Every painting gives each reached item the color of its group's start.
spec fn are_reachable(
  reached: [Bool],
  starts: [Size],
  labels: [Size],
  neighbors: Neighbors,
) -> Bool {
  reached.size == labels.size and every colors: List<Bool> {
    if is_painting(colors, labels, neighbors, -1) {
      every item, label in labels {
        if reached[item] and label < starts.size and starts[label] < labels.size {
          colors[item] == colors[starts[label]]
        }
      }
    }
  }
}

// If the item has been reached, so have those of these neighbors that are in its group.
spec fn has_spread(reached: [Bool], labels: [Size], item: Int, neighbors: [Size]) -> Bool {
  reached.size == labels.size and 0 <= item < labels.size and every other in neighbors {
    if reached[item] and other < labels.size and labels[other] == labels[item] { reached[other] }
  }
}
