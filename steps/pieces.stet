// Tells whether groups that the caller chose are each in one piece.
import ./partition { Partition }
import ./touching { Neighbors }

// The lowest label whose group is in several pieces.
internal fn find_broken(partition: Partition, neighbors: Neighbors) -> Size? {
  groups = partition.members()
  reached = spread(groups.map(members => members[0]), partition.labels, neighbors)
  groups.find_where(members => members.any(item => not reached[item]))
}

// Whether each item can be reached from its group's start, without leaving the group.
fn spread(starts: [Size], labels: [Size], neighbors: Neighbors) -> List<Bool> {
  var reached = List.filled_by(labels.size, item => starts[labels[item]] == item)
  var waiting = copy starts
  while waiting.pop() is some(from) {
    for to in neighbors[from] {
      if labels[to] == labels[from] and not reached[to] {
        reached[to] = true
        waiting.push(to)
      }
    }
  }

  reached
}
