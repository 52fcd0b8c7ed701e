// Merges touching groups until each one qualifies as a region, or has nothing left to merge with.
//
// The smallest group that doesn't qualify always goes next. So it either joins one that does, or at
// least doubles in size, and no item is moved more than log2(n) + 1 times, whatever the links are.
import ../regions { Item }
import ./helpers/centers { Centers }
import ./helpers/partition { Partition }
import ./helpers/points { Points }
import ./helpers/terrain { Terrain }
import ./lemmas/settling { are_settled, group_size, group_weight, is_alone }
import ./lemmas/soundness { is_checked, is_sound }
import ./lemmas/wholeness

// A group's label is one of its items. A group that has been absorbed has no members.
internal type Groups {
  pub readonly labels: List<Size>,
  members: List<List<Size>>,
  pub readonly weights: List<Int>,
  pub readonly centers: Centers,
}

spec fn Groups.is_consistent(self) -> Bool {
  @members.size == @labels.size
    and (every item, label in @labels { label < @members.size and @members[label].has(item) })
    and every label, members in @members {
      every item in members { item < @labels.size and @labels[item] == label }
    }
}

// Whether the sizes and weights of the groups that are left are the true ones.
spec fn Groups.is_tallied(self, items: [Item]) -> Bool {
  @weights.size == @members.size and every label, members in @members {
    members.size == group_size(@labels, label)
      and (members.size == 0 or @weights[label] == group_weight(@labels, items, label))
  }
}

// Each group is in one piece, and its members, size and weight are the true ones.
internal spec fn Groups.is_whole(self, terrain: Terrain) -> Bool {
  @labels.size == terrain.items.size
    and wholeness.is_mutual(terrain.neighbors)
    and wholeness.are_whole(@labels, terrain.neighbors)
    and @is_consistent()
    and @is_tallied(terrain.items)
}

// Each group also meets the minimums, or is an island.
internal spec fn Groups.is_sound(self, terrain: Terrain) -> Bool {
  @is_whole(terrain) and are_settled(@labels, terrain.items, terrain.neighbors, terrain.options)
}

// A group that didn't qualify when it had this size.
type Waiting { size: Size, label: Size }

// Whether the group needs no more turns, or has one coming.
spec fn is_looked_after(label: Int, labels: [Size], queue: [Waiting], terrain: Terrain) -> Bool {
  settling.is_enough(labels, terrain.items, terrain.options, label)
    or is_alone(labels, terrain.neighbors, label)
    or any waiting in queue {
      waiting.label == label and waiting.size == group_size(labels, label)
    }
}

// A plan has a label for each item, and items that touch and share one are merged first. So a good
// plan's groups come back as they are, and even a bad one can't break a rule.
internal fn merge(terrain: Terrain, plan: [Size]? = none) -> Partition {
  proved require is_checked(terrain)
  claim is_sound(result, terrain)

  Terrain { items, neighbors, options, .. } = terrain
  groups = Groups.merged(terrain, plan)
  merged = Partition.of(groups.labels)
  proof settling.renumbering_keeps_settled(groups.labels, merged.labels, items, neighbors, options)
  merged
}

internal fn Groups.merged(terrain: Terrain, plan: [Size]? = none) -> Groups {
  proved require is_checked(terrain)
  claim result.is_sound(terrain)

  Terrain { items, points, neighbors, options } = terrain
  var groups = Groups.one_each(terrain)
  if plan is some(labels) { groups.follow(labels, terrain) }
  waiting = List.filled_by(items.size, label => Waiting { size: groups.members[label].size, label })
  var queue = Heap.of(waiting, goes_first)
  while queue.pop(goes_first) is some(Waiting { size, label }) {
    // Every group is connected after every merge.
    invariant wholeness.are_whole(groups.labels, neighbors)
    invariant groups.is_consistent() and groups.is_tallied(items)
    invariant every group in 0..items.size {
      is_looked_after(group, groups.labels, queue.items(), terrain)
    }

    is_stale = groups.members[label].size != size
    if is_stale or options.qualifies(groups.weights[label], size) { continue }

    // With no partner, it's an island.
    partner = groups.best_partner(label, terrain) else continue
    prove groups.members[partner].size > 0 and groups.members[label].size > 0
    spec before = groups.labels
    groups.absorb(partner, label, points)

    // Two connected groups that touch make one connected group.
    proof wholeness.merge_keeps_whole(before, groups.labels, neighbors, label, partner)
    proof settling.merge_adds_up(before, groups.labels, items, label, partner)
    merged_size = groups.members[partner].size
    if not options.qualifies(groups.weights[partner], merged_size) {
      queue.push(Waiting { size: merged_size, label: partner }, goes_first)
    }
  }

  groups
}

fn goes_first(a: Waiting, b: Waiting) -> Bool { (a.size, a.label) < (b.size, b.label) }

fn Groups.one_each(terrain: Terrain) -> Groups {
  claim result.is_consistent() and result.labels.size == terrain.items.size
  claim every item, label in result.labels { label == item }
  claim result.is_tallied(terrain.items)

  Terrain { items, points, .. } = terrain
  labels = List<Size>.filled_by(items.size, item => item)
  Groups {
    labels,
    members: List.filled_by(items.size, item => [item]),
    weights: items.map(item => item.weight),
    centers: Centers.of(points, labels, items.size),
  }
}

fn Groups.follow(edit self, plan: [Size], terrain: Terrain) {
  proved require @is_whole(terrain)
  claim @is_whole(terrain)

  for item, label in plan {
    for neighbor in terrain.neighbors[item] {
      if plan[neighbor] == label and @labels[neighbor] != @labels[item] {
        _ = @unite(@labels[item], @labels[neighbor], terrain)
      }
    }
  }
}

// Moves the smaller of two touching groups into the larger, and returns the larger's label and
// then the smaller's.
internal fn Groups.unite(edit self, one: Size, other: Size, terrain: Terrain) -> (Size, Size) {
  proved require @is_whole(terrain)
  proved require wholeness.are_adjacent(@labels, terrain.neighbors, one, other)
  require one != other
  claim @is_whole(terrain) and (result == (one, other) or result == (other, one))
  claim every item, label in old @labels {
    @labels[item] == if label == result.1 { result.0 } else { label }
  }

  (into, from) = if @members[one].size < @members[other].size { (other, one) } else { (one, other) }
  spec before = @labels
  @absorb(into, from, terrain.points)
  proof wholeness.merge_keeps_whole(before, @labels, terrain.neighbors, from, into)
  proof settling.merge_adds_up(before, @labels, terrain.items, from, into)
  (into, from)
}

// The touching group that adds the least variation. A tie goes to the smaller one, or else one
// region would swallow all of an area whose values are equal.
fn Groups.best_partner(self, label: Size, terrain: Terrain) -> Size? {
  proved require @is_consistent() and terrain.neighbors.size == @labels.size
  claim if result is some(other) {
    other != label and wholeness.are_adjacent(@labels, terrain.neighbors, label, other)
  }

  claim if result is none { is_alone(@labels, terrain.neighbors, label) }

  var best: Size? = none, best_rank = (0.0, 0)
  for at, item in @members[label] {
    invariant best is not none or every a in @members[label][..at] {
      every b in terrain.neighbors[a] { b < @labels.size and @labels[b] == label }
    }

    for neighbor in terrain.neighbors[item] {
      other = @labels[neighbor]
      if other == label or other == best { continue }
      rank = (@centers.cost_of_joining(label, other, terrain.points), @centers.size(other))
      if best is none or rank < best_rank {
        best = other
        best_rank = rank
      }
    }
  }

  best
}

fn Groups.absorb(edit self, into: Size, from: Size, points: Points) {
  proved require @is_consistent() and into != from
  claim @is_consistent() and @labels.size == old @labels.size
  claim every item, label in old @labels {
    @labels[item] == if label == from { into } else { label }
  }

  claim @weights == (old @weights).with_item_at(into, (old @weights)[into] + (old @weights)[from])
  claim every label, members in old @members {
    @members[label].size
      == if label == from {
        0
      } else if label == into {
        members.size + (old @members)[from].size
      } else {
        members.size
      }
  }

  moved = @members[from].take()
  for at, item in moved {
    invariant every i, label in old @labels {
      @labels[i] == if moved[..at].has(i) { into } else { label }
    }

    @labels[item] = into
  }

  @members[into].extend(moved)
  @weights[into] += @weights[from]
  @centers.absorb(into, from, points)
}
