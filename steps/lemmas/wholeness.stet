// What it means for groups to be connected, and why a merge and a move keep them so. None of this
// is compiled.
//
// Paint each item black or white, so that items that touch inside a group have the same color. A
// group is connected if every such painting gives all of it one color.
import ../../regions { Barrier, Grouping, Link }
import ../touching { Neighbors, lists_touching }

// The painting is free to differ across the links of the item `without`, which may be -1.
pub spec fn is_painting(
  colors: [Bool],
  labels: [Size],
  neighbors: Neighbors,
  without: Int,
) -> Bool {
  colors.size == labels.size and neighbors.size == labels.size and every a, list in neighbors {
    every b in list {
      if b < labels.size and labels[a] == labels[b] and a != without and b != without {
        colors[a] == colors[b]
      }
    }
  }
}

// Whether each group is all one color.
pub spec fn is_solid(colors: [Bool], labels: [Size]) -> Bool {
  colors.size == labels.size and every a in 0..labels.size {
    every b in 0..labels.size {
      if labels[a] == labels[b] { colors[a] == colors[b] }
    }
  }
}

// Whether every group is connected.
pub spec fn are_whole(labels: [Size], neighbors: Neighbors) -> Bool {
  opaque
  neighbors.size == labels.size and every colors: List<Bool> {
    if is_painting(colors, labels, neighbors, -1) { is_solid(colors, labels) }
  }
}

// The group of one item, without that item.
pub spec data Scope { labels: List<Size>, neighbors: Neighbors, without: Int }

pub spec fn Scope.has(self, item: Int) -> Bool {
  0 <= item < @labels.size
    and 0 <= @without < @labels.size
    and item != @without
    and @labels[item] == @labels[@without]
}

// Whether a and b can reach each other.
pub spec fn Scope.joins(self, a: Int, b: Int) -> Bool {
  opaque
  0 <= a < @labels.size and 0 <= b < @labels.size and every colors: List<Bool> {
    if is_painting(colors, @labels, @neighbors, @without) { colors[a] == colors[b] }
  }
}

pub proof fn joins_itself(scope: Scope, a: Int, b: Int) {
  about scope.joins(a, b)
  claim if a == b and 0 <= a < scope.labels.size { scope.joins(a, b) }
  claim scope.joins(a, b) == scope.joins(b, a)
}

pub proof fn joins_onward(scope: Scope, a: Int, b: Int, c: Int) {
  about scope.joins(a, b), scope.joins(b, c)
  claim if scope.joins(a, b) and scope.joins(b, c) { scope.joins(a, c) }
}

// Whether the item's neighbors in its group can all reach each other without it.
pub spec fn has_detours(labels: [Size], neighbors: Neighbors, item: Int) -> Bool {
  scope = Scope { labels, neighbors, without: item }
  0 <= item < neighbors.size and every a in neighbors[item] {
    every b in neighbors[item] {
      if scope.has(a) and scope.has(b) { scope.joins(a, b) }
    }
  }
}

// Touching works both ways, and no item touches itself.
pub spec fn is_mutual(neighbors: Neighbors) -> Bool {
  every a, list in neighbors {
    every b in list { b < neighbors.size and b != a and neighbors[b].has(a) }
  }
}

pub spec fn are_same_groups<T: Exact + Equal>(these: [Size], those: [T]) -> Bool {
  these.size == those.size and every a in 0..these.size {
    every b in 0..these.size { (these[a] == these[b]) == (those[a] == those[b]) }
  }
}

pub spec fn are_adjacent(labels: [Size], neighbors: Neighbors, one: Size, other: Size) -> Bool {
  neighbors.size == labels.size and any a in 0..labels.size {
    labels[a] == one and any b in neighbors[a] { b < labels.size and labels[b] == other }
  }
}

// One group joins another that it touches.
pub proof fn merge_keeps_whole(
  before: List<Size>,
  after: List<Size>,
  neighbors: Neighbors,
  from: Size,
  into: Size,
) {
  require are_whole(before, neighbors),
    after.size == before.size,
    are_adjacent(before, neighbors, from, into)
  require every item, label in before {
    after[item] == if label == from { into } else { label }
  }

  claim are_whole(after, neighbors)

  // A painting of the new groups also says how to paint the old ones, which are connected.
  prove every colors: List<Bool> {
    if is_painting(colors, after, neighbors, -1) { is_solid(colors, after) }
  }
}

// One item moves to a group that it touches.
pub proof fn move_keeps_whole(
  before: List<Size>,
  after: List<Size>,
  neighbors: Neighbors,
  item: Size,
  into: Size,
) {
  require is_mutual(neighbors), are_whole(before, neighbors), has_detours(before, neighbors, item)
  require into != before[item], any neighbor in neighbors[item] { before[neighbor] == into }
  require after == before.with_item_at(item, into)
  claim are_whole(after, neighbors)

  // A painting of the new groups also says how to paint the old ones, which are connected.
  prove every colors: List<Bool> {
    if is_painting(colors, after, neighbors, -1) { is_solid(colors, after) }
  } by {
    solid_without(colors, before, neighbors, item)
  }
}

// The item's old neighbors all have one color. Giving it that color too makes a full painting.
proof fn solid_without(colors: List<Bool>, labels: List<Size>, neighbors: Neighbors, item: Size) {
  require is_mutual(neighbors), are_whole(labels, neighbors), has_detours(labels, neighbors, item)
  require is_painting(colors, labels, neighbors, item)

  // A lemma's lists can be of any size, but `every colors` only covers those that fit in a machine.
  // An importer's proof fails without this, though ours doesn't.
  require colors.size <= Size.max_items()
  claim every a in 0..labels.size {
    every b in 0..labels.size {
      if a != item and b != item and labels[a] == labels[b] { colors[a] == colors[b] }
    }
  }

  color = neighbors[item].any(other => labels[other] == labels[item] and colors[other])
  repainted = colors.with_item_at(item, color)
  prove is_painting(repainted, labels, neighbors, -1)
}

// Restates `are_whole` in the caller's terms.
pub proof fn whole_is_connected(
  grouping: Grouping,
  labels: List<Size>,
  neighbors: Neighbors,
  links: [Link],
  barriers: [Barrier],
) {
  require are_whole(labels, neighbors), lists_touching(neighbors, links, barriers)
  require are_same_groups(labels, grouping.places)
  claim grouping.is_connected(links, barriers)
}
