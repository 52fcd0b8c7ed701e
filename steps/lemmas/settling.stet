// Why no group is left too small while it has something to join. None of this is compiled.
import ../../regions { Item, Options }
import ../touching { Neighbors }
import ./wholeness { are_same_groups }

pub spec fn group_size(labels: [Size], label: Int) -> Int {
  range_list(0, labels.size).count(item => labels[item] == label)
}

pub spec fn group_weight(labels: [Size], items: [Item], label: Int) -> Int {
  range_list(0, labels.size)
    .sum(item => if labels[item] == label and item < items.size { items[item].weight } else { 0 })
}

pub spec fn is_enough(labels: [Size], items: [Item], options: Options, label: Int) -> Bool {
  group_weight(labels, items, label) >= options.min_weight
    and group_size(labels, label) >= options.min_size
}

// Whether nothing in the group touches anything outside it.
pub spec fn is_alone(labels: [Size], neighbors: Neighbors, label: Int) -> Bool {
  every a, list in neighbors {
    every b in list {
      if a < labels.size and b < labels.size and labels[a] == label { labels[b] == label }
    }
  }
}

// Whether each group meets the minimums, or else touches no other.
pub spec fn are_settled(
  labels: [Size],
  items: [Item],
  neighbors: Neighbors,
  options: Options,
) -> Bool {
  opaque
  every label in labels {
    is_enough(labels, items, options, label) or is_alone(labels, neighbors, label)
  }
}

pub proof fn renumbering_keeps_settled(
  before: List<Size>,
  after: List<Size>,
  items: [Item],
  neighbors: Neighbors,
  options: Options,
) {
  require are_same_groups(before, after), are_settled(before, items, neighbors, options)
  claim are_settled(after, items, neighbors, options)
}

// What a merge does to each group's size and weight.
pub proof fn merge_adds_up(
  before: List<Size>,
  after: List<Size>,
  items: [Item],
  from: Size,
  into: Size,
) {
  require after.size == before.size, from != into
  require every item, label in before {
    after[item] == if label == from { into } else { label }
  }

  claim group_size(after, into) == group_size(before, into) + group_size(before, from)
  claim group_weight(after, items, into)
    == group_weight(before, items, into) + group_weight(before, items, from)
  claim group_size(after, from) == 0
  claim every label: Int {
    if label != from and label != into {
      group_size(after, label) == group_size(before, label)
        and group_weight(after, items, label) == group_weight(before, items, label)
    }
  }
}

// Groups that touch meet the minimums, so the group that they make does too.
pub proof fn join_keeps_settled(
  before: List<Size>,
  after: List<Size>,
  items: [Item],
  neighbors: Neighbors,
  options: Options,
  from: Size,
  into: Size,
) {
  require after.size == before.size, from != into, every item in items { item.weight >= 0 }
  require every item, label in before {
    after[item] == if label == from { into } else { label }
  }

  require are_settled(before, items, neighbors, options), is_enough(before, items, options, into)
  claim are_settled(after, items, neighbors, options)

  merge_adds_up(before, after, items, from, into)

  // An island stays an island.
  prove every label in after {
    if label != into and is_alone(before, neighbors, label) { is_alone(after, neighbors, label) }
  }
}

// What a move does to each group's size and weight.
pub proof fn move_adds_up(
  before: List<Size>,
  after: List<Size>,
  items: [Item],
  item: Size,
  into: Size,
) {
  require item < before.size, before.size == items.size, after == before.with_item_at(item, into)
  claim every label: Int {
    change = (if label == into { 1 } else { 0 }) - (if label == before[item] { 1 } else { 0 })
    group_size(after, label) == group_size(before, label) + change
      and group_weight(after, items, label)
        == group_weight(before, items, label) + change * items[item].weight
  }
}

// However a group's members were listed, they have its size and weight.
pub proof fn members_add_up(members: [Size], labels: [Size], items: [Item], label: Size) {
  require regions.are_all_at(members, labels, label)
  claim members.size == group_size(labels, label)
  claim regions.weight_of(members, items) == group_weight(labels, items, label)

  found = range_list(0, labels.size).filter(item => labels[item] == label)
  prove every member in members { found.has(member) } by {
    prove range_list(0, labels.size)[member] == member
  }

  same_members_sorted(found, members, (a, b) => a < b)

  // An importer's proof fails without these, though ours doesn't.
  weight = found.sum(item => if 0 <= item < items.size { items[item].weight } else { 0 })
  prove weight == group_weight(labels, items, label)  // This mustn't be pruned.
  prove weight == regions.weight_of(members, items)   // Nor may this be pruned.
}
