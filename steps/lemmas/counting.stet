// Why there are never more regions than the count, unless none touch. None of this is compiled.
import ../../regions { Item, Options }
import ../touching { Neighbors }
import ./settling { are_settled, is_enough }
import ./wholeness { are_same_groups }

pub spec fn is_region(labels: [Size], items: [Item], options: Options, label: Int) -> Bool {
  opaque
  (any each in labels { each == label }) and is_enough(labels, items, options, label)
}

// How many regions have a label under `limit`.
pub spec fn regions_under(labels: [Size], items: [Item], options: Options, limit: Int) -> Int {
  range_list(0, limit).count(label => is_region(labels, items, options, label))
}

// Whether no group touches another.
pub spec fn are_apart(labels: [Size], neighbors: Neighbors) -> Bool {
  every a, list in neighbors {
    every b in list {
      a < labels.size and b < labels.size and labels[a] == labels[b]
    }
  }
}

// Whether every label is under `limit`, and the count isn't exceeded by regions that could be
// joined.
pub spec fn are_within_count(
  labels: [Size],
  limit: Int,
  items: [Item],
  neighbors: Neighbors,
  options: Options,
) -> Bool {
  opaque
  if options.region_count is some(wanted) {
    (every label in labels { label < limit })
      and (regions_under(labels, items, options, limit) <= wanted or are_apart(labels, neighbors))
  } else {
    true
  }
}

pub proof fn renumbering_keeps_count(
  before: List<Size>,
  old_limit: Size,
  after: List<Size>,
  new_limit: Size,
  items: [Item],
  neighbors: Neighbors,
  options: Options,
) {
  require are_same_groups(before, after), every label in after { label < new_limit }
  require are_within_count(before, old_limit, items, neighbors, options)
  claim are_within_count(after, new_limit, items, neighbors, options)

  // Each new region was a different old one.
  if options.region_count is not none {
    these = range_list(0, new_limit).filter(label => is_region(after, items, options, label))
    those = range_list(0, old_limit).filter(label => is_region(before, items, options, label))
    prove every label in these {
      is_region(before, items, options, old_label(before, after, label))
    } by {
      was_region(before, after, items, options, label)
    }

    prove every label in these { 0 <= old_label(before, after, label) < old_limit }
    prove these.all_distinct(label => label)
    prove every label in 0..old_limit {
      if is_region(before, items, options, label) { those.has(label) }
    } by {
      prove range_list(0, old_limit)[label] == label
    }

    prove every label in these { those.has(old_label(before, after, label)) }
    prove every a in these {
      every b in these {
        a == b or old_label(before, after, a) != old_label(before, after, b)
      }
    }

    prove these.all_distinct(label => old_label(before, after, label))
    pigeonhole(these, label => old_label(before, after, label), those)
  }
}

spec fn old_label(before: [Size], after: [Size], label: Int) -> Int {
  item = after.find_where(each => each == label) else return -1
  if item < before.size { before[item] } else { -1 }
}

proof fn was_region(
  before: List<Size>,
  after: List<Size>,
  items: [Item],
  options: Options,
  label: Int,
) {
  require are_same_groups(before, after), is_region(after, items, options, label)
  claim is_region(before, items, options, old_label(before, after, label))
}

pub proof fn join_lowers_count(
  before: List<Size>,
  after: List<Size>,
  items: [Item],
  options: Options,
  from: Size,
  into: Size,
) {
  require after.size == before.size, from != into, from < before.size
  require every item, label in before {
    after[item] == if label == from { into } else { label }
  }

  require every item in items { item.weight >= 0 }
  require is_region(before, items, options, from), is_region(before, items, options, into)
  claim regions_under(after, items, options, before.size)
    == regions_under(before, items, options, before.size) - 1

  settling.merge_adds_up(before, after, items, from, into)

  // Only `from` stops being a region.
  prove every label: Int {
    label == from
      or is_region(after, items, options, label) == is_region(before, items, options, label)
  }

  count_differs_at(
    range_list(0, before.size),
    from,
    label => is_region(before, items, options, label),
    label => is_region(after, items, options, label),
  )
}

// An item moves from one region to another that it touches.
pub proof fn move_keeps_count(
  before: List<Size>,
  after: List<Size>,
  limit: Size,
  items: [Item],
  neighbors: Neighbors,
  options: Options,
  item: Size,
  into: Size,
) {
  require item < before.size, before.size == items.size, neighbors.size == items.size
  require after == before.with_item_at(item, into), wholeness.is_mutual(neighbors)
  require into != before[item], any neighbor in neighbors[item] { before[neighbor] == into }
  require are_settled(before, items, neighbors, options)
  require are_within_count(before, limit, items, neighbors, options)
  claim are_within_count(after, limit, items, neighbors, options)

  prove is_region(before, items, options, into) and is_region(before, items, options, before[item])
  prove every label: Int {
    if is_region(after, items, options, label) { is_region(before, items, options, label) }
  }
}
