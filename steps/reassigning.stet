// Moves the items that the caller names, unless the groups that result would break a rule.
//
// Only the result is judged, so several items can move together where none could move alone. Each
// region's label is its position, and the islands' labels follow those.
import ../regions { Grouping, Item, Link, Options, Place, Problem }
import ./checking { check_input, check_request }
import ./helpers/partition { Partition }
import ./helpers/pieces { find_broken }
import ./helpers/terrain { Terrain }
import ./lemmas/allowing { has_moved_labels, is_allowed, is_right_kind, label_at }
import ./lemmas/settling
import ./lemmas/soundness { is_sound }
import ./lemmas/wholeness { is_mutual }
import ./reporting { report }
import ./touching { Neighbors, find_neighbors }

pub fn hand_over(
  items: [Item],
  links: [Link],
  options: Options,
  earlier: Grouping,
  moved: [Int],
  to: Int,
) -> Grouping fails Problem {
  check_input(items, links, options)
  check_request(items.size, earlier, moved, to)
  neighbors = find_neighbors(items.size, links, options.barriers)
  partition = after_moving(earlier, moved, to)
  prove every answer: Grouping {
    if answer.is_after_moving(earlier, moved, to) and answer.keeps_rules(items, links, options) {
      is_allowed(partition, earlier.regions.size, items, neighbors, options)
    }
  } by {
    allowing.rules_are_enough(answer, partition, items, links, neighbors, options)
  }

  check_groups(items, neighbors, partition, earlier.regions.size, options)
  terrain = Terrain.new(items, neighbors, options)
  prove is_sound(partition, terrain)
  later = report(partition, terrain)
  proof wholeness.whole_is_connected(
    later, partition.labels, terrain.neighbors, links, options.barriers,
  )
  proof allowing.regions_come_first(
    partition, earlier.regions.size, items, terrain.neighbors, terrain.options,
  )
  prove later.is_after_moving(earlier, moved, to)
  later
}

fn after_moving(earlier: Grouping, moved: [Int], to: Size) -> Partition fails Problem {
  claim if succeeds { has_moved_labels(result, earlier, moved, to) }
  claim every answer: Grouping {
    if answer.is_after_moving(earlier, moved, to)
        and answer.lists_each_item_once()
        and answer.has_no_empty_group() {
      succeeds
    }
  }

  var labels = earlier.places.map(place => label_of(place, earlier.regions.size))
  for at, item in moved {
    invariant labels.size == earlier.places.size and every each, place in earlier.places {
      labels[each] == if moved[..at].has(each) { to } else { label_at(place, earlier.regions.size) }
    }

    labels[item] = to
  }

  prove every answer: Grouping {
    if answer.is_after_moving(earlier, moved, to)
        and answer.lists_each_item_once()
        and answer.has_no_empty_group() {
      every label in 0..answer.regions.size + answer.islands.size { labels.has(label) }
    }
  } by {
    allowing.uses_every_label(answer, labels)
  }

  Partition.numbered(labels, earlier.regions.size + earlier.islands.size) catch empty {
    fail :region_left_empty(empty.label)
  }
}

fn label_of(place: Place, first_island: Size) -> Size {
  match place {
    :region(number) => number
    :island(number) => first_island + number
  }
}

// This checks even the groups that no item left or joined, since the map or the options may have
// changed since the earlier answer.
fn check_groups(
  items: [Item],
  neighbors: Neighbors,
  partition: Partition,
  first_island: Size,
  options: Options,
) fails Problem {
  proved require neighbors.size == items.size and partition.labels.size == items.size
  proved require is_mutual(neighbors)
  claim succeeds == is_allowed(partition, first_island, items, neighbors, options)

  groups = partition.members()
  for label, members in groups {
    invariant every earlier in 0..label {
      is_right_kind(earlier, partition.labels, first_island, items, neighbors, options)
    }

    weight = members.sum(item => items[item].weight)
    prove members.size == settling.group_size(partition.labels, label)
      and weight == settling.group_weight(partition.labels, items, label)
    qualifies = options.qualifies(weight, members.size)
    if label < first_island {
      if not qualifies { fail :region_under_minimum(label) }
    } else if qualifies or touches_another(members, partition.labels, neighbors) {
      fail :no_longer_an_island(label - first_island)
    }
  }

  if find_broken(partition, neighbors) is some(label) {
    if label < first_island { fail :region_in_pieces(label) }
    fail :no_longer_an_island(label - first_island)
  }

  prove every item, label in partition.labels { groups[label].has(item) }
  if options.region_count is some(count)
      and first_island > count
      and groups.any(members => touches_another(members, partition.labels, neighbors)) {
    fail :too_many_regions
  }
}

fn touches_another(members: [Size], labels: [Size], neighbors: Neighbors) -> Bool {
  members.any(item => neighbors[item].any(other => labels[other] != labels[item]))
}
