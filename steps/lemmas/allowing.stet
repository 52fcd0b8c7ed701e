// Why reassigning allows just the moves that keep the rules. None of this is compiled.
import ../../regions { Grouping, Item, Link, Options, Place }
import ../helpers/partition { Partition }
import ../touching { Neighbors }
import ./counting { are_apart, is_region, regions_under }
import ./settling { is_alone, is_enough }
import ./wholeness { are_whole }

pub spec fn label_at(place: Place, first_island: Int) -> Int {
  match place {
    :region(number) => number
    :island(number) => first_island + number
  }
}

pub spec fn has_moved_labels(
  partition: Partition,
  earlier: Grouping,
  moved: [Int],
  to: Int,
) -> Bool {
  partition.count == earlier.regions.size + earlier.islands.size
    and partition.labels.size == earlier.places.size
    and every item, place in earlier.places {
      partition.labels[item]
        == if moved.has(item) { to } else { label_at(place, earlier.regions.size) }
    }
}

// A region meets the minimums. An island doesn't, and touches nothing.
pub spec fn is_right_kind(
  label: Int,
  labels: [Size],
  first_island: Int,
  items: [Item],
  neighbors: Neighbors,
  options: Options,
) -> Bool {
  is_enough(labels, items, options, label) == (label < first_island)
    and (label < first_island or is_alone(labels, neighbors, label))
}

// `keeps_rules`, in terms of labels.
pub spec fn is_allowed(
  partition: Partition,
  first_island: Int,
  items: [Item],
  neighbors: Neighbors,
  options: Options,
) -> Bool {
  are_whole(partition.labels, neighbors)
    and (first_island <= (options.region_count else first_island)
      or are_apart(partition.labels, neighbors))
    and every label in 0..partition.count {
      is_right_kind(label, partition.labels, first_island, items, neighbors, options)
    }
}

// This is why `report` puts each region and island back at its position.
pub proof fn regions_come_first(
  partition: Partition,
  first_island: Size,
  items: [Item],
  neighbors: Neighbors,
  options: Options,
) {
  require is_allowed(partition, first_island, items, neighbors, options)
  claim every label in 0..partition.count {
    is_region(partition.labels, items, options, label) == (label < first_island)
  }

  claim every label in 0..=partition.count {
    regions_under(partition.labels, items, options, label) == min(label, first_island)
  }
}

pub spec fn are_labels_of(answer: Grouping, labels: [Size]) -> Bool {
  labels.size == answer.places.size
    and every item, place in answer.places { labels[item] == label_at(place, answer.regions.size) }
}

pub proof fn uses_every_label(answer: Grouping, labels: List<Size>) {
  require are_labels_of(answer, labels), answer.lists_each_item_once(), answer.has_no_empty_group()
  claim every label in 0..answer.regions.size + answer.islands.size { labels.has(label) }

  prove every label in 0..answer.regions.size + answer.islands.size { labels.has(label) } by {
    prove labels[members_at(answer, label)[0]] == label
  }
}

spec fn members_at(answer: Grouping, label: Int) -> [Size] {
  if answer.regions.get(label) is some(region) { return region.members }
  if answer.islands.get(label - answer.regions.size) is some(island) { island.members } else { [] }
}

// `check_groups` asks no more than the rules do.
pub proof fn rules_are_enough(
  answer: Grouping,
  partition: Partition,
  items: [Item],
  links: [Link],
  neighbors: Neighbors,
  options: Options,
) {
  require answer.keeps_rules(items, links, options), are_labels_of(answer, partition.labels)
  require partition.count == answer.regions.size + answer.islands.size
  require neighbors.size == items.size, partition.labels.size == items.size
  require touching.lists_touching(neighbors, links, options.barriers)
  claim is_allowed(partition, answer.regions.size, items, neighbors, options)

  prove are_whole(partition.labels, neighbors)
  prove every label in 0..partition.count {
    is_right_kind(label, partition.labels, answer.regions.size, items, neighbors, options)
  } by {
    settling.members_add_up(members_at(answer, label), partition.labels, items, label)
  }
}
