// Moves the items that the caller names, unless the groups that result would break a rule.
//
// Only the result is judged, so several items can move together where none could move alone. Each
// region's label is its position, and the islands' labels follow those.
import ../regions { Grouping, Item, Link, Options, Place, Problem }
import ./checking { check_input, check_request }
import ./partition { Partition }
import ./pieces { find_broken }
import ./points { Points }
import ./reporting { report }
import ./touching { Neighbors, find_neighbors }

pub fn hand_over(
  items: [Item],
  links: [Link],
  options: Options,
  earlier: Grouping,
  moved: [Int],
  to: Int,
) -> Grouping fails Problem {
  check_input(items, links, options)
  check_request(items.size, earlier, moved, to)
  neighbors = find_neighbors(items.size, links, options.barriers)
  partition = after_moving(earlier, moved, to)
  check_groups(items, neighbors, partition, earlier.regions.size, options)
  points = if options.standardize { Points.standardized(items) } else { Points.of(items) }
  report(items, points, neighbors, partition, options)
}

fn after_moving(earlier: Grouping, moved: [Int], to: Size) -> Partition fails Problem {
  var labels = earlier.places.map(place => label_of(place, earlier.regions.size))
  for item in moved { labels[item] = to }

  Partition.numbered(labels, earlier.regions.size + earlier.islands.size) catch empty {
    fail :region_left_empty(empty.label)
  }
}

fn label_of(place: Place, first_island: Size) -> Size {
  match place {
    :region(number) => number
    :island(number) => first_island + number
  }
}

// This checks even the groups that no item left or joined, since the map or the options may have
// changed since the earlier answer.
fn check_groups(
  items: [Item],
  neighbors: Neighbors,
  partition: Partition,
  first_island: Size,
  options: Options,
) fails Problem {
  groups = partition.members()
  for label, members in groups {
    qualifies = options.qualifies(members.sum(item => items[item].weight), members.size)
    if label < first_island {
      if not qualifies { fail :region_under_minimum(label) }
    } else if qualifies or touches_another(members, partition.labels, neighbors) {
      fail :no_longer_an_island(label - first_island)
    }
  }

  if find_broken(partition, neighbors) is some(label) {
    if label < first_island { fail :region_in_pieces(label) }
    fail :no_longer_an_island(label - first_island)
  }

  if options.region_count is some(count)
      and first_island > count
      and groups.any(members => touches_another(members, partition.labels, neighbors)) {
    fail :too_many_regions
  }
}

fn touches_another(members: [Size], labels: [Size], neighbors: Neighbors) -> Bool {
  members.any(item => neighbors[item].any(other => labels[other] != labels[item]))
}
