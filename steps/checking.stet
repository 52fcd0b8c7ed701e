// Refuses bad input, so that the other steps needn't look for it.
import ../regions { Barrier, Grouping, Item, Link, Options, Place, Problem, max_feature }

pub fn check_input(items: [Item], links: [Link], options: Options) fails Problem {
  claim fails == not regions.is_valid_input(items, links, options)

  if options.min_weight < 0 or options.min_size < 0 { fail :negative_minimum }
  check_features(items)
  check_weights(items)
  check_links(links, items.size)
  check_barriers(options.barriers, items.size)
  if options.region_count is some(count) and count < 1 { fail :region_count_under_one }
  if options.is_overweight(options.min_weight) { fail :max_weight_under_min_weight }
}

fn check_features(items: [Item]) fails Problem {
  claim fails == not regions.has_valid_features(items)

  for item, Item { features, .. } in items {
    expected = items[0].features.size
    if features.size != expected { fail :wrong_feature_count(item, expected, features.size) }

    // A NaN fails every comparison, so it's refused too.
    if features.find_where(value => not (value.abs() <= max_feature)) is some(feature) {
      fail :feature_out_of_range(item, feature)
    }
  }
}

fn check_weights(items: [Item]) fails Problem {
  claim fails == not regions.has_valid_weights(items)

  var total = 0
  for item, Item { weight, .. } in items {
    if weight < 0 { fail :negative_weight(item) }
    total = total.checked_add(weight) else fail :total_weight_too_large
  }
}

fn check_links(links: [Link], item_count: Size) fails Problem {
  for link, (a, b) in links {
    if not 0 <= a < item_count { fail :unknown_item_in_link(link, a) }
    if not 0 <= b < item_count { fail :unknown_item_in_link(link, b) }
  }
}

fn check_barriers(barriers: [Barrier], item_count: Size) fails Problem {
  claim fails == any barrier in barriers { not barrier.is_valid(item_count) }

  for barrier, Barrier { one_side, other_side } in barriers {
    if (one_side + other_side).first_where(item => not 0 <= item < item_count) is some(item) {
      fail :unknown_item_in_barrier(barrier, item)
    }

    // The caller may mean that such an item is a bridge, but it would be cut off from both sides.
    near = Set.of(one_side)
    if other_side.first_where(item => near.has(item)) is some(item) {
      fail :item_on_both_sides(barrier, item)
    }
  }
}

// A problem names the lowest item that has it, so that the order of `moved` doesn't matter.
pub fn check_request(item_count: Size, earlier: Grouping, moved: [Int], to: Int) fails Problem {
  claim fails == not earlier.is_valid_request(item_count, moved, to)

  if earlier.places.size != item_count { fail :wrong_item_count(item_count, earlier.places.size) }
  if not is_consistent(earlier) { fail :inconsistent_answer }
  if moved.filter(item => not 0 <= item < item_count).min() is some(item) {
    fail :unknown_item(item)
  }

  if not 0 <= to < earlier.regions.size { fail :unknown_region(to) }
  if moved.filter(item => earlier.places[item] is :island(_)).min() is some(item) {
    fail :item_on_island(item)
  }
}

// A caller can edit an answer. If its places and members disagreed, going by either of them would
// move an item that wasn't named.
fn is_consistent(answer: Grouping) -> Bool {
  claim result == (answer.lists_each_item_once() and answer.has_no_empty_group())

  var in_regions = List.filled(answer.regions.size, List<Size>())
  var on_islands = List.filled(answer.islands.size, List<Size>())
  for item, place in answer.places {
    invariant every number, list in in_regions {
      regions.are_all_at(list, answer.places[..item], :region(number))
    }

    invariant every number, list in on_islands {
      regions.are_all_at(list, answer.places[..item], :island(number))
    }

    match place {
      :region(number) if number < in_regions.size => in_regions[number].push(item)
      :island(number) if number < on_islands.size => on_islands[number].push(item)
      else => return false
    }
  }

  prove every number, list in in_regions {
    if answer.lists_each_item_once() { list == answer.regions[number].members }
  } by {
    members_are_unique(list, answer.regions[number].members, answer.places, :region(number))
  }

  prove every number, list in on_islands {
    if answer.lists_each_item_once() { list == answer.islands[number].members }
  } by {
    members_are_unique(list, answer.islands[number].members, answer.places, :island(number))
  }

  in_regions == answer.regions.map(region => region.members)
    and on_islands == answer.islands.map(island => island.members)
    and answer.regions.all(region => not region.members.is_empty())
    and answer.islands.all(island => not island.members.is_empty())
}

proof fn members_are_unique(these: [Size], those: [Size], places: [Place], place: Place) {
  require regions.are_all_at(these, places, place), regions.are_all_at(those, places, place)
  claim these == those

  same_members_sorted(these, those, (a, b) => a < b)
}
