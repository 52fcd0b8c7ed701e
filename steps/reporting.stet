// Turns the final groups into what the caller gets.
import ../regions { Border, Grouping, Island, Item, Options, Place, Region }
import ./helpers/centers { Centers }
import ./helpers/partition { Partition }
import ./helpers/points { summarize }
import ./helpers/terrain { Terrain }
import ./lemmas/counting { regions_under }
import ./lemmas/settling { group_size, group_weight }
import ./lemmas/soundness { is_sound }
import ./lemmas/wholeness { are_same_groups }
import ./touching { Neighbors }

internal fn report(partition: Partition, terrain: Terrain) -> Grouping {
  proved require is_sound(partition, terrain)
  claim are_same_groups(partition.labels, result.places)
  claim result.lists_each_item_once() and result.follows_minimums(terrain.items, terrain.options)
  claim result.has_no_empty_group() and result.lists_overweight(terrain.options)
  claim result.regions.size
    == regions_under(partition.labels, terrain.items, terrain.options, partition.count)
  claim result.regions.size + result.islands.size == partition.count
  claim every item, label in partition.labels {
    is_place_of(result.places[item], label, partition.labels, terrain.items, terrain.options)
  }

  claim are_islands_alone(result.places, terrain.neighbors)
  claim every border in result.borders {
    is_real(border.first, border.second, result.places, terrain.neighbors)
  }

  claim has_all_borders(result.borders, result.places, terrain.neighbors)

  Terrain { items, points, options, .. } = terrain
  centers = Centers.of(points, partition.labels, partition.count)
  variations = centers.variations(points, partition.labels)
  var regions = List<Region>(), islands = List<Island>(), group_places = List<Place>()
  groups = partition.members()
  for label, members in groups {
    invariant group_places.size == label
      and holds_each_group(group_places, regions, islands, groups)
    invariant regions.size == regions_under(partition.labels, items, options, label)
    invariant regions.size + islands.size == label
    invariant every earlier, place in group_places {
      is_place_of(place, earlier, partition.labels, items, options)
    }

    invariant every earlier, place in group_places {
      place is :region(_) or not settling.is_enough(partition.labels, items, options, earlier)
    }

    weight = members.sum(item => items[item].weight)
    prove members.size == group_size(partition.labels, label)
      and weight == group_weight(partition.labels, items, label)
    prove options.qualifies(weight, members.size)
      == counting.is_region(partition.labels, items, options, label)
    if options.qualifies(weight, members.size) {
      group_places.push(:region(regions.size))
      profile = List.filled_by(items[0].features.size, feature => {
        summarize(members.map(item => items[item].features[feature]))
      })

      regions.push(Region { members, weight, profile, variation: variations[label] })
    } else {
      group_places.push(:island(islands.size))
      islands.push(Island { members, weight })
    }
  }

  places = partition.labels.map(label => group_places[label])
  borders = find_borders(places, terrain)
  Grouping { regions, islands, places, borders, overweight: find_overweight(regions, options) }
}

fn find_overweight(regions: [Region], options: Options) -> List<Size> {
  claim every number in result { number < regions.size }
  claim every number, region in regions {
    result.has(number) == options.is_overweight(region.weight)
  }

  claim every i in 1..result.size { result[i - 1] < result[i] }

  var overweight = List<Size>()
  for number, region in regions {
    if options.is_overweight(region.weight) { overweight.push(number) }
  }

  overweight
}

// The `proved require` makes the earlier steps show that the panic below can't happen.
fn find_borders(places: [Place], terrain: Terrain) -> List<Border> {
  proved require are_islands_alone(places, terrain.neighbors)
  claim every border in result {
    is_real(border.first, border.second, places, terrain.neighbors)
  }

  claim has_all_borders(result, places, terrain.neighbors)

  Terrain { points, neighbors, .. } = terrain
  var borders = Map<(Size, Size), Border>()
  for item, place in places {
    invariant every _, border in borders { is_real(border.first, border.second, places, neighbors) }
    invariant every pair, border in borders { pair == (border.first, border.second) }

    for at, neighbor in neighbors[item] {
      invariant every a in 0..item { has_keys(borders, places, a, neighbors[a]) }
      invariant has_keys(borders, places, item, neighbors[item][..at])

      if places[neighbor] == place { continue }
      (:region(first), :region(second)) =
        (place, places[neighbor]) else panic("merging left an island that has something to join")

      // Each pair comes up once from each side.
      if first > second { continue }
      empty = Border { first, second, length: 0, contrast: 0.0 }
      edit border = borders.get_or_insert((first, second), empty)
      distance = points.distance(item, neighbor)
      border.length += 1
      border.contrast += (distance - border.contrast) / F64(border.length)
    }
  }

  borders.values().sorted_by(border => (border.first, border.second))
}

// Regions are in order of their labels, and so are islands.
spec fn is_place_of(
  place: Place,
  label: Int,
  labels: [Size],
  items: [Item],
  options: Options,
) -> Bool {
  is_region = counting.is_region(labels, items, options, label)
  match place {
    :region(number) => is_region and number == regions_under(labels, items, options, label)
    :island(number) =>
      not is_region and number == label - regions_under(labels, items, options, label)
  }
}

// Each group has a place of its own, which holds its members, and there are no other places.
spec fn holds_each_group(
  places: [Place],
  regions: [Region],
  islands: [Island],
  groups: [List<Size>],
) -> Bool {
  places.size <= groups.size
    and (every label, place in places {
      match place {
        :region(number) => number < regions.size and regions[number].members == groups[label]
        :island(number) => number < islands.size and islands[number].members == groups[label]
      }
    })
    and (every a in 0..places.size {
      every b in 0..a { places[a] != places[b] }
    })
    and (every number in 0..regions.size { places.has(:region(number)) })
    and every number in 0..islands.size { places.has(:island(number)) }
}

spec fn is_alone_if_island(places: [Place], item: Int, neighbors: [Size]) -> Bool {
  if places.get(item) is some(:island(_)) {
    every other in neighbors { places.get(other) == places[item] }
  } else {
    true
  }
}

spec fn are_islands_alone(places: [Place], neighbors: Neighbors) -> Bool {
  every item in 0..places.size {
    item < neighbors.size and is_alone_if_island(places, item, neighbors[item])
  }
}

spec fn is_real(first: Size, second: Size, places: [Place], neighbors: Neighbors) -> Bool {
  first < second and any a, list in neighbors {
    places.get(a) == :region(first) and any b in list { places.get(b) == :region(second) }
  }
}

// Whether the map has a border for each of these neighbors that's in a later region than the item.
spec fn has_keys(
  borders: Map<(Size, Size), Border>,
  places: [Place],
  item: Int,
  neighbors: [Size],
) -> Bool {
  every other in neighbors {
    if places.get(item) is some(:region(first))
        and places.get(other) is some(:region(second))
        and first < second {
      borders.has((first, second))
    }
  }
}

spec fn has_all_borders(borders: [Border], places: [Place], neighbors: Neighbors) -> Bool {
  every a in 0..places.size {
    a < neighbors.size and every b in neighbors[a] {
      if b < places.size { regions.has_border(borders, places[a], places[b]) }
    }
  }
}
