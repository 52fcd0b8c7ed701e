// Turns the final groups into what the caller gets.
import ../regions { Border, Grouping, Island, Item, Options, Place, Region }
import ./centers { Centers }
import ./partition { Partition }
import ./points { Points, squared_distance, summarize }
import ./touching { Neighbors }

pub fn report(
  items: [Item],
  points: Points,
  neighbors: Neighbors,
  partition: Partition,
  options: Options,
) -> Grouping {
  centers = Centers.of(points, partition.labels, partition.count)
  variations = centers.variations(points, partition.labels)
  var regions = List<Region>(), islands = List<Island>(), group_places = List<Place>()
  for label, members in partition.members() {
    weight = members.sum(item => items[item].weight)
    if options.qualifies(weight, members.size) {
      group_places.push(:region(regions.size))
      profile = List.filled_by(points.width, feature => {
        summarize(members.map(item => items[item].features[feature]))
      })

      regions.push(Region { members, weight, profile, variation: variations[label] })
    } else {
      group_places.push(:island(islands.size))
      islands.push(Island { members, weight })
    }
  }

  places = partition.labels.map(label => group_places[label])
  Grouping { regions, islands, places, borders: find_borders(points, neighbors, places) }
}

fn find_borders(points: Points, neighbors: Neighbors, places: [Place]) -> List<Border> {
  var borders = Map<(Size, Size), Border>()
  for item, place in places {
    for neighbor in neighbors[item] {
      if places[neighbor] == place { continue }
      (:region(first), :region(second)) =
        (place, places[neighbor]) else panic("merging left an island that has something to join")

      // Each pair comes up once from each side.
      if first > second { continue }
      empty = Border { first, second, length: 0, contrast: 0.0 }
      edit border = borders.get_or_insert((first, second), empty)
      distance = squared_distance(points.row(item), points.row(neighbor)).sqrt()
      border.length += 1
      border.contrast += (distance - border.contrast) / F64(border.length)
    }
  }

  borders.values().sorted_by(border => (border.first, border.second))
}
