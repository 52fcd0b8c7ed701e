// Turns the final groups into what the caller gets.
import ../regions { Grouping, Island, Item, Options, Place, Region }
import ./partition { Partition }

pub fn report(items: [Item], partition: Partition, options: Options) -> Grouping {
  var regions = List<Region>(), islands = List<Island>(), group_places = List<Place>()
  for members in partition.members() {
    weight = members.sum(item => items[item].weight)
    if options.qualifies(weight, members.size) {
      group_places.push(:region(regions.size))
      regions.push(Region { members, weight })
    } else {
      group_places.push(:island(islands.size))
      islands.push(Island { members, weight })
    }
  }

  places = partition.labels.map(label => group_places[label])
  Grouping { regions, islands, places }
}
