// Divides a small county among a team, so that each gets 80% to 120% of a fair share.
import regions { Item, Options, grid_links }

fn main() {
  // A county of 16 by 6 districts. A town in the west has higher incomes and more households.
  items = List.filled_by(16 * 6, cell => {
    town = max(0, 4 - (cell % 16 - 4).abs() - (cell / 16 - 2).abs())
    Item { features: [F64(40 + 10 * town + cell % 16)], weight: 100 + 100 * town }
  })

  team = ["Ana", "Ben", "Cy", "Di", "Ed"]
  share = items.sum(item => item.weight) / team.size
  (min_weight, max_weight) = (share * 8 / 10, share * 12 / 10)
  options = Options { region_count: team.size, min_weight, max_weight }
  grouping = regions.group(items, grid_links(16, 6), options)

  var map = List.filled(items.size, "*")
  for number, region in grouping.regions {
    Console.print("{team[number]}: {region.weight} households")
    for cell in region.members { map[cell] = team[number].first_bytes(1) }
  }

  for row in map.chunks(16) { Console.print(row.join("")) }

  // Missing the count or the maximum isn't a failure, so look at both.
  Console.print("{grouping.regions.size} territories, {grouping.overweight.size} overweight")
}
