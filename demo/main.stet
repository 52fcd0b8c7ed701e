// Divides a made-up county into sales territories. Its districts are squares, with a town in the
// west, a river that has one bridge, and an island in the northeast.
import random
import regions { Barrier, Grouping, Item, Options, grid_links, group }

const width = 24
const height = 10
const first_east_column = 14
const bridge_row = 7
const names = "ABCDEFGHIJKLMNOPQRSTUVWXYZ"

// A district's features are its income and its mean age, and its weight is its households.
fn make_districts() -> List<Item> {
  var rng = random.new(7)
  List.filled_by(width * height, cell => {
    (x, y) = (cell % width, cell / width)
    is_town = (x - 6) * (x - 6) + 2 * (y - 4) * (y - 4) < 16
    (income, age, households) = if is_town {
      (72_000.0, 33.0, 250)
    } else if y > 4 + x / 8 {
      (38_000.0, 44.0, 120)
    } else {
      (51_000.0, 56.0, 90)
    }

    Item { features: [income + rng.normal() * 2000.0, age + rng.normal()], weight: households }
  })
}

fn cells_where(matches: fn(Int, Int) -> Bool) -> List<Int> {
  List.filled_by(width * height, cell => cell).filter(cell => matches(cell % width, cell / width))
}

fn make_barriers() -> List<Barrier> {
  river = Barrier {
    one_side: cells_where((x, y) => x < first_east_column and y != bridge_row),
    other_side: cells_where((x, _) => x >= first_east_column),
  }

  coast = Barrier {
    one_side: cells_where((x, y) => x >= 22 and y < 2),
    other_side: cells_where((x, y) => x < 22 or y >= 2),
  }

  [river, coast]
}

fn name(region: Size) -> Char { Char(names[region]) }

fn print_map(grouping: Grouping) {
  for y in 0..height {
    var line = ""
    for x in 0..width {
      if x == first_east_column {
        line.add(if y == bridge_row { "=" } else { "~" })
      }

      match grouping.places[y * width + x] {
        :region(region) => line.push_char(name(region))
        :island(_) => line.add("*")
      }
    }

    Console.print(line)
  }
}

fn main() {
  options = Options { min_weight: 3000, barriers: make_barriers(), standardize: true }
  grouping = group(make_districts(), grid_links(width, height), options)
  print_map(grouping)

  Console.print("")
  for number, region in grouping.regions {
    (income, age) = (region.profile[0].mean, region.profile[1].mean)
    Console.print(
      "{name(number)}: {region.weight} households, income {income.to_fixed(0)}, age {age.to_fixed(0)}"
    )
  }

  for island in grouping.islands {
    Console.print("*: an island of {island.weight} households, too few for a territory")
  }

  Console.print("")
  for border in grouping.borders {
    Console.print(
      "{name(border.first)}-{name(border.second)}: length {border.length}, contrast {border.contrast.to_fixed(2)}"
    )
  }
}
