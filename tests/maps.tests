// The small maps that the examples are drawn on.
import regions { Grouping, Item, Link, Options, grid_links, group }

// A map and an answer for it.
pub data Drawn { items: List<Item>, links: List<Link>, options: Options, answer: Grouping }

// Each item has one feature, and weighs 1 if no weights are given.
pub fn row(values: [F64], weights: [Int] = []) -> List<Item> {
  List.filled_by(values.size, at => {
    Item { features: [values[at]], weight: if weights.is_empty() { 1 } else { weights[at] } }
  })
}

// The cells are numbered row by row, and those that share a side touch.
pub fn grid(width: Size, values: [F64], options: Options, weights: [Int] = []) -> Drawn {
  (items, links) = (row(values, weights), grid_links(width, values.size / width))
  Drawn { items, links, options, answer: group(items, links, options) }
}

// Each item touches the next.
pub fn road(values: [F64], options: Options, weights: [Int] = []) -> Drawn {
  grid(values.size, values, options, weights)
}

pub fn members_of(grouping: Grouping) -> List<List<Size>> {
  grouping.regions.map(region => region.members)
}

pub fn Drawn.members(self) -> List<List<Size>> { members_of(@answer) }

pub fn Drawn.weights(self) -> List<Int> { @answer.regions.map(region => region.weight) }

// The regions' members, and which regions are overweight.
pub fn Drawn.outcome(self) -> (List<List<Size>>, List<Size>) { (@members(), @answer.overweight) }

pub data Town { x: Int, y: Int, radius: Int }

// A grid of districts, whose incomes and households rise toward the middle of each town.
pub fn county(width: Size, height: Size, towns: [Town]) -> List<Item> {
  List.filled_by(width * height, cell => {
    (x, y) = (cell % width, cell / width)
    var t = 0
    for town in towns {
      t = max(t, town.radius - (x - town.x).abs() - (y - town.y).abs())
    }

    Item {
      features: [F64(40 + 5 * t + (7 * x + 13 * y) % 11)],
      weight: 100 + 100 * t + 10 * (x * y % 7),
    }
  })
}

// It's 40 districts each way.
pub fn two_town_county() -> List<Item> {
  county(40, 40, [Town { x: 10, y: 12, radius: 12 }, Town { x: 30, y: 27, radius: 9 }])
}
