// Examples of dividing a map among a team.
import regions { Barrier, Grouping, Item, Options, grid_links, group }

// Each item touches the next, and weighs 1 if no weights are given.
fn road(values: [F64], options: Options, weights: [Int] = []) -> Grouping {
  items = List.filled_by(values.size, at => {
    Item { features: [values[at]], weight: if weights.is_empty() { 1 } else { weights[at] } }
  })

  group(items, grid_links(items.size, 1), options)
}

// The regions' members, and which regions are overweight.
fn outcome(grouping: Grouping) -> (List<List<Size>>, List<Size>) {
  (grouping.regions.map(region => region.members), grouping.overweight)
}

test "a maximum splits a region that merging left whole" {
  (values, weights) = ([0.0, 1.0, 2.0, 9.0], [6, 4, 4, 6])
  options = Options { min_weight: 10, max_passes: each(0, none) }
  expect outcome(road(values, options, weights)) == ([[0, 1, 2, 3]], [])
  expect outcome(road(values, Options { ..options, max_weight: 10 }, weights))
    == ([[0, 1], [2, 3]], [])
}

test "a heavy item keeps only the neighbors that need it" {
  options = Options { min_weight: 5, max_weight: 10, max_passes: each(0, none) }
  expect outcome(road([1.0; 5], options, [3, 3, 50, 3, 3])) == ([[0, 1], [2], [3, 4]], [1])
  expect outcome(road([1.0; 3], options, [3, 50, 3])) == ([[0, 1, 2]], [0])
}
