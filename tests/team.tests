// Examples of dividing a map among a team.
import regions { Barrier, Grouping, Item, Options, grid_links, group }

// Each item touches the next, and weighs 1 if no weights are given.
fn road(values: [F64], options: Options, weights: [Int] = []) -> Grouping {
  items = List.filled_by(values.size, at => {
    Item { features: [values[at]], weight: if weights.is_empty() { 1 } else { weights[at] } }
  })

  group(items, grid_links(items.size, 1), options)
}

// The regions' members, and which regions are overweight.
fn outcome(grouping: Grouping) -> (List<List<Size>>, List<Size>) {
  (grouping.regions.map(region => region.members), grouping.overweight)
}

test "a maximum splits a region that merging left whole" {
  (values, weights) = ([0.0, 1.0, 2.0, 9.0], [6, 4, 4, 6])
  options = Options { min_weight: 10, max_passes: each(0, none) }
  expect outcome(road(values, options, weights)) == ([[0, 1, 2, 3]], [])
  expect outcome(road(values, Options { ..options, max_weight: 10 }, weights))
    == ([[0, 1], [2, 3]], [])
}

test "a heavy item keeps only the neighbors that need it" {
  options = Options { min_weight: 5, max_weight: 10, max_passes: each(0, none) }
  expect outcome(road([1.0; 5], options, [3, 3, 50, 3, 3])) == ([[0, 1], [2], [3, 4]], [1])
  expect outcome(road([1.0; 3], options, [3, 50, 3])) == ([[0, 1, 2]], [0])
}

test "a count joins like values" {
  values = [1.0, 2.0, 10.0, 11.0, 30.0, 31.0]
  expect outcome(road(values, Options { region_count: 3 })) == ([[0, 1], [2, 3], [4, 5]], [])
  expect outcome(road(values, Options { region_count: 2 })) == ([[0, 1, 2, 3], [4, 5]], [])
  expect road(values, Options { region_count: 9 }).regions.size == 6
}

test "the count comes before the maximum, and either can be refused" {
  (values, weights) = ([0.0, 1.0, 2.0, 9.0], [6, 4, 4, 6])
  expect outcome(road(values, Options { min_weight: 10, region_count: 1, max_weight: 10 }, weights))
    == ([[0, 1, 2, 3]], [0])
  expect road(
    values,
    Options { min_weight: 10, region_count: 0 },
    weights,
  ) fails :region_count_under_one
  expect road(
    values,
    Options { min_weight: 10, max_weight: 9 },
    weights,
  ) fails :max_weight_under_min_weight
}

test "rivers come before the count, and an island isn't counted" {
  barriers = [2, 5].map(item => Barrier { one_side: [item], other_side: [item + 1] })
  options = Options {
    min_weight: 10,
    barriers,
    region_count: each(1, 2, 3),
    max_weight: each(none, 12),
  }

  grouping = road(List.filled_by(7, at => F64(at)), options, [5; 7])
  expect outcome(grouping).0 == [[0, 1, 2], [3, 4, 5]] and grouping.borders.is_empty()
  expect grouping.islands.map(island => island.members) == [[6]]
  expect grouping.overweight == if options.max_weight is none { [] } else { [0, 1] }
}

test "a picture of three things gives three regions" {
  shades = List.filled_by(120 * 120, cell => {
    (x, y) = (cell % 120, cell / 120)
    is_disc = (x - 40).pow(2) + (y - 40).pow(2) < 484
    if is_disc { 200 } else if 70 <= x < 110 and 65 <= y < 105 { 120 } else { 40 }
  })

  items = List.filled_by(shades.size, cell => {
    Item { features: [F64(shades[cell] + (7 * (cell % 120) + 13 * (cell / 120)) % 11)] }
  })

  grouping = group(items, grid_links(120, 120), Options { min_size: each(1, 20), region_count: 3 })
  found = outcome(grouping).0
  expect found.map(members => members.size) == [11_287, 1513, 1600]
  expect found.all(members => members.all(cell => shades[cell] == shades[members[0]]))
}
