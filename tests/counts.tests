// Examples of asking for a number of regions.
import regions { Barrier, Item, Options, grid_links, group }
import ./maps { grid, members_of, road, row }

test "a count joins like values" {
  values = [1.0, 2.0, 10.0, 11.0, 30.0, 31.0]
  expect road(values, Options { region_count: 3 }).outcome() == ([[0, 1], [2, 3], [4, 5]], [])
  expect road(values, Options { region_count: 2 }).outcome() == ([[0, 1, 2, 3], [4, 5]], [])
  expect road(values, Options { region_count: 9 }).answer.regions.size == 6
}

test "a count finds more regions than merging did" {
  options = Options {
    min_weight: 10,
    region_count: each(2, 3, Int.max_value()),
    max_passes: each(0, none),
  }

  expect road([0.0, 1.0, 2.0, 9.0], options, [6, 4, 4, 6]).outcome() == ([[0, 1], [2, 3]], [])
}

test "a picture of three things gives three regions" {
  shades = List.filled_by(120 * 120, cell => {
    (x, y) = (cell % 120, cell / 120)
    is_disc = (x - 40).pow(2) + (y - 40).pow(2) < 484
    if is_disc { 200 } else if 70 <= x < 110 and 65 <= y < 105 { 120 } else { 40 }
  })

  items = List.filled_by(shades.size, cell => {
    Item { features: [F64(shades[cell] + (7 * (cell % 120) + 13 * (cell / 120)) % 11)] }
  })

  grouping = group(items, grid_links(120, 120), Options { min_size: each(1, 20), region_count: 3 })
  found = members_of(grouping)
  expect found.map(members => members.size) == [11_287, 1513, 1600]
  expect found.all(members => members.all(cell => shades[cell] == shades[members[0]]))
}

test "rivers come before the count, and an island isn't counted" {
  barriers = [2, 5].map(item => Barrier { one_side: [item], other_side: [item + 1] })
  options = Options {
    min_weight: 10,
    barriers,
    region_count: each(1, 2, 3),
    max_weight: each(none, 12),
  }

  grouping = road(List.filled_by(7, at => F64(at)), options, [5; 7]).answer
  expect members_of(grouping) == [[0, 1, 2], [3, 4, 5]] and grouping.borders.is_empty()
  expect grouping.islands.map(island => island.members) == [[6]]
  expect grouping.overweight == if options.max_weight is none { [] } else { [0, 1] }
}

test "an unlinked item uses up a region, unless a minimum makes it an island" {
  items = row([1.0, 2.0, 10.0, 11.0, 30.0, 31.0], [100; 6]) + row([0.0, 0.0], [0, 0])
  counted = group(items, grid_links(6, 1), Options { region_count: 3 })
  expect members_of(counted) == [[0, 1, 2, 3, 4, 5], [6], [7]] and counted.islands.is_empty()

  with_minimum = group(items, grid_links(6, 1), Options { region_count: 3, min_weight: 1 })
  expect members_of(with_minimum) == [[0, 1], [2, 3], [4, 5]]
  expect with_minimum.islands.map(island => island.members) == [[6], [7]]
}

test "the count comes before the maximum, and either can be refused" {
  (values, weights) = ([0.0, 1.0, 2.0, 9.0], [6, 4, 4, 6])
  expect road(values, Options { min_weight: 10, region_count: 1, max_weight: 10 }, weights)
      .outcome()
    == ([[0, 1, 2, 3]], [0])
  expect road(
    values,
    Options { min_weight: 10, region_count: 0 },
    weights,
  ) fails :region_count_under_one
  expect road(
    values,
    Options { min_weight: 10, max_weight: 9 },
    weights,
  ) fails :max_weight_under_min_weight
}

test "a maximum doesn't cost a region" {
  values = [7.0, 6.0, 5.0, 4.0, 2.0, 0.0, 0.0, 5.0, 2.0, 2.0, 4.0, 9.0]
  weights = [8, 9, 6, 4, 7, 3, 2, 4, 4, 5, 7, 5]
  options = Options { region_count: 5, min_weight: 11, max_passes: each(0, 1, none) }
  expect grid(4, values, options, weights).answer.regions.size == 5

  grouping = grid(4, values, Options { ..options, max_weight: 15 }, weights).answer
  expect grouping.regions.size == 5
  for number, region in grouping.regions {
    expect grouping.overweight.has(number) == (region.weight > 15)
  }
}

test "separate parts share the count by what their weights need" {
  // Going by values alone, the varied part would get three regions and the heavy one only two.
  barriers = [Barrier { one_side: [5], other_side: [6] }]
  values = [0.0, 0.0, 50.0, 50.0, 99.0, 99.0] + List.filled(9, 1.0)
  options = Options { barriers, region_count: 5, max_weight: 3 }
  expect road(values, options).weights() == [3, 3, 3, 3, 3]
}

test "limits work with no items, no features, and the least and greatest weights" {
  region_count = each(2, none)
  empty = group([], [], Options { region_count, max_weight: 0 })
  expect empty.regions.is_empty() and empty.overweight.is_empty()

  weight = each(0, Int.max_value() / 4)
  items = List.filled(4, Item { features: [], weight })
  options = Options {
    min_size: 2,
    min_weight: 2 * weight,
    region_count,
    max_weight: each(2 * weight, Int.max_value()),
  }

  links = [(0, 1), (0, 2), (1, 3)]
  expect group(items, links, options).overweight.is_empty()
  expect members_of(group(items, links, Options { ..options, region_count: 2 })) == [[0, 2], [1, 3]]
}
