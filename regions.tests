import ./tests/maps { members_of, row }

expect grid_links(3, 2) == [(0, 1), (0, 3), (1, 2), (1, 4), (2, 5), (3, 4), (4, 5)]
expect grid_links(1, 3) == [(0, 1), (1, 2)]
expect grid_links(1, 1).is_empty() and grid_links(0, 5).is_empty()

test "a grid links each two cells that share a side, once, and no others" {
  (width, height) = (each(0, 1, 2, 7, 23), each(0, 1, 2, 7, 23))
  var expected = List<Link>()
  for a in 0..width * height {
    for b in a..width * height {
      if (a % width - b % width).abs() + (a / width - b / width).abs() == 1 {
        expected.push((a, b))
      }
    }
  }

  expect grid_links(width, height) == expected
}

test "items that can't reach the minimum are reported as an island" {
  items = [4, 6, 9, 5, 5].map(weight => Item { features: [0.0], weight })
  grouping = group(items, [(0, 1), (3, 4)], Options { min_weight: 10 })
  expect members_of(grouping) == [[0, 1], [3, 4]]
  expect grouping.islands == [Island { members: [2], weight: 9 }]
  expect grouping.places == [:region(0), :region(0), :island(0), :region(1), :region(1)]
}

test "a barrier keeps similar items apart" {
  barriers = [Barrier { one_side: [1], other_side: [2] }]
  items = row([1.0, 1.0, 1.0, 9.0, 9.0])
  expect members_of(group(items, grid_links(5, 1), Options { min_size: 2 })) == [[0, 1, 2], [3, 4]]
  expect members_of(group(items, grid_links(5, 1), Options { min_size: 2, barriers }))
    == [[0, 1], [2, 3, 4]]
}

test "a region can go around the end of a barrier" {
  options = Options { min_size: 4, barriers: [Barrier { one_side: [0], other_side: [1] }] }
  expect members_of(group(row([1.0, 1.0, 1.0, 1.0]), grid_links(2, 2), options)) == [[0, 1, 2, 3]]
}

test "no items make no regions" {
  grouping = group([], [], Options { min_weight: 5 })
  expect grouping.regions.is_empty() and grouping.islands.is_empty() and grouping.places.is_empty()
}

test "weights are exact up to the largest total" {
  items = [Int.max_value() - 1, 1].map(weight => Item { features: [], weight })
  options = Options { min_weight: Int.max_value() }
  expect members_of(group(items, [(0, 1)], options)) == [[0, 1]]
  expect group(items, [], options).islands.size == 2
}

expect group(row([1.0]), [(0, 1)], Options {}) fails :unknown_item_in_link(0, 1)

test "a profile summarizes each feature" {
  items = [Item { features: [1.0, -5.0], weight: 7 }, Item { features: [4.0, -5.0] }]
  grouping = group(items, [(0, 1)], Options { min_size: 2 })
  expect grouping.regions[0].profile == [
    Summary { mean: 2.5, deviation: 1.5, low: 1.0, high: 4.0 },
    Summary { mean: -5.0, deviation: 0.0, low: -5.0, high: -5.0 },
  ]
  expect grouping.variation() == 4.5
}

test "equal values have no variation, even if they can't be added exactly" {
  grouping = group(row(List.filled(7, 0.1)), grid_links(7, 1), Options { min_size: 7 })
  expect grouping.regions[0].profile[0].mean == 0.1 and grouping.variation() == 0.0
}

test "rounding never puts a mean outside its values" {
  value = each(0.1, 0.9, 3.7)
  values = List.filled(each(1..20), value) + [value.nextafter(each(0.0, 10.0))]
  grouping = group(row(values), grid_links(values.size, 1), Options { min_size: values.size })
  Summary { mean, low, high, .. } = grouping.regions[0].profile[0]
  expect low <= mean <= high
}

test "contrast is measured along the border, and not across a barrier" {
  items = row([0.0, 1.0, 2.0, 20.0, 24.0, 22.0])
  links = grid_links(3, 2) + [(3, 0)]
  expect group(items, links, Options { min_size: 3 }).borders
    == [Border { first: 0, second: 1, length: 3, contrast: 21.0 }]

  wall = Barrier { one_side: [1], other_side: [4] }
  expect group(items, links, Options { min_size: 3, barriers: [wall] }).borders
    == [Border { first: 0, second: 1, length: 2, contrast: 20.0 }]

  river = Barrier { one_side: [0, 1, 2], other_side: [3, 4, 5] }
  expect group(items, links, Options { min_size: 3, barriers: [river] }).borders.is_empty()
}

test "the largest features don't overflow" {
  items = row([max_feature, -max_feature, max_feature, -max_feature])
  links = grid_links(4, 1)
  expect group(items, links, Options { min_size: 4 }).variation().is_near(4e200, 1e190)
  expect group(items, links, Options {}).borders[0].contrast == 2.0 * max_feature
}

test "trading mends a merge that turned out badly, unless it's turned off" {
  // The 4 and the 5 pair up first, and so have to join the same side.
  items = row([0.0, 0.0, 0.0, 4.0, 5.0, 9.1, 9.1, 9.1])
  links = grid_links(8, 1)
  expect members_of(group(items, links, Options { min_size: 3, max_passes: 0 }))
    == [[0, 1, 2, 3, 4], [5, 6, 7]]
  expect members_of(group(items, links, Options { min_size: 3 })) == [[0, 1, 2, 3], [4, 5, 6, 7]]
}

test "standardizing keeps a feature with large numbers from deciding everything" {
  // The middle item is closer to the left in income, but just like the right in age.
  people = [(5e4, 20.0), (5e4, 20.0), (6e4, 70.0), (9e4, 70.0), (9e4, 70.0)]
  items = people.map(((income, age)) => Item { features: [income, age] })
  links = grid_links(5, 1)
  expect members_of(group(items, links, Options { min_size: 2 })) == [[0, 1, 2], [3, 4]]
  expect members_of(group(items, links, Options { min_size: 2, standardize: true }))
    == [[0, 1], [2, 3, 4]]
}

test "an island's values count in standardizing" {
  mainland = [(10.0, 1.0), (10.0, 1.0), (10.0, 2.0), (10.0, 2.0), (50.0, 2.0), (50.0, 3.0)]
  options = Options { standardize: true, region_count: 2, min_size: 2 }
  groupings = [30.0, -9999.0].map(on_island => {
    items = (mainland[..] + [(on_island, 2.0)]).map(((a, b)) => Item { features: [a, b] })
    group(items, grid_links(6, 1), options)
  })

  expect groupings.all(grouping => grouping.islands == [Island { members: [6], weight: 1 }])
  expect members_of(groupings[0]) == [[0, 1, 2, 3], [4, 5]]
  expect members_of(groupings[1]) == [[0, 1], [2, 3, 4, 5]]
}

test "standardized variation and contrast are in deviations, and profiles in the given units" {
  items = [100.0, 100.0, 300.0, 300.0].map(value => Item { features: [value, 7.0] })
  links = grid_links(4, 1)
  halves = group(items, links, Options { min_size: 2, standardize: true })
  expect halves.borders[0].contrast == 2.0 and halves.regions[1].profile[0].mean == 300.0
  expect group(items, links, Options { min_size: 4, standardize: true })
    .variation()
    .is_near(4.0, 1e-12)
  expect group([], [], Options { standardize: true }).regions.is_empty()
}

test "a profile is right for features that are far from 0" {
  pair = group(row([1e15, 1e15 + 0.125]), [(0, 1)], Options { min_size: 2 })
  expect pair.regions[0].profile[0].deviation == 0.0625

  // Times in microseconds, which creep up by 1 in every 100 items.
  times = row(List.filled_by(10_000, item => 1.8e15 + F64(item / 100)))
  summary = group(times, grid_links(10_000, 1), Options { min_size: 10_000 }).regions[0].profile[0]
  expect summary.mean == 1.8e15 + 49.5 and summary.deviation.is_near((9999.0 / 12.0).sqrt(), 1e-9)
}

test "a profile is right for huge features that cancel, and for tiny ones" {
  huge = group(row([1e100, 3.0, -1e100]), grid_links(3, 1), Options { min_size: 3 })
  expect huge.regions[0].profile[0].mean == 1.0
  tiny = group(row([-1e-200, 1e-200]), [(0, 1)], Options { min_size: 2 })
  expect tiny.regions[0].profile[0].deviation == 1e-200
}

test "variation is right for features that are far from 0" {
  grouping = group(row([1e15, 1e15 + 0.125]), [(0, 1)], Options { min_size: 2 })
  expect grouping.variation() == 2.0 * 0.0625 * 0.0625
}

test "trading doesn't spoil a good merge of features that are far from 0" {
  items = row([3.0, 2.0, 1.0, 0.0, 0.0].map(eighths => 1e15 + eighths / 8.0))
  expect members_of(group(items, grid_links(5, 1), Options { min_size: 2 })) == [[0, 1], [2, 3, 4]]
}

test "standardizing works wherever the features are, and however small" {
  (base, step) = each((0.0, 1.0), (1e15, 0.375), (-1e100, 1e90), (0.0, 1e-300))
  items = row([0.0, 1.0, 3.0].map(steps => base + steps * step))
  grouping = group(items, grid_links(3, 1), Options { min_size: 3, standardize: true })

  // The mean squared distance from the mean is one deviation, by definition.
  expect grouping.variation().is_near(3.0, 1e-12)
}

test "standardizing ignores a feature whose deviation is too small to divide by" {
  grouping = group(row([0.0, 1e-310]), [(0, 1)], Options { min_size: 2, standardize: true })
  expect grouping.variation() == 0.0
}

test "a long road whose values rise smoothly is divided in good time" {
  count = 200_000
  items = row(List.filled_by(count, item => (F64(item) / F64(count)).powi(2)))
  grouping = group(items, grid_links(count, 1), Options { min_size: count / 8 })
  expect grouping.regions.size > 1 and grouping.islands.is_empty()
}
