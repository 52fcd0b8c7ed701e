// Examples of dividing a map among a team.
import random
import regions { Barrier, Item, Options, grid_links, group }
import ./maps { Town, county, grid, members_of, road, two_town_county }

test "a maximum splits a region that merging left whole" {
  (values, weights) = ([0.0, 1.0, 2.0, 9.0], [6, 4, 4, 6])
  options = Options { min_weight: 10, max_passes: each(0, none) }
  expect road(values, options, weights).outcome() == ([[0, 1, 2, 3]], [])
  expect road(values, Options { ..options, max_weight: 10 }, weights).outcome()
    == ([[0, 1], [2, 3]], [])
}

test "a heavy item keeps only the neighbors that need it" {
  options = Options { min_weight: 5, max_weight: 10, max_passes: each(0, none) }
  expect road([1.0; 5], options, [3, 3, 50, 3, 3]).outcome() == ([[0, 1], [2], [3, 4]], [1])
  expect road([1.0; 3], options, [3, 50, 3]).outcome() == ([[0, 1, 2]], [0])
}

test "a count joins like values" {
  values = [1.0, 2.0, 10.0, 11.0, 30.0, 31.0]
  expect road(values, Options { region_count: 3 }).outcome() == ([[0, 1], [2, 3], [4, 5]], [])
  expect road(values, Options { region_count: 2 }).outcome() == ([[0, 1, 2, 3], [4, 5]], [])
  expect road(values, Options { region_count: 9 }).answer.regions.size == 6
}

test "the count comes before the maximum, and either can be refused" {
  (values, weights) = ([0.0, 1.0, 2.0, 9.0], [6, 4, 4, 6])
  expect road(values, Options { min_weight: 10, region_count: 1, max_weight: 10 }, weights)
      .outcome()
    == ([[0, 1, 2, 3]], [0])
  expect road(
    values,
    Options { min_weight: 10, region_count: 0 },
    weights,
  ) fails :region_count_under_one
  expect road(
    values,
    Options { min_weight: 10, max_weight: 9 },
    weights,
  ) fails :max_weight_under_min_weight
}

test "rivers come before the count, and an island isn't counted" {
  barriers = [2, 5].map(item => Barrier { one_side: [item], other_side: [item + 1] })
  options = Options {
    min_weight: 10,
    barriers,
    region_count: each(1, 2, 3),
    max_weight: each(none, 12),
  }

  grouping = road(List.filled_by(7, at => F64(at)), options, [5; 7]).answer
  expect members_of(grouping) == [[0, 1, 2], [3, 4, 5]] and grouping.borders.is_empty()
  expect grouping.islands.map(island => island.members) == [[6]]
  expect grouping.overweight == if options.max_weight is none { [] } else { [0, 1] }
}

test "a picture of three things gives three regions" {
  shades = List.filled_by(120 * 120, cell => {
    (x, y) = (cell % 120, cell / 120)
    is_disc = (x - 40).pow(2) + (y - 40).pow(2) < 484
    if is_disc { 200 } else if 70 <= x < 110 and 65 <= y < 105 { 120 } else { 40 }
  })

  items = List.filled_by(shades.size, cell => {
    Item { features: [F64(shades[cell] + (7 * (cell % 120) + 13 * (cell / 120)) % 11)] }
  })

  grouping = group(items, grid_links(120, 120), Options { min_size: each(1, 20), region_count: 3 })
  found = members_of(grouping)
  expect found.map(members => members.size) == [11_287, 1513, 1600]
  expect found.all(members => members.all(cell => shades[cell] == shades[members[0]]))
}

test "a maximum comes before like values" {
  options = Options { region_count: 2, max_weight: 3, max_passes: each(0, none) }
  expect road([1.0, 2.0, 10.0, 11.0, 30.0, 31.0], options).outcome() == ([[0, 1, 2], [3, 4, 5]], [])
}

test "a count finds more regions than merging did" {
  options = Options {
    min_weight: 10,
    region_count: each(2, 3, Int.max_value()),
    max_passes: each(0, none),
  }

  expect road([0.0, 1.0, 2.0, 9.0], options, [6, 4, 4, 6]).outcome() == ([[0, 1], [2, 3]], [])
}

test "a maximum divides a checkerboard" {
  set_time_limit(120s)
  items = List.filled_by(400 * 400, cell => Item { features: [F64((cell % 400 + cell / 400) % 2)] })
  grouping = group(items, grid_links(400, 400), Options { min_size: 50, max_weight: 150 })
  expect grouping.regions.all(region => 50 <= region.members.size <= 150)
  expect grouping.overweight.is_empty() and grouping.islands.is_empty()
}

test "the county is divided fairly among each team" {
  items = two_town_county()
  expect items.sum(item => item.weight) == 364_810
  (region_count, min_weight, max_weight, variation) =
    each((8, 36_481, 54_721, 50_000.0), (20, 14_592, 21_888, 35_000.0), (50, 5836, 8755, 25_000.0))
  options = Options { region_count, min_weight, max_weight, max_passes: each(0, none) }
  grouping = group(items, grid_links(40, 40), options)
  expect grouping.regions.size == region_count and grouping.overweight.is_empty()
  expect grouping.regions.all(region => min_weight <= region.weight <= max_weight)
  if options.max_passes is none { expect grouping.variation() < variation }
}

// The seeds are fixed, since an attempt may miss now and then.
test "so are other counties like it, with or without a minimum" {
  var rng = random.new(each(0..10))
  (width, height) = (rng.between(30, 50), rng.between(30, 50))
  towns = List.filled_by(rng.between(1, 4), _ => {
    Town { x: rng.below(width), y: rng.below(height), radius: rng.between(6, 14) }
  })

  items = county(width, height, towns)
  region_count = each(8, 20, 50)
  share = items.sum(item => item.weight) / region_count
  options = Options {
    region_count,
    min_weight: each(0, share * 8 / 10),
    max_weight: share * 12 / 10,
  }

  grouping = group(items, grid_links(width, height), options)
  expect grouping.regions.size == region_count and grouping.overweight.is_empty()
}

test "a road that's made of fair stretches is divided fairly, with or without a count" {
  var rng = random.new(each(0..100)), weights = List<Int>()
  stretches = rng.between(2, 5)
  for _ in 0..stretches {
    var left = rng.between(80, 120)
    while left > 0 {
      weight = min(left, rng.between(1, 30))
      weights.push(weight)
      left -= weight
    }
  }

  options = Options { min_weight: 80, max_weight: 120, region_count: each(stretches, none) }
  expect road(weights.map(_ => rng.normal()), options, weights).answer.overweight.is_empty()
}

test "separate parts share the count by what their weights need" {
  // Going by values alone, the varied part would get three regions and the heavy one only two.
  barriers = [Barrier { one_side: [5], other_side: [6] }]
  values = [0.0, 0.0, 50.0, 50.0, 99.0, 99.0] + List.filled(9, 1.0)
  options = Options { barriers, region_count: 5, max_weight: 3 }
  expect road(values, options).weights() == [3, 3, 3, 3, 3]
}

test "limits work with no items, no features, and the least and greatest weights" {
  region_count = each(2, none)
  empty = group([], [], Options { region_count, max_weight: 0 })
  expect empty.regions.is_empty() and empty.overweight.is_empty()

  weight = each(0, Int.max_value() / 4)
  items = List.filled(4, Item { features: [], weight })
  options = Options {
    min_size: 2,
    min_weight: 2 * weight,
    region_count,
    max_weight: each(2 * weight, Int.max_value()),
  }

  links = [(0, 1), (0, 2), (1, 3)]
  expect group(items, links, options).overweight.is_empty()
  expect members_of(group(items, links, Options { ..options, region_count: 2 })) == [[0, 2], [1, 3]]
}

test "a maximum of 0 leaves just the regions that weigh anything overweight" {
  expect road([1.0; 3], Options { max_weight: 0 }, [0, 1, 0]).outcome() == ([[0], [1], [2]], [1])
}

test "a maximum under a fair share can leave one region with all the extra weight" {
  values = List.filled_by(1000, item => F64(max(item, 200)))
  tight = road(values, Options { region_count: 20, max_weight: 40 }).answer
  expect tight.overweight.map(number => tight.regions[number].weight) == [240]
  expect road(values, Options { region_count: 20, max_weight: 60 }).answer.overweight.is_empty()
}

test "a maximum that was already met changes nothing" {
  options = Options { region_count: 2, min_weight: 12, max_weight: each(none, 14) }
  expect grid(2, [7.0, 1.0, 8.0, 4.0, 0.0, 2.0], options, [6, 5, 2, 7, 6, 2]).outcome()
    == ([[0, 2, 4], [1, 3, 5]], [])
}

test "a maximum doesn't cost a region" {
  values = [7.0, 6.0, 5.0, 4.0, 2.0, 0.0, 0.0, 5.0, 2.0, 2.0, 4.0, 9.0]
  weights = [8, 9, 6, 4, 7, 3, 2, 4, 4, 5, 7, 5]
  options = Options { region_count: 5, min_weight: 11, max_passes: each(0, 1, none) }
  expect grid(4, values, options, weights).answer.regions.size == 5

  grouping = grid(4, values, Options { ..options, max_weight: 15 }, weights).answer
  expect grouping.regions.size == 5
  for number, region in grouping.regions {
    expect grouping.overweight.has(number) == (region.weight > 15)
  }
}

test "a plain road is divided within a maximum that filling each territory in turn would meet" {
  set_time_limit(120s)
  short: List<Int> = [9, 9, 3, 6, 4, 9, 8, 5, 1, 9, 6, 6, 7, 5, 8, 8]
  long = List.filled_by(1000, item => 1 + (37 * item * item + item) % 100)
  (weights, region_count, max_weight) = each((short, 8, 17), (long, 250, 241))
  options = Options { region_count, max_weight, max_passes: each(0, 1, none) }
  grouping = road(List.filled_by(weights.size, item => F64(item)), options, weights).answer
  expect grouping.regions.size == region_count and grouping.overweight.is_empty()
}
