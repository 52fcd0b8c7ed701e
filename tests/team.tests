// Examples of dividing a map among a team, so that each gets 80% to 120% of a fair share.
import random
import regions { Options, grid_links, group }
import ./maps { Town, county, road, two_town_county }

test "the county is divided fairly among each team" {
  items = two_town_county()
  expect items.sum(item => item.weight) == 364_810
  (region_count, min_weight, max_weight, variation) =
    each((8, 36_481, 54_721, 50_000.0), (20, 14_592, 21_888, 35_000.0), (50, 5836, 8755, 25_000.0))
  options = Options { region_count, min_weight, max_weight, max_passes: each(0, none) }
  grouping = group(items, grid_links(40, 40), options)
  expect grouping.regions.size == region_count and grouping.overweight.is_empty()
  expect grouping.regions.all(region => min_weight <= region.weight <= max_weight)
  if options.max_passes is none { expect grouping.variation() < variation }
}

// The seeds are fixed, since an attempt may miss now and then.

test "so are other counties like it, with or without a minimum" {
  var rng = random.new(each(0..10))
  (width, height) = (rng.between(30, 50), rng.between(30, 50))
  towns = List.filled_by(rng.between(1, 4), _ => {
    Town { x: rng.below(width), y: rng.below(height), radius: rng.between(6, 14) }
  })

  items = county(width, height, towns)
  region_count = each(8, 20, 50)
  share = items.sum(item => item.weight) / region_count
  options = Options {
    region_count,
    min_weight: each(0, share * 8 / 10),
    max_weight: share * 12 / 10,
  }

  grouping = group(items, grid_links(width, height), options)
  expect grouping.regions.size == region_count and grouping.overweight.is_empty()
}

test "a road that's made of fair stretches is divided fairly, with or without a count" {
  var rng = random.new(each(0..100)), weights = List<Int>()
  stretches = rng.between(2, 5)
  for _ in 0..stretches {
    var left = rng.between(80, 120)
    while left > 0 {
      weight = min(left, rng.between(1, 30))
      weights.push(weight)
      left -= weight
    }
  }

  options = Options { min_weight: 80, max_weight: 120, region_count: each(stretches, none) }
  expect road(weights.map(_ => rng.normal()), options, weights).answer.overweight.is_empty()
}
