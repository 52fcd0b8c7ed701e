// With `standardize`, a feature whose values differ only by rounding counts as constant.
import random
import regions { Grouping, Item, Options, grid_links, group, reassign }
import ./maps { members_of, two_town_county }
import ./model { Values, World }

// A road with two clear halves, and a second feature that's `usual` everywhere but at item 0.
fn halved_road(first: F64, usual: F64, standardize: Bool = true) -> Grouping {
  var items = [10.0, 11.0, 12.0, 50.0, 51.0, 52.0].map(value => Item { features: [value, usual] })
  items[0].features[1] = first
  group(items, grid_links(6, 1), Options { standardize, region_count: 2 })
}

test "a feature's last digit doesn't decide the regions, but still shows in a profile" {
  grouping = halved_road(0.1 + 0.2, 0.3)
  expect members_of(grouping) == [[0, 1, 2], [3, 4, 5]]
  expect grouping.variation().is_near(6.0 / 601.0, 1e-12)
  expect grouping.borders[0].contrast.is_near(1.8984, 1e-4)
  summary = grouping.regions[0].profile[1]
  expect summary.low == 0.3 and summary.high == 0.1 + 0.2
}

test "a feature counts once its range is over 1e-15 of its largest absolute value" {
  sign = each(1.0, -1.0)
  (within, beyond) = each((0.5, 2.0), (1.0, 1.125), (-1.0, -1.125))
  expect members_of(halved_road(sign * (1e15 + within), sign * 1e15)) == [[0, 1, 2], [3, 4, 5]]
  expect members_of(halved_road(sign * (1e15 + beyond), sign * 1e15)) == [[0], [1, 2, 3, 4, 5]]
}

test "without standardize, the last digit still counts" {
  expect members_of(halved_road(1e18 + 128.0, 1e18, standardize: false)) == [[0], [1, 2, 3, 4, 5]]
}

test "a tax rate that's worked out gives the same territories as the exact rate" {
  options = Options { standardize: true, region_count: 8, min_weight: 36_481, max_weight: 54_721 }
  places = [true, false].map(is_exact => {
    var items = two_town_county()
    for edit item in items {
      item.features.push(if is_exact { 0.03 } else { F64(item.weight) * 0.03 / F64(item.weight) })
    }

    group(items, grid_links(40, 40), options).places
  })

  expect places[1] == places[0]
}

test "a feature that counts as constant shows in the profiles, and nowhere else" (seed: Int) {
  var rng = random.stream(seed, 5), world = World.random(seed, each(Values.all), standardize: true)
  if rng.chance(0.5) { world = world.with_maximum(seed) }
  if rng.chance(0.5) { world = world.with_count(seed) }
  World { items, links, options, .. } = world

  // Four steps from one F64 to the next are always within the limit.
  base = rng.normal() * (10.0).powi(rng.between(-290, 99))
  values = items.map(_ => F64.from_bits(base.bits() + u64(rng.below(5))))
  feature = rng.below(items[0].features.size + 1)
  var wider = copy items
  for item, value in values { wider[item].features.insert(feature, value) }

  expected = group(items, links, options)
  var answers: List<Grouping> = [group(wider, links, options)]
  if not expected.regions.is_empty() {
    answers.push(reassign(wider, links, options, expected, [], 0))
  }

  for edit answer in answers {
    for edit region in answer.regions {
      summary = region.profile.remove(feature)
      own = region.members.map(item => values[item])
      expect summary.low == own.min() and summary.high == own.max()
    }

    expect answer == expected
  }
}
