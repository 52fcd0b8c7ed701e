// Examples of asking for a maximum weight.
import regions { Item, Options, grid_links, group }
import ./maps { grid, road }

test "a maximum alone groups nothing" {
  expect road([7.0; 6], Options { max_weight: 3 }).members() == [[0], [1], [2], [3], [4], [5]]
}

test "a maximum splits a region that merging left whole" {
  (values, weights) = ([0.0, 1.0, 2.0, 9.0], [6, 4, 4, 6])
  options = Options { min_weight: 10, max_passes: each(0, none) }
  expect road(values, options, weights).outcome() == ([[0, 1, 2, 3]], [])
  expect road(values, Options { ..options, max_weight: 10 }, weights).outcome()
    == ([[0, 1], [2, 3]], [])
}

test "a heavy item keeps only the neighbors that need it" {
  options = Options { min_weight: 5, max_weight: 10, max_passes: each(0, none) }
  expect road([1.0; 5], options, [3, 3, 50, 3, 3]).outcome() == ([[0, 1], [2], [3, 4]], [1])
  expect road([1.0; 3], options, [3, 50, 3]).outcome() == ([[0, 1, 2]], [0])
}

test "a maximum divides a checkerboard" {
  set_time_limit(120s)
  items = List.filled_by(400 * 400, cell => Item { features: [F64((cell % 400 + cell / 400) % 2)] })
  grouping = group(items, grid_links(400, 400), Options { min_size: 50, max_weight: 150 })
  expect grouping.regions.all(region => 50 <= region.members.size <= 150)
  expect grouping.overweight.is_empty() and grouping.islands.is_empty()
}

test "a maximum of 0 leaves just the regions that weigh anything overweight" {
  expect road([1.0; 3], Options { max_weight: 0 }, [0, 1, 0]).outcome() == ([[0], [1], [2]], [1])
}

test "a maximum comes before like values" {
  options = Options { region_count: 2, max_weight: 3, max_passes: each(0, none) }
  expect road([1.0, 2.0, 10.0, 11.0, 30.0, 31.0], options).outcome() == ([[0, 1, 2], [3, 4, 5]], [])
}

// Joining and trading alone leave weights of 11 and 7.
test "regions are balanced to find the only division that fits" {
  (values, weights) = ([2.0, 19.0, 24.0, 6.0, 1.0, 19.0], [4, 2, 3, 1, 6, 2])
  drawn = grid(3, values, Options { min_weight: 1, region_count: 2, max_weight: 9 }, weights)
  expect drawn.members() == [[0, 1, 2], [3, 4, 5]] and drawn.weights() == [9, 9]
}

test "a maximum that was already met changes nothing" {
  options = Options { region_count: 2, min_weight: 12, max_weight: each(none, 14) }
  expect grid(2, [7.0, 1.0, 8.0, 4.0, 0.0, 2.0], options, [6, 5, 2, 7, 6, 2]).outcome()
    == ([[0, 2, 4], [1, 3, 5]], [])
}

// These weights fit in eight regions of up to 17, but the first try misses that.
const short_road: List<Int> = [9, 9, 3, 6, 4, 9, 8, 5, 1, 9, 6, 6, 7, 5, 8, 8]

test "a plain road is divided within a maximum that filling each territory in turn would meet" {
  set_time_limit(120s)
  long = List.filled_by(1000, item => 1 + (37 * item * item + item) % 100)
  (weights, region_count, max_weight) = each((short_road, 8, 17), (long, 250, 241))
  options = Options { region_count, max_weight, max_passes: each(0, 1, none) }
  grouping = road(List.filled_by(weights.size, item => F64(item)), options, weights).answer
  expect grouping.regions.size == region_count and grouping.overweight.is_empty()
}

test "so is one with a minimum that every item meets" {
  options = Options { min_weight: 1, region_count: 8, max_weight: 17, max_passes: each(0, none) }
  weights = road(List.filled_by(16, item => F64(item)), options, short_road).weights()
  expect weights.size == 8 and weights.all(weight => weight <= 17)
}

test "a maximum under a fair share can leave one region with all the extra weight" {
  values = List.filled_by(1000, item => F64(max(item, 200)))
  tight = road(values, Options { region_count: 20, max_weight: 40 }).answer
  expect tight.overweight.map(number => tight.regions[number].weight) == [240]
  expect road(values, Options { region_count: 20, max_weight: 60 }).answer.overweight.is_empty()
}
