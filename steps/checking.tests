// The message for the input's problem, or "ok".
fn verdict(items: [Item], links: [Link] = [], options: Options = Options {}) -> Text {
  check_input(items, links, options) catch problem { return "{problem}" }
  "ok"
}

fn weighing(weights: [Int]) -> List<Item> { weights.map(weight => Item { features: [], weight }) }

fn with_barrier(one_side: [Int], other_side: [Int]) -> Options {
  Options { barriers: [Barrier { one_side, other_side }] }
}

test "input at the limits is accepted" {
  expect verdict([]) == "ok"
  expect verdict([Item { features: [1e100, -1e100] }], [(0, 0)], Options { min_size: 0 }) == "ok"
  expect verdict(weighing([0, Int.max_value() - 1, 1]), [], with_barrier([0, 0], [])) == "ok"
}

test "a negative minimum is refused" {
  options = each(Options { min_weight: -1 }, Options { min_size: -1 })
  expect verdict([], [], options) == "min_weight and min_size can't be negative"
}

test "items have to have the same number of features" {
  items = [Item { features: [1.0, 2.0] }, Item { features: [1.0] }]
  expect verdict(items) == "item 1 has 1 feature, but item 0 has 2"
}

test "a feature has to be a number that can be squared" {
  value = each(F64.nan(), F64.infinity(), -F64.infinity(), 2e100, -2e100)
  expect verdict([Item { features: [0.0, value] }])
    == "feature 1 of item 0 isn't a number from -1e+100 to 1e+100"
}

test "weights can't be negative or overflow" {
  expect verdict(weighing([1, -1])) == "item 1 has a negative weight"
  expect verdict(weighing([Int.max_value(), 1]))
    == "the weights add up to more than 9223372036854775807"
}

test "links and barriers have to name real items" {
  items = weighing([1, 1])
  item = each(-1, 2)
  expect verdict(items, [(0, 1), each((item, 0), (0, item))])
    == "link 1 names item {item}, which doesn't exist"
  expect verdict(items, [], each(with_barrier([item], [0]), with_barrier([0], [item])))
    == "barrier 0 names item {item}, which doesn't exist"
}

test "an item can't be on both sides of a barrier" {
  expect verdict(weighing([1, 1, 1]), [], with_barrier([0, 1], [2, 1]))
    == "item 1 is on both sides of barrier 0"
}

test "a problem says which item or barrier has it, when that's not the first" {
  items = [0.0, 0.0, F64.nan()].map(value => Item { features: [value] })
  expect verdict(items) == "feature 0 of item 2 isn't a number from -1e+100 to 1e+100"

  (other_side, message) = each(
    (5, "barrier 1 names item 5, which doesn't exist"),
    (0, "item 0 is on both sides of barrier 1"),
  )
  barriers = [1, other_side].map(item => Barrier { one_side: [0], other_side: [item] })
  expect verdict(weighing([1, 1]), [], Options { barriers }) == message
}

test "a maximum can't be under the minimum weight" {
  min_weight = each(0, 10)
  expect verdict([], [], Options { min_weight, max_weight: min_weight }) == "ok"
  expect verdict([], [], Options { min_weight, max_weight: min_weight - 1 })
    == "max_weight can't be less than min_weight"
}

test "a problem with the map is reported before one with the limits" {
  options = Options { ..with_barrier([0], [0]), region_count: 0, max_weight: -1 }
  expect verdict(weighing([1]), [], options) == "item 0 is on both sides of barrier 0"
}

test "a count can't be under 1" {
  expect verdict([], [], Options { region_count: each(1, Int.max_value()) }) == "ok"
  options = Options { region_count: each(0, Int.min_value()), max_weight: each(none, -1) }
  expect verdict([], [], options) == "region_count can't be less than 1"
}
