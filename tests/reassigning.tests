// Examples of handing items to another region.
import regions { Barrier, Island, Item, Options, Region, group, reassign }
import ./maps { Drawn, grid, road, row }

// A road whose values come in pairs.
fn three_pairs(options: Options = Options { region_count: 2 }, weights: [Int] = []) -> Drawn {
  road([1.0, 2.0, 10.0, 11.0, 30.0, 31.0], options, weights)
}

// The island is [0], and the regions are [1, 2, 3] and [4, 5].
fn road_with_island() -> Drawn {
  three_pairs(Options { min_size: 2, barriers: [Barrier { one_side: [0], other_side: [1] }] })
}

// The regions are [0, 3], [1, 4] and [2, 5].
fn columns(barriers: [Barrier] = []) -> Drawn {
  grid(3, [0.0, 10.0, 20.0, 0.0, 10.0, 20.0], Options { region_count: 3, barriers })
}

fn Drawn.give(self, moved: [Int], to: Int) -> Drawn {
  Drawn { ..self, answer: reassign(@items, @links, @options, @answer, moved, to) }
}

// The message for the request's problem, or "ok".
fn Drawn.verdict(self, moved: [Int], to: Int) -> Text {
  _ = @give(moved, to) catch problem { return "{problem}" }
  "ok"
}

fn Drawn.means(self) -> List<F64> { @answer.regions.map(region => region.profile[0].mean) }

fn Drawn.borders(self) -> List<(Size, Size, Size, F64)> {
  @answer.borders.map(border => (border.first, border.second, border.length, border.contrast))
}

test "one district changes hands, and can be given back" {
  expect three_pairs().members() == [[0, 1, 2, 3], [4, 5]]
  after = three_pairs().give([3], 1)
  expect after.members() == [[0, 1, 2], [3, 4, 5]]
  expect after.weights() == [3, 3]
  expect after.means() == [13.0 / 3.0, 24.0]
  expect after.answer.regions[0].variation.is_near(146.0 / 3.0, 1e-12)
  expect after.answer.regions[1].variation == 254.0
  expect after.borders() == [(0, 1, 1, 1.0)]
  expect after.give([3], 0) == three_pairs()
}

test "order, repeats and items that are already there don't matter" {
  moved: List<Int> = each([2, 3], [3, 2], [3, 2, 3, 5])
  after = three_pairs().give(moved, 1)
  expect after.members() == [[0, 1], [2, 3, 4, 5]]
  expect after.answer.regions.map(region => region.variation) == [0.5, 401.0]
  expect after.borders() == [(0, 1, 1, 8.0)]
  expect three_pairs().give([], 1) == three_pairs() and three_pairs().give([4], 1) == three_pairs()
}

test "a region may go over the maximum" {
  before = three_pairs(Options { region_count: 2, max_weight: 3 })
  expect before.members() == [[0, 1, 2], [3, 4, 5]]
  after = before.give([3], 0)
  expect after.members() == [[0, 1, 2, 3], [4, 5]] and after.answer.overweight == [0]
  expect after.give([3], 1).answer.overweight.is_empty()
}

test "an overweight region isn't split afterward, even with no count" {
  before = road([0.0, 0.0, 0.0, 9.0, 9.0, 9.0], Options { min_size: 2, max_weight: 3 })
  after = before.give([3], 0)
  expect after.members() == [[0, 1, 2, 3], [4, 5]] and after.answer.overweight == [0]
}

test "regions keep their positions, even out of order" {
  expect columns().members() == [[0, 3], [1, 4], [2, 5]]
  after = columns().give([0], 1)
  expect after.members() == [[3], [0, 1, 4], [2, 5]]
  expect after.answer.places
    == [:region(1), :region(1), :region(2), :region(0), :region(1), :region(2)]
  expect after.borders() == [(0, 1, 2, 5.0), (1, 2, 2, 10.0)]
  expect after.give([], 0) == after and after.give([0], 0) == columns()
}

test "regions that come to touch get a border" {
  after = columns().give([1], 0)
  expect after.members() == [[0, 1, 3], [4], [2, 5]]
  expect after.borders() == [(0, 1, 2, 5.0), (0, 2, 1, 10.0), (1, 2, 1, 10.0)]
}

test "standardizing applies to the new figures" {
  before = road([0.0, 0.0, 10.0, 10.0], Options { region_count: 2, standardize: true })
  expect before.members() == [[0, 1], [2, 3]] and before.borders() == [(0, 1, 1, 2.0)]
  after = before.give([2], 0)
  expect after.members() == [[0, 1, 2], [3]] and after.means() == [10.0 / 3.0, 10.0]
  expect after.answer.regions[0].variation.is_near(8.0 / 3.0, 1e-12)
  expect after.answer.regions[1].variation == 0.0
  expect after.borders() == [(0, 1, 1, 0.0)]
}

test "a missing item or region is named" {
  expect three_pairs().verdict([3, 6], 1) == "item 6 doesn't exist"
  expect three_pairs().give([-1], 1) fails :unknown_item(-1)
  expect three_pairs()
    .give(each([7, Int.max_value()], [Int.max_value(), 7]), 2) fails :unknown_item(7)
  to = each(2, -1, Int.min_value(), Int.max_value())
  expect three_pairs().verdict([3], to) == "region {to} doesn't exist"
  expect three_pairs().verdict([], to) == "region {to} doesn't exist"
  expect reassign([], [], Options {}, group([], [], Options {}), [], 0) fails :unknown_region(0)
}

test "an answer for another number of items is refused, after any problem with the input" {
  var short = Drawn { ..road([0.0, 0.0, 10.0, 10.0], Options {}), answer: three_pairs().answer }
  expect short.verdict([each(3, 9)], 1) == "the earlier answer has 6 items, but the map has 4"
  expect Drawn { ..road([0.0; 7], Options {}), answer: three_pairs().answer }.give(
    [],
    0,
  ) fails :wrong_item_count(7, 6)
  short.options.max_weight = -1
  expect short.give([9], 9) fails :max_weight_under_min_weight
}

test "a region can't be emptied, even with no minimum" {
  before = three_pairs(Options { region_count: 2, min_size: each(0, 1, 2) })
  expect before.verdict([4, 5], 0) == "region 1 would have no items left"
}

test "a region can be left right at a minimum, but not under it" {
  by_size = three_pairs(Options { region_count: 2, min_size: 2 })
  expect by_size.verdict([2, 3], 1) == "ok"
  expect by_size.verdict([1, 2, 3], 1) == "region 0 would be under min_weight or min_size"

  by_weight = three_pairs(Options { region_count: 2, min_weight: 5 }, [2, 2, 1, 4, 3, 3])
  expect by_weight.give([3, 3], 1).members() == [[0, 1, 2], [3, 4, 5]]
  expect by_weight.give(each([2, 3], [1, 3]), 1) fails :region_under_minimum(0)
}

test "regions at the minimum can swap items, if the first step has a lower minimum" {
  var drawn = grid(2, [0.0, 0.0, 9.0, 9.0], Options { min_size: 2 })
  expect drawn.members() == [[0, 1], [2, 3]]
  expect drawn.give([2], 0) fails :region_under_minimum(1)

  drawn.options.min_size = 1
  drawn = drawn.give([2], 0)
  expect drawn.members() == [[0, 1, 2], [3]]

  drawn.options.min_size = 2
  drawn = drawn.give([1], 1)
  expect drawn.members() == [[0, 2], [1, 3]] and drawn.answer.variation() == 81.0
}

test "two light regions can be mended in turn, if the first step has a lower minimum" {
  values = [0.0, 0.0, 10.0, 10.0, 20.0, 20.0, 30.0, 30.0]
  var drawn = road(values, Options { min_weight: 10 }, [5; 8])
  expect drawn.members() == [[0, 1], [2, 3], [4, 5], [6, 7]]
  drawn.items = row(values, [5, 4, 10, 10, 10, 10, 4, 5])
  expect drawn.give([2], 0) fails :region_under_minimum(3)

  drawn.options.min_weight = 9
  drawn = drawn.give([2], 0)
  drawn.options.min_weight = 10
  drawn = drawn.give([5], 3)
  expect drawn.members() == [[0, 1, 2], [3], [4], [5, 6, 7]] and drawn.weights() == [19, 10, 10, 19]
}

test "a region can't take an item that it doesn't reach" {
  expect three_pairs().verdict([0], 1) == "region 1 wouldn't be in one piece"
  expect three_pairs().give([0, 3], 1) fails :region_in_pieces(1)
  expect columns([Barrier { one_side: [0], other_side: [1] }]).give([0], 1) fails :region_in_pieces(
    1
  )
}

test "an item that holds its region together can only leave with one of the pieces" {
  before = columns().give([0], 1)
  expect before.give([1], 2) fails :region_in_pieces(1)
  expect before.give([1, 0], 2).members() == [[3], [4], [0, 1, 2, 5]]
}

test "items can come from several regions at once" {
  expect columns().give([2, 1], 0).members() == [[0, 1, 2, 3], [4], [5]]
}

test "an island stays as it is, and its items can't be given away" {
  before = road_with_island()
  after = before.give([3], 1)
  expect after.members() == [[1, 2], [3, 4, 5]]
  expect after.answer.islands == before.answer.islands and after.answer.places[0] == :island(0)
  expect before.verdict([3, 0], 1) == "item 0 is on an island, so it can't join a region"
  expect before.give([each(0, 3)], 2) fails :unknown_region(2)
}

test "a region's own members can be listed" {
  before = three_pairs()
  expect before.give(before.answer.regions[0].members[2..], 1).members() == [[0, 1], [2, 3, 4, 5]]
}

test "an answer whose places don't match its members is refused" {
  var edited = road_with_island()
  edited.answer.places[3] = each(:region(1), :region(2), :island(0), :island(1))
  expect edited.verdict([each(3, 9)], 1) == "the earlier answer's places and members don't agree"
}

test "so is one whose members are missing, repeated, made up or out of order" {
  var edited = road_with_island()
  members: List<Size> = each([], [1, 2], [1, 2, 3, 3], [1, 2, 3, 4], [1, 2, 3, 9], [3, 2, 1])
  if each(true, false) {
    edited.answer.regions[0].members = members
  } else {
    edited.answer.islands[0].members = members
  }

  expect edited.give([], 1) fails :inconsistent_answer
}

test "so is one with an empty region or island" {
  var edited = three_pairs()
  if each(true, false) {
    edited.answer.regions.push(Region { members: [], weight: 0, profile: [], variation: 0.0 })
  } else {
    edited.answer.islands.push(Island { members: [], weight: 0 })
  }

  expect edited.give([3], 1) fails :inconsistent_answer
}

test "the figures come from today's items and options, even where nothing moved" {
  var changed = columns()
  changed.items[5] = Item { features: [30.0], weight: 9 }
  changed.options.max_weight = 5
  after = changed.give([each(0, 1)], 1)
  expect after.means()[2] == 25.0 and after.answer.regions[2].variation == 50.0
  expect after.answer.regions[2].weight == 10 and after.answer.overweight == [2]
  expect after.borders()[1] == (1, 2, 2, 15.0)
  expect changed.give([], 1) == changed.give([1], 1)
}

test "a region that a change to the map has spoiled is refused, unless the move mends it" {
  var stricter = three_pairs()
  stricter.options.min_size = 3
  expect stricter.give([], 0) fails :region_under_minimum(1)
  expect stricter.verdict([3], 1) == "ok"

  var cut = three_pairs()
  cut.links.retain(link => link != (2, 3))
  expect cut.give([], 1) fails :region_in_pieces(0)
  expect cut.verdict([3], 1) == "ok"
}

test "an island that now qualifies, touches something or has come apart is refused" {
  var changed = road_with_island()
  if each(true, false) { changed.options.min_size = 1 } else { changed.options.barriers = [] }
  expect changed.verdict([3], 1) == "the earlier answer's island 0 is no longer an island"

  var apart =
    three_pairs(Options { min_size: 3, barriers: [Barrier { one_side: [1], other_side: [2] }] })
  apart.links.retain(link => link != (0, 1))
  expect apart.give([], 0) fails :no_longer_an_island(0)
}

test "more regions than the count are refused, unless none of them touch" {
  var fewer = three_pairs()
  fewer.options.region_count = 1
  expect fewer.verdict([], 0) == "the earlier answer has more regions than region_count"
  fewer.options.barriers = [Barrier { one_side: [3], other_side: [4] }]
  expect fewer.verdict([], 0) == "ok"
}
